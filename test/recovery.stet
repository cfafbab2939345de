// Fills the built broker's memory, and then closes requests. Their room has to be usable again.
import server/listener { Connection }
import ./broker {
  connect, expect_line, expect_reply, expect_total, fill_from, memory_limit, open_line, publish_all,
  read_line,
}

fn close_all(edit dispatch: Connection, first: Int, end: Int) {
  publish_all(edit dispatch, first, end, i => "close r{i}")
}

fn check_one_left(usual_capacity: Int) {
  socket = connect(broker.dispatch_port())
  var dispatch = broker.sign_in(socket)
  filled = fill_from(edit dispatch, 0, open_line)
  if filled < usual_capacity * 98 / 100 { panic("only {filled} of {usual_capacity} requests fit") }

  close_all(edit dispatch, 1, filled)
  expect_reply(edit dispatch, "open ann 3 3", "ok")
  expect_reply(edit dispatch, "sync", "syncing")
  expect_reply(edit dispatch, "open r0 0 0", "ok")
  expect_reply(edit dispatch, "commit", "removed 1")

  driver_socket = connect(broker.drivers_port())
  var driver = listener.wrap_outgoing(driver_socket.id(), 60s), total = 0
  expect_reply(edit driver, "status", "status live")
  expect_reply(edit driver, "view 1 0 0 16 16 65", "confirmed 1")
  while read_line(edit driver).cut('=').1?.to_int() is some(count) { total += count }
  if total != 1 { panic("the counts add up to {total}") }
}

fn check_most_left() {
  socket = connect(broker.dispatch_port())
  var dispatch = broker.sign_in(socket)
  filled = fill_from(edit dispatch, 0, open_line)
  close_all(edit dispatch, 115_000, filled)
  expect_reply(edit dispatch, "open ann 3 3", "ok")
  expect_reply(edit dispatch, "open r0 5 5", "ok")

  close_all(edit dispatch, 64_000, 115_000)
  publish_all(edit dispatch, 64_000, 120_000, open_line)
  expect_total(120_001)
  _ = fill_from(edit dispatch, 120_000, open_line)
}

fn check_empty_listings() {
  hq_socket = connect(broker.dispatch_port())
  east_socket = connect(broker.dispatch_port())
  var hq = broker.sign_in(hq_socket), east = broker.sign_in(east_socket, broker.east_token)
  expect_reply(edit east, "open e 1 1", "ok")
  first = fill_from(edit hq, 0, open_line)
  var filled = first
  for _ in 0..3 {
    expect_reply(edit hq, "sync", "syncing")
    expect_reply(edit hq, "commit", "removed {filled}")
    expect_reply(edit east, "open bo 3 3", "ok")
    filled = fill_from(edit hq, 0, open_line)
    if filled < first * 95 / 100 { panic("{first} requests fit at first, and then {filled}") }
  }
}

fn main() {
  broker.run([memory_limit("64")], () => check_one_left(38_595))
  broker.run([memory_limit("180")], () => check_one_left(128_493))
  broker.run([memory_limit("512")], () => check_one_left(339_858))
  broker.run([memory_limit("180")], check_most_left)
  broker.run([memory_limit("180")], check_empty_listings, has_east: true)
}
