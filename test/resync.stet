// Has the built broker commit large listings, and ones that fill its memory. A scene can't show who
// is held up, since work takes no time there.
import exec
import random
import tasks
import server/listener { Connection }
import ./broker { batch_size, connect, expect_line, expect_total, fill, read_line, skip_batch }

const ghosts = 200_000

fn open_ghosts(edit dispatch: Connection) {
  var rng = random.new(1)
  for first in 0..ghosts by batch_size {
    events = List.filled_by(
      batch_size,
      i => "open r{first + i} {rng.below(1 << 24)} {rng.below(1 << 24)}\n",
    )
    dispatch.send(events.join(""))
    for _ in events { expect_line(edit dispatch, "ok") }
  }
}

fn begin_empty_commit(edit dispatch: Connection) {
  dispatch.send("sync\ncommit\n")
  expect_line(edit dispatch, "syncing")
}

fn expect_prompt<E>(what: Str, work: fn() fails E) {
  began = Clock.monotonic()
  work()
  if Clock.monotonic() - began > 1s { panic("{what} took over a second") }
}

// Pans and opens new requests until the map has only those. Returns how many there are.
fn pan_and_open(edit driver: Connection, edit east: Connection) -> Int {
  var opened = 0
  loop {
    opened += 1
    expect_prompt("an open", () => {
      east.send("open east{opened} 1 1\n")
      expect_line(edit east, "ok")
    })

    // The second view is of the whole map, so its batch has the total.
    expect_prompt("a pan", () => {
      driver.send("view 1 0 0 16 16 1\nview 2 0 0 16777216 16777216 1\n")
      while read_line(edit driver) != "confirmed 2" {}
    })

    total = read_line(edit driver).cut('=').1?.to_int() else panic("the batch has no count")
    skip_batch(edit driver)
    if total < opened { panic("the commit closed another name's request") }
    if total == opened { return opened }
  }
}

fn check_others_carry_on() {
  hq_socket = connect(broker.dispatch_port())
  east_socket = connect(broker.dispatch_port())
  driver_socket = connect(broker.drivers_port())
  var hq = broker.sign_in(hq_socket), east = broker.sign_in(east_socket, broker.east_token)
  var driver = listener.wrap_outgoing(driver_socket.id(), 60s)
  open_ghosts(edit hq)
  begin_empty_commit(edit hq)
  opened = pan_and_open(edit driver, edit east)
  expect_line(edit hq, "removed {ghosts}")
  if opened < 10 {
    panic("only {opened} opens and pans got in during the commit")
  }

  expect_total(opened)
}

fn check_sign_in_stops_commit() {
  first_socket = connect(broker.dispatch_port())
  var first = broker.sign_in(first_socket)
  open_ghosts(edit first)
  begin_empty_commit(edit first)
  second_socket = connect(broker.dispatch_port())
  expect_prompt("a sign-in", () => { _ = broker.sign_in(second_socket) })

  driver_socket = connect(broker.drivers_port())
  var driver = listener.wrap_outgoing(driver_socket.id(), 60s)
  driver.send("view 1 0 0 16777216 16777216 1\n")
  skip_batch(edit driver)
  expect_line(edit first, "error replaced")

  // Any update would come before this second confirmation, and any change inside it.
  _ = tasks.sleep(1s)
  driver.send("view 2 0 0 16777216 16777216 1\n")
  expect_line(edit driver, "confirmed 2")
  expect_line(edit driver, "end")
}

fn expect_status(status: Str) {
  socket = connect(broker.drivers_port())
  var driver = listener.wrap_outgoing(socket.id(), 60s)
  driver.send("status\n")
  expect_line(edit driver, "status {status}")
}

fn check_hang_up_during_commit() {
  socket = connect(broker.dispatch_port())
  var dispatch = broker.sign_in(socket)
  begin_empty_commit(edit dispatch)
  expect_line(edit dispatch, "removed 0")
  open_ghosts(edit dispatch)
  driver_socket = connect(broker.drivers_port())
  var driver = listener.wrap_outgoing(driver_socket.id(), 60s)
  driver.send("view 1 0 0 16777216 16777216 1\nstatus\n")
  skip_batch(edit driver)
  expect_line(edit driver, "status live")

  // The feed turns stale before the last ghost goes, and the commit still finishes.
  begin_empty_commit(edit dispatch)
  _ = take socket
  var is_stale = false
  loop {
    line = read_line(edit driver)
    if line.starts_with("status") { is_stale = line == "status stale" }
    if line == "count 0/0/0=0" { break }
  }

  if not is_stale { panic("the feed was live after dispatch had hung up") }
  expect_status("stale")
}

// TCP holds this hang-up back behind the opens, so the feed may be live until they're dealt with.
fn check_hang_up_behind_opens(was_live: Bool) {
  socket = connect(broker.dispatch_port())
  var dispatch = broker.sign_in(socket)
  if was_live {
    begin_empty_commit(edit dispatch)
    expect_line(edit dispatch, "removed 0")
  }

  broker.publish_all(edit dispatch, 0, 500_000, broker.open_line)
  driver_socket = connect(broker.drivers_port())
  var driver = listener.wrap_outgoing(driver_socket.id(), 60s)
  broker.expect_reply(edit driver, "status", if was_live { "status live" } else { "status stale" })
  driver.send("view 1 0 0 16777216 16777216 1\n")
  broker.expect_reply(edit dispatch, "sync", "syncing")
  dispatch.send("commit\n" + List.filled_by(30_000, i => "{broker.open_line(i)}\n").join(""))
  _ = take socket

  // This ends at a status that's only a repeat, since it comes well after the last change.
  var last_change = Clock.monotonic(), is_live = was_live
  loop {
    line = read_line(edit driver)
    if not line.starts_with("status") {
      last_change = Clock.monotonic()
    } else if Clock.monotonic() - last_change <= 1s {
      is_live = line == "status live"
    } else {
      if is_live or line != "status stale" { panic("the feed stayed live after a hang-up") }
      return
    }
  }
}

fn check_abandoned_commit_is_never_live() {
  socket = connect(broker.dispatch_port())
  driver_socket = connect(broker.drivers_port())
  var dispatch = broker.sign_in(socket), driver = listener.wrap_outgoing(driver_socket.id(), 60s)
  broker.expect_reply(edit driver, "status", "status stale")
  open_ghosts(edit dispatch)
  driver.send("view 1 0 0 16777216 16777216 1\n")
  skip_batch(edit driver)
  begin_empty_commit(edit dispatch)
  _ = take socket
  var is_empty = false
  loop {
    match read_line(edit driver) {
      "status live" => panic("the feed turned live after dispatch had hung up")
      "count 0/0/0=0" => is_empty = true
      "status stale" if is_empty => return
      else => {}
    }
  }
}

// The commit comes in the pause after an update, which a scene's writes are too slow for.
fn check_batch_comes_first() {
  socket = connect(broker.dispatch_port())
  driver_socket = connect(broker.drivers_port())
  var dispatch = broker.sign_in(socket), driver = listener.wrap_outgoing(driver_socket.id(), 60s)
  driver.send("view 1 0 0 16 16 1\nstatus\n")
  for line in ["confirmed 1", "add 20/0/0=0", "end", "status stale"] {
    expect_line(edit driver, line)
  }

  dispatch.send("open ghost 1 1\n")
  for line in ["update 1", "count 20/0/0=1", "end"] { expect_line(edit driver, line) }
  dispatch.send("sync\ncommit\n")
  for line in ["update 1", "count 20/0/0=0", "end", "status live"] {
    expect_line(edit driver, line)
  }
}

fn check_full_broker() {
  socket = connect(broker.dispatch_port())
  var dispatch = broker.sign_in(socket)
  begin_empty_commit(edit dispatch)
  expect_line(edit dispatch, "removed 0")
  expect_status("live")

  dispatch.send("sync\n")
  expect_line(edit dispatch, "syncing")
  opened = fill(edit dispatch)
  expect_status("stale")
  dispatch.send("commit\n")
  expect_line(edit dispatch, "error incomplete")
  expect_total(opened.size)

  begin_empty_commit(edit dispatch)
  expect_line(edit dispatch, "removed {opened.size}")
  expect_status("live")
  dispatch.send("open ann 3 3\n")
  expect_line(edit dispatch, "ok")
  expect_total(1)
}

fn main() {
  broker.run([], check_others_carry_on, has_east: true)
  broker.run([], check_sign_in_stops_commit)
  broker.run([], check_hang_up_during_commit)
  for was_live in [true, false] { broker.run([], () => check_hang_up_behind_opens(was_live)) }
  broker.run([], check_abandoned_commit_is_never_live)
  broker.run([], check_batch_comes_first)
  for limit in broker.tight_memory_limits + ["180M"] {
    broker.run([exec.EnvVar { name: "STET_MEMORY", value: "{limit}" }], check_full_broker)
  }
}
