// Fills the built broker's memory, which a scene can't do. It has to refuse every `open`, count
// just the requests that it answered with `ok`, and still take every `close` and serve its drivers.
import exec
import net
import random
import tasks
import server/listener { Connection }
import ./broker { connect, expect_line, read_line }

const batch_size = 500

// Opens requests all over the map until one is refused, and returns the ids that got `ok`.
fn fill(edit dispatch: Connection) -> List<Text> {
  var rng = random.new(1), opened = List<Text>(), sent = 0
  while opened.size == sent {
    ids = List.filled_by(batch_size, i => "r{sent + i}")
    dispatch.send(ids.map(id => "open {id} {rng.below(1 << 24)} {rng.below(1 << 24)}\n").join(""))
    sent += batch_size
    if sent > 200_000 { panic("the broker never said that it was full") }
    for id in ids {
      match read_line(edit dispatch) {
        "ok" => opened.push(id)
        "error full" => {}
        else => panic("{id} got an unknown reply")
      }
    }
  }

  opened
}

fn expect_total(total: Int) {
  socket = connect(broker.drivers_port())
  var driver = listener.wrap_outgoing(socket.id(), 60s)
  driver.send("view 1 0 0 16777216 16777216 1\n")
  expect_line(edit driver, "confirmed 1")
  expect_line(edit driver, "add 0/0/0={total}")
}

fn expect_largest_view() {
  socket = connect(broker.drivers_port())
  var driver = listener.wrap_outgoing(socket.id(), 60s)
  driver.send("view 1 0 0 16777216 16777216 4096\n")
  expect_line(edit driver, "confirmed 1")
  while read_line(edit driver) != "end" {}
}

fn expect_reply(edit dispatch: Connection, event: Str, reply: Str) {
  dispatch.send("{event}\n")
  expect_line(edit dispatch, reply)
}

fn check_full_broker() {
  socket = connect(broker.dispatch_port())
  var dispatch = broker.sign_in(socket)
  opened = fill(edit dispatch)
  expect_total(opened.size)
  expect_largest_view()
  expect_reply(edit dispatch, "open {opened[0]} 1 1", "error full")
  expect_reply(edit dispatch, "close nobody", "ok")

  for ids in opened.chunks(batch_size) {
    dispatch.send(ids.map(id => "close {id}\n").join(""))
    for _ in ids { expect_line(edit dispatch, "ok") }
  }

  expect_reply(edit dispatch, "open again 1 1", "ok")
  expect_total(1)
}

// Connects drivers until the broker has no place for another.
fn take_every_place() -> List<net.Conn> {
  var sockets = List<net.Conn>()
  loop {
    socket = connect(broker.drivers_port())
    var driver = listener.wrap_outgoing(socket.id(), 60s)
    driver.send("view 0 0 0 0 0 1\n")
    if read_line(edit driver) == "error too-many-connections" { return sockets }
    sockets.push(socket)
  }
}

// A driver holds the most while a batch that replaces all of their cells is waiting to be read.
fn pan_without_reading(edit driver: Connection) {
  for id in 1..=8 {
    left = (id % 2) << 23
    driver.send("view {id} {left} 0 {left + (1 << 23)} 16777216 4096\n")
  }
}

// Every driver that the broker lets in is served, even if they all hold as much as they can while
// it has as many requests as it will take.
fn check_full_house() {
  socket = connect(broker.dispatch_port())
  var dispatch = broker.sign_in(socket)
  sockets = take_every_place()
  var drivers = sockets.map(place => listener.wrap_outgoing(place.id(), 60s))
  if drivers.is_empty() { panic("no driver was let in") }
  _ = fill(edit dispatch)
  for edit driver in drivers { pan_without_reading(edit driver) }
  _ = tasks.sleep(30ms * drivers.size)
  for edit driver in drivers {
    while read_line(edit driver) != "confirmed 8" {}
    while read_line(edit driver) != "end" {}
  }
}

fn run_with_memory<E>(limit: Literal, check: fn() fails E) {
  broker.run([exec.EnvVar { name: "STET_MEMORY", value: "{limit}" }], check)
}

// Memory grows in jumps. At a few limits, the last jump goes so far that the state refuses any
// change that doesn't remove a row. Which limits those are depends on the build, so this tries a
// range.
const memory_limits: List<Literal> = ["16M", "24M", "30M", "31M", "32M", "33M", "34M", "35M", "36M"]

const full_house_limits: List<Literal> = ["32M", "40M", "48M", "64M", "70M", "90M"]

fn main() {
  for limit in full_house_limits { run_with_memory(limit, check_full_house) }
  for limit in memory_limits { run_with_memory(limit, check_full_broker) }
}
