// Fills the built broker's memory, which a scene can't do. It has to refuse every `open`, count
// just the requests that it answered with `ok`, and still take every `close`.
import exec
import server/listener { Connection }
import ./broker { batch_size, connect, expect_line, fill }

fn expect_total(total: Int) {
  socket = connect(broker.drivers_port())
  var driver = listener.wrap_outgoing(socket.id(), 60s)
  driver.send("view 1 0 0 16777216 16777216 1\n")
  expect_line(edit driver, "confirmed 1")
  expect_line(edit driver, "add 0/0/0={total}")
}

fn expect_reply(edit dispatch: Connection, event: Str, reply: Str) {
  dispatch.send("{event}\n")
  expect_line(edit dispatch, reply)
}

fn check_full_broker() {
  socket = connect(broker.dispatch_port())
  var dispatch = broker.sign_in(socket)
  opened = fill(edit dispatch)
  expect_total(opened.size)
  expect_reply(edit dispatch, "open {opened[0]} 1 1", "error full")
  expect_reply(edit dispatch, "close nobody", "ok")

  for ids in opened.chunks(batch_size) {
    dispatch.send(ids.map(id => "close {id}\n").join(""))
    for _ in ids { expect_line(edit dispatch, "ok") }
  }

  expect_reply(edit dispatch, "open again 1 1", "ok")
  expect_total(1)
}

// Memory grows in jumps. At a few limits, the last jump goes so far that the state refuses any
// change that doesn't remove a row. Which limits those are depends on the build, so this tries a
// range.
const memory_limits: List<Literal> = ["16M", "24M", "30M", "31M", "32M", "33M", "34M", "35M", "36M"]

fn main() {
  for limit in memory_limits {
    broker.run([exec.EnvVar { name: "STET_MEMORY", value: "{limit}" }], check_full_broker)
  }
}
