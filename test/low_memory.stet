// Fills the built broker's memory, which a scene can't do. It has to refuse every `open`, count
// just the requests that it answered with `ok`, and still take every `close`.
import exec
import ./broker { batch_size, connect, expect_line, expect_reply, expect_total, fill }

fn check_full_broker() {
  socket = connect(broker.dispatch_port())
  var dispatch = broker.sign_in(socket)
  opened = fill(edit dispatch)
  expect_total(opened.size)
  expect_reply(edit dispatch, "open {opened[0]} 1 1", "error full")
  expect_reply(edit dispatch, "close nobody", "ok")

  for ids in opened.chunks(batch_size) {
    dispatch.send(ids.map(id => "close {id}\n").join(""))
    for _ in ids { expect_line(edit dispatch, "ok") }
  }

  expect_reply(edit dispatch, "open again 1 1", "ok")
  expect_total(1)
}

fn main() {
  for limit in broker.tight_memory_limits {
    broker.run([exec.EnvVar { name: "STET_MEMORY", value: "{limit}" }], check_full_broker)
  }
}
