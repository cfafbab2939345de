// Fills the built broker's memory, which a scene can't do. It has to refuse every `open`, count
// just the requests that it answered with `ok`, and still take every `close`.
import exec
import ./broker { batch_size, expect_total, fill }
import ./client { sign_in }

fn check_full_broker() {
  var dispatch = sign_in()
  opened = fill(edit dispatch)
  expect_total(opened.size)
  dispatch.expect_reply("open {opened[0]} 1 1", "error full")
  dispatch.expect_reply("close nobody", "ok")

  for ids in opened.chunks(batch_size) {
    dispatch.send(ids.map(id => "close {id}\n").join(""))
    for _ in ids { dispatch.expect_line("ok") }
  }

  dispatch.expect_reply("open again 1 1", "ok")
  expect_total(1)
}

fn main() {
  for limit in broker.tight_memory_limits {
    broker.run([exec.EnvVar { name: "STET_MEMORY", value: "{limit}" }], check_full_broker)
  }
}
