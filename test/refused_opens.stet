// Fills the built broker's memory, which a scene can't do. It has to refuse every `open`, count
// just the requests that it answered with `ok`, and still take every `close`.
import ./broker { close_line, expect_total, fill, publish_all }
import ./client { sign_in }

fn check_full_broker() {
  var dispatch = sign_in()
  opened = fill(edit dispatch).opened
  expect_total(opened.size)
  dispatch.expect_reply("open r{opened[0]} 1 1", "error full")
  dispatch.expect_reply("close nobody", "ok")

  publish_all(edit dispatch, 0, opened.size, i => close_line(opened[i]))
  dispatch.expect_reply("open again 1 1", "ok")
  expect_total(1)
}

fn main() {
  for megabytes in broker.tight_megabyte_limits { broker.run(check_full_broker, megabytes) }
}
