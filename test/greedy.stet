// Has a few drivers pan without a pause at the largest limit, while many others wait for an update.
// A scene can't show who is held up, since work takes no time there.
import tasks
import ./broker
import ./client { connect_driver, sign_in }

const crowd_size = 400
const largest_view = "view 1 1 1 16777216 16777216 4096\n"

fn time_of<E>(work: fn() fails E) -> Duration {
  began = Clock.monotonic()
  work()
  Clock.monotonic() - began
}

fn check_greedy_drivers() {
  var dispatch = sign_in()
  broker.publish_all(edit dispatch, 0, 1000, i => "open r{i} {i * 16_001} {i * 7_919 + 1}")

  var crowd = List.filled_by(crowd_size, _ => connect_driver())
  for edit driver in crowd {
    driver.send("view 1 0 0 1 1 1\n")
    driver.skip_batch()
  }

  // The crowd's updates are tiny, so all of them should take far less than this.
  var greedy = List.filled_by(3, _ => connect_driver())
  allowed = time_of(() => {
    greedy[0].send(largest_view.repeat(crowd_size / 4))
    for _ in 0..crowd_size / 4 { greedy[0].skip_batch() }
  })

  for edit driver in greedy { driver.send(largest_view.repeat(2000)) }

  // The best of several rounds is used, since other programs may be running.
  var best: Duration = forever
  for round in 1..=5 {
    _ = tasks.sleep(200ms)
    best = min(best, time_of(() => {
      dispatch.expect_reply("open corner{round} 0 0", "ok")
      for edit driver in crowd {
        for line in ["update 1", "count 24/0/0={round}", "end"] { driver.expect_line(line) }
      }
    }))
  }

  if best > allowed {
    panic("the crowd waited {best} for an update, and not under {allowed}")
  }
}

fn main() { broker.run(check_greedy_drivers) }
