// Has a few drivers pan without a pause at the largest limit, while many others wait for an update.
// A scene can't show who is held up, since work takes no time there.
import tasks
import server/listener { Connection }
import ./broker { connect, expect_line, skip_batch }

const crowd_size = 400
const largest_view = "view 1 1 1 16777216 16777216 4096\n"

fn time_of<E>(work: fn() fails E) -> Duration {
  began = Clock.monotonic()
  work()
  Clock.monotonic() - began
}

fn check_greedy_drivers() {
  dispatch_socket = connect(broker.dispatch_port())
  var dispatch = broker.sign_in(dispatch_socket)
  dispatch.send(List.filled_by(1000, i => "open r{i} {i * 16_001} {i * 7_919 + 1}\n").join(""))
  for _ in 0..1000 { expect_line(edit dispatch, "ok") }

  sockets = List.filled_by(crowd_size, _ => connect(broker.drivers_port()))
  var crowd = sockets.map(socket => listener.wrap_outgoing(socket.id(), 60s))
  for edit driver in crowd {
    driver.send("view 1 0 0 1 1 1\n")
    skip_batch(edit driver)
  }

  // The crowd's updates are tiny, so all of them should take far less than this.
  greedy_sockets = List.filled_by(3, _ => connect(broker.drivers_port()))
  var greedy = greedy_sockets.map(socket => listener.wrap_outgoing(socket.id(), 60s))
  allowed = time_of(() => {
    greedy[0].send(largest_view.repeat(crowd_size / 4))
    for _ in 0..crowd_size / 4 { skip_batch(edit greedy[0]) }
  })

  for edit driver in greedy { driver.send(largest_view.repeat(2000)) }

  // The best of several rounds is used, since other programs may be running.
  var best: Duration = forever
  for round in 1..=5 {
    _ = tasks.sleep(200ms)
    best = min(best, time_of(() => {
      dispatch.send("open corner{round} 0 0\n")
      expect_line(edit dispatch, "ok")
      for edit driver in crowd {
        for line in ["update 1", "count 24/0/0={round}", "end"] { expect_line(edit driver, line) }
      }
    }))
  }

  if best > allowed {
    panic("the crowd waited {best} for an update, and not under {allowed}")
  }
}

fn main() { broker.run([], check_greedy_drivers) }
