// Signs in again while the earlier connection floods the built broker with events, and reads no
// replies. A scene can't do that partway through a flood, since work takes no time there.
import tasks
import server/listener { Connection }
import ./broker { connect, expect_line, read_line }

// Opens new requests until the broker hangs up, or the task is canceled.
fn flood(edit dispatch: Connection) {
  var sent = 0
  while tasks.sleep(0s) is :woke {
    dispatch.send(List.filled_by(1000, i => "open r{sent + i} {i} 0\n").join("")) catch _ { break }
    sent += 1000
  }

  _ = tasks.sleep(forever)
}

// Returns the line with the count of all open requests.
fn ask_for_total(edit driver: Connection) -> Text {
  driver.send("view 1 0 0 16777216 16777216 1\n")
  expect_line(edit driver, "confirmed 1")
  total = read_line(edit driver)
  expect_line(edit driver, "end")
  total
}

fn sign_in_and_watch() {
  _ = tasks.sleep(200ms)
  dispatch_socket = connect(broker.dispatch_port())
  began = Clock.monotonic()
  _ = broker.sign_in(dispatch_socket)
  if Clock.monotonic() - began > 10s { panic("the sign-in waited for the earlier connection") }

  driver_socket = connect(broker.drivers_port())
  var driver = listener.wrap_outgoing(driver_socket.id(), 60s)
  if ask_for_total(edit driver) == "add 0/0/0=0" { panic("the flood hadn't begun") }

  // Any update would come before this second confirmation, and any change inside it.
  _ = tasks.sleep(1s)
  driver.send("view 2 0 0 16777216 16777216 1\n")
  expect_line(edit driver, "confirmed 2")
  expect_line(edit driver, "end")
}

fn check_flood() {
  socket = connect(broker.dispatch_port())
  var earlier = broker.sign_in(socket)
  tasks.cancel_when_with(edit earlier, sign_in_and_watch, dispatch => flood(edit dispatch))
}

fn main() { broker.run([], check_flood) }
