// Signs in again while the earlier connection floods the built broker with events, and reads no
// replies. A scene can't do that partway through a flood, since work takes no time there.
import tasks
import ./broker
import ./client { Client, connect_driver, sign_in }

// Opens new requests until the broker hangs up, or the task is canceled.
fn flood(edit dispatch: Client) {
  var sent = 0
  while tasks.sleep(0s) is :woke {
    dispatch.send(List.filled_by(1000, i => "open r{sent + i} {i} 0\n").join("")) catch _ { break }
    sent += 1000
  }

  _ = tasks.sleep(forever)
}

// Returns the line with the count of all open requests.
fn ask_for_total(edit driver: Client) -> Text {
  driver.expect_reply("view 1 0 0 16777216 16777216 1", "confirmed 1")
  total = driver.read_line()
  driver.expect_line("end")
  total
}

fn sign_in_and_watch() {
  _ = tasks.sleep(200ms)
  began = Clock.monotonic()
  _later = sign_in()
  if Clock.monotonic() - began > 10s { panic("the sign-in waited for the earlier connection") }

  var driver = connect_driver()
  if ask_for_total(edit driver) == "add 0/0/0=0" { panic("the flood hadn't begun") }

  // Any update would come before this second confirmation, and any change inside it.
  _ = tasks.sleep(1s)
  driver.expect_reply("view 2 0 0 16777216 16777216 1", "confirmed 2")
  driver.expect_line("end")
}

fn check_flood() {
  var earlier = sign_in()
  tasks.cancel_when_with(edit earlier, sign_in_and_watch, dispatch => flood(edit dispatch))
}

fn main() { broker.run(check_flood) }
