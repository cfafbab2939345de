// Has each kind of client shut down its sending side and read on, which a scene can't do. Its whole
// lines have to be answered, and then it's closed.
import ./broker
import ./client { connect_driver, sign_in }

fn check_half_closes() {
  var dispatch = sign_in()
  dispatch.send("open ann 3 3\nopen bo 5 5")
  Net.shutdown(dispatch.socket)
  dispatch.expect_line("ok")
  dispatch.expect_close()

  var driver = connect_driver()
  driver.send("view 1 0 0 16 16 1\n")
  Net.shutdown(driver.socket)
  for line in ["confirmed 1", "add 20/0/0=1", "end"] { driver.expect_line(line) }
  driver.expect_close()
}

fn main() { broker.run(check_half_closes) }
