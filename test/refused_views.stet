// Asks the built broker for more cells than it has memory for. Each driver has to be served, or
// else told that it's full, and nobody may be cut off.
import exec
import server/listener { Connection }
import ./broker { connect, expect_line, fill, read_line, skip_batch }

const whole_map = "0 0 16777216 16777216"

// Returns whether the view was confirmed, and not refused as `full`.
fn ask(edit driver: Connection, view: Str, limit: Int) -> Bool {
  driver.send("view 1 {view} {limit}\n")
  loop {
    heading = read_line(edit driver) catch _ { panic("a driver was cut off at a limit of {limit}") }
    if heading == "refused 1 full" { return false }
    if heading is not "confirmed 1" | "update 1" { panic("a view got {heading}") }
    skip_batch(edit driver)
    if heading == "confirmed 1" { return true }
  }
}

fn expect_confirmed(edit driver: Connection, view: Str, limit: Int) {
  if not ask(edit driver, view, limit) { panic("a limit of {limit} was refused") }
}

fn check_crowd_at_full_broker() {
  first_socket = connect(broker.drivers_port())
  var first = listener.wrap_outgoing(first_socket.id(), 60s)
  expect_confirmed(edit first, whole_map, 64)
  dispatch_socket = connect(broker.dispatch_port())
  var dispatch = broker.sign_in(dispatch_socket)
  opened = fill(edit dispatch)
  expect_confirmed(edit first, whole_map, 64)  // This reads the updates so far.

  sockets = List.filled_by(80, _ => connect(broker.drivers_port()))
  var drivers = sockets.map(socket => listener.wrap_outgoing(socket.id(), 60s))
  for edit driver in drivers {
    if not ask(edit driver, whole_map, 4096) { expect_confirmed(edit driver, whole_map, 64) }
  }

  drivers.push(first)
  dispatch.send("close {opened[0]}\n")
  expect_line(edit dispatch, "ok")
  for edit driver in drivers {
    expect_line(edit driver, "update 1")
    skip_batch(edit driver)
  }
}

fn main() {
  broker.run([exec.EnvVar { name: "STET_MEMORY", value: "180M" }], check_crowd_at_full_broker)
}
