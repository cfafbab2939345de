// Asks the built broker for more cells than it has memory for. Each driver has to be served, or
// else told that it's full, and nobody may be cut off.
import tasks
import ./broker { close_line, fill, publish_all, take_every_place }
import ./client { Client, connect_driver, sign_in }

const whole_map = "0 0 16777216 16777216"
const halves: List<Text> = ["0 0 8388608 16777216", "8388608 0 16777216 16777216"]

// With a LARGEST of 1, each of these uses the whole limit even if it's empty, and its cells have
// the longest names.
const far_corners: List<Text> = [
  "16777088 16777152 16777152 16777216",
  "16777152 16777152 16777216 16777216",
]

const megabyte_limits = [16, 20, 32, 48, 64]

// Returns whether the view was confirmed, and not refused as `full`.
fn ask(edit driver: Client, view: Str, limit: Int) -> Bool {
  driver.send("view 1 {view} {limit}\n")
  loop {
    heading = driver.read_line() catch _ { panic("a driver was cut off at a limit of {limit}") }
    if heading == "refused 1 full" { return false }
    if heading is not "confirmed 1" | "update 1" { panic("a view got {heading}") }
    driver.skip_batch()
    if heading == "confirmed 1" { return true }
  }
}

fn expect_confirmed(edit driver: Client, view: Str, limit: Int) {
  if not ask(edit driver, view, limit) { panic("a limit of {limit} was refused") }
}

fn check_crowd_at_full_broker() {
  var first = connect_driver()
  expect_confirmed(edit first, whole_map, 64)
  var dispatch = sign_in()
  opened = fill(edit dispatch).opened
  expect_confirmed(edit first, whole_map, 64)  // This reads the updates so far.

  var drivers = List.filled_by(80, _ => connect_driver())
  for edit driver in drivers {
    if not ask(edit driver, whole_map, 4096) { expect_confirmed(edit driver, whole_map, 64) }
  }

  drivers.push(first)
  dispatch.expect_reply(close_line(opened[0]), "ok")
  for edit driver in drivers {
    driver.expect_line("update 1")
    driver.skip_batch()
  }
}

// Returns the largest of a few limits that's confirmed. The view is one point, so it takes almost
// no memory until the driver pans.
fn ask_for_most(edit driver: Client) -> Int {
  for limit in [4096, 2048, 1024, 512, 256, 128] {
    if ask(edit driver, "0 0 1 1", limit) { return limit }
  }

  expect_confirmed(edit driver, "0 0 1 1", 64)
  64
}

// Drivers in every place get the most that they can, and then all hold as much memory as that
// allows.
fn check_every_place(percent_kept: Int, views: [Text], largest: Str) {
  var dispatch = sign_in()
  opened = fill(edit dispatch).opened
  kept = opened.size * percent_kept / 100
  publish_all(edit dispatch, kept, opened.size, i => close_line(opened[i]))

  var drivers = take_every_place()
  var limits = List<Int>()
  for edit driver in drivers { limits.push(ask_for_most(edit driver)) }

  pans = 6
  for i, limit in limits {
    for pan in 0..pans {
      drivers[i].send("view 1 {views[pan % 2]} {limit} {largest}\n")
    }
  }

  _ = tasks.sleep(20ms * drivers.size)
  for edit driver in drivers {
    for _ in 0..pans {
      driver.expect_line("confirmed 1") catch _ { panic("a driver was cut off in a pan") }
      driver.skip_batch()
    }
  }
}

// Drivers are refused once their limits add up to too much, even before they hold any cells.
// They're let in when another lowers their limit, or leaves.
fn check_room_is_given_back() {
  var dispatch = sign_in()
  publish_all(edit dispatch, 0, 4000, i => "open r{i} {i * 1001} {i * 1003}")

  var drivers = take_every_place()
  var served = 0
  while served < drivers.size and ask(edit drivers[served], "0 0 1 1", 4096) { served += 1 }
  if not 2 <= served < drivers.size { panic("{served} of {drivers.size} drivers were served") }

  expect_confirmed(edit drivers[0], "0 0 1 1", 1)
  expect_confirmed(edit drivers[served], "0 0 1 1", 4096)
  _ = drivers.remove(1)
  _ = tasks.sleep(1s)
  expect_confirmed(edit drivers[0], "0 0 1 1", 4096)
}

fn main() {
  broker.run(check_room_is_given_back, megabytes: 16)
  broker.run(check_crowd_at_full_broker, megabytes: 180)
  for megabytes in megabyte_limits {
    for percent_kept in [100, 60, 30] {
      broker.run(() => check_every_place(percent_kept, halves, largest: ""), megabytes)
    }

    broker.run(() => check_every_place(0, far_corners, largest: "1"), megabytes)
  }
}
