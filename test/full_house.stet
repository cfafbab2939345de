// Takes every place that the built broker has for a driver, and has all but one of them hold as
// much memory as they can. While the requests take a quarter of the memory, nobody may be cut off.
import tasks
import ./broker { open_line, publish_all, take_every_place }
import ./client { Client, connect_driver, sign_in }

const megabyte_limits = [128, 90, 64, 48, 32]
const requests_per_megabyte = 150
const last_view = 8

// A driver holds the most while a batch that replaces all of their cells is waiting to be read.
fn pan_without_reading(edit driver: Client) {
  for id in 1..=last_view {
    left = (id % 2) << 23
    driver.send("view {id} {left} 0 {left + (1 << 23)} 16777216 4096\n")
  }
}

fn read_every_batch(edit driver: Client) {
  while driver.read_line() != "confirmed {last_view}" {}
  while driver.read_line() != "end" {}
}

fn check_full_house(requests: Int) {
  var dispatch = sign_in()
  publish_all(edit dispatch, 0, requests, open_line)

  var slow = take_every_place()
  var quick = slow.pop() else panic("no driver was let in")
  for edit driver in slow { pan_without_reading(edit driver) }
  _ = tasks.sleep(30ms * slow.size)
  pan_without_reading(edit quick)
  read_every_batch(edit quick) catch _ { panic("slow drivers got a quick one cut off") }
  for edit driver in slow { read_every_batch(edit driver) }
}

// As many drivers fit as README.md says, and no more.
fn check_places(expected: Size) {
  var drivers = List<Client>()
  for i in 0..=expected {
    var driver = connect_driver()
    reply = if i < expected { "confirmed 1" } else { "error too-many-connections" }
    driver.expect_reply("view 1 0 0 16 16 64", reply)
    drivers.push(driver)
  }
}

fn main() {
  for (megabytes, places) in [(64, 32), (128, 64), (180, 90), (512, 256), (600, 344)] {
    broker.run(() => check_places(places), megabytes)
  }

  for megabytes in megabyte_limits {
    broker.run(() => check_full_house(megabytes * requests_per_megabyte), megabytes)
  }
}
