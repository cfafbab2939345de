// Fills the built broker at the memory limits that README.md gives, and then closes requests. As
// many have to fit as it says, and their room has to be usable again.
import ./broker { close_line, expect_total, fill, open_line, publish_all }
import ./client { Client, connect_driver, sign_in }

fn check_one_left(usual_capacity: Int) {
  var dispatch = sign_in()
  filled = fill(edit dispatch).first_refused
  if filled < usual_capacity * 98 / 100 { panic("only {filled} of {usual_capacity} requests fit") }

  publish_all(edit dispatch, 1, filled, close_line)
  dispatch.expect_reply("open ann 3 3", "ok")
  dispatch.expect_reply("sync", "syncing")
  dispatch.expect_reply("open r0 0 0", "ok")
  dispatch.expect_reply("commit", "removed 1")

  var driver = connect_driver(), total = 0
  driver.expect_reply("status", "status live")
  driver.expect_reply("view 1 0 0 16 16 65", "confirmed 1")
  while driver.read_line().cut('=').1?.to_int() is some(count) { total += count }
  if total != 1 { panic("the counts add up to {total}") }
}

fn check_most_left() {
  var dispatch = sign_in()
  filled = fill(edit dispatch).first_refused
  publish_all(edit dispatch, 115_000, filled, close_line)
  dispatch.expect_reply("open ann 3 3", "ok")
  dispatch.expect_reply("open r0 5 5", "ok")

  publish_all(edit dispatch, 64_000, 115_000, close_line)
  publish_all(edit dispatch, 64_000, 120_000, open_line)
  expect_total(120_001)
  _ = fill(edit dispatch, first: 120_000)
}

fn check_empty_listings() {
  var hq = sign_in(), east = sign_in(client.east_token)
  east.expect_reply("open e 1 1", "ok")
  first = fill(edit hq).first_refused
  var filled = first
  for _ in 0..3 {
    hq.expect_reply("sync", "syncing")
    hq.expect_reply("commit", "removed {filled}")
    east.expect_reply("open bo 3 3", "ok")
    filled = fill(edit hq).first_refused
    if filled < first * 95 / 100 { panic("{first} requests fit at first, and then {filled}") }
  }
}

fn main() {
  broker.run(() => check_one_left(38_595), megabytes: 64)
  broker.run(() => check_one_left(128_493), megabytes: 180)
  broker.run(() => check_one_left(339_858), megabytes: 512)
  broker.run(check_most_left, megabytes: 180)
  broker.run(check_empty_listings, megabytes: 180, has_east: true)
}
