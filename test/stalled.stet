// Fills the built broker while drivers who have stopped reading hold as much memory as they can.
// Dispatch has to get its replies and be able to sign in, and a driver who reads keeps their feed.
import random
import tasks
import ./broker { close_line, fill, publish_all, take_every_place }
import ./client { Client, connect_driver, sign_in }

// Each of these replaces all of a driver's cells, with ones that have the longest names.
fn pan(id: Int, limit: Int) -> Text {
  left = 16_000_000 + 64 * id
  "view {id} {left} 16000000 {left + 64} 16000064 {limit} 1\n"
}

fn fall_behind(edit driver: Client, pans: Int, limit: Int) {
  driver.send(List.filled_by(pans + 1, id => pan(id, limit)).join(""))
  driver.skip_batch()
}

// Every way for a driver to hold memory: in cells, in a batch, just freed, or in the connection's
// buffers.
type Habit = listen | pan | lower_limit | flood_bad_views | flood_statuses

fn Habit.play(self, edit driver: Client, limit: Int) {
  fall_behind(edit driver, if self is :pan { 40 } else { 0 }, limit)
  line = match self {
    :listen | :pan => return
    :lower_limit => {
      driver.send(pan(1, 64))
      return driver.skip_batch()
    }
    :flood_bad_views => "view 1 0 0 0 0 1\n"
    :flood_statuses => "status\n"
  }

  _ = Net.write_some(driver.socket, line.repeat(100_000))
}

fn expect_service(edit reader: Client) {
  began = Clock.monotonic()
  var dispatch = sign_in()
  if Clock.monotonic() - began > 1s { panic("the sign-in took over a second") }

  publish_all(edit dispatch, 0, 10_000, close_line, at_once: 10_000)
  reader.send("view 2 0 0 16777216 16777216 64\n")
  while reader.read_line() != "confirmed 2" {}
}

// Drivers take all but `free_places` of the places, and each does `misbehave`. Returns how many
// requests then fit, when they're sent `at_once` at a time.
fn check_crowd<E>(free_places: Size, at_once: Size, misbehave: fn(edit Client) fails E) -> Int {
  var dispatch = sign_in()
  var reader = connect_driver()
  reader.expect_reply("view 1 0 0 16 16 4", "confirmed 1")

  var crowd = take_every_place()
  crowd.truncate(crowd.size - free_places)
  for edit driver in crowd { misbehave(edit driver) }
  _ = tasks.sleep(30ms * crowd.size)

  filled = fill(edit dispatch, at_once: at_once).first_refused
  expect_service(edit reader)
  filled
}

fn check_opens_one_at_a_time() {
  filled = check_crowd(3, 1, driver => fall_behind(edit driver, 3, 4096))
  if filled < 80_763 * 98 / 100 { panic("only {filled} requests fit") }
}

// At most of these, the requests' last step goes far past 70%.
const megabyte_limits = [16, 18, 20, 30, 34, 40, 46]

fn check_mixed_crowd(edit rng: random.Rng, favorite: Habit) {
  _ = check_crowd(0, 5000, driver => {
    habit = if rng.below(4) > 0 { favorite } else { Habit.all[rng.below(Habit.all.size)] }
    habit.play(edit driver, [64, 256, 1024, 4096, 4096, 4096][rng.below(6)])
  })
}

fn check_crowd_far_behind() {
  _ = check_crowd(0, 5000, driver => fall_behind(edit driver, 40, 4096))
}

// Until the broker has to drop them, drivers with large limits keep their feeds too.
fn check_listeners_are_kept() {
  var crowd = take_every_place()
  for edit driver in crowd[..50] { fall_behind(edit driver, 0, 4096) }
  var dispatch = sign_in()
  _ = fill(edit dispatch)
  for edit driver in crowd { driver.expect_reply("status", "status stale") }
}

fn was_reset(edit driver: Client) -> Bool {
  driver.send("status\n") catch :aborted { return true }
  while (driver.read_line() catch :aborted { return true }) != "status stale" {}
  false
}

// Of drivers with the same large limit, those who have stopped reading are the ones to go.
fn check_who_is_dropped() {
  var dispatch = sign_in()
  var stalled = List.filled_by(50, _ => connect_driver())
  for edit driver in stalled { fall_behind(edit driver, 3, 4096) }
  var listeners = List.filled_by(10, _ => connect_driver())
  for edit driver in listeners { fall_behind(edit driver, 0, 4096) }
  _ = tasks.sleep(2s)

  _ = fill(edit dispatch)
  for edit driver in listeners { driver.expect_reply("status", "status stale") }
  for edit driver in stalled {
    if was_reset(edit driver) { return }
  }

  panic("none of the stalled drivers was reset")
}

fn main() {
  broker.run(check_listeners_are_kept, megabytes: 128)
  broker.run(check_who_is_dropped, megabytes: 128)
  var rng = random.new(1)
  for megabytes in megabyte_limits {
    for favorite in Habit.all {
      Log.line("at {megabytes} MB, most drivers {favorite.name}")
      broker.run(() => check_mixed_crowd(edit rng, favorite), megabytes)
    }
  }

  broker.run(check_opens_one_at_a_time, megabytes: 128)
  for megabytes in [32, 128, 512] { broker.run(check_crowd_far_behind, megabytes) }
}
