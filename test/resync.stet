// Has the built broker commit large listings, and ones that fill its memory. A scene can't show who
// is held up, since work takes no time there.
import tasks
import ./broker { expect_total, fill, open_line, publish_all }
import ./client { Client, connect_driver, sign_in }

const ghosts = 200_000

fn open_ghosts(edit dispatch: Client) { publish_all(edit dispatch, 0, ghosts, open_line) }

fn begin_empty_commit(edit dispatch: Client) {
  dispatch.send("sync\ncommit\n")
  dispatch.expect_line("syncing")
}

fn expect_prompt<R: Any, E>(what: Str, work: fn() -> R fails E) -> R {
  began = Clock.monotonic()
  result = work()
  if Clock.monotonic() - began > 1s { panic("{what} took over a second") }
  result
}

// Pans and opens new requests until the map has only those. Returns how many there are.
fn pan_and_open(edit driver: Client, edit east: Client) -> Int {
  var opened = 0
  loop {
    opened += 1
    expect_prompt("an open", () => { east.expect_reply("open east{opened} 1 1", "ok") })

    // The second view is of the whole map, so its batch has the total.
    expect_prompt("a pan", () => {
      driver.send("view 1 0 0 16 16 1\nview 2 0 0 16777216 16777216 1\n")
      while driver.read_line() != "confirmed 2" {}
    })

    total = driver.read_line().cut('=').1?.to_int() else panic("the batch has no count")
    driver.skip_batch()
    if total < opened { panic("the commit closed another name's request") }
    if total == opened { return opened }
  }
}

fn check_others_carry_on() {
  var hq = sign_in(), east = sign_in(client.east_token)
  var driver = connect_driver()
  open_ghosts(edit hq)
  begin_empty_commit(edit hq)
  opened = pan_and_open(edit driver, edit east)
  hq.expect_line("removed {ghosts}")
  if opened < 10 {
    panic("only {opened} opens and pans got in during the commit")
  }

  expect_total(opened)
}

fn check_sign_in_stops_commit() {
  var first = sign_in()
  open_ghosts(edit first)
  begin_empty_commit(edit first)
  _second = expect_prompt("a sign-in", () => sign_in())

  var driver = connect_driver()
  driver.send("view 1 0 0 16777216 16777216 1\n")
  driver.skip_batch()
  first.expect_line("error replaced")

  // Any update would come before this second confirmation, and any change inside it.
  _ = tasks.sleep(1s)
  driver.expect_reply("view 2 0 0 16777216 16777216 1", "confirmed 2")
  driver.expect_line("end")
}

fn expect_status(status: Str) {
  var driver = connect_driver()
  driver.expect_reply("status", "status {status}")
}

fn check_hang_up_during_commit() {
  var dispatch = sign_in()
  begin_empty_commit(edit dispatch)
  dispatch.expect_line("removed 0")
  open_ghosts(edit dispatch)
  var driver = connect_driver()
  driver.send("view 1 0 0 16777216 16777216 1\nstatus\n")
  driver.skip_batch()
  driver.expect_line("status live")

  // The feed turns stale before the last ghost goes, and the commit still finishes.
  begin_empty_commit(edit dispatch)
  _ = take dispatch
  var is_stale = false
  loop {
    line = driver.read_line()
    if line.starts_with("status") { is_stale = line == "status stale" }
    if line == "count 0/0/0=0" { break }
  }

  if not is_stale { panic("the feed was live after dispatch had hung up") }
  expect_status("stale")
}

// TCP holds this hang-up back behind the opens, so the feed may be live until they're dealt with.
fn check_hang_up_behind_opens(was_live: Bool) {
  var dispatch = sign_in()
  if was_live {
    begin_empty_commit(edit dispatch)
    dispatch.expect_line("removed 0")
  }

  publish_all(edit dispatch, 0, 500_000, open_line)
  var driver = connect_driver()
  driver.expect_reply("status", if was_live { "status live" } else { "status stale" })
  driver.send("view 1 0 0 16777216 16777216 1\n")
  dispatch.expect_reply("sync", "syncing")
  dispatch.send("commit\n" + List.filled_by(30_000, i => "{open_line(i)}\n").join(""))
  _ = take dispatch

  // This ends at a status that's only a repeat, since it comes well after the last change.
  var last_change = Clock.monotonic(), is_live = was_live
  loop {
    line = driver.read_line()
    if not line.starts_with("status") {
      last_change = Clock.monotonic()
    } else if Clock.monotonic() - last_change <= 1s {
      is_live = line == "status live"
    } else {
      if is_live or line != "status stale" { panic("the feed stayed live after a hang-up") }
      return
    }
  }
}

fn check_abandoned_commit_is_never_live() {
  var dispatch = sign_in(), driver = connect_driver()
  driver.expect_reply("status", "status stale")
  open_ghosts(edit dispatch)
  driver.send("view 1 0 0 16777216 16777216 1\n")
  driver.skip_batch()
  begin_empty_commit(edit dispatch)
  _ = take dispatch
  var is_empty = false
  loop {
    match driver.read_line() {
      "status live" => panic("the feed turned live after dispatch had hung up")
      "count 0/0/0=0" => is_empty = true
      "status stale" if is_empty => return
      else => {}
    }
  }
}

// The commit comes in the pause after an update, which a scene's writes are too slow for.
fn check_batch_comes_first() {
  var dispatch = sign_in(), driver = connect_driver()
  driver.send("view 1 0 0 16 16 1\nstatus\n")
  for line in ["confirmed 1", "add 20/0/0=0", "end", "status stale"] { driver.expect_line(line) }

  dispatch.send("open ghost 1 1\n")
  for line in ["update 1", "count 20/0/0=1", "end"] { driver.expect_line(line) }
  dispatch.send("sync\ncommit\n")
  for line in ["update 1", "count 20/0/0=0", "end", "status live"] { driver.expect_line(line) }
}

fn check_full_broker() {
  var dispatch = sign_in()
  begin_empty_commit(edit dispatch)
  dispatch.expect_line("removed 0")
  expect_status("live")

  dispatch.expect_reply("sync", "syncing")
  opened = fill(edit dispatch).opened
  expect_status("stale")
  dispatch.expect_reply("commit", "error incomplete")
  expect_total(opened.size)

  begin_empty_commit(edit dispatch)
  dispatch.expect_line("removed {opened.size}")
  expect_status("live")
  dispatch.expect_reply("open ann 3 3", "ok")
  expect_total(1)
}

fn main() {
  broker.run(check_others_carry_on, has_east: true)
  broker.run(check_sign_in_stops_commit)
  broker.run(check_hang_up_during_commit)
  for was_live in [true, false] { broker.run(() => check_hang_up_behind_opens(was_live)) }
  broker.run(check_abandoned_commit_is_never_live)
  broker.run(check_batch_comes_first)
  for megabytes in broker.tight_megabyte_limits + [180] { broker.run(check_full_broker, megabytes) }
}
