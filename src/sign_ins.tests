fn at(time: Duration) -> MonotonicTime { MonotonicTime.distant_past() + 1h + time }

test "the feed is live until the first name falls silent, and dates from the resync that made it so" {
  var register = new(["east", "hq"])
  hq = register.add("hq")
  east = register.add("east")
  register.record(hq, :removed(10), at(0s))
  expect register.status(at(0s)) == :stale
  register.record(east, :removed(20), at(1s))
  register.record(east, :removed(30), at(2s))
  expect register.status(at(4999ms)) == :live(Live { resynced_at: 20, until: at(5s) })
  expect register.status(at(5s)) == :stale
  register.record(hq, :answered, at(6s))
  expect register.status(at(6s)) == :live(Live { resynced_at: 20, until: at(7s) })
}

test "a running commit keeps a name from falling silent, but doesn't end a silence" {
  var register = new(["hq"])
  hq = register.add("hq")
  register.record(hq, :removed(10), at(0s))
  (began, is_live) = each((4s, true), (5s, false))
  register.record(hq, :began_commit, at(began))
  expect (register.status(at(1m)) is :live(_)) == is_live
  register.record(hq, :removed(20), at(1m))
  expect register.status(at(1m))
    == :live(Live { resynced_at: if is_live { 10 } else { 20 }, until: at(65s) })
}

test "a connection that has ended or been replaced can't change the status" (progress: Progress) {
  var register = new(["hq"])
  first = register.add("hq")
  register.record(first, :removed(10), at(0s))
  register.record(first, :hung_up, at(0s))
  register.record(first, progress, at(0s))
  expect register.status(at(0s)) == :stale

  second = register.add("hq")
  register.record(first, progress, at(0s))
  expect register.status(at(0s)) == :stale
  register.record(second, :removed(20), at(0s))
  register.record(first, progress, at(1s))
  expect register.status(at(1s)) == :live(Live { resynced_at: 20, until: at(5s) })
}
