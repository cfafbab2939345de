// Which dispatch connection may publish for each name: the one that signed in last. How those
// connections stand decides whether the feed is live.
import tasks
import ./request { Owner }
import ./standing { Progress, Standing }

const signed_in = tasks.Notify.new()

// Is woken when the feed may have turned live or stale, except by a name's falling silent.
pub const status_changed = tasks.Notify.new()

// None of these asks whether there's memory, since the dispatch system has to be able to sign in
// when it's short, to close requests.
pub shared port SignIns = Register { add, is_latest, record, status }

// The `number`th sign-in under a name.
pub type SignIn { pub readonly name: Text, pub readonly owner: Owner, number: Int }

// Is woken by each later sign-in under the same name.
pub fn SignIn.news(self) -> tasks.Notify { signed_in.derive_from_text(@name) }

// Takes its name out of step however the connection ends.
pub unique type Presence { sign_in: SignIn } cleanup record(sign_in, :hung_up)

pub fn Presence.new(sign_in: SignIn) -> Presence { Presence { sign_in } }

pub fn record(sign_in: SignIn, progress: Progress) {
  SignIns.record(sign_in, progress, Clock.monotonic())
}

pub data Live {
  resynced_at: Int,      // The demand's version after the resync that made the feed live.
  until: MonotonicTime,  // No name can fall silent sooner.
}

pub type Status = stale | live(Live)

data Row { owner: Owner, count: Int = 0, standing: Standing = :out_of_step }

pub type Register { rows: Map<Text, Row>, resynced_at: Int = 0 }

// Every name has a row from the start, so that a sign-in takes no memory.
pub fn new(names: [Text]) -> Register {
  Register { rows: Map.of_pairs(List.filled_by(names.size, i => (names[i], Row { owner: i }))) }
}

spec fn Register.has_issued(self, sign_in: SignIn) -> Bool {
  @rows.get(sign_in.name) is some(row) and sign_in.number <= row.count
}

pub fn Register.add(edit self, name: Str) -> SignIn {
  claim result.name == name and @is_latest(result) and @has_issued(result)
  claim every now: MonotonicTime { @status(now) is :stale }

  // It replaces every earlier sign-in under that name, for good, and none under another name.
  claim every earlier: SignIn {
    if (old self).has_issued(earlier) {
      @has_issued(earlier)
        and @is_latest(earlier) == (earlier.name != name and (old self).is_latest(earlier))
    }
  }

  edit row = @rows.get(name) else panic("a valid token's name has a row")
  row.count += 1
  row.standing = :out_of_step
  sign_in = SignIn { name, owner: row.owner, number: row.count }
  sign_in.news().wake_all()
  status_changed.wake_all()
  sign_in
}

pub fn Register.is_latest(self, sign_in: SignIn) -> Bool {
  @rows.get(sign_in.name)?.count == sign_in.number
}

// Does nothing if the sign-in has been replaced.
pub fn Register.record(edit self, sign_in: SignIn, progress: Progress, now: MonotonicTime) {
  claim if not (old self).is_latest(sign_in) { identical(self, old self) }
  claim every name: Text {
    name == sign_in.name or @rows.get(name) == (old @rows).get(name)
  }

  // It replaces no sign-in, and brings none back.
  claim every name: Text { @rows.get(name)?.count == (old @rows).get(name)?.count }

  // A feed that a commit makes live dates from that commit.
  claim if progress is :removed(version) and (old self).status(now) is :stale {
    if @status(now) is :live(live) { live.resynced_at == version }
  }

  if @rows.get(sign_in.name)?.count != sign_in.number { return }
  if progress is :removed(version) and @status(now) is :stale { @resynced_at = version }

  edit row = @rows.get(sign_in.name) else panic("the latest sign-in has a row")
  was_trusted = row.standing.is_trusted(now)
  row.standing = row.standing.after(progress, now)
  if row.standing.is_trusted(now) != was_trusted { status_changed.wake_all() }
}

pub fn Register.status(self, now: MonotonicTime) -> Status {
  // It's live just when every name is in step, and is committing or was answered in the last 5 s.
  claim if now >= MonotonicTime.distant_future() {
    result is :stale
  } else {
    (result is :live(_)) == every _, row in @rows {
      row.standing is :committing or (row.standing is :in_step(answered) and now - answered < 5s)
    }
  }

  claim if result is :live(live) { live.resynced_at == @resynced_at }

  var until = MonotonicTime.distant_future()
  for _, row in @rows { until = min(until, row.standing.trusted_until()) }
  if now < until { :live(Live { resynced_at: @resynced_at, until }) } else { :stale }
}
