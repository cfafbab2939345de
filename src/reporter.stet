// Tells a driver whether the feed is live, once they've asked. It holds no queue, so a driver who
// falls behind skips to the latest status.
import tasks
import server/listener
import ./backlog { Backlog }
import ./sign_ins { SignIns, Status }
import ./snapshot { Snapshot }
import ./store

const repeat_interval = 5s

// How soon to try again, if a status has to wait for an update or for a slow link.
const retry_interval = 100ms

pub type Reporter {
  pub readonly is_on: Bool = false,
  pub readonly owes_answer: Bool = false,
  said_live: Bool = false,
  next_repeat: MonotonicTime = MonotonicTime.distant_future(),
}

pub fn Reporter.new() -> Reporter { Reporter {} }

pub fn Reporter.ask(edit self) {
  @is_on = true
  @owes_answer = true
}

fn Reporter.is_due(self, status: Status, now: MonotonicTime) -> Bool {
  @owes_answer or (status is :live(_)) != @said_live or now >= @next_repeat
}

// Sends the status if it's due, and if nothing has to reach the driver first. `shown` is their map.
pub fn Reporter.report(
  edit self,
  edit connection: listener.Connection,
  edit unread: Backlog,
  shown: read Snapshot?,
) {
  // Nothing is sent to a driver who hasn't asked, and nothing but the status as it was just read.
  claim before listener.Connection.send(_, line) {
    old @is_on
      and last SignIns.status returned status
      and line == if status is :live(_) { "status live\n" } else { "status stale\n" }
  }

  // They're never told that it's live while their map is behind the resync that made it so.
  claim before listener.Connection.send {
    if last SignIns.status returned :live(live) and shown is some(snapshot) {
      last Snapshot.is_behind(checked, _, live.resynced_at) returned false
        and identical(checked, snapshot)
    }
  }

  claim @is_on == old @is_on
  claim if succeeds and old @owes_answer { @owes_answer or listener.Connection.send returned _ }

  if not @is_on { return }
  now = Clock.monotonic()
  status = SignIns.status(now)
  if not @is_due(status, now) { return }
  if not @owes_answer and not unread.is_short(connection.socket) { return }
  if status is :live(live) and shown is some(snapshot) {
    if store.read(demand => snapshot.is_behind(demand, live.resynced_at)) { return }
  }

  @said_live = status is :live(_)
  @owes_answer = false
  @next_repeat = now + repeat_interval
  connection.send(if @said_live { "status live\n" } else { "status stale\n" })
}

// Is woken when the status may have changed. A driver who hasn't asked has no such news.
pub fn Reporter.news(self) -> tasks.Notify? {
  if @is_on { sign_ins.status_changed } else { none }
}

// How long until `report` has to be called again, unless `news` is woken first.
pub fn Reporter.time_left(self) -> Duration {
  if not @is_on { return forever }
  now = Clock.monotonic()
  status = SignIns.status(now)
  if @is_due(status, now) { return retry_interval }
  (if status is :live(live) { min(live.until, @next_repeat) } else { @next_repeat }) - now
}
