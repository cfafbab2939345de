// What has been written to a driver, and hasn't reached them yet. A socket takes hundreds of
// kilobytes before a write has to wait, and on a slow link that's many seconds of old counts.
import net
import server/listener

pub const max_bytes = 4096

pub type Backlog { timeout: Duration, bytes: Int = 0, unchanged_since: MonotonicTime }

pub fn Backlog.new(timeout: Duration) -> Backlog {
  Backlog { timeout, unchanged_since: Clock.monotonic() }
}

// Whether there's little enough on its way for another update to follow it. Fails as a write would,
// if the driver has taken none of it for `timeout`.
pub fn Backlog.is_short(edit self, socket: net.Conn) -> Bool {
  (bytes, now) = (Net.unacked_bytes(socket), Clock.monotonic())
  is_short = bytes <= max_bytes
  if is_short or bytes != @bytes { self = Backlog { ..self, bytes, unchanged_since: now } }
  if now - @unchanged_since >= @timeout { fail listener.EndReason.aborted }
  is_short
}
