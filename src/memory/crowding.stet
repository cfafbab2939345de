// Drops drivers when memory is short, before the runtime starts to stop whichever task next needs
// some. The runtime keeps a driver from growing too far, but not requests from growing beside them.
import net
import runtime
import tasks
import ../backlog
import ./marks
import ./seats { Seated, Seats, seat_left }

// A driver with a small limit only gets this far behind by sending lines faster than they read.
const far_behind_bytes = 64 << 10

// The runtime takes a few seconds to take back what a task has freed.
const release_time = 10s

// Who may be dropped, in the order that they go.
type Group = large_and_behind | large | far_behind | lately_large

fn Group.has(self, driver: Seated, unread_bytes: Int, now: MonotonicTime) -> Bool {
  // A driver who keeps up, and hasn't had a large limit lately, is in no group.
  claim if result {
    driver.cells > 64 or now - driver.last_large < 10s or unread_bytes > 65_536
  }

  match self {
    :large_and_behind => driver.is_large() and unread_bytes > backlog.max_bytes
    :large => driver.is_large()
    :far_behind => unread_bytes > far_behind_bytes
    :lately_large => now - driver.last_large < release_time
  }
}

fn Group.must_go(self) -> Bool {
  limit = runtime.read(:memory_limit) else return false
  used = runtime.read(:memory) else return false
  used
    > if self is :large_and_behind {
      limit / 100 * marks.drop_stalled_percent
    } else {
      limit / 100 * marks.drop_others_percent - marks.drop_others_margin
    }
}

// Returns once the driver's memory has been freed, so that no more are dropped than need be.
fn drop_driver(socket: net.ConnId) {
  Net.cancel_holder(socket)
  _ = seat_left.wait_until(100ms, () => not Seats.has(socket))
  _ = tasks.sleep(0s)
}

// Call this after anything that the runtime lets take memory when it's short. It may wait.
pub fn relieve() {
  if not Seats.is_check_due(runtime.read(:memory) else return) { return }
  for group in Group.all {
    for at in reverse 0..Seats.size() {
      if not group.must_go() { break }
      driver = Seats.get(at) else continue  // Others may have left during a wait.
      if group.has(driver, Net.unacked_bytes(driver.socket), Clock.monotonic()) {
        drop_driver(driver.socket)
      }
    }
  }
}
