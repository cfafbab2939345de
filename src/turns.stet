// Drivers take turns to have their pictures worked out. Otherwise a crowd of them would each get as
// much of the core as the dispatch system does, and every count would fall further and further
// behind. This way an overload only makes updates less frequent.
import semaphore { Semaphore }
import tasks
import server/listener

// New views have a line of their own, so that they don't wait behind everyone's updates.
pub shared port NewViews = Semaphore
pub shared port Updates = Semaphore

pub fn new_line() -> Semaphore { Semaphore.new(1) }

// `work` shouldn't write to a socket, or a slow driver would hold up the whole line.
pub fn wait_for<R: Owned>(line: port Semaphore, work: fn() -> R) -> R {
  semaphore.with_permit(line, () => {
    _ = tasks.sleep(0s)  // The dispatch system runs between any two turns.
    if listener.is_draining() { fail listener.EndReason.draining }
    work()
  }) catch tasks.CancelReason(_) {
    fail listener.EndReason.draining
  }
}
