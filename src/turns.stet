// Drivers take turns to have their pictures worked out. Otherwise a crowd of them would each get as
// much of the core as the dispatch system does, and every count would fall further and further
// behind. This way an overload only makes updates less frequent.
import semaphore { Semaphore }
import tasks
import server/listener

// New views have a queue of their own, so that they don't wait behind everyone's updates.
pub type Queue = new_views | updates

// A queue that's had the core to itself owes the other one no more than this.
const max_lead = 20ms

const queues_changed = tasks.Notify.new()

pub shared port Turns = Queues { handle, may_go, charge, is_idle }

// One turn can take a hundred times as long as another, and a driver can ask for any number of
// views. So while both queues are busy they get equal time, and not equal numbers of turns.
pub type Queues {
  new_views: Semaphore,
  updates: Semaphore,
  lead: Duration = 0s,  // How much more time new views have had than updates.
}

pub fn new() -> Queues {
  Queues { new_views: Semaphore.new(1), updates: Semaphore.new(1) }
}

pub fn Queues.handle(edit self, queue: Queue, request: semaphore.Request) -> semaphore.Response {
  queues_changed.wake_all()
  match queue {
    :new_views => @new_views.handle(request)
    :updates => @updates.handle(request)
  }
}

pub fn Queues.may_go(self, queue: Queue) -> Bool {
  match queue {
    :new_views => @lead <= 0s or @updates.is_idle()
    :updates => @lead >= 0s or @new_views.is_idle()
  }
}

pub fn Queues.is_idle(self) -> Bool { @new_views.is_idle() and @updates.is_idle() }

pub fn Queues.charge(edit self, queue: Queue, time: Duration) {
  queues_changed.wake_all()
  @lead = (@lead + if queue is :new_views { time } else { -time }).clamp(-max_lead, max_lead)
}

// `work` shouldn't write to a socket, or a slow driver would hold up the whole queue.
pub fn wait_for<R: Owned>(queue: Queue, work: fn() -> R) -> R {
  semaphore.with_permit_from(
    request => Turns.handle(queue, request),
    () => {
      _ = tasks.sleep(0s)  // The dispatch system runs between any two turns.
      _ = queues_changed.wait_until(forever, () => Turns.may_go(queue))
      if listener.is_draining() { fail listener.EndReason.draining }
      began = Clock.monotonic()
      result = work()
      Turns.charge(queue, Clock.monotonic() - began)
      result
    },
  ) catch tasks.CancelReason(_) {
    fail listener.EndReason.draining
  }
}

// Call this between the slices of other long work. Every task gets to run, and drivers who are
// queued get as much time as the last slice took, which may be many turns.
pub fn give_way(worked: Duration) {
  _ = tasks.sleep(0s)
  _ = queues_changed.wait_until(worked, () => Turns.is_idle())
  if listener.is_draining() { fail listener.EndReason.draining }
}
