// Works out and sends the batches that keep one driver's map up to date.
import tasks
import server/listener
import ./backlog { Backlog }
import ./batch { Batch, Heading }
import ./layout { Picture }
import ./quadtree
import ./snapshot { Snapshot, Subscription }
import ./store
import ./turns { Queue }

// Events that come closer together than this share an update. A new view doesn't wait for it.
const update_interval = 100ms

// A driver's one subscription, and what they've been sent. Only their own task has it, and it holds
// no queue. So a driver who falls behind skips ahead, and a new view leaves nothing of the old one.
pub type Feed { pub readonly shown: Snapshot, next_update: MonotonicTime }

pub spec fn was_last_sent(snapshot: Snapshot) -> Bool {
  last Batch.send(sent) returned _ and identical(sent.next, snapshot)
}

fn Feed.needs_update(self) -> Bool {
  claim last Snapshot.needs_update(asked) returned answer
    and identical(asked, @shown)
    and result == answer

  store.read(demand => @shown.needs_update(demand))
}

// How much longer the next update has to wait.
pub fn Feed.pause_left(self) -> Duration { max(@next_update - Clock.monotonic(), 0s) }

pub fn Feed.is_update_due(self) -> Bool { @pause_left() == 0s and @needs_update() }

// Is woken by each event that may call for an update.
pub fn Feed.news(self) -> tasks.Notify { quadtree.news_of(@shown.area) }

// Waits for a turn. Returns the subscription's snapshot at that time, and the batch that takes a
// driver there from `held`.
fn catch_up(
  queue: Queue,
  heading: Heading,
  subscription: Subscription,
  held: Picture,
) -> (Snapshot, Batch) {
  claim if succeeds { result.0.subscription == subscription }
  claim if succeeds { result.1.heading == heading }
  claim if succeeds { identical(result.1.held, held) }
  claim if succeeds { identical(result.1.next, result.0) }
  claim if succeeds {
    last Snapshot.new returned latest and identical(latest, result.0)
  }

  // A turn never waits on a socket, so a slow driver can't hold up the others.
  claim never uses network

  turns.wait_for(queue, () => {
    next = store.read(demand => Snapshot(demand, subscription))
    batch = Batch(heading, held, next)
    (next, batch)
  })
}

// Starts a feed for a driver who already has `held`.
pub fn confirm(
  edit connection: listener.Connection,
  subscription: Subscription,
  take held: Picture,
) -> Feed {
  claim if succeeds {
    was_last_sent(result.shown) and result.shown.subscription == subscription
  }

  connection.flush()
  (shown, batch) = catch_up(:new_views, :confirmed, subscription, held)
  _ = take held  // The write may wait for a slow driver, who shouldn't hold two pictures meanwhile.
  batch.send(edit connection)
  Feed { shown, next_update: Clock.monotonic() + update_interval }
}

// Sends an update, if one is needed and it's time for it.
pub fn Feed.update(edit self, edit connection: listener.Connection, edit unread: Backlog) {
  claim @shown.subscription == old @shown.subscription
  claim if succeeds {
    if Batch.send called { was_last_sent(@shown) } else { identical(@shown, old @shown) }
  }

  if not @is_update_due() { return }
  connection.flush()
  if unread.is_short(connection.socket) {
    (next, batch) = catch_up(:updates, :update, @shown.subscription, @shown.picture)
    @shown = next
    batch.send(edit connection)
    connection.flush()
  }

  // The pause starts after the write, so that even a slow driver's next view gets to be read.
  @next_update = Clock.monotonic() + update_interval
}
