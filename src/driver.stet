// A connection from a driver, who subscribes to one view at a time.
import shared_state
import tasks
import server/listener
import ./changes { Change }
import ./cover { Limit, max_limit }
import ./demand { Shared }
import ./grid { Cell, View }
import ./layout { Picture }
import ./snapshot { Snapshot, Subscription }
import ./turns { NewViews, Updates }
import ./wire

// Events that come closer together than this share an update. A new view doesn't wait for it.
const update_interval = 100ms

const no_news = tasks.Notify.new()  // Nothing wakes this.

pub const options: listener.Options = listener.Options {
  read_timeout: 60s,
  shutdown_timeout: 4s,
  files_per_connection: 0,
  memory_per_connection: 128 * max_limit,
  limits: tasks.Limits { cpu: :per_slice(10s), memory: 16 << 20 },
}

type Command = subscribe(Subscription) | bad_view(u64) | bad_limit(u64)

fn parse_command(line: [u8]) -> Command? {
  ["view", id_word, left, top, right, bottom, limit_word] = wire.words(line) else return none
  id = try id_word.to_u64()
  view = View.on_map(try left.to_int(), try top.to_int(), try right.to_int(), try bottom.to_int())
  limit = Limit.of(try limit_word.to_int())
  :subscribe(Subscription {
    id,
    view: view else return :bad_view(id),
    limit: limit else return :bad_limit(id),
  })
}

fn cell_name(cell: Cell) -> Text { "{cell.level}/{cell.column}/{cell.row}" }

fn format_batch(heading: Str, id: u64, batch: [Change]) -> Text {
  var text = "{heading} {id}\n"
  for change in batch {
    text.add(change.kind.name)
    for cell in change.removed { text.add(" {cell_name(cell)}") }
    for (cell, count) in change.counts { text.add(" {cell_name(cell)}={count}") }
    text.add("\n")
  }

  text + "end\n"
}

// A driver's one subscription, and what they've been sent. Only their own task has it, and it holds
// no queue. So a driver who falls behind skips ahead, and a new view leaves nothing of the old one.
type Feed { shown: Snapshot, next_update: MonotonicTime }

fn take_snapshot(subscription: Subscription) -> Snapshot {
  shared_state.read(Shared, demand => Snapshot(demand, subscription))
}

fn Feed.is_stale(self) -> Bool { shared_state.read(Shared, demand => @shown.is_stale(demand)) }

// Brings `shown` up to date, and returns the changes that do the same for the driver.
fn Feed.catch_up(edit self) -> List<Change> {
  next = take_snapshot(@shown.subscription)
  batch = changes.between(@shown.picture, next.picture)
  @shown = next
  batch
}

// Starts a feed for a driver who already has `held`.
fn confirm(
  edit connection: listener.Connection,
  subscription: Subscription,
  held: Picture,
) -> Feed {
  connection.flush()
  (batch, shown) = turns.wait_for(NewViews, () => {
    next = take_snapshot(subscription)
    (changes.between(held, next.picture), next)
  })

  connection.send(format_batch("confirmed", subscription.id, batch))
  Feed { shown, next_update: Clock.monotonic() + update_interval }
}

// Sends updates until the driver has sent a whole line, or too much for one.
fn Feed.follow(edit self, edit connection: listener.Connection) {
  loop {
    if Clock.monotonic() >= @next_update and @is_stale() {
      connection.flush()
      batch = turns.wait_for(Updates, () => @catch_up())
      if not batch.is_empty() {
        connection.send(format_batch("update", @shown.subscription.id, batch))
      }

      // The pause starts after the write, so that even a slow driver's next view gets to be read.
      connection.flush()
      @next_update = Clock.monotonic() + update_interval
    }

    connection.mark_idle()
    input = connection.buffered()
    if input.has('\n') or input.size > wire.max_line_size + "\r".size { return }

    pause = @next_update - Clock.monotonic()
    _ = if pause > 0s {
      connection.wait_for_more_input_or(no_news, pause, () => false)
    } else {
      connection.wait_for_more_input_or(demand.news_of(@shown.area), forever, () => @is_stale())
    }
  }
}

pub fn handle_connection(edit connection: listener.Connection) {
  // Nothing that a driver sends can change the requests.
  claim shared_state.change never called

  var feed: Feed? = none
  loop {
    connection.mark_idle()
    if edit feed is some(current) { current.follow(edit connection) }
    line = connection.read_line(wire.max_line_size)
    match parse_command(line) else return connection.send("error bad-command\n") {
      :subscribe(subscription) => {
        feed = confirm(edit connection, subscription, feed?.shown.picture else Picture())
        connection.idle_timeout = forever  // A driver may only listen from now on.
      }
      :bad_view(id) => connection.send("refused {id} bad-view\n")
      :bad_limit(id) => connection.send("refused {id} bad-limit\n")
    }
  }
}
