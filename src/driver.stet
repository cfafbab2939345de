// A connection from a driver, who subscribes to one view at a time.
import shared_state
import tasks
import server/listener
import ./changes { Change }
import ./cover { Limit, max_limit }
import ./demand { Shared }
import ./grid { Cell, View }
import ./layout { Picture }
import ./wire

pub const options: listener.Options = listener.Options {
  read_timeout: 60s,
  shutdown_timeout: 4s,
  memory_per_connection: 128 * max_limit,
  limits: tasks.Limits { cpu: :per_slice(10s), memory: 16 << 20 },
}

// The driver chooses the id, and the broker only repeats it.
data Subscription { id: u64, view: View, limit: Limit }

type Command = subscribe(Subscription) | bad_view(u64) | bad_limit(u64)

fn parse_command(line: [u8]) -> Command? {
  ["view", id_word, left, top, right, bottom, limit_word] = wire.words(line) else return none
  id = try id_word.to_u64()
  view = View.on_map(try left.to_int(), try top.to_int(), try right.to_int(), try bottom.to_int())
  limit = Limit.of(try limit_word.to_int())
  :subscribe(Subscription {
    id,
    view: view else return :bad_view(id),
    limit: limit else return :bad_limit(id),
  })
}

fn cell_name(cell: Cell) -> Text { "{cell.level}/{cell.column}/{cell.row}" }

fn format_batch(heading: Str, id: u64, batch: [Change]) -> Text {
  var text = "{heading} {id}\n"
  for change in batch {
    text.add(change.kind.name)
    for cell in change.removed { text.add(" {cell_name(cell)}") }
    for (cell, count) in change.counts { text.add(" {cell_name(cell)}={count}") }
    text.add("\n")
  }

  text + "end\n"
}

// Brings `held` up to date, and returns the changes that do the same for the driver.
fn catch_up(edit held: Picture, subscription: Subscription) -> List<Change> {
  next = shared_state.read(
    Shared,
    demand => layout.picture_of(demand, subscription.view, subscription.limit),
  )
  batch = changes.between(held, next)
  held = next
  batch
}

pub fn handle_connection(edit connection: listener.Connection) {
  // Nothing that a driver sends can change the requests.
  claim shared_state.change never called

  var held = Picture()
  loop {
    connection.mark_idle()
    line = connection.read_line(wire.max_line_size)
    match parse_command(line) else return connection.send("error bad-command\n") {
      :subscribe(subscription) => {
        batch = catch_up(edit held, subscription)
        connection.send(format_batch("confirmed", subscription.id, batch))
      }
      :bad_view(id) => connection.send("refused {id} bad-view\n")
      :bad_limit(id) => connection.send("refused {id} bad-limit\n")
    }
  }
}
