// What a driver is sent at one time: the changes from the cells that they hold to a snapshot's.
import server/listener
import ./changes { Change }
import ./grid { Cell }
import ./layout { Picture, has_no_overlap }
import ./snapshot { Snapshot }

pub type Heading = confirmed | update

// A batch may wait a long time for a slow driver, so it keeps only its text, which takes far less
// memory than its changes.
pub type Batch {
  pub readonly heading: Heading,
  text: Text,
  has_changes: Bool,
  changes: ProofOnly<List<Change>>,
  pub readonly held: ProofOnly<Picture>,
  pub readonly next: ProofOnly<Snapshot>,
}
  claim @text == lines(@heading, @next.subscription.id, @changes)
  claim @has_changes == not @changes.is_empty()
  claim changes.is_difference(@changes, @held, @next.picture)
  claim changes.names_each_cell_once(@changes) and changes.is_in_order(@changes)
  claim if has_no_overlap(@held) { changes.is_safe_to_apply(@changes, @held, @next.picture) }

pub fn Batch.new(heading: Heading, held: Picture, next: Snapshot) -> Batch {
  claim result.heading == heading and identical(result.held, held) and identical(result.next, next)

  needed = changes.between(held, next.picture)
  Batch {
    heading,
    text: lines(heading, next.subscription.id, needed),
    has_changes: not needed.is_empty(),
    changes: proof_only(needed),
    held: proof_only(held),
    next: proof_only(next),
  }
}

fn cell_name(cell: Cell) -> Text { "{cell.level}/{cell.column}/{cell.row}" }

fn lines(heading: Heading, id: u64, needed: [Change]) -> Text {
  var text = "{heading.name} {id}\n"
  for change in needed {
    text.add(change.kind.name)
    for cell in change.removed { text.add(" {cell_name(cell)}") }
    for (cell, count) in change.counts { text.add(" {cell_name(cell)}={count}") }
    text.add("\n")
  }

  text + "end\n"
}

pub fn Batch.send(self, edit connection: listener.Connection) {
  claim before listener.Connection.send(_, bytes) { bytes == @text }

  // It's sent once, unless it's an update that would leave the driver's cells as they are.
  claim listener.Connection.send.calls.size <= 1
  claim if succeeds {
    listener.Connection.send returned _ or (@heading is :update and @held == @next.picture)
  }

  if @heading is :update and not @has_changes { return }
  connection.send(@text)
}
