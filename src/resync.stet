// Closes the requests that a name has left out of its listing.
import shared_state
import tasks
import server/listener
import ./demand { Shared }
import ./request { Listing }
import ./sign_ins { SignIn, SignIns }
import ./turns

// This many close in a few milliseconds, and their ids fit in what a task may hold when memory is
// full.
const slice_size = 256

const no_news = tasks.Notify.new()  // Nothing wakes this.

fn has_hung_up(edit connection: listener.Connection) -> Bool {
  (connection.wait_for(no_news, 0s, () => false) catch :aborted { return true }) is :peer_closed
}

// Returns how many it closed, or none if a later sign-in stopped it.
pub fn commit(edit connection: listener.Connection, sign_in: SignIn, listing: Listing) -> Int? {
  connection.flush()
  connection.mark_idle()  // So a shutdown that stops the commit still says goodbye.
  sign_ins.record(sign_in, :began_commit)
  var removed = 0, worked = 0s
  loop {
    turns.give_way(worked)
    if has_hung_up(edit connection) { sign_ins.record(sign_in, :hung_up) }
    if not SignIns.is_latest(sign_in) { return none }

    began = Clock.monotonic()
    ids = shared_state.read(Shared, demand => demand.find_unlisted(listing, slice_size))
    if ids.is_empty() {
      sign_ins.record(sign_in, :removed(shared_state.read(Shared, demand => demand.last_version())))
      return removed
    }

    // Each has a change of its own, since one for all of them would take too much memory.
    for id in ids {
      shared_state.change(
        Shared,
        (demand, tx) => demand.close_unlisted(edit tx, id, listing),
      ) catch demand.NotOpen(_) {
        continue
      }

      removed += 1
    }

    worked = Clock.monotonic() - began
  }
}
