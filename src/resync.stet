// Closes the requests that a name has left out of its listing.
import shared_state
import ./demand { Shared }
import ./request { Listing }
import ./sign_ins { SignIn, SignIns }
import ./turns

// This many close in a few milliseconds, and their ids fit in what a task may hold when memory is
// full.
const slice_size = 256

// Returns how many it closed, or none if a later sign-in stopped it.
pub fn commit(sign_in: SignIn, listing: Listing) -> Int? {
  var removed = 0, worked = 0s
  loop {
    turns.give_way(worked)
    if not SignIns.is_latest(sign_in) { return none }

    began = Clock.monotonic()
    ids = shared_state.read(Shared, demand => demand.find_unlisted(listing, slice_size))
    if ids.is_empty() { return removed }

    // Each has a change of its own, since one for all of them would take too much memory.
    for id in ids {
      shared_state.change(
        Shared,
        (demand, tx) => demand.close_unlisted(edit tx, id, listing),
      ) catch demand.NotOpen(_) {
        continue
      }

      removed += 1
    }

    worked = Clock.monotonic() - began
  }
}
