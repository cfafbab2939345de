// Closes the requests that a name has left out of its listing.
import server/listener
import ./demand { Demand }
import ./request { Listing }
import ./sign_ins { SignIn, SignIns }
import ./store { Shared }
import ./turns
import ./wire

// This many close in a few milliseconds, and their ids fit in what a task may hold when memory is
// full.
const slice_size = 256

fn has_hung_up(edit connection: listener.Connection) -> Bool {
  (connection.wait_for(wire.no_news, 0s, () => false) catch :aborted { return true })
    is :peer_closed
}

spec fn found_none(listing: Listing) -> Bool { last Demand.has_unlisted(_, listing) returned false }

// Returns how many it closed, or none if a later sign-in stopped it.
pub fn commit(edit connection: listener.Connection, sign_in: SignIn, listing: Listing) -> Int? {
  // It only closes what the listing leaves out, and only while the sign-in is the latest.
  claim never uses Shared.open
  claim never uses Shared.close
  claim before Shared.close_unlisted(listing: used) {
    used == listing
      and last SignIns.is_latest(sign_in) returned true
      and after turns.give_way returned _ { SignIns.is_latest(sign_in) returned true }
  }

  // It only gives a number, or puts the name in step, once none of those is left.
  claim before sign_ins.record(_, progress) {
    if progress is :removed(version) {
      found_none(listing) and last Demand.last_version returned version
    }
  }

  claim if succeeds {
    if result is not none {
      found_none(listing)
    } else {
      last SignIns.is_latest(sign_in) returned false
    }
  }

  connection.flush()
  connection.mark_idle()  // So a shutdown that stops the commit still says goodbye.
  sign_ins.record(sign_in, :began_commit)
  var removed = 0, worked = 0s
  loop {
    turns.give_way(worked)
    if has_hung_up(edit connection) { sign_ins.record(sign_in, :hung_up) }
    if not SignIns.is_latest(sign_in) { return none }

    began = Clock.monotonic()
    if not store.read(demand => demand.has_unlisted(listing)) {
      sign_ins.record(sign_in, :removed(store.read(demand => demand.last_version())))
      return removed
    }

    ids = store.read(demand => demand.find_unlisted(listing, slice_size))
    for id in ids {
      Shared.close_unlisted(id, listing) catch demand.NotOpen(_) { continue }

      removed += 1
    }

    worked = Clock.monotonic() - began
  }
}
