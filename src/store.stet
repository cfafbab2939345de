// The one Demand that connections share. Don't move it to the `shared_state` library, whose tables
// never shrink, and which refuses to reuse their room once memory is short.
import ./demand { Demand, Full, NotOpen }
import ./grid { Point }
import ./request { Listing, Owner, RequestId }

must only panic explicitly  // A panic in a change would end the process.

pub shared port Shared = Store { current, open, close, close_unlisted }

pub type Store { demand: Frozen<Demand> }

pub fn new() -> Store { Store { demand: Frozen.of(Demand()) } }

// `look` can't wait, since a change would have to copy all of a Demand that's still being read.
pub fn read<R: Owned>(look: nonblocking fn(Demand) -> R) -> R { look(Shared.current()) }

fn Store.current(self) -> Frozen<Demand> { @demand }

fn Store.open(edit self, id: RequestId, point: Point, owner: Owner) fails Full {
  claim before Demand.open(_, opened, place, opener, capacity) {
    (opened, place, opener, capacity) == (id, point, owner, 1_000_000)
  }

  claim succeeds == Demand.open returned _ and fails == Demand.open failed _
  claim never uses Demand.close

  @demand.edit_value(demand => demand.open(id, point, owner))
}

fn Store.close(edit self, id: RequestId) fails NotOpen {
  claim before Demand.close(_, closed) { closed == id }
  claim succeeds == Demand.close returned _ and fails == Demand.close failed _
  claim never uses Demand.open

  @demand.edit_value(demand => demand.close(id))
}

fn Store.close_unlisted(edit self, id: RequestId, listing: Listing) fails NotOpen {
  claim before Demand.close_unlisted(_, closed, used) { closed == id and used == listing }
  claim never uses Demand.open
  claim never uses Demand.close except [Demand.close_unlisted]

  @demand.edit_value(demand => demand.close_unlisted(id, listing))
}
