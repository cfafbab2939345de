// A subscription's picture at one moment, with what it takes to tell when that's out of date.
import ./cover { Limit }
import ./demand { Demand, agree_inside, requests_inside, same_version_means_same_counts }
import ./grid { Cell, View, is_within, map_size }
import ./layout { Largest, Picture, fits, is_fine_enough }

// The driver chooses the id, and the broker only repeats it.
pub data Subscription { id: u64, view: View, limit: Limit, largest: Largest = map_size }

pub type Snapshot {
  pub readonly subscription: Subscription,
  pub readonly picture: Picture,
  pub readonly area: Cell,  // Nothing outside this cell affects the picture.
  version: Int?,
  taken_at: Int,  // The whole demand's version.
  pub readonly source: ProofOnly<Demand>,
}
  claim fits(@picture, @subscription.view, @subscription.limit)
  claim is_fine_enough(@picture, @subscription.view, @subscription.limit, @subscription.largest)
  claim has_counts_of(@picture, @source)
  claim @area == @subscription.view.enclosing_cell()
  claim every cell, _ in @picture { is_within(cell, @area) }
  claim @version == @source.version(@area)
  claim @taken_at == @source.last_version()

spec fn has_counts_of(picture: Picture, demand: Demand) -> Bool {
  every cell, count in picture { count == requests_inside(demand.open_requests, cell) }
}

pub fn Snapshot.new(demand: Demand, subscription: Subscription) -> Snapshot {
  claim result.subscription == subscription and identical(result.source, demand)
  claim identical(
    result.picture,
    layout.picture_of(demand, subscription.view, subscription.limit, subscription.largest),
  )

  area = subscription.view.enclosing_cell()
  Snapshot {
    subscription,
    picture: layout.picture_of(demand, subscription.view, subscription.limit, subscription.largest),
    area,
    version: demand.version(area),
    taken_at: demand.last_version(),
    source: proof_only(demand),
  }
}

pub fn Snapshot.needs_update(self, demand: Demand) -> Bool {
  // A driver is never left with a wrong count, however many events there have been since.
  claim if demand.follows(@source) and not result {
    has_counts_of(@picture, demand) and agree_inside(@source, demand, @area)
  } by {
    same_version_means_same_counts(@source, demand, @area)
  }

  claim if identical(demand, @source) { not result }

  demand.version(@area) != @version
}

// Whether the picture may be missing a change from when the demand's version was `version` or less.
pub fn Snapshot.is_behind(self, demand: Demand, version: Int) -> Bool {
  claim if demand.follows(@source) and not result {
    @source.last_version() >= version or has_counts_of(@picture, demand)
  }

  @taken_at < version and @needs_update(demand)
}
