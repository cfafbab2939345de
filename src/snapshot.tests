import ./grid { Point }

type Near = Int where 0 <= it < 8
type Rider = ann | bo | cy
type Event = open(Rider, Near, Near) | close(Rider)
type SmallLimit = Int where 1 <= it <= 12

fn apply(edit demand: Demand, event: Event) {
  match event {
    :open(rider, x, y) => demand.open(rider.name, Point { x, y }, owner: 0)
    :close(rider) => demand.close(rider.name) catch _ {}
  }
}

test "a snapshot that needs no update has the cells that would be chosen now" (
  before: List<Event>,
  after: List<Event>,
  left: Near,
  top: Near,
  limit: SmallLimit,
) {
  view = View { left, top, right: left + each(1, 3), bottom: top + 2 }
  var demand = Demand()
  for event in before { apply(edit demand, event) }
  largest = each(1, 2, map_size)
  snapshot = Snapshot(demand, Subscription { id: 1, view, limit, largest })
  for event in after {
    apply(edit demand, event)
    expect snapshot.needs_update(demand)
      or snapshot.picture == layout.picture_of(demand, view, limit, largest)
  }
}

test "a move inside the area calls for an update, and events outside it don't" {
  var demand = Demand()
  apply(edit demand, :open(:ann, 0, 0))
  view = View { left: 0, top: 0, right: 4, bottom: 4 }
  snapshot = Snapshot(demand, Subscription { id: 1, view, limit: 4 })
  apply(edit demand, :open(:bo, 4, 0))
  expect not snapshot.needs_update(demand)

  apply(edit demand, :open(:ann, 3, 3))
  expect snapshot.needs_update(demand)
}
