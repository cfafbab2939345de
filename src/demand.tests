import ./grid { max_level }

test "a full broker refuses a new request, but still moves and closes those that it has" {
  here = Point { x: 1, y: 2 }
  var demand = Demand()
  demand.open("a", here, owner: 0, capacity: 1)
  expect demand.open("b", here, owner: 0, capacity: 1) fails Full {}

  demand.open("a", Point { x: 3, y: 4 }, owner: 0, capacity: 1)
  demand.close("a")
  demand.open("b", here, owner: 0, capacity: 1)
}

test "a request is counted where it was last opened, and leaves nothing behind" (
  first: Point,
  second: Point,
  level: grid.Level,
) {
  var demand = Demand()
  demand.open("a", first, owner: 0)
  demand.open("b", second, owner: 0)
  demand.open("a", second, owner: 0)
  expect demand.count(second.cell_at(level)) == 2
  expect demand.tree.tallies.map.size == max_level + 1

  demand.close("a")
  expect demand.close("a") fails NotOpen {}
  expect demand.count(second.cell_at(level)) == 1

  demand.close("b")
  expect demand.tree.tallies.map.is_empty()
}

test "a listing leaves out the requests that its name opened last, and not since it began" (
  point: Point,
  mine: Owner,
) {
  other = if mine == 0 { 1 } else { mine - 1 }
  var demand = Demand()
  demand.open("theirs", point, other)
  demand.open("won", point, other)
  for id in ["listed", "lost", "won", "ghost"] { demand.open(id, point, mine) }

  listing = demand.begin_listing(mine)
  demand.open("new", point, mine)
  demand.open("listed", point, mine)
  demand.open("lost", point, other)
  expect demand.count(point.cell_at(max_level)) == 6
  expect demand.find_unlisted(listing, 6).sorted() == ["ghost", "won"]
  expect demand.find_unlisted(listing, 1).size == 1
}
