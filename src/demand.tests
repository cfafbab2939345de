test "a full broker refuses a new request, but still moves and closes those that it has" {
  here = Point { x: 1, y: 2 }
  var demand = Demand {}
  demand.open("a", here, capacity: 1)
  expect demand.open("b", here, capacity: 1) fails Full {}

  demand.open("a", Point { x: 3, y: 4 }, capacity: 1)
  demand.close("a")
  demand.open("b", here, capacity: 1)
}

test "a request is counted where it was last opened, and leaves nothing behind" (
  first: Point,
  second: Point,
  level: grid.Level,
) {
  var demand = Demand {}
  demand.open("a", first)
  demand.open("b", second)
  demand.open("a", second)
  expect demand.count(second.cell_at(level)) == 2
  expect demand.tree.counts.size() == max_level + 1

  demand.close("a")
  demand.close("a")
  expect demand.count(second.cell_at(level)) == 1

  demand.close("b")
  expect demand.tree.counts.is_empty()
}
