test "a full broker refuses a new request, but still moves and closes those that it has" {
  here = Point { x: 1, y: 2 }
  var demand = Demand(), tx = Tx.for_test()
  demand.open(edit tx, "a", here, capacity: 1)
  expect demand.open(edit tx, "b", here, capacity: 1) fails Full {}

  demand.open(edit tx, "a", Point { x: 3, y: 4 }, capacity: 1)
  demand.close(edit tx, "a")
  demand.open(edit tx, "b", here, capacity: 1)
}

test "a request is counted where it was last opened, and leaves nothing behind" (
  first: Point,
  second: Point,
  level: grid.Level,
) {
  var demand = Demand(), tx = Tx.for_test()
  demand.open(edit tx, "a", first)
  demand.open(edit tx, "b", second)
  demand.open(edit tx, "a", second)
  expect demand.count(second.cell_at(level)) == 2
  expect demand.tree.tallies.size() == max_level + 1

  demand.close(edit tx, "a")
  expect demand.close(edit tx, "a") fails NotOpen {}
  expect demand.count(second.cell_at(level)) == 1

  demand.close(edit tx, "b")
  expect demand.tree.tallies.is_empty()
}
