test "a full broker refuses a new request, but still moves and closes those that it has" {
  here = Point { x: 1, y: 2 }
  var demand = Demand {}
  demand.open("a", here, capacity: 1)
  expect demand.open("b", here, capacity: 1) fails Full {}

  demand.open("a", Point { x: 3, y: 4 }, capacity: 1)
  demand.close("a")
  demand.open("b", here, capacity: 1)
}
