import ./grid { map_size }

const half = map_size / 2

fn cell(level: grid.Level, column: grid.Coordinate, row: grid.Coordinate) -> Cell {
  Cell { level, column, row }
}

test "a split that would pass the limit is refused" {
  everywhere = View { left: 0, top: 0, right: map_size, bottom: map_size }
  var cover = Cover(everywhere, 6)
  expect cover.try_split(0)
  expect not cover.try_split(3)
  expect cover.cells == [cell(1, 0, 0), cell(1, 1, 0), cell(1, 0, 1), cell(1, 1, 1)]
}

test "a quarter that only touches the view's edge is left out, and costs nothing" {
  var cover = Cover(View { left: half, top: 0, right: map_size, bottom: half + 1 }, 2)
  expect cover.try_split(0)
  expect cover.cells == [cell(1, 1, 0), cell(1, 1, 1)]
}

test "a single point can't be split" {
  var cover = Cover(View { left: 5, top: 7, right: 6, bottom: 8 }, 4)
  expect not cover.try_split(0)
  expect cover.cells == [cell(max_level, 5, 7)]
}
