test "a point on a boundary is in the cell that begins there" {
  half = map_size / 2
  expect Point { x: half, y: half - 1 }.cell_at(1) == Cell { level: 1, column: 1, row: 0 }
  expect Point { x: half - 1, y: half }.cell_at(1) == Cell { level: 1, column: 0, row: 1 }
}

test "the top level is the whole map, and the bottom level is single points" (point: Point) {
  expect point.cell_at(0) == Cell { level: 0, column: 0, row: 0 }
  expect point.cell_at(max_level) == Cell { level: max_level, column: point.x, row: point.y }
}
