fn cell(level: grid.Level, column: grid.Coordinate, row: grid.Coordinate) -> Cell {
  Cell { level, column, row }
}

test "a driver who has the picture is told nothing" (picture: Picture) {
  expect between(picture, picture).is_empty()
}

test "each kind of change, with those that free cells first" {
  held = Map.of_pairs([
    (cell(2, 0, 0), 5),
    (cell(2, 1, 0), 1),
    (cell(2, 2, 0), 2),
    (cell(3, 0, 2), 3),
    (cell(4, 2, 4), 4),
    (cell(2, 1, 1), 9),
  ])
  next = Map.of_pairs([
    (cell(2, 3, 3), 0),
    (cell(3, 0, 0), 2),
    (cell(5, 7, 7), 3),
    (cell(2, 1, 0), 1),
    (cell(2, 2, 0), 6),
    (cell(2, 0, 1), 7),
  ])
  expect between(held, next) == [
    Change { kind: :drop, removed: [cell(2, 1, 1)] },
    Change { kind: :merge, removed: [cell(3, 0, 2), cell(4, 2, 4)], counts: [(cell(2, 0, 1), 7)] },
    Change { kind: :count, counts: [(cell(2, 2, 0), 6)] },
    Change {
      kind: :split,
      removed: [cell(2, 0, 0)],
      counts: [(cell(3, 0, 0), 2), (cell(5, 7, 7), 3)],
    },
    Change { kind: :add, counts: [(cell(2, 3, 3), 0)] },
  ]
}
