// Why a cover has no more cells than a grid of its smallest: each holds a different one of those.
part of cover

// The first cell of this level, in reading order, that shows part of the view inside `cell`.
spec fn first_part(cell: Cell, view: View, level: Level) -> Cell {
  Point { x: max(cell.corner().x, view.left), y: max(cell.corner().y, view.top) }.cell_at(level)
}

spec fn is_in_grid(cell: Cell, view: View, level: Level) -> Bool {
  (first, last) = (view.first_cell(level), view.last_cell(level))
  cell.level == level
    and first.column <= cell.column <= last.column
    and first.row <= cell.row <= last.row
}

spec fn place_in_grid(cell: Cell, view: View, level: Level) -> Int {
  (first, last) = (view.first_cell(level), view.last_cell(level))
  (cell.row - first.row) * (last.column - first.column + 1) + cell.column - first.column
}

proof fn first_part_is_inside(cell: Cell, view: View, level: Level) {
  require cell.level <= level, view.overlaps(cell)
  claim is_in_grid(first_part(cell, view, level), view, level)
  claim is_inside(first_part(cell, view, level).corner(), cell)

  point = Point { x: max(cell.corner().x, view.left), y: max(cell.corner().y, view.top) }
  prove is_in_view(point, view) and is_inside(point, cell)
  cells_nest(point, point.cell_at(level), cell)
}

proof fn places_are_unique(a: Cell, b: Cell, view: View, level: Level) {
  require is_in_grid(a, view, level), is_in_grid(b, view, level)
  claim 0 <= place_in_grid(a, view, level) < view.grid_size(level)
  claim if place_in_grid(a, view, level) == place_in_grid(b, view, level) { a == b }
}

proof fn no_more_than_grid(cells: [Cell], view: View, level: Level) {
  require every cell in cells { cell.level <= level and view.overlaps(cell) }
  require every point: Point { cells_over(point, cells) <= 1 }
  claim cells.size <= view.grid_size(level)

  prove every cell in cells {
    0 <= place_in_grid(first_part(cell, view, level), view, level) < view.grid_size(level)
  } by {
    first_part_is_inside(cell, view, level)
    places_are_unique(first_part(cell, view, level), first_part(cell, view, level), view, level)
  }

  prove every j in 0..cells.size {
    every i in 0..j {
      place_in_grid(first_part(cells[i], view, level), view, level)
        != place_in_grid(first_part(cells[j], view, level), view, level)
    }
  } by {
    first_part_is_inside(cells[i], view, level)
    first_part_is_inside(cells[j], view, level)
    places_are_unique(
      first_part(cells[i], view, level),
      first_part(cells[j], view, level),
      view,
      level,
    )
    prove cells_over(first_part(cells[i], view, level).corner(), cells) <= 1
  }

  pigeonhole_in_range(
    cells,
    cell => place_in_grid(first_part(cell, view, level), view, level),
    0,
    view.grid_size(level),
  )
}

// All of a grid's cells, in a row, would span the view.
proof fn grid_spans_view(view: View, level: Level) {
  claim (1 << (max_level - level)) * view.grid_size(level) >= view.longer_side()

  (first, last) = (view.first_cell(level), view.last_cell(level))
  (columns, rows) = (last.column - first.column + 1, last.row - first.row + 1)
  prove columns >= 1 and rows >= 1
  prove view.grid_size(level) >= max(columns, rows)
  prove (1 << (max_level - level)) * max(columns, rows) >= view.longer_side() by { cases level }
}
