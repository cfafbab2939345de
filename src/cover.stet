// A set of cells that covers a view. It starts as the view's enclosing cell and can only be split,
// so its rules hold whichever cells are chosen for splitting.
import ./grid { Cell, Level, Point, View, cells_nest, is_in_view, is_inside, is_within, max_level }

part proofs/cover

pub const max_limit = 4096

// The most cells that a driver wants.
pub type Limit = Int where 1 <= it <= max_limit

pub type Cover {
  pub readonly view: View,
  pub readonly limit: Limit,
  pub readonly cells: List<Cell>,
}
  claim @cells.size <= @limit
  claim every cell in @cells { @view.overlaps(cell) }
  claim every cell in @cells { is_within(cell, @view.enclosing_cell()) }
  claim every cell in @cells { cell.side() * @limit >= @view.longer_side() }

  // No point is in two cells, and every point of the view is in one.
  claim every point: Point {
    Int(is_in_view(point, @view)) <= cells_over(point, @cells) <= 1
  }

pub spec fn cells_over(point: Point, cells: [Cell]) -> Int {
  cells.count(cell => is_inside(point, cell))
}

pub fn Cover.new(view: View, limit: Limit) -> Cover {
  Cover { view, limit, cells: [view.enclosing_cell()] }
}

fn quarters_in_view(cell: Cell, view: View) -> List<Cell> {
  require cell.level < max_level
  claim every quarter in result { view.overlaps(quarter) and is_within(quarter, cell) }
  claim every quarter in result { quarter.side() == cell.side() / 2 }
  claim every point: Point {
    inside = Int(is_inside(point, cell))
    if is_in_view(point, view) {
      cells_over(point, result) == inside
    } else {
      cells_over(point, result) <= inside
    }
  }

  cell.quarters().filter(quarter => view.overlaps(quarter))
}

// The limit has room for this level's grid. No cell is past that level yet, and one is short of it.
pub spec fn Cover.is_short_of_grid(self, at: Int, level: Level) -> Bool {
  @view.grid_size(level) <= @limit
    and 0 <= at < @cells.size
    and @cells[at].level < level
    and every cell in @cells { cell.level <= level }
}

// Replaces a cell with those of its quarters that are in view. The first of them takes its place,
// and the others go at the end. Returns false if the cell is a single point, if a limit's worth of
// its quarters in a row would fall short of the view, or if there would be too many cells.
pub fn Cover.try_split(edit self, at: Size) -> Bool {
  require at < @cells.size
  claim @view == old @view and @limit == old @limit
  claim if not result { @cells == old @cells }
  claim if result {
    @cells.size >= old @cells.size and every i, cell in @cells {
      if i == at or i >= old @cells.size {
        cell.level == (old @cells)[at].level + 1
      } else {
        cell == (old @cells)[i]
      }
    }
  }

  // It's never refused on the way to a grid that's within the limit.
  claim every level: Level {
    if (old self).is_short_of_grid(at, level) { result }
  }

  cell = @cells[at]
  prove every level: Level {
    if @is_short_of_grid(at, level) { cell.side() / 2 * @limit >= @view.longer_side() }
  } by {
    grid_spans_view(@view, level)
  }

  if cell.level == max_level or cell.side() / 2 * @limit < @view.longer_side() { return false }
  quarters = quarters_in_view(cell, @view)
  prove every level: Level {
    if @is_short_of_grid(at, level) { @cells.size - 1 + quarters.size <= @limit }
  } by {
    if @is_short_of_grid(at, level) {
      no_more_than_grid(@cells.without(at) + quarters, @view, level)
    }
  }

  if @cells.size - 1 + quarters.size > @limit { return false }

  @cells[at] = quarters[0]
  @cells.extend(quarters[1..])

  true
}
