// The map, which is a square of whole-numbered points, and the quadtree's cells on it.

pub const max_level = 24
pub const map_size = 1 << max_level

pub type Coordinate = Int where 0 <= it < map_size
pub data Point { x: Coordinate, y: Coordinate }

// Level 0 has one cell, the whole map. Each level divides the cells above it into quarters.
pub type Level = Int where 0 <= it <= max_level

pub data Cell { level: Level, column: Coordinate, row: Coordinate }
  where column < 1 << level and row < 1 << level

// A cell includes its left and top edges. The other two belong to its neighbors.
pub spec fn is_inside(point: Point, cell: Cell) -> Bool {
  side = 1 << (max_level - cell.level)
  cell.column * side <= point.x < (cell.column + 1) * side
    and cell.row * side <= point.y < (cell.row + 1) * side
}

// All of `inner` lies in `outer`, which may be the same cell.
pub spec fn is_within(inner: Cell, outer: Cell) -> Bool {
  (small, large) = (1 << (max_level - inner.level), 1 << (max_level - outer.level))
  outer.level <= inner.level
    and outer.column * large <= inner.column * small
    and (inner.column + 1) * small <= (outer.column + 1) * large
    and outer.row * large <= inner.row * small
    and (inner.row + 1) * small <= (outer.row + 1) * large
}

pub spec fn Cell.corner(self) -> Point {
  claim is_inside(result, self)

  Point { x: @column << (max_level - @level), y: @row << (max_level - @level) }
}

// Two cells only overlap if one lies in the other.
pub proof fn cells_nest(point: Point, a: Cell, b: Cell) {
  require is_inside(point, a), is_inside(point, b), b.level <= a.level
  claim is_within(a, b) and (a.level == b.level) == (a == b)
}

pub fn Point.cell_at(self, level: Level) -> Cell {
  claim result.level == level

  // At each level a point is in exactly one cell, even if it's on a boundary.
  claim every cell: Cell {
    (cell.level == level and is_inside(self, cell)) == (cell == result)
  }

  shift = max_level - level
  Cell { level, column: @x >> shift, row: @y >> shift }
}

pub fn Cell.side(self) -> Int { 1 << (max_level - @level) }

pub fn Cell.number(self) -> Int { (1 << (2 * @level)) + (@row << @level) + @column }

pub proof fn numbers_are_unique(a: Cell, b: Cell) { claim (a.number() == b.number()) == (a == b) }

pub fn Cell.parent(self) -> Cell? {
  claim if result is some(parent) {
    parent.level == @level - 1 and is_within(self, parent)
  } else {
    @level == 0
  }

  if @level == 0 { return none }
  Cell { level: @level - 1, column: @column / 2, row: @row / 2 }
}

// In reading order.
pub fn Cell.quarters(self) -> [Cell; 4] {
  require @level < max_level
  claim every quarter in result { is_within(quarter, self) }

  // The quarters share out the cell's points.
  claim every point: Point {
    result.count(quarter => is_inside(point, quarter)) == Int(is_inside(point, self))
  }

  (level, column, row) = (@level + 1, 2 * @column, 2 * @row)
  [
    Cell { level, column, row },
    Cell { level, column: column + 1, row },
    Cell { level, column, row: row + 1 },
    Cell { level, column: column + 1, row: row + 1 },
  ]
}

// A rectangle on the map. Like a cell, it includes its left and top edges, and not the other two.
pub data View { left: Int, top: Int, right: Int, bottom: Int }
  where 0 <= left < right <= map_size and 0 <= top < bottom <= map_size

pub spec fn is_in_view(point: Point, view: View) -> Bool {
  view.left <= point.x < view.right and view.top <= point.y < view.bottom
}

// Returns none if the rectangle is empty, or isn't all on the map.
pub fn View.on_map(left: Int, top: Int, right: Int, bottom: Int) -> View? {
  claim (result is not none)
    == (0 <= left < right <= 16_777_216 and 0 <= top < bottom <= 16_777_216)
  claim if result is some(view) {
    (view.left, view.top, view.right, view.bottom) == (left, top, right, bottom)
  }

  if not (0 <= left < right <= map_size and 0 <= top < bottom <= map_size) { return none }
  View { left, top, right, bottom }
}

pub fn View.longer_side(self) -> Int { max(@right - @left, @bottom - @top) }

pub spec fn View.first_cell(self, level: Level) -> Cell {
  Point { x: @left, y: @top }.cell_at(level)
}

pub spec fn View.last_cell(self, level: Level) -> Cell {
  Point { x: @right - 1, y: @bottom - 1 }.cell_at(level)
}

// How many cells of this level it takes to cover the view.
pub spec fn View.grid_size(self, level: Level) -> Int {
  claim result >= 1

  (first, last) = (@first_cell(level), @last_cell(level))
  (last.column - first.column + 1) * (last.row - first.row + 1)
}

// The smallest cell that holds the whole view.
pub fn View.enclosing_cell(self) -> Cell {
  claim every point: Point {
    if is_in_view(point, self) { is_inside(point, result) }
  }

  first = Point { x: @left, y: @top }
  last = Point { x: @right - 1, y: @bottom - 1 }
  var level: Level = max_level
  while first.cell_at(level) != last.cell_at(level) { level -= 1 }
  first.cell_at(level)
}

pub fn View.overlaps(self, cell: Cell) -> Bool {
  claim every point: Point {
    if is_in_view(point, self) and is_inside(point, cell) { result }
  }

  claim if result {
    any point: Point { is_in_view(point, self) and is_inside(point, cell) }
  }

  side = cell.side()
  (left, top) = (cell.column * side, cell.row * side)
  spec corner = Point { x: max(left, @left), y: max(top, @top) }
  prove if left < @right and @left < left + side and top < @bottom and @top < top + side {
    is_in_view(corner, self) and is_inside(corner, cell)
  }

  left < @right and @left < left + side and top < @bottom and @top < top + side
}
