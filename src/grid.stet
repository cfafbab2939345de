// The map, which is a square of whole-numbered points, and the quadtree's cells on it.

pub const max_level = 24
pub const map_size = 1 << max_level

pub type Coordinate = Int where 0 <= it < map_size
pub data Point { x: Coordinate, y: Coordinate }

// Level 0 has one cell, the whole map. Each level divides the cells above it into quarters.
pub type Level = Int where 0 <= it <= max_level

pub data Cell { level: Level, column: Coordinate, row: Coordinate }
  where column < 1 << level and row < 1 << level

pub const whole_map: Cell = Cell { level: 0, column: 0, row: 0 }

// A cell includes its left and top edges. The other two belong to its neighbors.
pub spec fn is_inside(point: Point, cell: Cell) -> Bool {
  side = 1 << (max_level - cell.level)
  cell.column * side <= point.x < (cell.column + 1) * side
    and cell.row * side <= point.y < (cell.row + 1) * side
}

pub fn Point.cell_at(self, level: Level) -> Cell {
  claim result.level == level

  // At each level a point is in exactly one cell, even if it's on a boundary.
  claim every cell: Cell {
    (cell.level == level and is_inside(self, cell)) == (cell == result)
  }

  shift = max_level - level
  Cell { level, column: @x >> shift, row: @y >> shift }
}
