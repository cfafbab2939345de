// How many riders are in each cell, and a signal for each cell whose count changes.
import tasks
import ./grid { Cell, Point, is_inside, max_level }
import ./rows { Rows }

must only panic explicitly

const cell_changed = tasks.Notify.new()

// Is woken whenever a request opens or closes inside the cell.
pub fn news_of(cell: Cell) -> tasks.Notify { cell_changed.derive(cell.number()) }

// A claim can't ask about `wake_all` itself, so it asks about this.
fn announce(cell: Cell) { news_of(cell).wake_all() }

pub spec fn was_announced(cell: Cell) -> Bool { announce(cell) called }

pub data Tally { count: Int, version: Int }

// The quadtree has a row for each cell that isn't empty, at every level. So a count is one lookup,
// and an event changes one row at each level.
pub type Quadtree {
  pub readonly tallies: Rows<Cell, Tally> = Rows(),
  pub readonly last_version: Int = 0,
}
  claim every cell: Cell {
    if @version(cell) is some(version) { version <= @last_version }
  }

pub fn Quadtree.new() -> Quadtree { Quadtree {} }

pub fn Quadtree.count(self, cell: Cell) -> Int { @tallies.map.get(cell)?.count else 0 }

pub fn Quadtree.version(self, cell: Cell) -> Int? { @tallies.map.get(cell)?.version }

pub fn Quadtree.reserve(edit self, more: rows.Count) { @tallies.reserve(more) }

// A cell that's touched gets a version that was never used before, unless it's left empty.
spec fn Quadtree.has_changed_by(
  self,
  earlier: Quadtree,
  cell: Cell,
  is_touched: Bool,
  amount: Int,
) -> Bool {
  if is_touched {
    @count(cell) == earlier.count(cell) + amount
      and (@version(cell) else @last_version) == @last_version
  } else {
    @tallies.map.get(cell) == earlier.tallies.map.get(cell)
  }
}

pub fn Quadtree.add(edit self, point: Point, amount: Int) {
  claim @last_version == old @last_version + 1
  claim every cell: Cell {
    @has_changed_by(old self, cell, is_inside(point, cell), amount)
  }

  claim every cell: Cell {
    if is_inside(point, cell) { was_announced(cell) }
  }

  @last_version += 1
  for level in 0..max_level + 1 {
    invariant every other: Cell {
      @has_changed_by(old self, other, other.level < level and is_inside(point, other), amount)
    }

    invariant every other: Cell {
      if other.level < level and is_inside(point, other) { was_announced(other) }
    }

    cell = point.cell_at(level)
    count = @count(cell).checked_add(amount) else panic("a count is at most a million")
    if count == 0 {
      @tallies.remove(cell)
    } else {
      @tallies.put(cell, Tally { count, version: @last_version })
    }

    announce(cell)
  }
}
