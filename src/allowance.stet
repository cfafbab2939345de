// The memory that's set aside for drivers. It goes by their limits, and not by the cells that they
// have now, since a pan or an update can use the whole limit and is never refused.
import server/config
import ./cover { Limit }

pub const bytes_per_cell = 128

// Working out a batch takes far more than holding it, but only one driver does that at a time.
const working_bytes = 4 << 20

// Up to this limit a driver's task stays under 64 KB, which the runtime allows when it's nearly
// full.
pub const small_limit = 64

pub shared port Allowances = Ledger { total, add }

pub type Ledger { cells: Int = 0 }

pub fn new() -> Ledger { Ledger {} }

pub fn Ledger.total(self) -> Int { @cells }

pub fn Ledger.add(edit self, cells: Int) { @cells += cells }

// One driver's part of the total, which is given back however their connection ends.
pub unique type Allowance { pub readonly cells: Int } cleanup Allowances.add(-cells)

pub fn Allowance.new() -> Allowance { Allowance { cells: 0 } }

fn Allowance.resize(edit self, cells: Int) {
  Allowances.add(cells)
  self = Allowance { cells }  // The old value's cleanup gives back its cells.
}

// Makes it enough for `limit`, or returns false if there's no memory for that.
pub fn Allowance.try_cover(edit self, limit: Limit) -> Bool {
  claim @cells == if result { max(old @cells, limit) } else { old @cells }
  claim result == (limit <= max(old @cells, 64) or config.has_memory_for_growth returned true)

  if limit <= @cells { return true }
  needed = (Allowances.total() - @cells + limit) * bytes_per_cell + working_bytes
  if limit > small_limit and not config.has_memory_for_growth(needed) { return false }
  @resize(limit)
  true
}

pub fn Allowance.trim_to(edit self, limit: Limit) {
  require limit <= @cells
  claim @cells == limit

  @resize(limit)
}
