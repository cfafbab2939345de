// Why no cell is left too large: it stays a candidate, and nothing smaller is split before it.
part of layout

// It's larger than the driver wants, and the limit has room for a whole grid of its quarters.
spec fn must_split(cell: Cell, view: View, limit: Limit, largest: Largest) -> Bool {
  cell.side() > largest and cell.level < max_level and view.grid_size(cell.level + 1) <= limit
}

// The candidates are in order, and each stands for a different one of the cover's cells.
spec fn is_queue_for(candidates: [Candidate], cover: Cover, largest: Largest) -> Bool {
  is_heap(candidates, goes_first)
    and candidates.all_distinct(candidate => candidate.at)
    and every candidate in candidates {
      candidate.at < cover.cells.size
        and candidate.urgency == urgency_of(cover.cells[candidate.at], cover.view, largest)
    }
}

proof fn ranks_are_ordered(candidates: [Candidate]) {
  claim is_strict_weak_order(candidates, goes_first)
}

spec fn is_queued(at: Int, candidates: [Candidate]) -> Bool {
  any candidate in candidates { candidate.at == at }
}

// No cell is more than a level below one that must be split.
spec fn is_even(cover: Cover, largest: Largest) -> Bool {
  every cell in cover.cells {
    if must_split(cell, cover.view, cover.limit, largest) {
      every other in cover.cells { other.level <= cell.level + 1 }
    }
  }
}

proof fn finer_grids_are_larger(view: View) {
  claim every coarse: Level {
    every fine: Level {
      if coarse <= fine { view.grid_size(coarse) <= view.grid_size(fine) }
    }
  } by {
    if coarse <= fine { finer_grid_is_larger(view, coarse, fine) }
  }
}

proof fn finer_grid_is_larger(view: View, coarse: Level, fine: Level) {
  require coarse <= fine
  claim view.grid_size(coarse) <= view.grid_size(fine)

  if coarse == fine { return }
  finer_grid_is_larger(view, coarse + 1, fine)
  (first, last) = (view.first_cell(coarse), view.last_cell(coarse))
  (next_first, next_last) = (view.first_cell(coarse + 1), view.last_cell(coarse + 1))
  prove 0 <= last.column - first.column <= next_last.column - next_first.column by { cases coarse }
  prove 0 <= last.row - first.row <= next_last.row - next_first.row
}
