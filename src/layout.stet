// Chooses a driver's cells. The choice depends only on what they asked for and on the counts, and
// not on what they were shown before.
import ./cover { Cover, Limit }
import ./demand { Demand, requests_inside }
import ./grid { Cell, Level, Point, View, is_in_view, is_inside, is_within, map_size, max_level }

part proofs/layout

// The longest side that a driver wants a cell to have. At `map_size` any cell will do.
pub type Largest = Int where 1 <= it <= map_size

// A driver's cells, each with its count.
pub type Picture = Map<Cell, Int>

pub spec fn has_no_overlap(picture: Picture) -> Bool {
  every point: Point {
    every a, _ in picture {
      every b, _ in picture {
        if is_inside(point, a) and is_inside(point, b) { a == b }
      }
    }
  }
}

// The cells cover the view without overlapping, each shows part of it, and they're within the
// limit. None is so small that a limit's worth of them, in a row, would fall short of the view.
pub spec fn fits(picture: Picture, view: View, limit: Limit) -> Bool {
  picture.size <= limit
    and has_no_overlap(picture)
    and (every cell, _ in picture { view.overlaps(cell) })
    and (every cell, _ in picture {
      cell.side() * limit >= view.right - view.left
        and cell.side() * limit >= view.bottom - view.top
    })
    and every point: Point {
      if is_in_view(point, view) {
        any cell, _ in picture { is_inside(point, cell) }
      }
    }
}

// A cell is only larger than the driver wants if no grid of smaller ones is within the limit.
pub spec fn is_fine_enough(picture: Picture, view: View, limit: Limit, largest: Largest) -> Bool {
  every level: Level {
    if view.grid_size(level) <= limit {
      every cell, _ in picture { cell.side() <= largest or cell.level >= level }
    }
  }
}

// A cell that's worth splitting. `at` is its position in the cover.
type Candidate { at: Size, cell: Cell, count: Size, urgency: Size }

// The lowest rank is split first. Of equally busy cells that's the largest, so that detail spreads
// evenly, and then the first in reading order, so that a pan doesn't reshuffle them.
fn Candidate.rank(self) -> (Int, Int, Int, Int, Int) {
  (-@urgency, -@count, @cell.level, @cell.row, @cell.column)
}

fn goes_first(a: Candidate, b: Candidate) -> Bool { a.rank() < b.rank() }

// A cell is oversized if the whole view would fit in a quarter of it. Its count is mostly about
// other places, so it's split before busier ones, even if it's empty. That takes at most four
// cells.
fn is_oversized(cell: Cell, view: View) -> Bool { cell.side() >= 2 * view.longer_side() }

// How badly a cell needs splitting for its size alone. Those that are larger than the driver wants
// go from the largest down, so that if the limit runs out, no huge one is left beside small ones.
fn urgency_of(cell: Cell, view: View, largest: Largest) -> Int {
  if cell.side() > largest { 1 + cell.side() } else if is_oversized(cell, view) { 1 } else { 0 }
}

fn consider(
  edit candidates: Heap<Candidate>,
  demand: Demand,
  cover: Cover,
  largest: Largest,
  at: Size,
) {
  proved require at < cover.cells.size and not is_queued(at, candidates.items())
  proved require is_queue_for(candidates.items(), cover, largest)
  claim is_queue_for(candidates.items(), cover, largest)
  claim every other: Int {
    other == at
      or is_queued(other, candidates.items()) == is_queued(other, (old candidates).items())
  }

  claim if cover.cells[at].side() > largest { is_queued(at, candidates.items()) }

  cell = cover.cells[at]
  candidate = Candidate {
    at,
    cell,
    count: demand.count(cell),
    urgency: urgency_of(cell, cover.view, largest),
  }

  proof ranks_are_ordered(candidates.items() + [candidate])
  if candidate.urgency > 0 or candidate.count > 0 { candidates.push(candidate, goes_first) }
}

// Splits the most urgent cell, or else the busiest, again and again. One that doesn't fit the limit
// is passed over, since a cell at the view's edge may have fewer quarters to pay for.
fn choose_cells(demand: Demand, view: View, limit: Limit, largest: Largest) -> Cover {
  claim result.view == view and result.limit == limit
  claim every cell in result.cells { not must_split(cell, view, limit, largest) }

  var cover = Cover(view, limit), candidates = Heap<Candidate>()
  consider(edit candidates, demand, cover, largest, 0)
  while candidates.pop(goes_first) is some(next) {
    invariant cover.view == view and cover.limit == limit
    invariant is_queue_for(candidates.items(), cover, largest)
    invariant is_even(cover, largest)
    invariant every at, cell in cover.cells {
      if must_split(cell, view, limit, largest) { is_queued(at, candidates.items()) }
    }

    prove not is_queued(next.at, candidates.items())
    prove is_queue_for(candidates.items(), cover, largest)
    spec popped = cover.cells[next.at]
    prove every cell in cover.cells {
      if must_split(cell, view, limit, largest) { popped.level <= cell.level }
    }

    prove if must_split(popped, view, limit, largest) {
      cover.is_short_of_grid(next.at, popped.level + 1)
    }

    first_added = cover.cells.size
    if not cover.try_split(next.at) { continue }
    prove is_even(cover, largest) by { finer_grids_are_larger(view) }
    consider(edit candidates, demand, cover, largest, next.at)
    for at in first_added..cover.cells.size {
      invariant is_queue_for(candidates.items(), cover, largest)
      invariant every later in at..cover.cells.size { not is_queued(later, candidates.items()) }
      invariant every done in 0..at {
        if must_split(cover.cells[done], view, limit, largest) {
          is_queued(done, candidates.items())
        }
      }

      consider(edit candidates, demand, cover, largest, at)
    }
  }

  cover
}

pub fn picture_of(
  demand: Demand,
  view: View,
  limit: Limit,
  largest: Largest = map_size,
) -> Picture {
  claim fits(result, view, limit)
  claim every cell, count in result { count == requests_inside(demand.open_requests, cell) }
  claim is_fine_enough(result, view, limit, largest) by { finer_grids_are_larger(view) }

  // Nothing outside the view's enclosing cell is shown or even read, so a feed only watches that.
  claim every cell, _ in result { is_within(cell, view.enclosing_cell()) }
  claim before Demand.count(_, cell) { is_within(cell, view.enclosing_cell()) }
  claim never uses Demand.version

  Map.of(choose_cells(demand, view, limit, largest).cells, cell => (cell, demand.count(cell)))
}
