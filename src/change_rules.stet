// The rules that a list of changes has to keep, as `between` claims them.
part of changes

// The change removes only cells that have gone, and stores only counts that the driver lacks.
pub spec fn is_needed(change: Change, held: Picture, next: Picture) -> Bool {
  (every cell in change.removed { held.has(cell) and not next.has(cell) })
    and every (cell, count) in change.counts { next.get(cell) == count and held.get(cell) != count }
}

// Every change is needed and nothing is left out, so a driver who makes them to `held` has `next`.
pub spec fn is_difference(changes: [Change], held: Picture, next: Picture) -> Bool {
  (every change in changes { is_needed(change, held, next) })
    and (every cell, _ in held {
      next.has(cell) or any change in changes { change.removed.has(cell) }
    })
    and every cell, count in next {
      held.get(cell) == count or any change in changes { change.counts.has((cell, count)) }
    }
}

spec fn Change.stores(self, cell: Cell) -> Bool {
  any (stored, _) in @counts { stored == cell }
}

spec fn Change.has_no_repeats(self) -> Bool {
  @removed.all_distinct(cell => cell) and @counts.all_distinct(stored => stored.0)
}

spec fn are_apart(a: Change, b: Change) -> Bool {
  (every cell in a.removed { not b.removed.has(cell) })
    and every (cell, _) in a.counts { not b.stores(cell) }
}

pub spec fn names_each_cell_once(changes: [Change]) -> Bool {
  (every change in changes { change.has_no_repeats() }) and every i in 0..changes.size {
    every j in 0..changes.size { i == j or are_apart(changes[i], changes[j]) }
  }
}

pub spec fn is_in_order(changes: [Change]) -> Bool {
  every j in 0..changes.size {
    every i in 0..j { Int(changes[i].kind) <= Int(changes[j].kind) }
  }
}

// The change is what README.md says that one of its kind is.
spec fn is_well_named(change: Change, held: Picture) -> Bool {
  Change { kind, removed, counts } = change
  match kind {
    :drop => removed.size == 1 and counts.is_empty()
    :merge => removed.size > 0
      and counts.size == 1
      and not held.has(counts[0].0)
      and every cell in removed { is_within(cell, counts[0].0) }
    :count => removed.is_empty() and counts.size == 1 and held.has(counts[0].0)
    :split => removed.size == 1
      and counts.size > 0
      and every (cell, _) in counts { is_within(cell, removed[0]) and not held.has(cell) }
    :add => removed.is_empty() and counts.size == 1 and not held.has(counts[0].0)
  }
}

// The change removes every other held cell that overlaps one that it stores.
spec fn makes_room(change: Change, held: Picture) -> Bool {
  every (cell, _) in change.counts {
    every other, _ in held {
      if other != cell and (is_within(cell, other) or is_within(other, cell)) {
        change.removed.has(other)
      }
    }
  }
}

// Whether a driver who had `held` has the cell, once they've made these changes.
spec fn has_after(changes: [Change], held: Picture, cell: Cell) -> Bool {
  (any change in changes { change.stores(cell) })
    or (held.has(cell) and every change in changes { not change.removed.has(cell) })
}

// How many more cells the change leaves a driver with.
spec fn Change.growth(self, held: Picture) -> Int {
  @counts.count(stored => not held.has(stored.0)) - @removed.size
}

// Partway through the changes, no two of a driver's cells overlap.
spec fn never_overlaps(changes: [Change], held: Picture) -> Bool {
  every done in 0..=changes.size {
    every point: Point {
      every a: Cell {
        every b: Cell {
          if has_after(changes[..done], held, a)
              and has_after(changes[..done], held, b)
              and is_inside(point, a)
              and is_inside(point, b) {
            a == b
          }
        }
      }
    }
  }
}

// Partway through the changes, a driver has no more than `most` cells.
spec fn stays_within(changes: [Change], held: Picture, most: Int) -> Bool {
  every done in 0..=changes.size {
    held.size + changes[..done].sum(change => change.growth(held)) <= most
  }
}

// A driver can make the changes one at a time, and has a sound map after each of them.
pub spec fn is_safe_to_apply(changes: [Change], held: Picture, next: Picture) -> Bool {
  (every change in changes { is_well_named(change, held) })
    and never_overlaps(changes, held)
    and stays_within(changes, held, max(held.size, next.size))
}
