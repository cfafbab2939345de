// Works out what to tell a driver who holds one picture, to give them another.
import ./grid { Cell, Point, cells_nest, is_inside, is_within }
import ./layout { Picture, has_no_overlap }

// Changes are sent in this order. Those that free cells come before those that take more, so a
// driver stays within the limit even partway through an update.
pub type Kind = drop | merge | count | split | add

// The driver forgets the cells in `removed`, and stores those in `counts`. All of them lie within
// one cell that no other change touches, so cells don't overlap between two changes either.
pub data Change { kind: Kind = :count, removed: List<Cell> = [], counts: List<(Cell, Int)> = [] }

// Names a change by what happens to its largest cell.
table kind_of(was_held: Bool, removes_any: Bool, stores_any: Bool) -> Kind {
  true  | false | _     => :count
  true  | true  | false => :drop
  true  | true  | true  => :split
  false | true  | _     => :merge
  false | false | _     => :add
}

// Returns the picture's cell that contains this one, or else the cell itself.
fn outermost(cell: Cell, picture: Picture) -> Cell {
  claim terminates
  claim never panics
  claim is_within(cell, result)
  claim picture.has(result)
    or (result == cell and every other, _ in picture { not is_within(cell, other) })

  var outer = cell
  while not picture.has(outer) {
    invariant is_within(cell, outer)
    invariant every other, _ in picture {
      if is_within(cell, other) { other.level <= outer.level }
    }

    decreases outer.level

    prove every other, _ in picture {
      if is_within(cell, other) { other.level < outer.level }
    } by {
      cells_nest(cell.corner(), outer, other)
    }

    outer = outer.parent() else return cell
  }

  outer
}

// The change removes only cells that have gone, and stores only counts that the driver lacks.
pub spec fn is_needed(change: Change, held: Picture, next: Picture) -> Bool {
  (every cell in change.removed { held.has(cell) and not next.has(cell) })
    and every (cell, count) in change.counts { next.get(cell) == count and held.get(cell) != count }
}

spec fn Change.stores(self, cell: Cell) -> Bool {
  any (stored, _) in @counts { stored == cell }
}

spec fn Change.has_no_repeats(self) -> Bool {
  @removed.all_distinct(cell => cell) and @counts.all_distinct(stored => stored.0)
}

spec fn removes(groups: Map<Cell, Change>, key: Cell, cell: Cell) -> Bool {
  groups.get(key) is some(change) and change.removed.has(cell)
}

spec fn stores(groups: Map<Cell, Change>, key: Cell, cell: Cell, count: Int) -> Bool {
  groups.get(key) is some(change) and change.counts.has((cell, count))
}

// The change has something in it, and only what belongs under this key.
spec fn is_filed_under(key: Cell, change: Change, held: Picture, next: Picture) -> Bool {
  change.removed.size + change.counts.size > 0
    and (every cell in change.removed { outermost(cell, next) == key })
    and every (cell, _) in change.counts { outermost(cell, held) == key }
}

// Groups the cells that have gone by the largest cell that each involves.
fn removals(held: Picture, next: Picture) -> Map<Cell, Change> {
  claim every key, change in result {
    change.counts.is_empty()
      and is_needed(change, held, next)
      and is_filed_under(key, change, held, next)
      and change.has_no_repeats()
  }

  claim every cell, _ in held {
    next.has(cell) or removes(result, outermost(cell, next), cell)
  }

  var groups = Map<Cell, Change>()
  for cell, _ in held {
    invariant every _, change in groups { change.counts.is_empty() }
    invariant every _, change in groups { is_needed(change, held, next) }
    invariant every key, change in groups { is_filed_under(key, change, held, next) }
    invariant every _, change in groups {
      every other in change.removed { not _rest.has(other) }
    }

    invariant every _, change in groups { change.has_no_repeats() }
    invariant every other, _ in held {
      _rest.has(other) or next.has(other) or removes(groups, outermost(other, next), other)
    }

    if next.has(cell) { continue }
    groups.get_or_insert(outermost(cell, next), Change {}).removed.push(cell)
  }

  groups
}

// Groups the differences by the largest cell that each involves.
fn differences(held: Picture, next: Picture) -> Map<Cell, Change> {
  claim every _, change in result { is_needed(change, held, next) }
  claim every _, change in result { change.has_no_repeats() }
  claim every key, change in result { is_filed_under(key, change, held, next) }
  claim every cell, _ in held {
    next.has(cell) or removes(result, outermost(cell, next), cell)
  }

  claim every cell, count in next {
    held.get(cell) == count or stores(result, outermost(cell, held), cell, count)
  }

  var groups = removals(held, next)
  for cell, count in next {
    invariant every _, change in groups { is_needed(change, held, next) }
    invariant every key, change in groups { is_filed_under(key, change, held, next) }
    invariant every _, change in groups {
      every (other, _) in change.counts { not _rest.has(other) }
    }

    invariant every _, change in groups { change.has_no_repeats() }
    invariant every other, _ in held {
      next.has(other) or removes(groups, outermost(other, next), other)
    }

    invariant every other, n in next {
      _rest.has(other) or held.get(other) == n or stores(groups, outermost(other, held), other, n)
    }

    if held.get(cell) == count { continue }
    groups.get_or_insert(outermost(cell, held), Change {}).counts.push((cell, count))
  }

  groups
}

// Every change is needed and nothing is left out, so a driver who makes them to `held` has `next`.
pub spec fn is_difference(changes: [Change], held: Picture, next: Picture) -> Bool {
  (every change in changes { is_needed(change, held, next) })
    and (every cell, _ in held {
      next.has(cell) or any change in changes { change.removed.has(cell) }
    })
    and every cell, count in next {
      held.get(cell) == count or any change in changes { change.counts.has((cell, count)) }
    }
}

spec fn are_apart(a: Change, b: Change) -> Bool {
  (every cell in a.removed { not b.removed.has(cell) })
    and every (cell, _) in a.counts { not b.stores(cell) }
}

spec fn is_in_order(changes: [Change]) -> Bool {
  every j in 0..changes.size {
    every i in 0..j { Int(changes[i].kind) <= Int(changes[j].kind) }
  }
}

pub fn between(held: Picture, next: Picture) -> List<Change> {
  claim is_difference(result, held, next)

  // No cell is named twice, in one change or in two.
  claim every change in result { change.has_no_repeats() }
  claim every i in 0..result.size {
    every j in 0..result.size { i == j or are_apart(result[i], result[j]) }
  }

  claim is_in_order(result)

  var changes = differences(held, next).map((cell, change) => Change {
    ..change,
    kind: kind_of(held.has(cell), not change.removed.is_empty(), not change.counts.is_empty()),
  })

  changes.sort_by_int(change => Int(change.kind))
  changes
}
