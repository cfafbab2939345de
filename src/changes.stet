// Works out what to tell a driver who holds one picture, to give them another.
import ./grid { Cell }
import ./layout { Picture }

// Changes are sent in this order. Those that free cells come before those that take more, so a
// driver stays within the limit even partway through an update.
pub type Kind = drop | merge | count | split | add

// The driver forgets the cells in `removed`, and stores those in `counts`. All of them lie within
// one cell that no other change touches, so cells don't overlap between two changes either.
pub data Change { kind: Kind = :count, removed: List<Cell> = [], counts: List<(Cell, Int)> = [] }

// Names a change by what happens to its largest cell.
table kind_of(was_held: Bool, removes_any: Bool, stores_any: Bool) -> Kind {
  true  | false | _     => :count
  true  | true  | false => :drop
  true  | true  | true  => :split
  false | true  | _     => :merge
  false | false | _     => :add
}

// Returns the picture's cell that contains this one, or else the cell itself.
fn outermost(cell: Cell, picture: Picture) -> Cell {
  claim terminates
  claim never panics

  var outer = cell
  while not picture.has(outer) {
    decreases outer.level

    outer = outer.parent() else return cell
  }

  outer
}

// The change removes only cells that have gone, and stores only counts that the driver lacks.
pub spec fn is_needed(change: Change, held: Picture, next: Picture) -> Bool {
  (every cell in change.removed { held.has(cell) and not next.has(cell) })
    and every (cell, count) in change.counts { next.get(cell) == count and held.get(cell) != count }
}

spec fn removes(groups: Map<Cell, Change>, key: Cell, cell: Cell) -> Bool {
  groups.get(key) is some(change) and change.removed.has(cell)
}

spec fn stores(groups: Map<Cell, Change>, key: Cell, cell: Cell, count: Int) -> Bool {
  groups.get(key) is some(change) and change.counts.has((cell, count))
}

// Groups the differences by the largest cell that each involves.
fn differences(held: Picture, next: Picture) -> Map<Cell, Change> {
  claim every _, change in result { is_needed(change, held, next) }
  claim every cell, _ in held {
    next.has(cell) or removes(result, outermost(cell, next), cell)
  }

  claim every cell, count in next {
    held.get(cell) == count or stores(result, outermost(cell, held), cell, count)
  }

  var groups = Map<Cell, Change>()
  for cell, _ in held {
    invariant every other, _ in held {
      _rest.has(other) or next.has(other) or removes(groups, outermost(other, next), other)
    }

    if next.has(cell) { continue }
    groups.get_or_insert(outermost(cell, next), Change {}).removed.push(cell)
  }

  for cell, count in next {
    invariant every other, _ in held {
      next.has(other) or removes(groups, outermost(other, next), other)
    }

    invariant every other, n in next {
      _rest.has(other) or held.get(other) == n or stores(groups, outermost(other, held), other, n)
    }

    if held.get(cell) == count { continue }
    groups.get_or_insert(outermost(cell, held), Change {}).counts.push((cell, count))
  }

  groups
}

// Every change is needed and nothing is left out, so a driver who makes them to `held` has `next`.
pub spec fn is_difference(changes: [Change], held: Picture, next: Picture) -> Bool {
  (every change in changes { is_needed(change, held, next) })
    and (every cell, _ in held {
      next.has(cell) or any change in changes { change.removed.has(cell) }
    })
    and every cell, count in next {
      held.get(cell) == count or any change in changes { change.counts.has((cell, count)) }
    }
}

pub fn between(held: Picture, next: Picture) -> List<Change> {
  claim is_difference(result, held, next)

  var changes = differences(held, next).map((cell, change) => Change {
    ..change,
    kind: kind_of(held.has(cell), not change.removed.is_empty(), not change.counts.is_empty()),
  })

  changes.sort_by_int(change => Int(change.kind))
  changes
}
