// Works out what to tell a driver who holds one picture, to give them another.
import ./grid { Cell, Point, cells_nest, is_inside, is_within }
import ./layout { Picture, has_no_overlap }

part change_rules, proofs/changes

// Changes are sent in this order. Those that free cells come before those that take more, so a
// driver stays within the limit even partway through an update.
pub type Kind = drop | merge | count | split | add

// The driver forgets the cells in `removed`, and stores those in `counts`. All of them lie within
// one cell that no other change touches, so cells don't overlap between two changes either.
pub data Change { kind: Kind = :count, removed: List<Cell> = [], counts: List<(Cell, Int)> = [] }

// Names a change by what happens to its largest cell.
table kind_of(was_held: Bool, removes_any: Bool, stores_any: Bool) -> Kind {
  true  | false | _     => :count
  true  | true  | false => :drop
  true  | true  | true  => :split
  false | true  | _     => :merge
  false | false | _     => :add
}

// Returns the picture's cell that contains this one, or else the cell itself.
fn outermost(cell: Cell, picture: Picture) -> Cell {
  claim terminates
  claim never panics
  claim is_within(cell, result)
  claim picture.has(result)
    or (result == cell and every other, _ in picture { not is_within(cell, other) })

  var outer = cell
  while not picture.has(outer) {
    decreases outer.level

    prove every other, _ in picture {
      if is_within(cell, other) { other.level < outer.level }
    } by {
      cells_nest(cell.corner(), outer, other)
    }

    outer = outer.parent() else return cell
  }

  outer
}

// Groups the cells that have gone by the largest cell that each involves.
fn removals(held: Picture, next: Picture) -> Map<Cell, Change> {
  claim every key, change in result {
    change.counts.is_empty()
      and is_needed(change, held, next)
      and is_filed_under(key, change, held, next)
      and change.has_no_repeats()
  }

  claim every cell, _ in held {
    next.has(cell) or removes(result, outermost(cell, next), cell)
  }

  claim total_growth(result, held) == -missing_from(next, held.keys())

  var groups = Map<Cell, Change>()
  for cell, _ in held {
    invariant total_growth(groups, held)
      == missing_from(next, _rest.keys()) - missing_from(next, held.keys())
    invariant every _, change in groups { change.counts.is_empty() }
    invariant every _, change in groups { is_needed(change, held, next) }
    invariant every key, change in groups { is_filed_under(key, change, held, next) }
    invariant every _, change in groups {
      every other in change.removed { not _rest.has(other) }
    }

    invariant every _, change in groups { change.has_no_repeats() }
    invariant every other, _ in held {
      _rest.has(other) or next.has(other) or removes(groups, outermost(other, next), other)
    }

    if next.has(cell) { continue }
    groups.get_or_insert(outermost(cell, next), Change {}).removed.push(cell)
  }

  groups
}

// Groups the differences by the largest cell that each involves.
fn differences(held: Picture, next: Picture) -> Map<Cell, Change> {
  claim every _, change in result { is_needed(change, held, next) }
  claim every _, change in result { change.has_no_repeats() }
  claim every key, change in result { is_filed_under(key, change, held, next) }
  claim every cell, _ in held {
    next.has(cell) or removes(result, outermost(cell, next), cell)
  }

  claim every cell, count in next {
    held.get(cell) == count or stores(result, outermost(cell, held), cell, count)
  }

  claim total_growth(result, held)
    == missing_from(held, next.keys()) - missing_from(next, held.keys())

  var groups = removals(held, next)
  for cell, count in next {
    invariant total_growth(groups, held) + missing_from(held, _rest.keys())
      == missing_from(held, next.keys()) - missing_from(next, held.keys())
    invariant every _, change in groups {
      every (other, _) in change.counts { not _rest.has(other) }
    }

    invariant every _, change in groups { change.has_no_repeats() }

    invariant every other, n in next {
      _rest.has(other) or held.get(other) == n or stores(groups, outermost(other, held), other, n)
    }

    if held.get(cell) == count { continue }
    spec growth_before = total_growth(groups, held)
    groups.get_or_insert(outermost(cell, held), Change {}).counts.push((cell, count))
    prove total_growth(groups, held) == growth_before + Int(not held.has(cell))
  }

  groups
}

fn named(key: Cell, take change: Change, held: Picture) -> Change {
  change.kind = kind_of(held.has(key), not change.removed.is_empty(), not change.counts.is_empty())
  change
}

fn unsorted_changes(held: Picture, next: Picture) -> List<Change> {
  claim is_difference(result, held, next)
  claim names_each_cell_once(result)
  claim if has_no_overlap(held) and has_no_overlap(next) {
    every change in result { is_well_named(change, held) and makes_room(change, held) }
  }

  claim held.size + result.sum(change => change.growth(held)) <= next.size

  proof shared_cells_count_alike(held, next)
  groups = differences(held, next)
  proof groups_are_sound(groups, held, next)
  groups.map((key, change) => named(key, change, held))
}

pub fn between(held: Picture, next: Picture) -> List<Change> {
  claim is_difference(result, held, next)
  claim names_each_cell_once(result)
  claim is_in_order(result)
  claim if has_no_overlap(held) and has_no_overlap(next) { is_safe_to_apply(result, held, next) }

  var changes = unsorted_changes(held, next)
  changes.sort_by_int(change => Int(change.kind))
  proof if has_no_overlap(held) and has_no_overlap(next) { sorted_is_safe(changes, held, next) }
  changes
}
