// Why grouping the differences by their outermost cell keeps the rules in change_rules.stet.
part of changes

spec fn removes(groups: Map<Cell, Change>, key: Cell, cell: Cell) -> Bool {
  groups.get(key) is some(change) and change.removed.has(cell)
}

spec fn stores(groups: Map<Cell, Change>, key: Cell, cell: Cell, count: Int) -> Bool {
  groups.get(key) is some(change) and change.counts.has((cell, count))
}

// The change has something in it, and only what belongs under this key.
spec fn is_filed_under(key: Cell, change: Change, held: Picture, next: Picture) -> Bool {
  change.removed.size + change.counts.size > 0
    and (every cell in change.removed { outermost(cell, next) == key })
    and every (cell, _) in change.counts { outermost(cell, held) == key }
}

spec fn total_growth(groups: Map<Cell, Change>, held: Picture) -> Int {
  groups.values().sum(change => change.growth(held))
}

spec fn missing_from(picture: Picture, cells: [Cell]) -> Int {
  cells.count(cell => not picture.has(cell))
}

spec fn is_grouping(groups: Map<Cell, Change>, held: Picture, next: Picture) -> Bool {
  (every key, change in groups {
    is_needed(change, held, next)
      and change.has_no_repeats()
      and is_filed_under(key, change, held, next)
  })
    and (every cell, _ in held {
      next.has(cell) or removes(groups, outermost(cell, next), cell)
    })
    and every cell, count in next {
      held.get(cell) == count or stores(groups, outermost(cell, held), cell, count)
    }
}

proof fn only_container(picture: Picture, inner: Cell, outer: Cell) {
  require has_no_overlap(picture), picture.has(inner), picture.has(outer), is_within(inner, outer)
  claim inner == outer
  prove is_inside(inner.corner(), outer)
}

proof fn outermost_is(picture: Picture, cell: Cell, outer: Cell) {
  require has_no_overlap(picture), picture.has(outer), is_within(cell, outer)
  claim outermost(cell, picture) == outer
  prove is_inside(cell.corner(), outer) and is_inside(cell.corner(), outermost(cell, picture))
}

// A cell that contains one of the picture's is in no other of them.
proof fn outermost_is_itself(picture: Picture, inner: Cell, cell: Cell) {
  require has_no_overlap(picture), picture.has(inner), is_within(inner, cell)
  claim outermost(cell, picture) == cell

  if picture.has(outermost(cell, picture)) {
    only_container(picture, inner, outermost(cell, picture))
  }
}

// A stored cell and a held one that overlap are both filed under the larger of the two.
proof fn group_makes_room(groups: Map<Cell, Change>, key: Cell, held: Picture, next: Picture) {
  require has_no_overlap(held),
    has_no_overlap(next),
    is_grouping(groups, held, next),
    groups.has(key)
  claim makes_room(groups[key], held)
  prove every (cell, _) in groups[key].counts {
    every other, _ in held {
      if other != cell and (is_within(cell, other) or is_within(other, cell)) {
        groups[key].removed.has(other)
      }
    }
  } by {
    if is_within(cell, other) {
      outermost_is(held, cell, other)
      outermost_is_itself(next, cell, other)
      if next.has(other) { only_container(next, cell, other) }
    } else {
      outermost_is(next, other, cell)
    }
  }
}

// Neither picture has overlaps, so in the one that has the key, the group can have no other cell.
proof fn group_is_well_named(groups: Map<Cell, Change>, key: Cell, held: Picture, next: Picture) {
  require has_no_overlap(held),
    has_no_overlap(next),
    is_grouping(groups, held, next),
    groups.has(key)
  claim is_well_named(named(key, groups[key], held), held)

  Change { removed, counts, .. } = groups[key]
  prove every cell in removed {
    held.has(cell)
      and not next.has(cell)
      and is_within(cell, key)
      and (cell == key or next.has(key))
  }

  prove every (cell, _) in counts {
    next.has(cell) and is_within(cell, key) and (cell == key or held.has(key))
  }

  if held.has(key) {
    prove every cell in removed { cell == key } by { only_container(held, cell, key) }
    prove removed.size <= 1 by {
      if removed.size > 1 { prove removed[0] == removed[1] }
    }

    if removed.is_empty() {
      outermost_is_itself(next, counts[0].0, key)
      prove every (cell, _) in counts { cell == key } by { only_container(next, cell, key) }
      prove counts.size <= 1 by {
        if counts.size > 1 { prove counts[0].0 == counts[1].0 }
      }
    } else {
      prove every (cell, _) in counts { not held.has(cell) } by {
        if held.has(cell) { only_container(held, cell, key) }
      }
    }
  } else {
    prove counts.size <= 1

    if not removed.is_empty() {
      outermost_is_itself(held, removed[0], key)
      prove stores(groups, key, key, next[key])
    }
  }
}

proof fn groups_are_sound(groups: Map<Cell, Change>, held: Picture, next: Picture) {
  require is_grouping(groups, held, next)
  claim if has_no_overlap(held) and has_no_overlap(next) {
    every key, change in groups {
      is_well_named(named(key, change, held), held) and makes_room(change, held)
    }
  }

  if has_no_overlap(held) and has_no_overlap(next) {
    prove every key, change in groups {
      is_well_named(named(key, change, held), held) and makes_room(change, held)
    } by {
      group_is_well_named(groups, key, held, next)
      group_makes_room(groups, key, held, next)
    }
  }
}

proof fn overlapping_cells_nest(point: Point, a: Cell, b: Cell) {
  require is_inside(point, a), is_inside(point, b)
  claim is_within(a, b) or is_within(b, a)

  if b.level <= a.level { cells_nest(point, a, b) } else { cells_nest(point, b, a) }
}

proof fn two_cells_are_apart(
  changes: [Change],
  held: Picture,
  next: Picture,
  point: Point,
  a: Cell,
  b: Cell,
) {
  require has_no_overlap(held), has_no_overlap(next)
  require every change in changes { is_needed(change, held, next) and makes_room(change, held) }
  require has_after(changes, held, a),
    has_after(changes, held, b),
    is_inside(point, a),
    is_inside(point, b)
  claim a == b

  overlapping_cells_nest(point, a, b)
}

proof fn room_prevents_overlap(changes: [Change], held: Picture, next: Picture) {
  require has_no_overlap(held), has_no_overlap(next)
  require every change in changes { is_needed(change, held, next) and makes_room(change, held) }
  claim never_overlaps(changes, held)
  prove every done in 0..=changes.size {
    every point: Point {
      every a: Cell {
        every b: Cell {
          if has_after(changes[..done], held, a)
              and has_after(changes[..done], held, b)
              and is_inside(point, a)
              and is_inside(point, b) {
            a == b
          }
        }
      }
    }
  } by {
    two_cells_are_apart(changes[..done], held, next, point, a, b)
  }
}

// The number of cells first falls and then rises, so it's highest at one end.
proof fn order_keeps_size_down(changes: [Change], held: Picture, done: Int) {
  require is_in_order(changes), every change in changes { is_well_named(change, held) }
  require 0 <= done <= changes.size
  claim changes[..done].sum(change => change.growth(held))
    <= max(0, changes.sum(change => change.growth(held)))

  // Drops, merges and counts never take more cells, and splits and adds never free any.
  prove every change in changes {
    if Int(change.kind) <= Int(Kind.count) {
      change.growth(held) <= 0
    } else {
      change.growth(held) >= 0
    }
  }
}

proof fn shared_cells_count_alike(held: Picture, next: Picture) {
  claim held.keys().count(cell => next.has(cell)) <= next.keys().count(cell => held.has(cell))

  pigeonhole(
    held.keys().filter(cell => next.has(cell)),
    cell => cell,
    next.keys().filter(cell => held.has(cell)),
  )
}

proof fn sorted_is_safe(changes: [Change], held: Picture, next: Picture) {
  require has_no_overlap(held), has_no_overlap(next), is_in_order(changes)
  require every change in changes { is_needed(change, held, next) }
  require every change in changes { is_well_named(change, held) and makes_room(change, held) }
  require held.size + changes.sum(change => change.growth(held)) <= next.size
  claim is_safe_to_apply(changes, held, next)

  room_prevents_overlap(changes, held, next)
  prove every done in 0..=changes.size {
    held.size + changes[..done].sum(change => change.growth(held)) <= max(held.size, next.size)
  } by {
    order_keeps_size_down(changes, held, done)
  }
}
