import ./grid { max_level }

// Sixteen points across, in the map's corner. That's one cell at level 20.
const corner: View = View { left: 0, top: 0, right: 16, bottom: 16 }

fn demand_at(points: [Point]) -> Demand {
  var demand = Demand()
  for i, point in points { demand.open("r{i}", point, owner: 0) }
  demand
}

fn at(x: grid.Coordinate, y: grid.Coordinate) -> Point { Point { x, y } }

// Writes each cell as "left,top+side=count", in reading order.
fn show(picture: Picture) -> Text {
  cells = picture.keys().sorted_by(cell => (cell.row * cell.side(), cell.column * cell.side()))
  cells
    .map(
      cell => "{cell.column * cell.side()},{cell.row * cell.side()}+{cell.side()}={picture[cell]}"
    )
    .join(" ")
}

test "an empty view gets no more cells than it takes to fit it" {
  expect show(picture_of(demand_at([]), corner, 100)) == "0,0+16=0"
}

test "the busiest quarter is split first" {
  demand = demand_at([at(1, 1), at(9, 9), at(15, 15)])
  expect show(picture_of(demand, corner, 7))
    == "0,0+8=1 8,0+8=0 0,8+8=0 8,8+4=1 12,8+4=0 8,12+4=0 12,12+4=1"
}

test "of equally busy cells the larger is split first, and then the first in reading order" {
  demand = demand_at([at(0, 0), at(15, 15)])
  expect show(picture_of(demand, corner, 7))
    == "0,0+4=1 4,0+4=0 8,0+8=0 0,4+4=0 4,4+4=0 0,8+8=0 8,8+8=1"
  expect picture_of(demand, corner, 10).get(at(15, 15).cell_at(22)) == 1
}

test "a small view across the middle of the map gets cells near its own size" {
  half = map_size / 2
  view = View { left: half - 2, top: half - 2, right: half + 2, bottom: half + 2 }
  demand = demand_at([at(0, 0), at(half - 1, half - 1), at(half - 1, half - 1)])
  picture = picture_of(demand, view, each(4, 5, 7))
  expect picture.all((cell, _) => cell.side() <= 4)
  expect picture.values().sum() == 2

  // With fewer than four cells, only the whole map covers it.
  expect show(picture_of(demand, view, each(1, 2, 3))) == "0,0+{map_size}=3"
}

test "cells that are too large are split even if they're empty, and before busier ones" {
  expect show(picture_of(demand_at([]), corner, 100, each(8, 15)))
    == "0,0+8=0 8,0+8=0 0,8+8=0 8,8+8=0"
  wide = View { ..corner, right: 32 }
  expect show(picture_of(demand_at([at(1, 1), at(2, 2)]), wide, 8, 8))
    == "0,0+8=2 8,0+8=0 16,0+8=0 24,0+8=0 0,8+8=0 8,8+8=0 16,8+8=0 24,8+8=0"
}

test "if the limit is too low for the largest side, the largest cells go first, and then the busiest" {
  demand = demand_at([at(15, 15), at(15, 15), at(15, 0)])
  expect show(picture_of(demand, corner, 3, 1)) == "0,0+16=3"
  expect show(picture_of(demand, corner, 10, 1))
    == "0,0+8=0 8,0+4=0 12,0+4=1 8,4+4=0 12,4+4=0 0,8+8=0 8,8+4=0 12,8+4=0 8,12+4=0 12,12+4=2"
  expect picture_of(demand, corner, 16, 1).all((cell, _) => cell.side() == 4)
}

test "a largest side doesn't make cells too small to draw, even where a split would cost nothing" {
  strip = View { left: 0, top: 0, right: 17, bottom: 1 }
  expect show(picture_of(demand_at([]), strip, 3, 1)) == "0,0+8=0 8,0+8=0 16,0+8=0"
}

// ## A slow model, which shares nothing with the code

type Square { left: Int, top: Int, side: Int }

fn Square.riders(self, points: [Point]) -> Int {
  points.count(point => @left <= point.x < @left + @side and @top <= point.y < @top + @side)
}

fn Square.parts(self, view: View) -> List<Square> {
  side = @side / 2
  [(0, 0), (side, 0), (0, side), (side, side)]
    .map(((x, y)) => Square { left: @left + x, top: @top + y, side })
    .filter(part => max(part.left, view.left) < min(part.left + side, view.right))
    .filter(part => max(part.top, view.top) < min(part.top + side, view.bottom))
}

fn model(points: [Point], view: View, limit: Int, largest: Int? = none) -> Text {
  extent = max(view.right - view.left, view.bottom - view.top)
  var squares: List<Square> = [Square { left: 0, top: 0, side: map_size }]
  loop {
    allowed = squares
      .filter(s => s.side > 1 and squares.size - 1 + s.parts(view).size <= limit)
      .filter(s => s.side / 2 * limit >= extent)
    too_large = allowed.filter(s => largest is some(side) and s.side > side)
    wanted = allowed.filter(s => s.side / 2 >= extent or s.riders(points) > 0)
    next = too_large.min_by(s => (-s.side, -s.riders(points), s.top, s.left))
      else wanted.min_by(s => (s.side / 2 < extent, -s.riders(points), -s.side, s.top, s.left))
      else break
    squares = squares.filter(s => s != next) + next.parts(view)
  }

  squares.sort_by(s => (s.top, s.left))
  squares.map(s => "{s.left},{s.top}+{s.side}={s.riders(points)}").join(" ")
}

// Points are drawn from a small area, so that they often share a cell or lie on its boundary.
type Near = Int where 0 <= it < 32
type SmallLimit = Int where 1 <= it <= 40
type SmallSide = Int where 1 <= it <= 40

fn view_between(origin: Int, xs: (Near, Near), ys: (Near, Near)) -> View {
  View {
    left: origin + min(xs.0, xs.1),
    top: origin + min(ys.0, ys.1),
    right: origin + max(xs.0, xs.1) + 1,
    bottom: origin + max(ys.0, ys.1) + 1,
  }
}

test "the cells are those that the model chooses" (
  riders: List<(Near, Near)>,
  xs: (Near, Near),
  ys: (Near, Near),
  limit: SmallLimit,
  largest: SmallSide,
) {
  origin = each(0, map_size / 2 - 16, map_size - 32)
  points = riders.map(((x, y)) => at(origin + x, origin + y))
  (demand, view) = (demand_at(points), view_between(origin, xs, ys))
  expect show(picture_of(demand, view, limit)) == model(points, view, limit)
  expect show(picture_of(demand, view, limit, largest)) == model(points, view, limit, largest)
}

test "the cells are those that the model chooses, anywhere on the map" (
  points: List<Point>,
  view: View,
  limit: SmallLimit,
  largest: Largest,
) {
  demand = demand_at(points)
  expect show(picture_of(demand, view, limit)) == model(points, view, limit)
  expect show(picture_of(demand, view, limit, largest)) == model(points, view, limit, largest)
}

// How many cells of this side it takes to cover the view.
fn grid_size(view: View, side: Int) -> Int {
  columns = view.right.ceil_div(side) - view.left / side
  rows = view.bottom.ceil_div(side) - view.top / side
  columns * rows
}

test "wherever the riders are, no cell is too large unless the limit leaves no choice" (
  riders: List<(Near, Near)>,
  xs: (Near, Near),
  ys: (Near, Near),
  limit: SmallLimit,
  largest: SmallSide,
) {
  origin = each(0, map_size / 2 - 16, map_size - 32)
  demand = demand_at(riders.map(((x, y)) => at(origin + x, origin + y)))
  view = view_between(origin, xs, ys)
  for cell, _ in picture_of(demand, view, limit, largest) {
    expect cell.side() <= largest or grid_size(view, cell.side() / 2) > limit
  }

  // A limit of just enough is enough.
  side = 1 << each(0..=4)
  expect picture_of(demand, view, grid_size(view, side), side).all((cell, _) => cell.side() <= side)
}

test "a largest side that the cells already meet changes nothing" (
  riders: List<(Near, Near)>,
  xs: (Near, Near),
  ys: (Near, Near),
  limit: SmallLimit,
) {
  origin = each(0, map_size / 2 - 16)
  demand = demand_at(riders.map(((x, y)) => at(origin + x, origin + y)))
  view = view_between(origin, xs, ys)
  plain = picture_of(demand, view, limit)
  longest = plain.map((cell, _) => cell.side()).max() else panic("a picture has a cell")
  expect picture_of(demand, view, limit, longest) == plain
}

// A driver is only woken for requests in that cell, so this is what keeps their picture live.
test "riders outside the view's enclosing cell don't affect the picture" (
  riders: List<(Near, Near)>,
  left: Near,
  top: Near,
  limit: SmallLimit,
) {
  largest = each(1, 2, map_size)
  view = View { left, top, right: left + each(1, 3), bottom: top + each(1, 5) }
  area = view.enclosing_cell()
  points = riders.map(((x, y)) => at(x, y))
  inside = points.filter(point => point.cell_at(area.level) == area)
  expect picture_of(demand_at(points), view, limit, largest)
    == picture_of(demand_at(inside), view, limit, largest)
}
