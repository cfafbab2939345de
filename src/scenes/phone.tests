// A driver's phone, for tests. It follows README.md's protocol with none of the broker's code, and
// checks each line that it's sent.

pub data Rectangle { left: Int, top: Int, right: Int, bottom: Int }

fn Rectangle.shared_area(self, other: Rectangle) -> Int {
  width = min(@right, other.right) - max(@left, other.left)
  height = min(@bottom, other.bottom) - max(@top, other.top)
  max(width, 0) * max(height, 0)
}

fn bounds(cell: Str) -> Rectangle {
  [level, column, row] =
    cell.split('/').map(part => part.to_int() else panic("not a number")) else panic("not a cell")
  side = 16_777_216 >> level
  Rectangle {
    left: column * side,
    top: row * side,
    right: (column + 1) * side,
    bottom: (row + 1) * side,
  }
}

data Request { view: Rectangle, limit: Int, largest: Int? }

pub type Phone {
  requests: List<Request> = [],  // A view's id is its position here.
  confirmed: Int = -1,
  cells: Map<Text, Int> = Map(),
  is_in_batch: Bool = false,
  pub readonly updates: Int = 0,
  pub readonly is_live: Bool = false,
}

pub fn Phone.new() -> Phone { Phone {} }

pub fn Phone.total(self) -> Int { @cells.values().sum() }

// Returns the line to send.
pub fn Phone.pan(edit self, view: Rectangle, limit: Int, largest: Int? = none) -> Text {
  @requests.push(Request { view, limit, largest })
  ending = if largest is some(side) { " {side}" } else { "" }
  "view {@requests.size - 1} {view.left} {view.top} {view.right} {view.bottom} {limit}{ending}\n"
}

pub fn Phone.receive(edit self, text: Str) {
  for line in text.lines() {
    if line is "status live" | "status stale" {
      expect not @is_in_batch
      @is_live = line == "status live"
      continue
    }

    words = line.words().list()
    expect @is_in_batch == (words[0] is not "confirmed" | "update")
    match words {
      ["confirmed", id] => {
        @confirmed += 1
        expect id == "{@confirmed}"
      }
      ["update", id] => {
        @updates += 1
        expect id == "{@confirmed}"
      }
      ["end"] => {
        @expect_exact_cover()
        @expect_small_cells()
      }
      else => @change(words[0], words[1..])
    }

    @is_in_batch = line != "end"
  }
}

fn Phone.change(edit self, kind: Str, words: [Str]) {
  size_before = @cells.size
  removed = words.filter(word => not word.has('='))
  stored = words.filter(word => word.has('=')).map(word => word.cut('=').0)
  for cell in removed { expect @cells.swap_remove(cell) is not none }
  for word in words {
    (cell, count_word) = word.cut('=')
    count = (count_word else continue).to_int() else panic("not a count")
    expect @cells.has(cell) == (kind == "count") and @cells.get(cell) != count
    expect @cells.all((other, _) => other == cell or bounds(other).shared_area(bounds(cell)) == 0)
    @cells[cell] = count
  }

  expect @cells.size <= size_before or @cells.size <= @requests[@confirmed].limit
  expect match kind {
    "drop" => removed.size == 1 and stored.is_empty()
    "add" | "count" => removed.is_empty() and stored.size == 1
    "split" => removed.size == 1 and divides(removed[0], stored)
    "merge" => stored.size == 1 and divides(stored[0], removed)
    else => false
  }
}

fn divides(whole: Str, parts: [Str]) -> Bool {
  not parts.is_empty() and parts.all(part => {
    inner = bounds(part)
    part != whole and inner.shared_area(bounds(whole)) == inner.shared_area(inner)
  })
}

// `change` has seen that no cells overlap, so they cover the view if their areas add up to its own.
fn Phone.expect_exact_cover(self) {
  Request { view, limit, .. } = @requests[@confirmed]
  areas = @cells.keys().map(cell => bounds(cell).shared_area(view))
  expect areas.size <= limit
  expect areas.sum() == view.shared_area(view) and not areas.has(0)
}

// A cell may only be too large if it would take more than the limit to cover the view with smaller
// ones.
fn Phone.expect_small_cells(self) {
  Request { view, limit, largest } = @requests[@confirmed]
  wanted = largest else return
  for cell, _ in @cells {
    side = bounds(cell).right - bounds(cell).left
    if side <= wanted { continue }
    columns = view.right.ceil_div(side / 2) - view.left / (side / 2)
    rows = view.bottom.ceil_div(side / 2) - view.top / (side / 2)
    expect columns * rows > limit
  }
}

// Expects that the latest view is confirmed, and that its counts are those of these riders.
pub fn Phone.expect_up_to_date(self, riders: [(Int, Int)]) {
  expect @confirmed == @requests.size - 1 and not @is_in_batch
  for cell, count in @cells {
    Rectangle { left, top, right, bottom } = bounds(cell)
    expect count == riders.count(((x, y)) => left <= x < right and top <= y < bottom)
  }
}

// Expects that a driver who has just connected would be given the same cells.
pub fn Phone.expect_same_as_new(self, ask: fn(Str) -> Text) {
  latest = @requests.last() else return
  var fresh = Phone()
  fresh.receive(ask(fresh.pan(latest.view, latest.limit, latest.largest)))
  expect @cells == fresh.cells
}
