// Runs the built broker at its largest sizes, on real sockets: a million open requests, and more
// drivers at the largest limit than it can update ten times a second.
import ./broker { publish_all }
import ./client { Client, connect_driver, sign_in }

const side = 1000  // There's one rider at each point of a square this wide.
const limit = 4096

// The riders are numbered in reading order.
fn open_rider(i: Int) -> Text { "open r{i % side}-{i / side} {i % side} {i / side}" }

fn close_rider(i: Int) -> Text { "close r{i % side}-{i / side}" }

fn number(word: Str) -> Int { word.to_int() else panic("{word} isn't a number") }

// Applies what a driver is sent, up to the end of the batch that confirms the view `id`.
fn read_until_confirmed(edit driver: Client, edit cells: Map<Text, Int>, id: Int) {
  var is_confirmed = false
  loop {
    line = driver.read_line()
    match line.words().list() {
      ["confirmed", word] => is_confirmed = number(word) == id
      ["update", _] => {}
      ["end"] => if is_confirmed { return }
      words => for word in words[1..] {
        (cell, count) = word.cut('=')
        if count is some(text) { cells[cell] = number(text) } else { cells.swap_remove(cell) }
      }
    }
  }
}

// Checks the cells of a view of the whole square, when the rows above `first_row` are empty.
fn check_cells(cells: Map<Text, Int>, first_row: Int) {
  if not limit - 3 < cells.size <= limit { panic("a driver has {cells.size} cells") }
  for cell, count in cells {
    [level, column, row] = cell.split('/').map(part => number(part)) else panic("bad cell {cell}")
    size = 1 << (24 - level)
    width = max(min((column + 1) * size, side) - column * size, 0)
    height = max(min((row + 1) * size, side) - max(row * size, first_row), 0)
    if count != width * height { panic("{cell} has a count of {count}") }
  }

  if cells.values().sum() != side * (side - first_row) { panic("some riders are in no cell") }
}

fn check_largest_sizes() {
  var dispatch = sign_in()
  publish_all(edit dispatch, 0, side * side, open_rider, at_once: side)
  dispatch.expect_reply("open one-too-many 0 0", "error full")

  var drivers = List.filled_by(100, _ => connect_driver())
  var pictures = List.filled(drivers.size, Map<Text, Int>())
  for i in 0..drivers.size {
    drivers[i].send("view 1 0 0 {side} {side} {limit}\n")
    read_until_confirmed(edit drivers[i], edit pictures[i], 1)
    check_cells(pictures[i], first_row: 0)
  }

  // This takes about a second. It took over a minute before drivers had to take turns.
  began = Clock.monotonic()
  publish_all(edit dispatch, 0, side * 30, close_rider, at_once: side)
  if Clock.monotonic() - began > 30s { panic("the drivers held up the dispatch system") }

  for i in 0..drivers.size {
    drivers[i].send("view 2 0 0 {side} {side} {limit}\n")
    read_until_confirmed(edit drivers[i], edit pictures[i], 2)
    check_cells(pictures[i], first_row: 30)
  }

  // It takes the whole limit to cover the square with cells of side 16, empty rows and all.
  for i in 0..drivers.size {
    drivers[i].send("view 3 0 0 1024 1024 {limit} {if i % 2 == 0 { 16 } else { 1 }}\n")
    read_until_confirmed(edit drivers[i], edit pictures[i], 3)
    check_cells(pictures[i], first_row: 30)
    if not pictures[i].all((cell, _) => cell.starts_with("20/")) { panic("a cell's side isn't 16") }
  }

  // A listing of the last row leaves out all the others.
  _ = take drivers
  dispatch.expect_reply("sync", "syncing")
  publish_all(edit dispatch, side * (side - 1), side * side, open_rider, at_once: side)
  dispatch.expect_reply("commit", "removed {side * (side - 31)}")
  broker.expect_total(side)
}

fn main() { broker.run(check_largest_sizes) }
