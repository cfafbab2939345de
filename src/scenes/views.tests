// How a driver's views are confirmed or refused.
import server/scenarios
import ../main { with_broker }
import ./client { confirmed_with, expect_cells, expect_hangup, publish, send }

with scenarios

test "riders on boundaries are each counted once" {
  with_broker(() => {
    _ = publish("open middle 8 8\nopen top 8 0\nopen left 0 8\nopen outside 16 16\n")
    expect send("ann", "view 1 0 0 16 16 4\n")
      == "confirmed 1\nadd 21/0/0=0\nadd 21/1/0=1\nadd 21/0/1=1\nadd 21/1/1=1\nend\n"
  })
}

test "a pan sends only what came into view, and the same view again sends nothing" {
  with_broker(() => {
    _ = publish("open a 1 1\nopen b 17 1\nopen c 33 1\n")
    expect send("ann", "view 1 0 0 32 16 2\n") == "confirmed 1\nadd 20/0/0=1\nadd 20/1/0=1\nend\n"
    expect send("ann", "view 2 16 0 48 16 2\n") == "confirmed 2\ndrop 20/0/0\nadd 20/2/0=1\nend\n"
    expect send("ann", "view 3 16 0 48 16 2\n") == "confirmed 3\nend\n"
  })
}

test "zooming in splits a cell, and a lower limit merges it again" {
  with_broker(() => {
    _ = publish("open a 1 1\nopen b 9 1\nopen c 9 9\n")
    expect send("ann", "view 1 0 0 16 16 2\n") == confirmed_with(3)
    expect send("ann", "view 2 0 0 16 8 2\n")
      == "confirmed 2\nsplit 20/0/0 21/0/0=1 21/1/0=1\nend\n"
    expect send("ann", "view 3 0 0 16 8 1\n") == "confirmed 3\nmerge 21/0/0 21/1/0 20/0/0=3\nend\n"
  })
}

fn open_at(riders: Size, x: Int, y: Int) {
  events = List.filled_by(riders, i => "open r{x}-{y}-{i} {x} {y}\n").join("")
  expect publish(events) == "ok\n".repeat(riders)
}

test "a taxi rank doesn't take the cells that other riders need" {
  with_broker(() => {
    open_at(60, 3, 3)
    open_at(5, 700, 700)
    expect_cells(send("ann", "view 1 0 0 1024 1024 32\n"), 28, ["19/0/0=60", "19/21/21=5"])
  })
}

test "a limit's worth of the smallest cells may just span the view, and zooming in shows more" {
  with_broker(() => {
    open_at(60, 3, 3)
    expect_cells(send("ann", "view 1 0 0 1024 1024 16\n"), 13, ["18/0/0=60"])
    expect send("ann", "view 2 0 0 1024 1024 15\n")
      == "confirmed 2\nmerge 18/0/0 18/1/0 18/0/1 18/1/1 17/0/0=60\nend\n"
    expect_cells(send("ann", "view 3 0 0 4 4 16\n"), 7, ["24/3/3=60"])
  })
}

test "the view's longer side decides how small a cell may be" {
  with_broker(() => {
    _ = publish("open ann 3 3\nopen bo 16 0\n")
    expect send("ann", "view 1 0 0 32 8 3\n") == "confirmed 1\nadd 20/0/0=1\nadd 20/1/0=1\nend\n"
    expect send("bo", "view 1 0 0 8 32 3\n") == "confirmed 1\nadd 20/0/0=1\nadd 20/0/1=0\nend\n"
  })
}

test "a view that's empty or off the map is refused, and so is a bad limit" {
  with_broker(() => {
    for view in ["0 0 0 1", "0 1 1 0", "-1 0 1 1", "0 -1 1 1", "0 0 16777217 1", "0 0 1 16777217"] {
      expect send("ann", "view 7 {view} 4\n") == "refused 7 bad-view\n"
    }

    for limit in [-1, 0, 4097] {
      expect send("ann", "view 8 0 0 1 1 {limit}\n") == "refused 8 bad-limit\n"
    }

    expect send("ann", "view 9 0 0 16777216 16777216 4096\n") == "confirmed 9\nadd 0/0/0=0\nend\n"
  })
}

type Digits = Int where 8 <= it <= 100

test "a whole number that's out of range is refused for that, whatever its size and place" (
  first: u8,
  zeros: Digits,
) {
  with_broker(() => {
    drawn = "{Int(first) + 1}{"0".repeat(zeros)}"
    number = each(drawn, "-{drawn}", "{u64.max_value()}")
    expect publish("open a {number} 0\nopen a 0 {number}\nopen a 1 1\n")
      == "error off-the-map\nerror off-the-map\nok\n"
    for place in 0..5 {
      words = List.filled_by(5, i => if i == place { number } else if i < 2 { "0" } else { "1" })
      reason = if place < 4 { "bad-view" } else { "bad-limit" }
      expect send("ann", "view 1 {words.join(" ")}\n") == "refused 1 {reason}\n"
    }

    expect_hangup("dispatch", "open a {number}x 0\n", "error bad-command\n")
  })
}

test "a view may have extra white space and leading zeros, but its id has to fit in 64 bits" {
  with_broker(() => {
    expect send("ann", " view  007\t0 0 01 1 1 \n") == "confirmed 7\nadd 24/0/0=0\nend\n"
    expect_hangup("bo", "view 18446744073709551616 0 0 1 1 1\n", "error bad-command\n")
  })
}

test "a line that isn't a view closes the connection" {
  with_broker(() => {
    line = each("", "view 1 0 0 1 1", "view -1 0 0 1 1 1", "view 1 0 0 0 0 x", "x".repeat(300))
    expect_hangup("ann", "{line}\nview 1 0 0 1 1 1\n", "error bad-command\n")
    expect_hangup("bo", [255, '\n'], "error bad-command\n")
  })
}
