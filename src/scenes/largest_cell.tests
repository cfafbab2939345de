// Views that end with LARGEST.
import runtime
import server/scenarios
import ../main { with_broker }
import ./client { confirmed_with, expect_cells, expect_hangup, one_cell, publish, receive, send }

with scenarios

const four_empty_cells = "add 21/0/0=0\nadd 21/1/0=0\nadd 21/0/1=0\nadd 21/1/1=0\nend\n"

test "an empty cell is split if its side is longer than LARGEST" {
  with_broker(() => {
    for largest in [8, 15] {
      expect send("ann-{largest}", "view 1 0 0 16 16 16 {largest}\n")
        == "confirmed 1\n" + four_empty_cells
    }

    for i, ending in [" 16", " 16777216", ""] {
      expect send("bo-{i}", "view 1 0 0 16 16 16{ending}\n") == confirmed_with(0)
    }
  })
}

test "cells don't merge back past LARGEST when riders leave" {
  with_broker(() => {
    expect send("driver", "view 1 0 0 16 16 7 8\n") == "confirmed 1\n" + four_empty_cells
    _ = publish("open ann 1 1\n")
    expect receive("driver") == "update 1\nsplit 21/0/0 22/0/0=1 22/1/0=0 22/0/1=0 22/1/1=0\nend\n"
    _ = publish("close ann\n")
    expect receive("driver") == "update 1\nmerge 22/0/0 22/1/0 22/0/1 22/1/1 21/0/0=0\nend\n"
  })
}

test "changing LARGEST sends only the differences, and a later view without it has none" {
  with_broker(() => {
    _ = publish("open ann 1 1\nopen bo 2 2\nopen cy 29 5\n")
    expect_cells(send("driver", "view 1 0 0 32 16 8\n"), 8, ["20/1/0=1", "22/0/0=2"])
    expect send("driver", "view 2 0 0 32 16 8 8\n")
      == "confirmed 2\nmerge 22/0/0 22/1/0 22/0/1 22/1/1 21/0/0=2\n"
        + "split 20/1/0 21/2/0=0 21/3/0=1 21/2/1=0 21/3/1=0\nend\n"
    expect send("driver", "view 3 0 0 32 16 8\n")
      == "confirmed 3\nmerge 21/2/0 21/3/0 21/2/1 21/3/1 20/1/0=1\n"
        + "split 21/0/0 22/0/0=2 22/1/0=0 22/0/1=0 22/1/1=0\nend\n"
  })
}

test "a pan with LARGEST keeps the empty cells that stay in view" {
  with_broker(() => {
    _ = send("ann", "view 1 0 0 16 16 7 8\n")
    expect send("ann", "view 2 8 0 24 16 7 8\n")
      == "confirmed 2\ndrop 21/0/0\ndrop 21/0/1\nadd 21/2/0=0\nadd 21/2/1=0\nend\n"
  })
}

test "an empty map is split as far as LARGEST, and no further" {
  with_broker(() => {
    batch = send("ann", "view 1 0 0 16777216 16777216 4096 524288\n")
    expect_cells(batch, 1024, [])
    expect batch.count("add 5/") == 1024
  })
}

test "a LARGEST that takes more cells than the limit is confirmed, and the limit is kept" {
  with_broker(() => {
    expect send("ann", "view 1 0 0 16 16 {each(4, 6)} 1\n") == "confirmed 1\n" + four_empty_cells
    _ = publish("open a 9 9\n")
    expect receive("ann") == "update 1\ncount 21/1/1=1\nend\n"
  })
}

test "a bad LARGEST is refused, after a bad view or limit, and the last view stays live" {
  with_broker(() => {
    _ = send("driver", "view 1 0 0 16 16 4 8\n")
    for largest in ["0", "-1", "16777217", "99999999999999999999", "-99999999999999999999"] {
      expect send("driver", "view 2 0 0 16 16 4 {largest}\n") == "refused 2 bad-largest\n"
    }

    expect send("driver", "view 3 0 0 16 16 0 0\n") == "refused 3 bad-limit\n"
    expect send("driver", "view 4 5 5 5 6 4 0\n") == "refused 4 bad-view\n"
    _ = publish("open ann 9 9\n")
    expect receive("driver") == "update 1\ncount 21/1/1=1\nend\n"
  })
}

test "a bad LARGEST comes before full, and a view that's refused as full leaves the last LARGEST" {
  with_broker(() => {
    _ = publish("open a 1 1\n")
    _ = send("ann", "view 1 0 0 16 16 4 8\n")
    runtime.simulate_memory_shortage(true)
    expect send("ann", "view 2 0 0 16 16 4096 0\nview 3 0 0 16 16 4096 16\n")
      == "refused 2 bad-largest\nrefused 3 full\n"
    _ = publish("close a\n")
    expect receive("ann") == "update 1\ncount 21/0/0=0\nend\n"
  })
}

test "a LARGEST that isn't a whole number, or a word after it, closes the connection" {
  with_broker(() => {
    start_of_line = each("view 1 0 0 16 16 4", "view 1 5 5 5 6 0")
    ending = each("big", "8.0", "8 8", "0 8")
    expect_hangup("ann", "{start_of_line} {ending}\n{one_cell}", "error bad-command\n")
  })
}
