// The updates that a driver gets as riders come and go.
import tasks
import server/scenarios { wait }
import ../main { with_broker }
import ./client {
  branch_token, confirmed_with, expect_hangup, one_cell, publish, receive, send, sign_in, update_to,
}

with scenarios

test "cells split where riders appear, and merge when they leave" {
  with_broker(() => {
    expect send("ann", "view 1 0 0 16 8 5\n") == confirmed_with(0)
    _ = publish("open a 1 1\n")
    expect receive("ann")
      == "update 1\nsplit 20/0/0 22/0/0=1 21/1/0=0 22/1/0=0 22/0/1=0 22/1/1=0\nend\n"
    _ = publish("open b 1 1\n")
    expect receive("ann") == "update 1\ncount 22/0/0=2\nend\n"
    _ = publish("close a\nclose b\n")
    expect receive("ann").ends_with(" 20/0/0=0\nend\n")
  })
}

test "a request that moves is seen to leave one view and enter another" {
  with_broker(() => {
    _ = publish("open a 1 1\n")
    _ = send("ann", one_cell)
    _ = send("bo", "view 1 16 0 32 16 1\n")
    _ = publish("open a 2 2\n")
    expect receive("ann") == "" and receive("bo") == ""
    _ = publish("open a 16 2\n")
    expect receive("ann") == update_to(0)
    expect receive("bo") == "update 1\ncount 20/1/0=1\nend\n"
  })
}

test "a driver is woken at every zoom level" {
  with_broker(() => {
    level = each(0..=24)
    side = 1 << (24 - level)
    _ = send("ann", "view 1 0 0 {side} {side} 1\n")
    wait(1s)  // The pause after a batch is over, so only a wake-up can bring the update.
    _ = publish("open a {side - 1} {side - 1}\n")
    expect receive("ann") == "update 1\ncount {level}/0/0=1\nend\n"
    wait(1s)
    _ = publish("close a\n")
    expect receive("ann") == "update 1\ncount {level}/0/0=0\nend\n"
  })
}

test "a confirmed view ends the old one's updates, and a refused one doesn't" {
  with_broker(() => {
    _ = send("ann", one_cell)
    expect send("ann", "view 2 16 0 16 16 1\n") == "refused 2 bad-view\n"
    _ = publish("open a 1 1\n")
    expect receive("ann") == update_to(1)

    expect send("ann", "view 3 16 0 32 16 1\n") == "confirmed 3\ndrop 20/0/0\nadd 20/1/0=0\nend\n"
    _ = publish("open b 1 1\n")
    expect receive("ann") == ""
    _ = publish("open c 17 1\n")
    expect receive("ann") == "update 3\ncount 20/1/0=1\nend\n"
  })
}

test "a view that reuses an id is confirmed like any other, and ends the old one's updates" {
  with_broker(() => {
    _ = send("ann", one_cell)
    expect send("ann", one_cell) == "confirmed 1\nend\n"
    expect send("ann", "view 1 16 0 32 16 1\n") == "confirmed 1\ndrop 20/0/0\nadd 20/1/0=0\nend\n"
    _ = publish("open a 1 1\n")
    expect receive("ann") == ""
  })
}

test "updates carry on while a driver's next view has only partly arrived" {
  with_broker(() => {
    _ = send("ann", one_cell + "view 2 0 0")
    _ = publish("open a 1 1\n")
    expect receive("ann") == update_to(1)
    expect send("ann", " 16 16 1\n") == "confirmed 2\nend\n"
    expect_hangup("ann", "x".repeat(300), "error bad-command\n")
  })
}

test "a driver may only listen, but not without a view or halfway through a line" {
  with_broker(() => {
    _ = send("ann", one_cell)
    _ = send("silent", "")
    _ = send("stalled", one_cell + "view 2")
    wait(1h, jumps: 10)
    expect_hangup("silent", "", "")
    expect_hangup("stalled", "", "")
    _ = publish("open a 1 1\n")
    expect receive("ann") == update_to(1)
  })
}

test "a steady stream of events makes ten updates a second" {
  with_broker(branches: 50, () => {
    _ = send("ann", one_cell)

    // A scene's write takes 100 ms, so each event has a connection of its own.
    for i in 0..50 { _ = sign_in("branch-{i}", branch_token(i)) }
    _ = tasks.map_index(50, i => {
      _ = tasks.sleep(20ms * i)
      send("branch-{i}", "open r{i} 1 1\n")
    })

    updates = receive("ann")
    expect 10 <= updates.count("update") <= 11
    expect updates.ends_with("=50\nend\n")
  })
}
