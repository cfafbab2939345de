// Drivers who read slowly, or not at all.
import server/scenarios { wait, write_bytes }
import ../main { with_broker }
import ./client { one_cell, publish, receive, send, update_to }
import ./mid_map { expect_settled, large_view, move_riders, rectangle }
import ./phone { Phone }

with scenarios

test "a driver who stops reading holds nobody up, and then skips ahead to a new view" {
  with_broker(() => {
    // A driver who kept up would get at least one update for every round.
    rounds = 80
    var slow = Phone(), riders = List<(Int, Int)>()
    slow.receive(send("slow", slow.pan(large_view, 100)))
    _ = send("quick", one_cell)
    for round in 1..=rounds {
      riders = move_riders(10, round)
      expect publish("open corner{round} 1 1\n") == "ok\n"
      expect receive("quick") == update_to(round)
    }

    slow.receive(send("slow", slow.pan(rectangle(0, 0, 64, 64), 10)))
    expect slow.updates < rounds
    expect_settled(slow, riders + List.filled(rounds, (1, 1)))
  })
}

// A simulated phone's own system accepts this much, and no broker can tell that it's still unread.
const phone_buffer = 32 << 10

test "a driver on a slow link isn't sent a long queue of old counts before their new view" {
  with_broker(() => {
    var slow = Phone()
    slow.receive(send("slow", slow.pan(large_view, 100)))
    for round in 1..=40 { _ = move_riders(10, round) }
    heard = send("slow", slow.pan(rectangle(0, 0, 64, 64), 10))
    slow.receive(heard)
    expect heard.size <= phone_buffer + (10 << 10)  // That's room for four updates.
  })
}

type Riders = Int where 1 <= it <= 10
type Rounds = Int where 1 <= it <= 40
type MediumLimit = Int where 1 <= it <= 200

test "however far a driver falls behind, at most 4 KB and one batch come before the latest counts" (
  riders: Riders,
  rounds: Rounds,
  limit: MediumLimit,
) {
  with_broker(() => {
    var slow = Phone(), points = List<(Int, Int)>()
    slow.receive(send("slow", slow.pan(large_view, limit)))
    for round in 1..=rounds { points = move_riders(riders, round) }

    heard = receive("slow") + receive("slow")
    batches = heard.split_text("end\n").filter(batch => not batch.is_empty())
    expect batches.first_items(max(batches.size - 2, 0)).sum(batch => batch.size)
      <= phone_buffer + 4096
    slow.receive(heard)
    expect_settled(slow, points)
  })
}

test "a driver who leaves their updates unread for over a minute is dropped" {
  with_broker(() => {
    _ = send("slow", "view 1 0 0 16777216 16777216 4096\n")

    // These riders are far apart, so their cells take far more than the 64 KB that a socket holds.
    for round in 0..4 {
      events = List.filled_by(50, i => "open r{i} {i * 300_000} {round * 4_000_000}\n")
      expect publish(events.join("")) == "ok\n".repeat(50)
    }

    (pause, is_dropped) = each((50s, false), (70s, true))
    wait(pause)
    expect write_bytes("slow", "", 1s).is_closed() == is_dropped
  })
}

// The larger batch is more than the phone's own system accepts, so over 4 KB stays on its way.
test "a driver who leaves a batch unread stays connected while nothing more is due" {
  with_broker(() => {
    (view, cells) = each(("0 0 32 32 1024", 1024), ("0 0 64 48 3072", 3072))
    expect write_bytes("slow", "view 1 {view} 1\n", 0s).bytes().is_empty()
    wait(80s)
    batch = receive("slow")
    expect batch.starts_with("confirmed 1\n") and batch.ends_with("\nend\n")
    expect batch.count("\nadd ") == cells and batch.lines().size == cells + 2
    expect send("slow", "status\n") == "status stale\n"
  })
}
