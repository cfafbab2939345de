// Whether drivers are told that the feed is live or stale, and when.
import runtime
import tasks
import server/scenarios { close, send_sigterm, wait, write_bytes_until }
import ../main { with_broker }
import ./client {
  branch_token, confirmed_with, expect_hangup, one_cell, publish, receive, resync, send, sign_in,
  update_to,
}
import ./mid_map { expect_settled, large_view, move_riders, origin, rectangle }
import ./phone { Phone, Rectangle }
import ./resync_model { Name, ResyncModel, ResyncStep }

with scenarios

// Pings every second while `work` runs.
fn with_pings(connection: Str, work: fn()) {
  tasks.cancel_when(work, () => {
    while tasks.sleep(900ms) is :woke {
      tasks.uncanceled(2s, () => { expect send(connection, "ping\n") == "pong\n" })
    }
  })
}

test "a resync's batch comes before status live, and only a driver who asks is told" {
  with_broker(branches: 0, () => {
    expect send("ann", one_cell + "status\n") == confirmed_with(0) + "status stale\n"
    _ = send("bo", one_cell)
    _ = publish("open ghost 1 1\n")
    expect receive("ann") == update_to(1)
    expect publish("sync\ncommit\n") == "syncing\nremoved 1\n"
    expect receive("ann") == update_to(0) + "status live\n"
    _ = publish("sync\n")
    expect receive("ann") == ""
    close("dispatch")
    expect receive("ann") == "status stale\n"
    wait(10s)
    expect receive("bo") == update_to(1) + update_to(0)
  })
}

test "status live waits for an update that's held back" {
  with_broker(branches: 0, () => {
    _ = publish("open ghost 1 1\n")
    _ = send("ann", "status\n")

    // The commit comes in the pause after the view's batch.
    (heard, _) = tasks.all(
      () => send("ann", one_cell),
      () => {
        _ = tasks.sleep(30ms)
        resync("dispatch")
      },
    )

    expect heard + receive("ann") == confirmed_with(1) + update_to(0) + "status live\n"
  })
}

test "the feed is live while every name is in step, and none is silent" {
  with_broker(() => {
    expect send("ann", "status\n") == "status stale\n"
    expect publish("sync\ncommit\n") == "syncing\nremoved 0\n"
    with_pings("dispatch", () => {
      expect receive("ann") == ""
      _ = sign_in("east", branch_token(0))
      began = Clock.monotonic()
      resync("east")
      expect receive("ann") == "status live\n"
      _ = write_bytes_until("ann", "", 6s, reply => reply.bytes().ends_with("status stale\n"))
      expect 5s <= Clock.monotonic() - began <= 5200ms

      expect send("east", "ping\n") == "pong\n"
      expect receive("ann") == "status live\n"
      _ = sign_in("east-again", branch_token(0))
      with_pings("east-again", () => wait(12s))
      expect receive("ann") == "status stale\n".repeat(3)
    })
  })
}

test "an open that gets error full makes the feed stale, until the next resync" {
  with_broker(branches: 0, () => {
    resync("dispatch")
    expect send("ann", "status\n") == "status live\n"
    runtime.simulate_memory_shortage(true)
    expect publish("open a -1 1\nclose a\ncommit\n") == "error off-the-map\nok\nerror no-sync\n"
    expect receive("ann") == ""
    expect publish("sync\nopen a 1 1\ncommit\n") == "syncing\nerror full\nerror incomplete\n"
    expect receive("ann") == "status stale\n"
    resync("dispatch")
    expect receive("ann") == "status live\n"
  })
}

test "status is answered in order with views, and takes no more words" {
  with_broker(() => {
    expect send("ann", "status\nview 0 0 0 0 0 1\nstatus\nstatus\n{one_cell}status\n")
      == "status stale\nrefused 0 bad-view\nstatus stale\nstatus stale\n"
        + confirmed_with(0)
        + "status stale\n"
    _ = sign_in("dispatch")  // This wakes the driver's task for nothing.
    expect_hangup("ann", "status now\nstatus\n", "error bad-command\n")
  })
}

test "the status is repeated every five seconds, with or without a view, until a shutdown" {
  with_broker(() => {
    _ = send("ann", each("", one_cell) + "status\n")
    wait(2m)
    expect receive("ann") == "status stale\n".repeat(24)
    send_sigterm()
    expect_hangup("ann", "", "error shutting-down\n")
  })
}

test "a driver who asks while their map is behind gets its update, then the answer, then their view" {
  with_broker(branches: 0, () => {
    var slow = Phone()
    slow.receive(send("slow", slow.pan(large_view, 100)))
    for round in 1..=40 { _ = move_riders(10, round) }
    resync("dispatch")
    heard = send("slow", "status\n" + slow.pan(rectangle(0, 0, 64, 64), 10)) + receive("slow")
    (earlier, later) = heard.cut_text("status live\n")
    slow.receive(earlier)
    expect slow.total() == 0
    slow.receive(later else panic("the driver wasn't told"))
    expect_settled(slow, [])
  })
}

test "a driver on a slow link skips to the latest status, which comes after the resync's batch" {
  with_broker(branches: 0, () => {
    var slow = Phone()
    slow.receive(send("slow", slow.pan(large_view, 100) + "status\n"))
    for round in 1..=40 { _ = move_riders(10, round) }
    for _ in 0..5 {
      _ = sign_in("dispatch")
      resync("dispatch")
    }

    with_pings("dispatch", () => wait(11s))
    heard = receive("slow") + receive("slow")
    expect heard.count("status live") == 1 and heard.ends_with("end\nstatus live\n")
    slow.receive(heard)
    expect_settled(slow, [])
  })
}

// Pans and asks for the status, and expects never to be told that a map with riders on it is live.
fn watch_for_live(name: Str, edit phone: Phone) {
  for x in 0..4 {
    for line in send(name, phone.pan(rectangle(0, 0, 8 + x, 8), 4) + "status\n").lines() {
      phone.receive(line)
      expect line != "status live" or phone.total() == 0
    }
  }
}

test "drivers who pan while two names clear out their ghosts are only told live with none in view" {
  with_broker(() => {
    _ = sign_in("east", branch_token(0))
    _ = publish("open ann {origin} {origin}\n")
    _ = send("east", "open bo {origin + 5} {origin}\n")
    var phones: List<Phone> = [Phone(), Phone()]
    _ = simulate(
      only: [],
      () => tasks.all(
        () => tasks.each(edit phones, (i, phone) => watch_for_live("phone-{i}", edit phone)),
        () => publish("sync\ncommit\n"),
        () => send("east", "sync\ncommit\n"),
      ),
    )

    for i in 0..phones.size {
      _ = (publish("ping\n"), send("east", "ping\n"))
      phones[i].receive(receive("phone-{i}"))
      expect phones[i].is_live and phones[i].total() == 0
    }
  })
}

type StatusStep = dispatch(ResyncStep) | pause | hang_up(Name)
type StatusSession = List<StatusStep> where it.size <= 12

test "a phone is told live just when both names are in step, and neither is silent" (
  steps: StatusSession,
) {
  with_broker(() => {
    var model = ResyncModel {}, phone = Phone()
    phone.receive(send("phone", phone.pan(Rectangle { left: 0, top: 0, right: 2, bottom: 2 }, 1)))
    phone.receive(send("phone", "status\n"))
    for name in Name.all {
      model.play(:sign_in(name))
      model.play(:resync(name, :ann))
    }

    for step in steps {
      match step {
        :dispatch(line) => model.play(line)
        :pause => {
          wait(5s)
          model.silent = Set.of(Name.all)
        }
        :hang_up(name) => {
          close(name.name)
          expect send("newcomer", "status\n").ends_with("status stale\n")
          model.play(:sign_in(name))
        }
      }

      phone.receive(receive("phone"))
      expect phone.total() == model.owners.size
      expect phone.is_live == (model.in_step.size == 2 and model.silent.is_empty())
      for name in Name.all {
        if not model.silent.has(name) { expect send(name.name, "ping\n") == "pong\n" }
      }
    }
  })
}
