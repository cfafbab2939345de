// These tests run the real main on a simulated network and clock.
import json
import runtime
import tasks
import server/scenarios {
  checkpoint, close, connect_to, kill, send_sigterm, start, wait, write_bytes, write_bytes_until,
}
import ./scenes/client {
  Rider, branch_token, confirmed_with, dispatch_port, expect_hangup, one_cell, publish, receive,
  resync, send, sign_in, spare_token, token, update_to,
}
import ./scenes/mid_map { expect_settled, large_view, move_riders, origin, rectangle }
import ./scenes/phone { Phone, Rectangle }
import ./scenes/resync_model { Name, ResyncModel, ResyncStep }

with scenarios

// The broker's arguments and environment. A scene's connections go to port 8090 by default.
fn settings_for(tokens: Str, dispatch_on: Int = dispatch_port) -> List<Text> {
  [
    "--drivers",
    "127.0.0.1:8090",
    "--dispatch",
    "127.0.0.1:{dispatch_on}",
    "DISPATCH_TOKENS={tokens}",
  ]
}

// Starts the broker, and signs in as `hq` on the connection named "dispatch". Each branch is
// another name, with one token.
pub fn with_broker(branches: Size = 1, scenario: fn()) {
  others = List.filled_by(branches, i => ",branch{i}:{branch_token(i)}").join("")
  scenarios.run(main, settings: settings_for("hq:{token},hq:{spare_token}{others}"), () => {
    _ = sign_in("dispatch")
    scenario()
  })
}

// ## Live or stale

// Pings every second while `work` runs.
fn with_pings(connection: Str, work: fn()) {
  tasks.cancel_when(work, () => {
    while tasks.sleep(900ms) is :woke {
      tasks.uncanceled(2s, () => { expect send(connection, "ping\n") == "pong\n" })
    }
  })
}

test "a resync's batch comes before status live, and only a driver who asks is told" {
  with_broker(branches: 0, () => {
    expect send("ann", one_cell + "status\n") == confirmed_with(0) + "status stale\n"
    _ = send("bo", one_cell)
    _ = publish("open ghost 1 1\n")
    expect receive("ann") == update_to(1)
    expect publish("sync\ncommit\n") == "syncing\nremoved 1\n"
    expect receive("ann") == update_to(0) + "status live\n"
    _ = publish("sync\n")
    expect receive("ann") == ""
    close("dispatch")
    expect receive("ann") == "status stale\n"
    wait(10s)
    expect receive("bo") == update_to(1) + update_to(0)
  })
}

test "status live waits for an update that's held back" {
  with_broker(branches: 0, () => {
    _ = publish("open ghost 1 1\n")
    _ = send("ann", "status\n")

    // The commit comes in the pause after the view's batch.
    (heard, _) = tasks.all(
      () => send("ann", one_cell),
      () => {
        _ = tasks.sleep(30ms)
        resync("dispatch")
      },
    )

    expect heard + receive("ann") == confirmed_with(1) + update_to(0) + "status live\n"
  })
}

test "the feed is live while every name is in step, and none is silent" {
  with_broker(() => {
    expect send("ann", "status\n") == "status stale\n"
    expect publish("sync\ncommit\n") == "syncing\nremoved 0\n"
    with_pings("dispatch", () => {
      expect receive("ann") == ""
      _ = sign_in("east", branch_token(0))
      began = Clock.monotonic()
      resync("east")
      expect receive("ann") == "status live\n"
      _ = write_bytes_until("ann", "", 6s, reply => reply.bytes().ends_with("status stale\n"))
      expect 5s <= Clock.monotonic() - began <= 5200ms

      expect send("east", "ping\n") == "pong\n"
      expect receive("ann") == "status live\n"
      _ = sign_in("east-again", branch_token(0))
      with_pings("east-again", () => wait(12s))
      expect receive("ann") == "status stale\n".repeat(3)
    })
  })
}

test "an open that gets error full makes the feed stale, until the next resync" {
  with_broker(branches: 0, () => {
    resync("dispatch")
    expect send("ann", "status\n") == "status live\n"
    runtime.simulate_memory_shortage(true)
    expect publish("open a -1 1\nclose a\ncommit\n") == "error off-the-map\nok\nerror no-sync\n"
    expect receive("ann") == ""
    expect publish("sync\nopen a 1 1\ncommit\n") == "syncing\nerror full\nerror incomplete\n"
    expect receive("ann") == "status stale\n"
    resync("dispatch")
    expect receive("ann") == "status live\n"
  })
}

test "status is answered in order with views, and takes no more words" {
  with_broker(() => {
    expect send("ann", "status\nview 0 0 0 0 0 1\nstatus\nstatus\n{one_cell}status\n")
      == "status stale\nrefused 0 bad-view\nstatus stale\nstatus stale\n"
        + confirmed_with(0)
        + "status stale\n"
    _ = sign_in("dispatch")  // This wakes the driver's task for nothing.
    expect_hangup("ann", "status now\nstatus\n", "error bad-command\n")
  })
}

test "the status is repeated every five seconds, with or without a view, until a shutdown" {
  with_broker(() => {
    _ = send("ann", each("", one_cell) + "status\n")
    wait(2m)
    expect receive("ann") == "status stale\n".repeat(24)
    send_sigterm()
    expect_hangup("ann", "", "error shutting-down\n")
  })
}

test "a driver who asks while their map is behind gets its update, then the answer, then their view" {
  with_broker(branches: 0, () => {
    var slow = Phone()
    slow.receive(send("slow", slow.pan(large_view, 100)))
    for round in 1..=40 { _ = move_riders(10, round) }
    resync("dispatch")
    heard = send("slow", "status\n" + slow.pan(rectangle(0, 0, 64, 64), 10)) + receive("slow")
    (earlier, later) = heard.cut_text("status live\n")
    slow.receive(earlier)
    expect slow.total() == 0
    slow.receive(later else panic("the driver wasn't told"))
    expect_settled(slow, [])
  })
}

test "a driver on a slow link skips to the latest status, which comes after the resync's batch" {
  with_broker(branches: 0, () => {
    var slow = Phone()
    slow.receive(send("slow", slow.pan(large_view, 100) + "status\n"))
    for round in 1..=40 { _ = move_riders(10, round) }
    for _ in 0..5 {
      _ = sign_in("dispatch")
      resync("dispatch")
    }

    with_pings("dispatch", () => wait(11s))
    heard = receive("slow") + receive("slow")
    expect heard.count("status live") == 1 and heard.ends_with("end\nstatus live\n")
    slow.receive(heard)
    expect_settled(slow, [])
  })
}

// Pans and asks for the status, and expects never to be told that a map with riders on it is live.
fn watch_for_live(name: Str, edit phone: Phone) {
  for x in 0..4 {
    for line in send(name, phone.pan(rectangle(0, 0, 8 + x, 8), 4) + "status\n").lines() {
      phone.receive(line)
      expect line != "status live" or phone.total() == 0
    }
  }
}

test "drivers who pan while two names clear out their ghosts are only told live with none in view" {
  with_broker(() => {
    _ = sign_in("east", branch_token(0))
    _ = publish("open ann {origin} {origin}\n")
    _ = send("east", "open bo {origin + 5} {origin}\n")
    var phones: List<Phone> = [Phone(), Phone()]
    _ = simulate(
      only: [],
      () => tasks.all(
        () => tasks.each(edit phones, (i, phone) => watch_for_live("phone-{i}", edit phone)),
        () => publish("sync\ncommit\n"),
        () => send("east", "sync\ncommit\n"),
      ),
    )

    for i in 0..phones.size {
      _ = (publish("ping\n"), send("east", "ping\n"))
      phones[i].receive(receive("phone-{i}"))
      expect phones[i].is_live and phones[i].total() == 0
    }
  })
}

type StatusStep = dispatch(ResyncStep) | pause | hang_up(Name)
type StatusSession = List<StatusStep> where it.size <= 12

test "a phone is told live just when both names are in step, and neither is silent" (
  steps: StatusSession,
) {
  with_broker(() => {
    var model = ResyncModel {}, phone = Phone()
    phone.receive(send("phone", phone.pan(Rectangle { left: 0, top: 0, right: 2, bottom: 2 }, 1)))
    phone.receive(send("phone", "status\n"))
    for name in Name.all {
      model.play(:sign_in(name))
      model.play(:resync(name, :ann))
    }

    for step in steps {
      match step {
        :dispatch(line) => model.play(line)
        :pause => {
          wait(5s)
          model.silent = Set.of(Name.all)
        }
        :hang_up(name) => {
          close(name.name)
          expect send("newcomer", "status\n").ends_with("status stale\n")
          model.play(:sign_in(name))
        }
      }

      phone.receive(receive("phone"))
      expect phone.total() == model.owners.size
      expect phone.is_live == (model.in_step.size == 2 and model.silent.is_empty())
      for name in Name.all {
        if not model.silent.has(name) { expect send(name.name, "ping\n") == "pong\n" }
      }
    }
  })
}

// ## Whole sessions, as a phone sees them

type Near = Int where 0 <= it < 16
type SmallLimit = Int where 1 <= it <= 24
type SmallSide = Int where 1 <= it <= 16

type Step =
  | open(Rider, Near, Near)
  | close(Rider)
  | pan(Near, Near, Near, Near, SmallLimit, SmallSide?)

type Session = List<Step> where it.size <= 30

test "a phone's map is right after every event and every pan" (steps: Session) {
  with_broker(() => {
    var phone = Phone(), riders = Map<Rider, (Int, Int)>()
    phone.receive(send("phone", phone.pan(rectangle(0, 0, 16, 16), 16)))
    for step in steps {
      match step {
        :open(rider, x, y) => {
          riders[rider] = (origin + x, origin + y)
          expect publish("open {rider} {origin + x} {origin + y}\n") == "ok\n"
        }
        :close(rider) => {
          riders.swap_remove(rider)
          expect publish("close {rider}\n") == "ok\n"
        }
        :pan(x, y, width, height, limit, largest) => {
          view = rectangle(x, y, width + 1, height + 1)
          phone.receive(send("phone", phone.pan(view, limit, largest)))
        }
      }

      phone.receive(receive("phone"))
      expect_settled(phone, riders.values())
    }
  })
}

fn pan_around(name: Str, edit phone: Phone) {
  for x in [0, 9, 3] {
    lines = phone.pan(rectangle(x, 0, 6, 6), 10) + phone.pan(rectangle(x + 1, 1, 6, 6), 7)
    phone.receive(send(name, lines))
  }
}

// Each publisher leaves one rider, and both fight over another, whom they both close in the end.
fn publish_around(name: Str, y: Int) {
  for x in [2, 11, 5] {
    point = "{origin + x} {origin + y}"
    expect send(name, "open shared {point}\nopen {name} {point}\n") == "ok\nok\n"
  }

  expect send(name, "close shared\n") == "ok\n"
}

test "drivers who pan while two dispatchers publish never hear of an abandoned view" {
  with_broker(() => {
    var phones: List<Phone> = [Phone(), Phone()]
    _ = sign_in("backup", branch_token(0))
    _ = simulate(
      only: [],
      () => tasks.all(
        () => tasks.each(edit phones, (i, phone) => pan_around("phone-{i}", edit phone)),
        () => publish_around("dispatch", 2),
        () => publish_around("backup", 4),
      ),
    )

    wait(1s)
    for i in 0..phones.size {
      phones[i].receive(receive("phone-{i}"))
      expect_settled(phones[i], [(origin + 5, origin + 2), (origin + 5, origin + 4)])
    }
  })
}

test "a driver who stops reading holds nobody up, and then skips ahead to a new view" {
  with_broker(() => {
    // A driver who kept up would get at least one update for every round.
    rounds = 80
    var slow = Phone(), riders = List<(Int, Int)>()
    slow.receive(send("slow", slow.pan(large_view, 100)))
    _ = send("quick", one_cell)
    for round in 1..=rounds {
      riders = move_riders(10, round)
      expect publish("open corner{round} 1 1\n") == "ok\n"
      expect receive("quick") == update_to(round)
    }

    slow.receive(send("slow", slow.pan(rectangle(0, 0, 64, 64), 10)))
    expect slow.updates < rounds
    expect_settled(slow, riders + List.filled(rounds, (1, 1)))
  })
}

// A simulated phone's own system accepts this much, and no broker can tell that it's still unread.
const phone_buffer = 32 << 10

test "a driver on a slow link isn't sent a long queue of old counts before their new view" {
  with_broker(() => {
    var slow = Phone()
    slow.receive(send("slow", slow.pan(large_view, 100)))
    for round in 1..=40 { _ = move_riders(10, round) }
    heard = send("slow", slow.pan(rectangle(0, 0, 64, 64), 10))
    slow.receive(heard)
    expect heard.size <= phone_buffer + (10 << 10)  // That's room for four updates.
  })
}

type Riders = Int where 1 <= it <= 10
type Rounds = Int where 1 <= it <= 40
type MediumLimit = Int where 1 <= it <= 200

test "however far a driver falls behind, at most 4 KB and one batch come before the latest counts" (
  riders: Riders,
  rounds: Rounds,
  limit: MediumLimit,
) {
  with_broker(() => {
    var slow = Phone(), points = List<(Int, Int)>()
    slow.receive(send("slow", slow.pan(large_view, limit)))
    for round in 1..=rounds { points = move_riders(riders, round) }

    heard = receive("slow") + receive("slow")
    batches = heard.split_text("end\n").filter(batch => not batch.is_empty())
    expect batches.first_items(max(batches.size - 2, 0)).sum(batch => batch.size)
      <= phone_buffer + 4096
    slow.receive(heard)
    expect_settled(slow, points)
  })
}

// ## When memory is short

test "each close makes room for another request when memory is short" {
  with_broker(() => {
    _ = publish("open a 1 1\nopen b 1 1\n")
    runtime.simulate_memory_shortage(true)
    expect publish("open c 900 900\nclose a\nopen c 900 900\nopen d 1 1\n")
      == "error full\nok\nok\nerror full\n"
  })
}

test "a view that there's no memory for is refused, after any other reason, and the last stays live" {
  with_broker(() => {
    _ = publish("open a 1 1\nopen b 1 1\n")
    _ = send("ann", one_cell)
    runtime.simulate_memory_shortage(true)
    expect send("ann", "view 2 0 0 0 0 4096\nview 3 0 0 8 8 4097\nview 4 0 0 8 8 4096\n")
      == "refused 2 bad-view\nrefused 3 bad-limit\nrefused 4 full\n"

    // The dispatch system can still sign in, and close requests.
    _ = sign_in("second")
    expect send("second", "close a\n") == "ok\n"
    expect receive("ann") == update_to(1)
  })
}

type AnyLimit = Int where 1 <= it <= 4096
type Requests = List<(Bool, AnyLimit)> where it.size <= 12

test "a view is only refused as full if memory is short, and it raises the limit past 64" (
  requests: Requests,
) {
  with_broker(() => {
    var held = 0
    for id, (is_short, limit) in requests + [(true, 64), (true, 65)] {
      runtime.simulate_memory_shortage(is_short)
      reply = send("ann", "view {id} {id} 0 16 16 {limit}\n")
      if is_short and limit > max(held, 64) {
        expect reply == "refused {id} full\n"
      } else {
        expect reply.starts_with("confirmed {id}\n")
        held = limit
      }
    }
  })
}

// ## Limits on lines and on silence

test "a line may have 256 bytes, however it ends and arrives, and no more" {
  with_broker(() => {
    ending = each("\n", "\r\n")
    event = "open {"x".repeat(64)} 1 1"
    expect publish(event.pad_end(256) + ending) == "ok\n"
    expect_hangup("dispatch", event.pad_end(257) + ending, "error bad-command\n")

    id = u64.max_value()
    view = "view {id} 0 0 16 16 1"
    expect send("ann", view.pad_end(256) + ending) == "confirmed {id}\nadd 20/0/0=1\nend\n"
    expect send("ann", view.pad_end(256) + ending.trim_suffix("\n")) == ""
    _ = sign_in("dispatch")
    _ = publish("open b 1 1\n")
    expect receive("ann") == "update {id}\ncount 20/0/0=2\nend\n"
    expect send("ann", "\n") == "confirmed {id}\nend\n"
    expect_hangup("ann", view.pad_end(257) + ending, "error bad-command\n")
  })
}

fn is_closed(connection: Str) -> Bool { write_bytes(connection, "", 100ms).is_closed() }

test "silence before a first view or sign-in, or partway through a line, is allowed for a minute" {
  with_broker(() => {
    connect_to("unsigned", dispatch_port)
    _ = write_bytes("dispatch", "open a 1", 100ms)
    _ = write_bytes("stalled", one_cell + "view 2", 100ms)
    names: List<Str> = ["dispatch", "stalled", "unsigned", "viewless"]
    expect not names.any(name => is_closed(name))
    wait(57s)
    expect not names.any(name => is_closed(name))
    wait(5s)
    expect names.all(name => is_closed(name))
  })
}

test "a driver who's sent the status may still stop partway through a line for only a minute" {
  with_broker(() => {
    _ = send("stalled", each("", one_cell) + "status\nview 2")
    wait(30s)
    resync("dispatch")  // This interrupts the wait for the rest of the line.
    wait(27s)
    expect not is_closed("stalled")
    wait(5s)
    expect is_closed("stalled")
  })
}

test "a driver who leaves their updates unread for over a minute is dropped" {
  with_broker(() => {
    _ = send("slow", "view 1 0 0 16777216 16777216 4096\n")

    // These riders are far apart, so their cells take far more than the 64 KB that a socket holds.
    for round in 0..4 {
      events = List.filled_by(50, i => "open r{i} {i * 300_000} {round * 4_000_000}\n")
      expect publish(events.join("")) == "ok\n".repeat(50)
    }

    (pause, is_dropped) = each((50s, false), (70s, true))
    wait(pause)
    expect write_bytes("slow", "", 1s).is_closed() == is_dropped
  })
}

// ## Starting and stopping

// Starts a broker, and passes on its exit codes and all that it prints in the time that's given.
fn try_to_start(settings: [Text], time: Duration = 1s, scenario: fn([Int], Str)) {
  scenarios.run(main, autostart: false, settings: settings, () => {
    since = checkpoint()
    start([])
    wait(time)
    scenario(since.exit_codes(), since.log_lines().join("\n") + since.output())
  })
}

test "the broker doesn't start without a token, or with one that could never sign in" {
  tokens = each(
    "hq:{token},east:01234567 89abcdef",
    `{"01234567 89abcdef":"east"}`,
    "east:{"x".repeat(252)}",
    `{}`,
  )
  try_to_start(settings_for(tokens), (exit_codes, log) => {
    expect exit_codes == [2]
    expect log.contains("east") == tokens.contains("east")
    expect not ["01234567", "89abcdef", "xxxx", "listening"].any(word => log.contains(word))
  })
}

test "a token may have 251 bytes" {
  longest = "x".repeat(251)
  try_to_start(settings_for("hq:{longest}"), (exit_codes, _) => {
    expect exit_codes.is_empty()
    _ = sign_in("dispatch", longest)
  })
}

type Padding = Int where 220 <= it <= 240

test "the broker starts just if its token can sign in" (middle: Char, padding: Padding) {
  secret = "{token}{each(middle, ' ', '\t', ':')}{"x".repeat(padding)}"
  listed = each("east:{secret}", json.encode(Map.of_pairs([(secret, "east")])))
  try_to_start(settings_for(listed), (exit_codes, log) => {
    expect not log.contains(token)
    if exit_codes.is_empty() {
      _ = sign_in("dispatch", secret)
    } else {
      expect exit_codes == [2]
      expect secret.size > 251
        or not secret.bytes.all(b => b.is_letter() or b.is_digit() or b == ':')
    }
  })
}

test "the run id changes only when the broker restarts" {
  with_broker(() => {
    first = sign_in("dispatch")
    expect sign_in("dispatch") == first
    kill()
    start([])
    expect sign_in("dispatch") != first
  })
}

test "a shutdown tells idle clients, and doesn't wait for them" {
  with_broker(() => {
    expect publish("open a 1 1\n") == "ok\n"
    _ = send("ann", one_cell)
    since = checkpoint()
    send_sigterm()
    expect since.exit_codes() == [0]
    expect checkpoint().at - since.at < 1000
    expect_hangup("dispatch", "", "error shutting-down\n")
    expect_hangup("ann", "", "error shutting-down\n")
  })
}

test "drivers who are waiting for a turn at a shutdown get whole batches, and then a goodbye" {
  with_broker(() => {
    var phones: List<Phone> = [Phone(), Phone(), Phone()]
    for i in 0..phones.size {
      phones[i].receive(send("phone-{i}", phones[i].pan(rectangle(0, 0, 8, 8), 4)))
    }

    since = checkpoint()
    _ = simulate(
      only: [],
      () => tasks.all(
        () => tasks.each(edit phones, (i, phone) => {
          var lines = ""
          for x in 0..20 { lines.add(phone.pan(rectangle(x, 0, 8, 8), 4)) }
          last_reply = write_bytes_until("phone-{i}", lines, 5s, reply => reply.is_closed())
          heard = last_reply.bytes().utf8_lossy()
          expect heard.ends_with("error shutting-down\n")
          batches = heard.trim_suffix("error shutting-down\n")
          expect batches.is_empty() or batches.ends_with("end\n")
          phone.receive(batches)
        }),
        send_sigterm,
      ),
    )

    expect since.exit_codes() == [0]
  })
}

test "a broker that can't listen on one of its ports exits, and doesn't serve the other" {
  settings = settings_for("hq:{token}", dispatch_on: 8090)
  try_to_start(settings, 10s, (exit_codes, _) => { expect exit_codes == [1] })
}
