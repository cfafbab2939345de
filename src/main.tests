// These tests run the real main on a simulated network and clock.
import json
import runtime
import tasks
import server/scenarios {
  checkpoint, connect_to, kill, send_sigterm, start, wait, write_bytes, write_bytes_until,
}
import ./scenes/client {
  branch_token, dispatch_port, expect_hangup, one_cell, publish, receive, resync, send, sign_in,
  spare_token, token, update_to,
}
import ./scenes/mid_map { expect_settled, large_view, move_riders, rectangle }
import ./scenes/phone { Phone }

with scenarios

// The broker's arguments and environment. A scene's connections go to port 8090 by default.
fn settings_for(tokens: Str, dispatch_on: Int = dispatch_port) -> List<Text> {
  [
    "--drivers",
    "127.0.0.1:8090",
    "--dispatch",
    "127.0.0.1:{dispatch_on}",
    "DISPATCH_TOKENS={tokens}",
  ]
}

// Starts the broker, and signs in as `hq` on the connection named "dispatch". Each branch is
// another name, with one token.
pub fn with_broker(branches: Size = 1, scenario: fn()) {
  others = List.filled_by(branches, i => ",branch{i}:{branch_token(i)}").join("")
  scenarios.run(main, settings: settings_for("hq:{token},hq:{spare_token}{others}"), () => {
    _ = sign_in("dispatch")
    scenario()
  })
}

test "a driver who stops reading holds nobody up, and then skips ahead to a new view" {
  with_broker(() => {
    // A driver who kept up would get at least one update for every round.
    rounds = 80
    var slow = Phone(), riders = List<(Int, Int)>()
    slow.receive(send("slow", slow.pan(large_view, 100)))
    _ = send("quick", one_cell)
    for round in 1..=rounds {
      riders = move_riders(10, round)
      expect publish("open corner{round} 1 1\n") == "ok\n"
      expect receive("quick") == update_to(round)
    }

    slow.receive(send("slow", slow.pan(rectangle(0, 0, 64, 64), 10)))
    expect slow.updates < rounds
    expect_settled(slow, riders + List.filled(rounds, (1, 1)))
  })
}

// A simulated phone's own system accepts this much, and no broker can tell that it's still unread.
const phone_buffer = 32 << 10

test "a driver on a slow link isn't sent a long queue of old counts before their new view" {
  with_broker(() => {
    var slow = Phone()
    slow.receive(send("slow", slow.pan(large_view, 100)))
    for round in 1..=40 { _ = move_riders(10, round) }
    heard = send("slow", slow.pan(rectangle(0, 0, 64, 64), 10))
    slow.receive(heard)
    expect heard.size <= phone_buffer + (10 << 10)  // That's room for four updates.
  })
}

type Riders = Int where 1 <= it <= 10
type Rounds = Int where 1 <= it <= 40
type MediumLimit = Int where 1 <= it <= 200

test "however far a driver falls behind, at most 4 KB and one batch come before the latest counts" (
  riders: Riders,
  rounds: Rounds,
  limit: MediumLimit,
) {
  with_broker(() => {
    var slow = Phone(), points = List<(Int, Int)>()
    slow.receive(send("slow", slow.pan(large_view, limit)))
    for round in 1..=rounds { points = move_riders(riders, round) }

    heard = receive("slow") + receive("slow")
    batches = heard.split_text("end\n").filter(batch => not batch.is_empty())
    expect batches.first_items(max(batches.size - 2, 0)).sum(batch => batch.size)
      <= phone_buffer + 4096
    slow.receive(heard)
    expect_settled(slow, points)
  })
}

// ## When memory is short

test "each close makes room for another request when memory is short" {
  with_broker(() => {
    _ = publish("open a 1 1\nopen b 1 1\n")
    runtime.simulate_memory_shortage(true)
    expect publish("open c 900 900\nclose a\nopen c 900 900\nopen d 1 1\n")
      == "error full\nok\nok\nerror full\n"
  })
}

test "a view that there's no memory for is refused, after any other reason, and the last stays live" {
  with_broker(() => {
    _ = publish("open a 1 1\nopen b 1 1\n")
    _ = send("ann", one_cell)
    runtime.simulate_memory_shortage(true)
    expect send("ann", "view 2 0 0 0 0 4096\nview 3 0 0 8 8 4097\nview 4 0 0 8 8 4096\n")
      == "refused 2 bad-view\nrefused 3 bad-limit\nrefused 4 full\n"

    // The dispatch system can still sign in, and close requests.
    _ = sign_in("second")
    expect send("second", "close a\n") == "ok\n"
    expect receive("ann") == update_to(1)
  })
}

type AnyLimit = Int where 1 <= it <= 4096
type Requests = List<(Bool, AnyLimit)> where it.size <= 12

test "a view is only refused as full if memory is short, and it raises the limit past 64" (
  requests: Requests,
) {
  with_broker(() => {
    var held = 0
    for id, (is_short, limit) in requests + [(true, 64), (true, 65)] {
      runtime.simulate_memory_shortage(is_short)
      reply = send("ann", "view {id} {id} 0 16 16 {limit}\n")
      if is_short and limit > max(held, 64) {
        expect reply == "refused {id} full\n"
      } else {
        expect reply.starts_with("confirmed {id}\n")
        held = limit
      }
    }
  })
}

// ## Limits on lines and on silence

test "a line may have 256 bytes, however it ends and arrives, and no more" {
  with_broker(() => {
    ending = each("\n", "\r\n")
    event = "open {"x".repeat(64)} 1 1"
    expect publish(event.pad_end(256) + ending) == "ok\n"
    expect_hangup("dispatch", event.pad_end(257) + ending, "error bad-command\n")

    id = u64.max_value()
    view = "view {id} 0 0 16 16 1"
    expect send("ann", view.pad_end(256) + ending) == "confirmed {id}\nadd 20/0/0=1\nend\n"
    expect send("ann", view.pad_end(256) + ending.trim_suffix("\n")) == ""
    _ = sign_in("dispatch")
    _ = publish("open b 1 1\n")
    expect receive("ann") == "update {id}\ncount 20/0/0=2\nend\n"
    expect send("ann", "\n") == "confirmed {id}\nend\n"
    expect_hangup("ann", view.pad_end(257) + ending, "error bad-command\n")
  })
}

fn is_closed(connection: Str) -> Bool { write_bytes(connection, "", 100ms).is_closed() }

test "silence before a first view or sign-in, or partway through a line, is allowed for a minute" {
  with_broker(() => {
    connect_to("unsigned", dispatch_port)
    _ = write_bytes("dispatch", "open a 1", 100ms)
    _ = write_bytes("stalled", one_cell + "view 2", 100ms)
    names: List<Str> = ["dispatch", "stalled", "unsigned", "viewless"]
    expect not names.any(name => is_closed(name))
    wait(57s)
    expect not names.any(name => is_closed(name))
    wait(5s)
    expect names.all(name => is_closed(name))
  })
}

test "a driver who's sent the status may still stop partway through a line for only a minute" {
  with_broker(() => {
    _ = send("stalled", each("", one_cell) + "status\nview 2")
    wait(30s)
    resync("dispatch")  // This interrupts the wait for the rest of the line.
    wait(27s)
    expect not is_closed("stalled")
    wait(5s)
    expect is_closed("stalled")
  })
}

test "a driver who leaves their updates unread for over a minute is dropped" {
  with_broker(() => {
    _ = send("slow", "view 1 0 0 16777216 16777216 4096\n")

    // These riders are far apart, so their cells take far more than the 64 KB that a socket holds.
    for round in 0..4 {
      events = List.filled_by(50, i => "open r{i} {i * 300_000} {round * 4_000_000}\n")
      expect publish(events.join("")) == "ok\n".repeat(50)
    }

    (pause, is_dropped) = each((50s, false), (70s, true))
    wait(pause)
    expect write_bytes("slow", "", 1s).is_closed() == is_dropped
  })
}

// ## Starting and stopping

// Starts a broker, and passes on its exit codes and all that it prints in the time that's given.
fn try_to_start(settings: [Text], time: Duration = 1s, scenario: fn([Int], Str)) {
  scenarios.run(main, autostart: false, settings: settings, () => {
    since = checkpoint()
    start([])
    wait(time)
    scenario(since.exit_codes(), since.log_lines().join("\n") + since.output())
  })
}

test "the broker doesn't start without a token, or with one that could never sign in" {
  tokens = each(
    "hq:{token},east:01234567 89abcdef",
    `{"01234567 89abcdef":"east"}`,
    "east:{"x".repeat(252)}",
    `{}`,
  )
  try_to_start(settings_for(tokens), (exit_codes, log) => {
    expect exit_codes == [2]
    expect log.contains("east") == tokens.contains("east")
    expect not ["01234567", "89abcdef", "xxxx", "listening"].any(word => log.contains(word))
  })
}

test "a token may have 251 bytes" {
  longest = "x".repeat(251)
  try_to_start(settings_for("hq:{longest}"), (exit_codes, _) => {
    expect exit_codes.is_empty()
    _ = sign_in("dispatch", longest)
  })
}

type Padding = Int where 220 <= it <= 240

test "the broker starts just if its token can sign in" (middle: Char, padding: Padding) {
  secret = "{token}{each(middle, ' ', '\t', ':')}{"x".repeat(padding)}"
  listed = each("east:{secret}", json.encode(Map.of_pairs([(secret, "east")])))
  try_to_start(settings_for(listed), (exit_codes, log) => {
    expect not log.contains(token)
    if exit_codes.is_empty() {
      _ = sign_in("dispatch", secret)
    } else {
      expect exit_codes == [2]
      expect secret.size > 251
        or not secret.bytes.all(b => b.is_letter() or b.is_digit() or b == ':')
    }
  })
}

test "the run id changes only when the broker restarts" {
  with_broker(() => {
    first = sign_in("dispatch")
    expect sign_in("dispatch") == first
    kill()
    start([])
    expect sign_in("dispatch") != first
  })
}

test "a shutdown tells idle clients, and doesn't wait for them" {
  with_broker(() => {
    expect publish("open a 1 1\n") == "ok\n"
    _ = send("ann", one_cell)
    since = checkpoint()
    send_sigterm()
    expect since.exit_codes() == [0]
    expect checkpoint().at - since.at < 1000
    expect_hangup("dispatch", "", "error shutting-down\n")
    expect_hangup("ann", "", "error shutting-down\n")
  })
}

test "drivers who are waiting for a turn at a shutdown get whole batches, and then a goodbye" {
  with_broker(() => {
    var phones: List<Phone> = [Phone(), Phone(), Phone()]
    for i in 0..phones.size {
      phones[i].receive(send("phone-{i}", phones[i].pan(rectangle(0, 0, 8, 8), 4)))
    }

    since = checkpoint()
    _ = simulate(
      only: [],
      () => tasks.all(
        () => tasks.each(edit phones, (i, phone) => {
          var lines = ""
          for x in 0..20 { lines.add(phone.pan(rectangle(x, 0, 8, 8), 4)) }
          last_reply = write_bytes_until("phone-{i}", lines, 5s, reply => reply.is_closed())
          heard = last_reply.bytes().utf8_lossy()
          expect heard.ends_with("error shutting-down\n")
          batches = heard.trim_suffix("error shutting-down\n")
          expect batches.is_empty() or batches.ends_with("end\n")
          phone.receive(batches)
        }),
        send_sigterm,
      ),
    )

    expect since.exit_codes() == [0]
  })
}

test "a broker that can't listen on one of its ports exits, and doesn't serve the other" {
  settings = settings_for("hq:{token}", dispatch_on: 8090)
  try_to_start(settings, 10s, (exit_codes, _) => { expect exit_codes == [1] })
}
