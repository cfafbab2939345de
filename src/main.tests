// Starting and stopping. These tests and those in scenes/ run the real main, on a simulated network
// and clock.
import json
import tasks
import server/scenarios { checkpoint, kill, send_sigterm, start, wait, write_bytes_until }
import ./scenes/client {
  branch_token, dispatch_port, expect_hangup, one_cell, publish, send, sign_in, spare_token, token,
}
import ./scenes/mid_map { rectangle }
import ./scenes/phone { Phone }

with scenarios

// The broker's arguments and environment. A scene's connections go to port 8090 by default.
fn settings_for(tokens: Str, dispatch_on: Int = dispatch_port) -> List<Text> {
  [
    "--drivers",
    "127.0.0.1:8090",
    "--dispatch",
    "127.0.0.1:{dispatch_on}",
    "DISPATCH_TOKENS={tokens}",
  ]
}

// Starts the broker, and signs in as `hq` on the connection named "dispatch". Each branch is
// another name, with one token.
pub fn with_broker(branches: Size = 1, scenario: fn()) {
  others = List.filled_by(branches, i => ",branch{i}:{branch_token(i)}").join("")
  scenarios.run(main, settings: settings_for("hq:{token},hq:{spare_token}{others}"), () => {
    _ = sign_in("dispatch")
    scenario()
  })
}

// Starts a broker, and passes on its exit codes and all that it prints in the time that's given.
fn try_to_start(settings: [Text], time: Duration = 1s, scenario: fn([Int], Str)) {
  scenarios.run(main, autostart: false, settings: settings, () => {
    since = checkpoint()
    start([])
    wait(time)
    scenario(since.exit_codes(), since.log_lines().join("\n") + since.output())
  })
}

test "the broker doesn't start without a token, or with one that could never sign in" {
  tokens = each(
    "hq:{token},east:01234567 89abcdef",
    `{"01234567 89abcdef":"east"}`,
    "east:{"x".repeat(252)}",
    `{}`,
  )
  try_to_start(settings_for(tokens), (exit_codes, log) => {
    expect exit_codes == [2]
    expect log.contains("east") == tokens.contains("east")
    expect not ["01234567", "89abcdef", "xxxx", "listening"].any(word => log.contains(word))
  })
}

test "the broker doesn't start if two names share a token, or a pair isn't whole" {
  tokens = "hq:{token}," + each("east:{token}", "", "east")
  try_to_start(settings_for(tokens), (exit_codes, log) => {
    expect exit_codes == [2]
    expect not log.contains(token) and not log.contains("listening")
  })
}

test "the broker doesn't start without an address for dispatch" {
  settings = settings_for("hq:{token}")
  try_to_start(settings[..2] + settings[4..], (exit_codes, log) => {
    expect exit_codes == [2] and log.contains("--dispatch")
  })
}

test "tokens may be listed in JSON, where two for one name still make one name" {
  tokens = json.encode(Map.of_pairs([(token, "hq"), (spare_token, "hq")]))
  try_to_start(settings_for(tokens), (_, _) => {
    _ = sign_in("first")
    expect send("first", "open ann 3 3\n") == "ok\n"
    _ = sign_in("second", spare_token)
    expect_hangup("first", "", "error replaced\n")
    expect send("second", "sync\ncommit\n") == "syncing\nremoved 1\n"
    expect send("ann", "status\n") == "status live\n"
  })
}

test "a token may have 251 bytes" {
  longest = "x".repeat(251)
  try_to_start(settings_for("hq:{longest}"), (exit_codes, _) => {
    expect exit_codes.is_empty()
    _ = sign_in("dispatch", longest)
  })
}

type Padding = Int where 220 <= it <= 240

test "the broker starts just if its token can sign in" (middle: Char, padding: Padding) {
  secret = "{token}{each(middle, ' ', '\t', ':')}{"x".repeat(padding)}"
  listed = each("east:{secret}", json.encode(Map.of_pairs([(secret, "east")])))
  try_to_start(settings_for(listed), (exit_codes, log) => {
    expect not log.contains(token)
    if exit_codes.is_empty() {
      _ = sign_in("dispatch", secret)
    } else {
      expect exit_codes == [2]
      expect secret.size > 251
        or not secret.bytes.all(b => b.is_letter() or b.is_digit() or b == ':')
    }
  })
}

test "the run id changes only when the broker restarts" {
  with_broker(() => {
    first = sign_in("dispatch")
    expect sign_in("dispatch") == first
    kill()
    start([])
    expect sign_in("dispatch") != first
  })
}

test "a shutdown tells idle clients, and doesn't wait for them" {
  with_broker(() => {
    expect publish("open a 1 1\n") == "ok\n"
    _ = send("ann", one_cell)
    since = checkpoint()
    send_sigterm()
    expect since.exit_codes() == [0]
    expect checkpoint().at - since.at < 1000
    expect_hangup("dispatch", "", "error shutting-down\n")
    expect_hangup("ann", "", "error shutting-down\n")
  })
}

test "drivers who are waiting for a turn at a shutdown get whole batches, and then a goodbye" {
  with_broker(() => {
    var phones: List<Phone> = [Phone(), Phone(), Phone()]
    for i in 0..phones.size {
      phones[i].receive(send("phone-{i}", phones[i].pan(rectangle(0, 0, 8, 8), 4)))
    }

    since = checkpoint()
    _ = simulate(
      only: [],
      () => tasks.all(
        () => tasks.each(edit phones, (i, phone) => {
          var lines = ""
          for x in 0..20 { lines.add(phone.pan(rectangle(x, 0, 8, 8), 4)) }
          last_reply = write_bytes_until("phone-{i}", lines, 5s, reply => reply.is_closed())
          heard = last_reply.bytes().utf8_lossy()
          expect heard.ends_with("error shutting-down\n")
          batches = heard.trim_suffix("error shutting-down\n")
          expect batches.is_empty() or batches.ends_with("end\n")
          phone.receive(batches)
        }),
        send_sigterm,
      ),
    )

    expect since.exit_codes() == [0]
  })
}

test "a broker that can't listen on one of its ports exits, and doesn't serve the other" {
  settings = settings_for("hq:{token}", dispatch_on: 8090)
  try_to_start(settings, 10s, (exit_codes, _) => { expect exit_codes == [1] })
}
