// These tests run the real main on a simulated network and clock.
import server/scenarios { checkpoint, connect_to, kill, send_sigterm, start, wait, write_bytes }

with scenarios

const token = "0123456789abcdef"

// Starts the broker, and signs in on the connection named "dispatch".
fn with_broker(scenario: fn()) {
  settings: List<Str> = ["--dispatch", "127.0.0.1:8090", "DISPATCH_TOKENS=hq:0123456789abcdef"]
  scenarios.run(main, settings: settings, () => {
    _ = sign_in("dispatch")
    scenario()
  })
}

// Sends text on the named connection, which stays open, and returns what arrives within a second.
fn send(connection: Str, text: Str) -> Text {
  write_bytes(connection, text, 1s).bytes().utf8_lossy()
}

// Returns the broker's run id.
fn sign_in(connection: Str) -> Text {
  connect_to(connection, 8090)
  send(connection, "auth {token}\n").strip_prefix("ready ") else panic("the token was refused")
}

fn publish(events: Str) -> Text { send("dispatch", events) }

// Expects that the broker answers with just `last_line`, and then closes the connection.
fn expect_hangup(connection: Str, bytes: [u8], last_line: Str) {
  reply = write_bytes(connection, bytes, 1s)
  expect reply.bytes() == last_line
  expect reply.is_closed()
}

// ## The dispatch system

test "each event is answered in order, and may be repeated" {
  with_broker(() => {
    expect publish("open a 0 0\nopen a 0 0\nclose a\nclose a\n") == "ok\nok\nok\nok\n"
    expect publish("open a 16777215 16777215\r\n") == "ok\n"
  })
}

test "a request that's off the map is refused, and the connection carries on" {
  with_broker(() => {
    point = each("-1 0", "0 -1", "16777216 0", "0 16777216")
    expect publish("open a {point}\nopen a 1 1\n") == "error off-the-map\nok\n"
  })
}

test "a line that isn't an event closes the connection" {
  with_broker(() => {
    long_id = "x".repeat(65)
    line = each("", "open a 1", "open a 1.5 2", "close", "close {long_id}", long_id.repeat(4))
    expect_hangup("dispatch", "{line}\nopen a 1 1\n", "error bad-command\n")
  })
}

test "nobody publishes without the token" {
  with_broker(() => {
    expect_hangup("no-token", "open a 1 1\n", "error bad-command\n")
    expect_hangup("wrong-token", "auth {token}0\nopen a 1 1\n", "error bad-token\n")
  })
}

test "the dispatch system may stay quiet" {
  with_broker(() => {
    wait(1h, jumps: 10)
    expect publish("open a 1 1\n") == "ok\n"
  })
}

// ## Starting and stopping

test "the run id changes only when the broker restarts" {
  with_broker(() => {
    first = sign_in("dispatch")
    expect sign_in("dispatch") == first
    kill()
    start([])
    expect sign_in("dispatch") != first
  })
}

test "a shutdown tells idle clients, and doesn't wait for them" {
  with_broker(() => {
    expect publish("open a 1 1\n") == "ok\n"
    since = checkpoint()
    send_sigterm()
    expect since.exit_codes() == [0]
    expect checkpoint().at - since.at < 1000
    expect_hangup("dispatch", "", "error shutting-down\n")
  })
}
