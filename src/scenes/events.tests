// The dispatch system's connections, and the events that it publishes.
import net
import tasks
import server/scenarios { close, connect_to, wait }
import ../main { with_broker }
import ./client {
  branch_token, confirmed_with, dispatch_port, expect_hangup, one_cell, publish, send, sign_in,
  token,
}

with scenarios

test "each event is answered in order, and may be repeated" {
  with_broker(() => {
    expect publish("open a 0 0\nopen a 0 0\nclose a\nclose a\n") == "ok\nok\nok\nok\n"
    expect publish("open a 16777215 16777215\r\n") == "ok\n"
  })
}

test "a request that's off the map is refused, and the connection carries on" {
  with_broker(() => {
    point = each("-1 0", "0 -1", "16777216 0", "0 16777216")
    expect publish("open a {point}\nopen a 1 1\n") == "error off-the-map\nok\n"
  })
}

test "a line that isn't an event closes the connection" {
  with_broker(() => {
    long_id = "x".repeat(65)
    line = each("", "open a 1", "open a 1.5 2", "close", "close {long_id}", long_id.repeat(4))
    expect_hangup("dispatch", "{line}\nopen a 1 1\n", "error bad-command\n")
  })
}

test "an id is any word of up to 64 bytes, and its case matters" {
  with_broker(() => {
    ids: List<Text> = ["ann", "Ann", "sync", "é".repeat(32)]
    for id in ids { expect publish("open {id} 1 1\n") == "ok\n" }
    expect_hangup("dispatch", "open {"é".repeat(33)} 1 1\n", "error bad-command\n")
    expect send("ann", one_cell) == confirmed_with(4)
  })
}

test "nobody publishes without the token" {
  with_broker(() => {
    expect_hangup("driver", "auth {token}\nopen a 1 1\n", "error bad-command\n")
    connect_to("no-token", dispatch_port)
    expect_hangup("no-token", "open a 1 1\n", "error bad-command\n")
    connect_to("wrong-token", dispatch_port)
    expect_hangup("wrong-token", "auth {token}0\nopen a 1 1\n", "error bad-token\n")
    expect send("driver", one_cell) == confirmed_with(0)
  })
}

// Signs in on a new connection from outside the local network, where guesses are limited.
fn sign_in_from_outside(guess: Str) -> Text {
  connect_to("outsider", dispatch_port)

  // The listener asks where the client is twice, and the limit on guesses asks once.
  outside = net.PeerKey { network: 7, subnet: 7, is_public: true }
  for _ in 0..3 { Net.peer_key.answer_next(outside) }
  send("outsider", "auth {guess}\n")
}

test "someone who keeps guessing is told to try later, and the real token still works" {
  with_broker(() => {
    for _ in 0..30 { expect sign_in_from_outside("guess") == "error bad-token\n" }
    expect sign_in_from_outside("guess\nopen a 1 1") == "error try-later\n"
    expect sign_in_from_outside(token).starts_with("ready ")
    wait(1m)
    expect sign_in_from_outside("guess") == "error bad-token\n"
    expect send("ann", one_cell) == confirmed_with(0)
  })
}

test "the dispatch port takes 256 connections, and another once one has closed" {
  with_broker(branches: 255, () => {
    _ = tasks.map_index(255, i => sign_in("branch-{i}", branch_token(i)))
    connect_to("extra", dispatch_port)
    expect_hangup("extra", "auth {token}\n", "error too-many-connections\n")
    expect publish("open a 1 1\n") == "ok\n"
    expect send("ann", one_cell) == confirmed_with(1)

    close("branch-0")
    _ = sign_in("extra", branch_token(0))
    expect send("extra", "close a\n") == "ok\n"
  })
}

test "the dispatch system may stay quiet" {
  with_broker(() => {
    wait(1h, jumps: 10)
    expect publish("open a 1 1\n") == "ok\n"
  })
}

test "of two connections' events for one request, the last to arrive wins" {
  with_broker(() => {
    _ = sign_in("backup", branch_token(0))
    expect publish("open a 1 1\nopen b 1 1\n") == "ok\nok\n"
    expect send("backup", "open a 17 1\nclose b\n") == "ok\nok\n"
    expect send("ann", "view 1 0 0 32 16 2\n") == "confirmed 1\nadd 20/0/0=0\nadd 20/1/0=1\nend\n"
  })
}
