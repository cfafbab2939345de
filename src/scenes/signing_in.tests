// Signing in again, which replaces a name's earlier connection.
import tasks
import server/scenarios { connect_to, wait, write_bytes, write_bytes_until }
import ../main { with_broker }
import ./client {
  Rider, branch_token, confirmed_with, dispatch_port, expect_hangup, one_cell, publish, receive,
  send, sign_in, spare_token, token,
}

with scenarios

test "a sign-in replaces the name's earlier connection, whose late events change nothing" {
  with_broker(() => {
    run = sign_in("first")
    expect send("first", "open bo 5 5\n") == "ok\n"
    expect sign_in("second", spare_token) == run
    expect send("second", "open ann 3 3\nclose ann\n") == "ok\nok\n"
    expect_hangup("first", each("open ann 3 3\n", ""), "error replaced\n")
    expect send("ann", one_cell) == confirmed_with(1)
    expect receive("ann") == ""
  })
}

test "another name's sign-in and a failed one replace nothing, and names share the requests" {
  with_broker(() => {
    _ = sign_in("east", branch_token(0))
    connect_to("wrong-token", dispatch_port)
    expect_hangup("wrong-token", "auth {token}0\n", "error bad-token\n")
    expect publish("open ann 3 3\nopen bo 5 5\n") == "ok\nok\n"
    expect send("east", "close ann\n") == "ok\n"
    expect send("ann", one_cell) == confirmed_with(1)
  })
}

test "a sign-in doesn't wait for a connection that isn't reading, whose waiting events are dropped" {
  with_broker(() => {
    // The broker can't get to the last event until most of these replies have been read.
    events = "open bo 5 5\n" + "open a -1 0\n".repeat(8000) + "open ann 3 3\n"
    _ = write_bytes("dispatch", events, 0s)
    wait(1s)
    _ = sign_in("second")
    expect send("ann", one_cell) == confirmed_with(1)

    replies = write_bytes_until("dispatch", "", 5s, reply => reply.is_closed())
    expect replies.bytes().ends_with("error off-the-map\nerror replaced\n")
    expect receive("ann") == ""
  })
}

type Secret = hq | hq_spare | branch | wrong
type Link = Int where 0 <= it < 4

// A step is a sign-in on a new connection, or an event on one of the last four that signed in.
type DispatchStep = sign_in(Secret) | open(Link, Rider) | close(Link, Rider)
type DispatchSession = List<DispatchStep> where it.size <= 20

test "the requests are those that each name's latest connection published" (
  steps: DispatchSession,
) {
  with_broker(() => {
    var links: List<(Text, Text)> = [("dispatch", "hq")]  // Each is a connection and its name.
    var riders = Set<Rider>(), hung_up = Set<Text>()
    for i, step in steps {
      match step {
        :sign_in(:wrong) => {
          connect_to("link-{i}", dispatch_port)
          expect_hangup("link-{i}", "auth guess\nopen ann 1 1\n", "error bad-token\n")
        }
        :sign_in(:branch) => {
          _ = sign_in("link-{i}", branch_token(0))
          links.push(("link-{i}", "branch"))
        }
        :sign_in(secret) => {
          _ = sign_in("link-{i}", if secret is :hq { token } else { spare_token })
          links.push(("link-{i}", "hq"))
        }
        :open(link, rider) | :close(link, rider) => {
          age = link % links.size
          (connection, name) = links[links.size - 1 - age]
          event = if step is :open(_, _) { "open {rider} 1 1\n" } else { "close {rider}\n" }
          if links.last_items(age).all(later => later.1 != name) {
            expect send(connection, event) == "ok\n"
            if step is :open(_, _) { riders.add(rider) } else { riders.swap_remove(rider) }
          } else if hung_up.add(connection) {
            expect_hangup(connection, event, "error replaced\n")
          }
        }
      }
    }

    expect send("ann", one_cell) == confirmed_with(riders.size)
  })
}

// Signs in, publishes without waiting for `ready`, and returns the replies.
fn race_to_publish(connection: Str, secret: Str) -> Text {
  connect_to(connection, dispatch_port)
  replies = send(connection, "auth {secret}\nopen {connection}-1 1 1\n")
  if replies.ends_with("error replaced\n") { return replies }
  replies + send(connection, "open {connection}-2 1 1\n")
}

test "of connections that sign in under one name at once, one is left, and only oks are counted" {
  with_broker(() => {
    secrets: List<Str> = [token, spare_token, token]
    var replies = simulate(
      only: [],
      () => tasks.map_index(secrets.size, i => race_to_publish("racer-{i}", secrets[i])),
    )
    for i in 0..replies.size {
      if not replies[i].ends_with("error replaced\n") { replies[i].add(receive("racer-{i}")) }
    }

    expect replies.count(reply => not reply.ends_with("error replaced\n")) == 1
    applied = replies.sum(reply => reply.count("ok\n"))
    expect send("ann", one_cell) == confirmed_with(applied)
  })
}
