// Listing a name's requests between `sync` and `commit`.
import runtime
import tasks
import server/scenarios
import ../main { with_broker }
import ./client {
  Rider, branch_token, confirmed_with, expect_hangup, expect_total, one_cell, publish, receive,
  send, sign_in, update_to,
}
import ./resync_model { Name, ResyncModel, ResyncStep }

with scenarios

test "a commit closes what wasn't listed, and live events apply meanwhile" {
  with_broker(branches: 0, () => {
    _ = publish("open ann 3 3\nopen bo 5 5\nopen cy 7 7\n")
    expect send("driver", one_cell) == confirmed_with(3)
    expect publish("sync\nopen ann 3 3\n") == "syncing\nok\n"
    expect receive("driver") == ""
    expect publish("open di 9 9\n") == "ok\n" and receive("driver") == update_to(4)
    expect publish("close cy\n") == "ok\n" and receive("driver") == update_to(3)
    expect publish("commit\n") == "removed 1\n" and receive("driver") == update_to(2)
    expect publish("commit\nping\n") == "error no-sync\npong\n"
  })
}

test "a request belongs to the name that opened it last" {
  with_broker(() => {
    _ = sign_in("east", branch_token(0))
    _ = publish("open ann 3 3\nopen bo 5 5\n")
    _ = send("east", "open cy 7 7\n")
    _ = publish("sync\n")
    _ = send("east", "open bo 6 6\n")
    expect publish("commit\n") == "removed 1\n"
    expect_total(2)
    expect send("east", "sync\ncommit\n") == "syncing\nremoved 2\n"
    expect_total(0)
  })
}

test "a new connection or another sync forgets a listing, and an open off the map lists nothing" {
  with_broker(branches: 0, () => {
    _ = publish("open ann 3 3\nopen bo 5 5\nsync\nopen ann 3 3\n")
    _ = sign_in("second")
    expect send("second", "commit\n") == "error no-sync\n"
    expect_total(2)
    expect send("second", "sync\nopen ann 3 3\nsync\nopen bo 5 5\nopen ann -1 3\ncommit\n")
      == "syncing\nok\nsyncing\nok\nerror off-the-map\nremoved 1\n"
    expect_total(1)
    _ = send("second", "close bo\n")
    expect_total(0)
  })
}

test "a listing that didn't fit closes nothing, and an empty one works when memory is short" {
  with_broker(() => {
    _ = publish("open ann 3 3\nopen bo 5 5\n")
    runtime.simulate_memory_shortage(true)
    expect publish("sync\nopen ann 3 3\ncommit\ncommit\n")
      == "syncing\nerror full\nerror incomplete\nerror no-sync\n"
    expect publish("open ann 3 3\ncommit\n") == "error full\nerror no-sync\n"
    expect_total(2)
    expect publish("sync\nopen ann 3 3\nsync\ncommit\n")
      == "syncing\nerror full\nsyncing\nremoved 2\n"
    expect_total(0)
  })
}

test "extra words after sync, commit or ping close the connection, and no request" {
  with_broker(() => {
    _ = publish("open ann 3 3\nsync\n")
    expect_hangup("dispatch", "{each("sync", "commit", "ping")} 1\ncommit\n", "error bad-command\n")
    expect_total(1)
  })
}

// A commit takes several slices to close these.
fn open_ghosts(connection: Str) {
  events = List.filled_by(600, i => "open ghost{i} 1 1\n").join("")
  expect send(connection, events) == "ok\n".repeat(600)
}

test "requests that another name opens during a commit stay, even if they were the committer's" {
  with_broker(() => {
    _ = sign_in("east", branch_token(0))
    open_ghosts("dispatch")
    (replies, _) = simulate(
      only: [],
      () => tasks.all(
        () => publish("sync\ncommit\n"),
        () => send("east", "open ghost0 1 1\nopen ghost300 1 1\nopen ghost599 1 1\nopen ann 1 1\n"),
      ),
    )

    all_replies = replies + receive("dispatch")
    expect [597, 598, 599, 600].any(removed => all_replies == "syncing\nremoved {removed}\n")
    expect_total(4)
  })
}

type ResyncSession = List<ResyncStep> where it.size <= 25

test "two names' events and resyncs leave the requests that a plain model has" (
  steps: ResyncSession,
) {
  with_broker(() => {
    var model = ResyncModel {}
    for name in Name.all { model.play(:sign_in(name)) }
    for step in steps { model.play(step) }

    // Each rider is found by whether closing it changes the count.
    for rider in Rider.all {
      expect_total(model.owners.size)
      model.play(:close(:hq, rider))
    }
  })
}
