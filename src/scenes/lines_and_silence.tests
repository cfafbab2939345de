// How long a line may be, and how long a client may be silent.
import server/scenarios { connect_to, wait, write_bytes }
import ../main { with_broker }
import ./client { dispatch_port, expect_hangup, one_cell, publish, receive, resync, send, sign_in }

with scenarios

test "a line may have 256 bytes, however it ends and arrives, and no more" {
  with_broker(() => {
    ending = each("\n", "\r\n")
    event = "open {"x".repeat(64)} 1 1"
    expect publish(event.pad_end(256) + ending) == "ok\n"
    expect_hangup("dispatch", event.pad_end(257) + ending, "error bad-command\n")

    id = u64.max_value()
    view = "view {id} 0 0 16 16 1"
    expect send("ann", view.pad_end(256) + ending) == "confirmed {id}\nadd 20/0/0=1\nend\n"
    expect send("ann", view.pad_end(256) + ending.trim_suffix("\n")) == ""
    _ = sign_in("dispatch")
    _ = publish("open b 1 1\n")
    expect receive("ann") == "update {id}\ncount 20/0/0=2\nend\n"
    expect send("ann", "\n") == "confirmed {id}\nend\n"
    expect_hangup("ann", view.pad_end(257) + ending, "error bad-command\n")
  })
}

fn is_closed(connection: Str) -> Bool { write_bytes(connection, "", 100ms).is_closed() }

test "silence before a first view or sign-in, or partway through a line, is allowed for a minute" {
  with_broker(() => {
    connect_to("unsigned", dispatch_port)
    _ = write_bytes("dispatch", "open a 1", 100ms)
    _ = write_bytes("stalled", one_cell + "view 2", 100ms)
    names: List<Str> = ["dispatch", "stalled", "unsigned", "viewless"]
    expect not names.any(name => is_closed(name))
    wait(57s)
    expect not names.any(name => is_closed(name))
    wait(5s)
    expect names.all(name => is_closed(name))
  })
}

test "a driver who's sent the status may still stop partway through a line for only a minute" {
  with_broker(() => {
    _ = send("stalled", each("", one_cell) + "status\nview 2")
    wait(30s)
    resync("dispatch")  // This interrupts the wait for the rest of the line.
    wait(27s)
    expect not is_closed("stalled")
    wait(5s)
    expect is_closed("stalled")
  })
}
