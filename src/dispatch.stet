// A connection from the dispatch system, which publishes opened and closed requests.
import shared_state
import tasks
import server/auth_throttle
import server/config
import server/listener
import ./demand { RequestId, Shared }
import ./grid { Coordinate, Point }
import ./wire

pub const options: listener.Options = listener.Options {
  max_connections: 256,
  files_per_connection: 0,
  read_timeout: 60s,
  shutdown_timeout: 4s,
  limits: tasks.Limits { cpu: :per_slice(10s), memory: 1 << 20 },
}

// A point is none if it's off the map.
type Event = open(RequestId, Point?) | close(RequestId)

fn point_on_map(x: Int, y: Int) -> Point? {
  Point { x: try Coordinate.of(x), y: try Coordinate.of(y) }
}

fn parse_event(line: [u8]) -> Event? {
  match wire.words(line) {
    ["open", id, x, y] => :open(try RequestId.of(id), point_on_map(try x.to_int(), try y.to_int()))
    ["close", id] => :close(try RequestId.of(id))
    else => none
  }
}

// Returns the reply.
fn publish(event: Event) -> Str {
  match event {
    :open(_, none) => return "error off-the-map\n"
    :open(id, some(point)) => {
      if not config.has_memory_for_growth() { return "error full\n" }
      shared_state.change(
        Shared,
        (demand, tx) => demand.open(edit tx, id, point),
      ) catch demand.Full(_) {
        return "error full\n"
      }
    }
    :close(id) => shared_state.change(
      Shared,
      (demand, tx) => demand.close(edit tx, id),
    ) catch demand.NotOpen(_) {}  // It may have been sent twice.
  }

  "ok\n"
}

// Reads the first line. Returns the reply that refuses it, or none if it has a valid token.
fn check_sign_in(edit connection: listener.Connection, tokens: config.Tokens) -> Str? {
  connection.mark_idle()
  line = connection.read_line(wire.max_line_size)
  ["auth", token] = wire.words(line) else return "error bad-command\n"
  match auth_throttle.verify_token_text(connection.socket, token, tokens) {
    :valid(_) => none
    :invalid => "error bad-token\n"
    :try_later => "error try-later\n"
  }
}

// `run_id` differs each time that the broker starts, so that the dispatch system can tell when it
// has to publish everything again.
pub fn handle_connection(edit connection: listener.Connection, tokens: config.Tokens, run_id: Str) {
  // Nothing changes until the client has shown a valid token.
  claim before shared_state.change { auth_throttle.verify_token_text returned :valid(_) }

  if check_sign_in(edit connection, tokens) is some(refusal) { return connection.send(refusal) }
  connection.send("ready {run_id}\n")
  connection.idle_timeout = forever  // A night can be quiet. TCP keepalive drops a dead peer.
  loop {
    connection.mark_idle()
    line = connection.read_line(wire.max_line_size)

    // A bad line closes the connection, since the client may be speaking some other protocol.
    event = parse_event(line) else return connection.send("error bad-command\n")
    connection.send(publish(event))
  }
}
