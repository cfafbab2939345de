// A connection from the dispatch system, which publishes opened and closed requests.
import tasks
import server/auth_throttle
import server/config
import server/listener
import ./memory/crowding
import ./demand { Demand }
import ./grid { Coordinate, Point }
import ./request { Listing, Owner, RequestId }
import ./resync
import ./sign_ins { Presence, SignIn, SignIns }
import ./store { Shared }
import ./wire

pub const options: listener.Options = listener.Options {
  max_connections: 256,
  files_per_connection: 0,
  read_timeout: 60s,
  shutdown_timeout: 4s,
  limits: tasks.Limits { cpu: :per_slice(10s), memory: 1 << 20 },
}

// A point is none if it's off the map.
type Event = open(RequestId, Point?) | close(RequestId)
type Command = event(Event) | sync | commit | ping

// What became of an event.
table Outcome | reply: Str {
  applied     | "ok\n"
  off_the_map | "error off-the-map\n"
  full        | "error full\n"
}

// How far a connection has got with a resync. A listing is incomplete once an `open` didn't fit.
type Stage = no_sync | listing(Listing) | incomplete

fn point_on_map(x: Int, y: Int) -> Point? {
  claim (result is not none) == (0 <= x <= 16_777_215 and 0 <= y <= 16_777_215)
  claim if result is some(point) { point.x == x and point.y == y }

  Point { x: try Coordinate.of(x), y: try Coordinate.of(y) }
}

fn parse_command(line: [u8]) -> Command? {
  match wire.words(line) {
    ["open", id, x, y] =>
      :event(:open(try RequestId.of(id), point_on_map(try wire.number(x), try wire.number(y))))
    ["close", id] => :event(:close(try RequestId.of(id)))
    ["sync"] => :sync
    ["commit"] => :commit
    ["ping"] => :ping
    else => none
  }
}

// The event's change was made, or else it closed a request that wasn't open.
spec fn was_applied(event: Event) -> Bool {
  match event {
    :open(_, none) => false
    :open(id, some(point)) => Shared.open(id: id, point: point) returned _
    :close(id) => Shared.close(id: id) failed _ or Shared.close(id: id) returned _
  }
}

// It mustn't wait, or a later sign-in could be answered before the event is applied.
fn publish(event: Event, owner: Owner) -> Outcome {
  claim (result is :applied) == was_applied(event)
  claim result is :applied or (Shared.open never returned _ and Shared.close never returned _)

  // No other request is touched.
  claim before Shared.open(id: id, point: point) { event == :open(id, some(point)) }
  claim before Shared.open(owner: opener) { opener == owner }
  claim before Shared.close(id: id) { event == :close(id) }
  claim never uses Shared.close_unlisted

  // An event is only refused for the reason that the outcome gives.
  claim result
    == if event is :open(_, none) {
      :off_the_map
    } else if Demand.has_memory_for returned false or Shared.open failed _ {
      :full
    } else {
      :applied
    }

  match event {
    :open(_, none) => return :off_the_map
    :open(id, some(point)) => {
      if not store.read(demand => demand.has_memory_for(id)) { return :full }
      Shared.open(id, point, owner) catch demand.Full(_) { return :full }
    }
    :close(id) => Shared.close(id) catch demand.NotOpen(_) {}  // It may have been sent twice.
  }

  :applied
}

// Carries out a command, and returns the reply, or none if a later sign-in stopped it.
fn answer(
  edit connection: listener.Connection,
  sign_in: SignIn,
  edit stage: Stage,
  command: Command,
) -> Text? {
  // An event's reply says what became of it, in README.md's words.
  claim if succeeds and command is :event(event) {
    last publish(event) returned outcome
      and result == match outcome {
        :applied => "ok\n"
        :off_the_map => "error off-the-map\n"
        :full => "error full\n"
      }
  }

  match command {
    :event(event) => {
      outcome = publish(event, sign_in.owner)
      if outcome is :full {
        if stage is :listing(_) { stage = :incomplete }
        sign_ins.record(sign_in, :refused_as_full)
      }

      outcome.reply
    }
    :sync => {
      stage = :listing(store.read(demand => demand.begin_listing(sign_in.owner)))
      "syncing\n"
    }
    :commit => match replace(edit stage, :no_sync) {
      :no_sync => "error no-sync\n"
      :incomplete => "error incomplete\n"
      :listing(listing) => "removed {try resync.commit(edit connection, sign_in, listing)}\n"
    }
    :ping => "pong\n"
  }
}

// The name that a token belongs to, or else the reply that refuses it.
type Verdict = valid(Text) | refused(Literal)

// Reads the first line.
fn check_sign_in(edit connection: listener.Connection, tokens: config.Tokens) -> Verdict {
  claim if succeeds {
    (result is :valid(_)) == auth_throttle.verify_token_text returned :valid(_)
      and (result == :refused("error bad-token\n"))
        == auth_throttle.verify_token_text returned :invalid
      and (result == :refused("error try-later\n"))
        == auth_throttle.verify_token_text returned :try_later
  }

  claim if succeeds and result is :valid(name) {
    auth_throttle.verify_token_text returned :valid(name)
  }

  connection.mark_idle()
  line = connection.read_line(wire.max_line_size)
  ["auth", token] = wire.words(line) else return :refused("error bad-command\n")
  match auth_throttle.verify_token_text(connection.socket, token, tokens) {
    :valid(name) => :valid(name)
    :invalid => :refused("error bad-token\n")
    :try_later => :refused("error try-later\n")
  }
}

// Returns false if a later sign-in has replaced this one first. `read_line_or` would give way after
// every line, and so let a driver's turn in for each event.
fn wait_for_line(edit connection: listener.Connection, sign_in: SignIn) -> Bool {
  connection.mark_idle()
  while not wire.has_line(connection) {
    if not SignIns.is_latest(sign_in) { return false }
    _ = connection.wait_for_more_input_or(
      sign_in.news(),
      forever,
      () => not SignIns.is_latest(sign_in),
    )
  }

  true
}

// `run_id` differs each time that the broker starts, so that the dispatch system can tell when it
// has to publish everything again.
pub fn handle_connection(edit connection: listener.Connection, tokens: config.Tokens, run_id: Str) {
  // Nothing changes until the client has shown a valid token.
  claim before Shared.open { auth_throttle.verify_token_text returned :valid(_) }
  claim before Shared.close { auth_throttle.verify_token_text returned :valid(_) }
  claim before Shared.close_unlisted { auth_throttle.verify_token_text returned :valid(_) }

  // A sign-in needs a valid token of that name, and takes effect before it's answered.
  claim before SignIns.add(name) { auth_throttle.verify_token_text returned :valid(name) }
  claim before listener.Connection.send {
    SignIns.add returned _ or check_sign_in returned :refused(_)
  }

  // An event is only applied if this was still its name's latest sign-in after the line was read.
  claim before publish {
    last SignIns.add returned mine
      and last SignIns.is_latest(mine) returned true
      and after listener.Connection.read_line returned _ { SignIns.is_latest(mine) returned true }
  }

  // Requests are opened and listed under the name that signed in. A commit is of the latest
  // listing, and only if every `open` since then has fitted.
  claim before publish(_, owner) { last SignIns.add returned mine and owner == mine.owner }
  claim before resync.commit(_, sign_in, listing) {
    last SignIns.add returned sign_in
      and listing.owner == sign_in.owner
      and last Demand.begin_listing returned listing
      and last parse_command returned some(:commit)
      and after publish returned :full { Demand.begin_listing called }
  }

  // A connection is only told that it's been replaced if it has.
  claim before listener.Connection.send(_, reply) {
    if reply == "error replaced\n" {
      last SignIns.add returned mine and last SignIns.is_latest(mine) returned false
    }
  }

  // Each event is the one on the latest line, and `ok` is only ever the reply to that event.
  claim before parse_command(line) { last listener.Connection.read_line returned line }
  claim before publish(event) { last parse_command returned some(:event(event)) }
  claim before listener.Connection.send(_, reply) {
    if reply == "ok\n" {
      last parse_command returned some(:event(event)) and last publish(event) returned :applied
    }
  }

  // Each line's reply is sent once, before the next line is read.
  claim before listener.Connection.read_line {
    not check_sign_in returned _ or listener.Connection.send.calls.size == 1 + answer.calls.size
  }

  claim before listener.Connection.read_line {
    not answer called
      or (last answer returned some(reply) and last listener.Connection.send(_, reply) returned _)
  }

  sign_in = match check_sign_in(edit connection, tokens) {
    :valid(name) => SignIns.add(name)
    :refused(reply) => return connection.send(reply)
  }

  _presence = Presence(sign_in)
  connection.send("ready {run_id}\n")
  connection.idle_timeout = forever  // A night can be quiet. TCP keepalive drops a dead peer.
  var stage: Stage = :no_sync
  while wait_for_line(edit connection, sign_in) {
    invariant if stage is :listing(listing) {
      listing.owner == sign_in.owner
        and last Demand.begin_listing returned listing
        and after publish returned :full { Demand.begin_listing called }
    }

    line = connection.read_line(wire.max_line_size)
    if not SignIns.is_latest(sign_in) { break }

    // A bad line closes the connection, since the client may be speaking some other protocol.
    command = parse_command(line) else return connection.send("error bad-command\n")
    reply = answer(edit connection, sign_in, edit stage, command) else break
    sign_ins.record(sign_in, :answered)
    connection.send(reply)
    crowding.relieve()
  }

  connection.send("error replaced\n")
}
