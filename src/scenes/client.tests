// How a scene talks to the broker. Each connection has a name, and one that isn't made by `sign_in`
// or `connect_to` goes to the drivers' port.
import server/scenarios { close, connect_to, write_bytes }

// With so few ids, generated steps often name the same request.
pub type Rider = ann | bo | cy | di | ed

pub const dispatch_port = 9000

// The name `hq` has these two tokens.
pub const token = "0123456789abcdef"
pub const spare_token = "fedcba9876543210"

pub fn branch_token(branch: Int) -> Text { "branch-token-{branch.zero_pad(3)}" }

// Sends text on the named connection, which stays open, and returns what arrives within a second.
pub fn send(connection: Str, text: Str) -> Text {
  write_bytes(connection, text, 1s).bytes().utf8_lossy()
}

pub fn receive(connection: Str) -> Text { send(connection, "") }

// Returns the broker's run id.
pub fn sign_in(connection: Str, secret: Str = token) -> Text {
  connect_to(connection, dispatch_port)
  send(connection, "auth {secret}\n").strip_prefix("ready ") else panic("the token was refused")
}

pub fn publish(events: Str) -> Text { send("dispatch", events) }

// Expects that the broker answers with just `last_line`, and then closes the connection.
pub fn expect_hangup(connection: Str, bytes: [u8], last_line: Str) {
  reply = write_bytes(connection, bytes, 1s)
  expect reply.bytes() == last_line
  expect reply.is_closed()
}

pub fn resync(connection: Str) {
  expect send(connection, "sync\ncommit\n").starts_with("syncing\nremoved")
}

// A view whose only cell is 20/0/0.
pub const one_cell = "view 1 0 0 16 16 1\n"

// The batch that confirms `one_cell` to a driver who has no cells yet.
pub fn confirmed_with(count: Int) -> Text { "confirmed 1\nadd 20/0/0={count}\nend\n" }

// The update that a driver with `one_cell` gets.
pub fn update_to(count: Int) -> Text { "update 1\ncount 20/0/0={count}\nend\n" }

// Asks as a new driver would.
pub fn expect_total(total: Int) {
  expect send("counter", one_cell) == confirmed_with(total)
  close("counter")
}

// Expects that a batch gives this many counts, and that these are the ones that aren't 0.
pub fn expect_cells(batch: Str, total: Int, occupied: List<Str>) {
  cells = batch.words().filter(word => word.has('='))
  expect cells.size == total
  expect cells.filter(cell => not cell.ends_with("=0")).sorted() == occupied
}
