// A script's connection to the built broker, as a driver or as the dispatch system.
import net
import settings
import server/listener { Connection }

pub const hq_token: Literal = "0123456789abcdef"
pub const east_token: Literal = "fedcba9876543210"

pub fn drivers_port() -> net.Port { settings.port("PORT") else panic("PORT isn't set") }

pub fn dispatch_port() -> net.Port { drivers_port() + 1 }

// Dropping it hangs up.
pub type Client { pub readonly socket: net.Conn, connection: Connection }

fn connect(port: net.Port) -> Client {
  socket = net.connect("127.0.0.1", port)
  connection = listener.wrap_outgoing(socket.id(), 60s)
  Client { socket, connection }
}

pub fn connect_driver() -> Client { connect(drivers_port()) }

pub fn sign_in(token: Str = hq_token) -> Client {
  var dispatch = connect(dispatch_port())
  dispatch.send("auth {token}\n")
  if not dispatch.read_line().starts_with("ready ") { panic("the token was refused") }
  dispatch
}

pub fn Client.send(edit self, text: Str) { @connection.send(text) }

pub fn Client.read_line(edit self) -> Text { @connection.read_line(1 << 20).utf8_lossy() }

pub fn Client.expect_line(edit self, expected: Str) {
  line = @read_line()
  if line != expected { panic("expected {expected}, but got {line}") }
}

pub fn Client.expect_reply(edit self, line: Str, reply: Str) {
  @send("{line}\n")
  @expect_line(reply)
}

pub fn Client.skip_batch(edit self) {
  while @read_line() != "end" {}
}

pub fn Client.expect_close(edit self) {
  line = @read_line() catch :closed { return }
  panic("expected the broker to close the connection, but got {line}")
}
