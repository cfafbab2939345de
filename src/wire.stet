// What the dispatch system's protocol and the drivers' have in common: lines of words.
import net
import tasks
import server/listener

pub const max_line_size = 256

// Each of the listener's waits takes a signal. Nothing wakes this one, so it suits a wait that has
// none.
pub const no_news = tasks.Notify.new()

// Whether a whole line has arrived, or too much for one, so that reading it won't wait for the
// client.
pub fn has_line(connection: listener.Connection) -> Bool {
  input = connection.buffered()
  input.has('\n') or input.size > max_line_size + "\r".size
}

// Returns no words for a line that isn't UTF-8.
pub fn words(line: [u8]) -> List<Str> { (line.utf8() else return []).words().list() }

// Returns none if the word isn't a whole number. One that doesn't fit in an Int becomes the largest
// Int, which is outside every range in the protocols, so it's refused for that.
pub fn number(word: Str) -> Int? {
  word.parse_int() catch error {
    return if error is :too_large { Int.max_value() } else { none }
  }
}

// Tells a client why the listener is ending its connection.
pub fn send_goodbye(socket: net.Conn, reason: listener.EndReason) {
  last_line = match reason {
    :full => "error too-many-connections\n"
    :too_long => "error bad-command\n"
    :draining => "error shutting-down\n"
    :idle | :stopped(_) | :closed | :aborted => return
  }

  _ = Net.write(socket, last_line)
}
