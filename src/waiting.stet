// How a driver's task waits, once it has sent all that's due.
import tasks
import server/listener
import ./feed { Feed }
import ./reporter { Reporter }
import ./wire

// Waits until input arrives, or until an update or a status may be due.
pub fn for_input_or_news(edit connection: listener.Connection, feed: Feed?, reporter: Reporter) {
  connection.flush()  // This comes first, since a write mustn't be interrupted.

  // Events don't wake a feed during its pause. It looks for them once that's over.
  var news = wire.no_news, timeout = reporter.time_left()
  if feed is some(current) {
    pause = current.pause_left()
    if pause > 0s { timeout = min(timeout, pause) } else { news = current.news() }
  }

  interrupt_on(reporter.news(), () => {
    _ = connection.wait_for_more_input_or(news, timeout, () => feed?.is_update_due() == true)
  })
}

// The listener waits on just one signal, so a second has to cancel its wait. It reports every
// cancel as `:draining`, which is only passed on if the connection really has to end.
fn interrupt_on(signal: tasks.Notify?, wait: fn() fails listener.EndReason) {
  key = signal else return wait()
  tasks.cancel_on_wake(key, () => wait()) catch :draining {
    if listener.is_draining() or tasks.is_canceled() { fail listener.EndReason.draining }
  }
}

// Waits until the feed may send its next update, whatever input arrives.
pub fn for_end_of_pause(edit connection: listener.Connection, feed: Feed) {
  connection.flush()
  if tasks.sleep(feed.pause_left()) is not :woke { fail listener.EndReason.draining }
}
