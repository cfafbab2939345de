// A connection from a driver, who subscribes to one view at a time.
import tasks
import server/listener
import ./backlog { Backlog }
import ./batch { Batch }
import ./cover { max_limit }
import ./driver_command { parse_command }
import ./feed { Feed, confirm, was_last_sent }
import ./layout { Picture }
import ./memory/crowding
import ./memory/seats { Seat }
import ./reporter { Reporter }
import ./snapshot { Snapshot }
import ./store { Shared }
import ./waiting
import ./wire

pub const options: listener.Options = listener.Options {
  read_timeout: 60s,
  shutdown_timeout: 4s,
  files_per_connection: 0,
  memory_per_connection: seats.bytes_per_cell * max_limit,
  limits: tasks.Limits { cpu: :per_slice(10s), memory: 16 << 20 },
}

// It has the view that `earlier` had, and the cells that the driver was last sent.
spec fn is_in_force(feed: Feed?, earlier: Feed?) -> Bool {
  feed?.shown.subscription == earlier?.shown.subscription
    and if Batch.send called {
      feed is some(current) and was_last_sent(current.shown)
    } else {
      identical(feed?.shown, earlier?.shown)
    }
}

// Sends updates and statuses until the driver has been answered, and has sent a whole line, or too
// much for one.
fn follow(edit connection: listener.Connection, edit feed: Feed?, edit reporter: Reporter) {
  claim if succeeds { not reporter.owes_answer }
  claim if succeeds { is_in_force(feed, old feed) }

  var unread = Backlog(options.write_timeout)
  loop {
    invariant is_in_force(feed, old feed)

    // An update may wait for a turn and then fill the link, so a status goes first if it can.
    reporter.report(edit connection, edit unread, feed?.shown)
    if edit feed is some(current) {
      current.update(edit connection, edit unread)
      reporter.report(edit connection, edit unread, current.shown)
    }

    connection.mark_idle()
    if reporter.owes_answer {
      // The answer has to follow an update, and the next line has to follow the answer.
      waiting.for_end_of_pause(edit connection, feed else panic("only a map holds a status back"))
    } else if wire.has_line(connection) {
      return
    } else {
      waiting.for_input_or_news(edit connection, feed, reporter)
    }
  }
}

fn refuse_view(edit connection: listener.Connection, id: u64, reason: Str) {
  connection.send("refused {id} {reason}\n")
}

fn refuse_line(edit connection: listener.Connection) { connection.send("error bad-command\n") }

pub fn handle_connection(edit connection: listener.Connection) {
  // Nothing that a driver sends can change the requests.
  claim Shared.open never called and Shared.close never called
  claim Shared.close_unlisted never called

  // Cells only reach the driver in batches, so the claims below cover all of them.
  claim never uses listener.Connection.send except [
    Batch.send,
    Reporter.report,
    refuse_view,
    refuse_line,
  ]

  // Once a view is confirmed, every update is for that view, until another is confirmed.
  claim before Batch.send(batch) {
    if batch.heading is :update {
      last Batch.send(previous) returned _ and batch.next.subscription == previous.next.subscription
    }
  }

  // A view is only confirmed in answer to the driver's latest line.
  claim before parse_command(line) { last listener.Connection.read_line returned line }
  claim before Batch.send(batch) {
    if batch.heading is :confirmed {
      last parse_command returned some(:subscribe(asked)) and batch.next.subscription == asked
    }
  }

  // Before the next line is read, a view is in force, or else the driver has been told why not.
  claim before listener.Connection.read_line {
    if last parse_command returned some(command) {
      match command {
        :subscribe(asked) => if last Seat.try_cover(_, asked.limit) returned false {
          last refuse_view(_, asked.id, "full") returned _
        } else {
          last Batch.send(sent) returned _ and sent.next.subscription == asked
        }
        :bad_view(id) => last refuse_view(_, id, "bad-view") returned _
        :bad_limit(id) => last refuse_view(_, id, "bad-limit") returned _
        :bad_largest(id) => last refuse_view(_, id, "bad-largest") returned _
        :status => true  // `follow` claims that it's answered.
      }
    }
  }

  // A driver may always pan at the limit that they have, lower it, or ask for up to 64 cells.
  claim before refuse_view(_, _, reason) {
    if reason == "full" {
      last parse_command returned some(:subscribe(asked))
        and asked.limit > 64
        and if last Batch.send(sent) returned _ { asked.limit > sent.next.subscription.limit }
    }
  }

  // Each batch starts from the cells that the one before it left, and the first from none.
  claim before Batch.send(batch) {
    if Batch.send called {
      last Batch.send(previous) returned _ and identical(batch.held, previous.next.picture)
    } else {
      batch.held.is_empty()
    }
  }

  // A status is checked against the cells that the driver was last sent.
  claim before Reporter.report(shown: shown) {
    if shown is some(snapshot) { was_last_sent(snapshot) } else { Batch.send never called }
  }

  // Each batch ends at the latest snapshot.
  claim before Batch.send(batch) {
    last Snapshot.new returned latest and identical(batch.next, latest)
  }

  crowding.relieve()
  var seat = Seat(connection.socket), feed: Feed? = none, reporter = Reporter()
  loop {
    invariant if feed is some(current) {
      was_last_sent(current.shown) and seat.cells == current.shown.subscription.limit
    } else {
      Batch.send never called
    }

    connection.mark_idle()
    if feed is not none or reporter.is_on { follow(edit connection, edit feed, edit reporter) }
    line = connection.read_line(wire.max_line_size)
    match parse_command(line) else return refuse_line(edit connection) {
      :subscribe(subscription) => {
        if not seat.try_cover(subscription.limit) {
          refuse_view(edit connection, subscription.id, "full")
          continue
        }

        held = feed.take()?.shown.picture else Picture()
        feed = confirm(edit connection, subscription, held)
        seat.trim_to(subscription.limit)   // Until now, the batch may have held the old cells.
        connection.idle_timeout = forever  // A driver may only listen from now on.
      }
      :bad_view(id) => refuse_view(edit connection, id, "bad-view")
      :bad_limit(id) => refuse_view(edit connection, id, "bad-limit")
      :bad_largest(id) => refuse_view(edit connection, id, "bad-largest")
      :status => {
        reporter.ask()
        connection.idle_timeout = forever
      }
    }
  }
}
