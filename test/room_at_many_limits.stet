// Takes the built broker through a peak of each kind, at many memory limits. Whichever riders
// leave, and whoever comes next, there has to be room for them.
import random
import ./broker { fill, open_line, publish_all }
import ./client { connect_driver, sign_in }

// These take very different amounts of memory, for their ids and for their cells.
type Crowd = spread | pairs | city | rank

// Which tenth of the riders leave. In a crowd of pairs, `scattered` leaves every cell in use.
type Leavers = earliest | latest | scattered

const megabyte_limits = [16, 18, 20, 22, 24, 27, 30, 33, 36, 40, 44, 48, 56, 64, 80]

fn Crowd.id(self, i: Int) -> Text {
  if self is :city { i.zero_pad(64) } else { "r{i}" }
}

fn Crowd.open(self, i: Int) -> Text {
  match self {
    :spread => open_line(i)
    :pairs => "open {@id(i)} {i / 2 * 7_368_787 % (1 << 24)} {i / 2 * 104_729 % (1 << 24)}"
    :city => "open {@id(i)} {i * 7_368_787 % 30_011} {i * i * 104_729 % 29_989}"
    :rank => "open {@id(i)} 5 5"
  }
}

fn Leavers.number(self, i: Int, filled: Int) -> Int {
  match self {
    :earliest => i
    :latest => filled - 1 - i
    :scattered => i * 10
  }
}

fn check_peak(crowd: Crowd, leavers: Leavers, next: Crowd) {
  var dispatch = sign_in()
  filled = fill(edit dispatch, 0, i => crowd.open(i)).first_refused
  publish_all(edit dispatch, 0, filled / 10, i => "close {crowd.id(leavers.number(i, filled))}")

  // Even the smallest tenth took the room of this many, wherever they are.
  publish_all(edit dispatch, filled, filled + 20, i => next.open(i))

  // Once most have gone, drivers can have the room too.
  dispatch.expect_reply("sync", "syncing")
  publish_all(edit dispatch, filled, filled + 20, i => next.open(i))
  dispatch.send("commit\n")
  if not dispatch.read_line().starts_with("removed ") { panic("the commit was refused") }
  broker.expect_total(20)
  var driver = connect_driver()
  driver.expect_reply("view 1 0 0 16 16 4096", "confirmed 1")

  again = fill(edit dispatch, 0, i => crowd.open(i)).first_refused
  if again < filled * 95 / 100 { panic("{filled} requests fit at first, and then {again}") }
}

fn main() {
  var rng = random.new(1)
  for megabytes in megabyte_limits {
    for crowd in Crowd.all {
      leavers = Leavers.all[rng.below(Leavers.all.size)]
      next = Crowd.all[rng.below(Crowd.all.size)]
      Log.line(
        "at {megabytes} MB, the {leavers.name} leave a {crowd.name}, and a {next.name} follows"
      )
      broker.run(() => check_peak(crowd, leavers, next), megabytes)
    }
  }
}
