// Takes every place that the built broker has for a driver, and has all but one of them hold as
// much memory as they can. While the requests take a quarter of the memory, nobody may be cut off.
import exec
import random
import tasks
import server/listener { Connection }
import ./broker { connect, expect_line, read_line, take_every_place }

const megabyte_limits: List<Literal> = ["128", "90", "64", "48", "32"]
const requests_per_megabyte = 150
const last_view = 8

// A driver holds the most while a batch that replaces all of their cells is waiting to be read.
fn pan_without_reading(edit driver: Connection) {
  for id in 1..=last_view {
    left = (id % 2) << 23
    driver.send("view {id} {left} 0 {left + (1 << 23)} 16777216 4096\n")
  }
}

fn read_every_batch(edit driver: Connection) {
  while read_line(edit driver) != "confirmed {last_view}" {}
  while read_line(edit driver) != "end" {}
}

fn check_full_house(requests: Int) {
  socket = connect(broker.dispatch_port())
  var dispatch = broker.sign_in(socket), rng = random.new(1)
  for i in 0..requests {
    dispatch.send("open r{i} {rng.below(1 << 24)} {rng.below(1 << 24)}\n")
    expect_line(edit dispatch, "ok")
  }

  sockets = take_every_place()
  var slow = sockets.map(place => listener.wrap_outgoing(place.id(), 60s))
  var quick = slow.pop() else panic("no driver was let in")
  for edit driver in slow { pan_without_reading(edit driver) }
  _ = tasks.sleep(30ms * slow.size)
  pan_without_reading(edit quick)
  read_every_batch(edit quick) catch _ { panic("slow drivers got a quick one cut off") }
  for edit driver in slow { read_every_batch(edit driver) }
}

fn main() {
  for size in megabyte_limits {
    megabytes = size.to_int() else panic("{size} isn't a number")
    limit = exec.EnvVar { name: "STET_MEMORY", value: "{size}M" }
    broker.run([limit], () => check_full_house(megabytes * requests_per_megabyte))
  }
}
