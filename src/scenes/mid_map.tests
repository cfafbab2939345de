// Views and riders for the scenes that use a test phone.
import server/scenarios { close }
import ./client { publish, send }
import ./phone { Phone, Rectangle }

// A small area around the middle of the map, where cells of every size have a boundary.
pub const origin = (1 << 23) - 8

pub fn rectangle(left: Int, top: Int, width: Int, height: Int) -> Rectangle {
  Rectangle {
    left: origin + left,
    top: origin + top,
    right: origin + left + width,
    bottom: origin + top + height,
  }
}

pub fn expect_settled(phone: Phone, riders: [(Int, Int)]) {
  phone.expect_up_to_date(riders)
  phone.expect_same_as_new(line => send("newcomer", line))
  close("newcomer")
}

pub const large_view: Rectangle = rectangle(0, 0, 1 << 20, 1 << 20)

// Moves the riders to the other half of `large_view`, which changes most of its cells.
pub fn move_riders(riders: Int, round: Int) -> List<(Int, Int)> {
  points =
    List.filled_by(riders, i => (origin + 99_999 * i + round, origin + 600_000 * (round % 2)))
  var events = ""
  for i, (x, y) in points { events.add("open r{i} {x} {y}\n") }
  expect publish(events) == "ok\n".repeat(riders)
  points
}
