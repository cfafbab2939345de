import fake_net

with fake_net
with Seats = new()

type Driver = Int where 0 <= it < 3
type Step = view(Driver, Limit) | leave(Driver)

test "what's set aside is the sum of the connected drivers' limits" (steps: List<Step>) {
  _listener = net.listen("127.0.0.1", 7000)
  sockets = List.filled_by(3, _ => net.connect("127.0.0.1", 7000))
  var seats: List<Seat?> = [none, none, none], limits = [0; 3]
  for step in steps {
    match step {
      :view(driver, limit) => {
        var seat = seats[driver].take() else Seat(sockets[driver].id())
        expect seat.try_cover(limit)
        seat.trim_to(limit)
        seats[driver] = seat
        limits[driver] = limit
      }
      :leave(driver) => {
        seats[driver] = none
        limits[driver] = 0
      }
    }

    expect Seats.total_cells() == limits.sum()
  }
}
