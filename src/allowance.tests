with Allowances = new()

type Driver = Int where 0 <= it < 3
type Step = view(Driver, Limit) | leave(Driver)

test "what's set aside is the sum of the connected drivers' limits" (steps: List<Step>) {
  var rooms = List.filled_by(3, _ => Allowance()), limits = [0; 3]
  for step in steps {
    match step {
      :view(driver, limit) => {
        expect rooms[driver].try_cover(limit)
        rooms[driver].trim_to(limit)
        limits[driver] = limit
      }
      :leave(driver) => {
        rooms[driver] = Allowance()
        limits[driver] = 0
      }
    }

    expect Allowances.total() == limits.sum()
  }
}
