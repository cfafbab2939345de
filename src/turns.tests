// A clock that only moves while a turn works, which takes no time on a test's usual clock.
shared type CoreClock { micros: Int = 0 }

CoreClock is Clock {
  fn now(self) -> Moment { Moment.epoch() + @micros * 1us }

  fn monotonic(self) -> MonotonicTime { MonotonicTime.distant_past() + @micros * 1us }

  fn monotonic_micros(self) -> Int { @micros }
}

with Clock = CoreClock {}, Turns = new()

type Micros = Int where 200 <= it <= 5000
type Crowd = List<Micros> where 2 <= it.size <= 5

const total_micros = 300_000

// Each driver asks for one turn after another. Returns how long the queue's turns took in all.
fn time_spent_in(queue: Queue, costs: Crowd) -> Int {
  tasks
    .map(costs, cost => {
      var spent = 0
      while Clock.micros < total_micros {
        wait_for(queue, () => { Clock.micros += cost })
        spent += cost
      }

      spent
    })
    .sum()
}

test "two busy queues each get about half of the time, whatever their turns cost" (
  panning: Crowd,
  listening: Crowd,
) {
  (on_views, on_updates) =
    tasks.all(() => time_spent_in(:new_views, panning), () => time_spent_in(:updates, listening))
  expect min(on_views, on_updates) >= total_micros * 45 / 100
}
