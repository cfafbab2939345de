// The connected drivers, and the memory that's set aside for them. It goes by their limits, and not
// by the cells that they have now, since a pan or an update can use the whole limit and is never
// refused.
import net
import tasks
import server/config
import ../cover { Limit }

pub const bytes_per_cell = 128

// Working out a batch takes far more than holding it, but only one driver does that at a time.
const working_bytes = 4 << 20

// Up to this limit a driver's task stays under 64 KB, which the runtime allows when it's nearly
// full.
const small_limit = 64

pub const seat_left = tasks.Notify.new()

pub shared port Seats = Roster { set, leave, total_cells, has, size, get, is_check_due }

pub data Seated {
  socket: net.ConnId,
  cells: Int = 0,
  last_large: MonotonicTime = MonotonicTime.distant_past(),
}

pub fn Seated.is_large(self) -> Bool { @cells > small_limit }

pub type Roster {
  drivers: Map<net.ConnKey, Seated> = Map(),
  cells: Int = 0,  // The sum of the drivers' cells.
  used_at_check: Int = 0,
}

pub fn new() -> Roster { Roster {} }

fn Roster.set(edit self, socket: net.ConnId, cells: Int, now: MonotonicTime) {
  edit driver = @drivers.get_or_insert(socket.key(), Seated { socket })
  if driver.is_large() { driver.last_large = now }
  @cells += cells - driver.cells
  driver.cells = cells
}

fn Roster.leave(edit self, socket: net.ConnId) {
  if @drivers.swap_remove(socket.key()) is some(driver) { @cells -= driver.cells }
  seat_left.wake_all()
}

fn Roster.total_cells(self) -> Int { @cells }

fn Roster.has(self, socket: net.ConnId) -> Bool { @drivers.has(socket.key()) }

fn Roster.size(self) -> Size { @drivers.size }

fn Roster.get(self, at: Size) -> Seated? {
  if at < @drivers.size { @drivers.value_at(at) } else { none }
}

// A check for drivers to drop asks the system about each of them, so it isn't repeated while memory
// stays the same.
fn Roster.is_check_due(edit self, used: Int) -> Bool {
  is_due = (used - @used_at_check).abs() >= 64 << 10
  if is_due { @used_at_check = used }
  is_due
}

// One driver's place on the roster, which is given back however their connection ends.
pub unique type Seat { socket: net.ConnId, pub readonly cells: Int } cleanup Seats.leave(socket)

pub fn Seat.new(socket: net.ConnId) -> Seat {
  Seats.set(socket, 0, Clock.monotonic())
  Seat { socket, cells: 0 }
}

fn Seat.resize(edit self, cells: Int) {
  Seats.set(@socket, cells, Clock.monotonic())
  @cells = cells
}

// Makes it enough for `limit`, or returns false if there's no memory for that.
pub fn Seat.try_cover(edit self, limit: Limit) -> Bool {
  claim @cells == if result { max(old @cells, limit) } else { old @cells }
  claim result == (limit <= max(old @cells, 64) or config.has_memory_for_growth returned true)

  if limit > max(@cells, small_limit) {
    needed = (Seats.total_cells() - @cells + limit) * bytes_per_cell + working_bytes
    if not config.has_memory_for_growth(needed) { return false }
  }

  @resize(max(@cells, limit))
  true
}

pub fn Seat.trim_to(edit self, limit: Limit) {
  require limit <= @cells
  claim @cells == limit

  @resize(limit)
}
