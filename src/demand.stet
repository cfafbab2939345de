// The open requests, and a quadtree of their counts. This is all that connections share.
import shared_state { SharedState, Table, Tx, Visitor }
import tasks
import ./grid { Cell, Point, is_inside, max_level }

const max_open_requests = 1_000_000
const cell_changed = tasks.Notify.new()

pub shared port Shared = SharedState<Demand>

pub type RequestId = Text where 1 <= it.size <= 64

// Is woken whenever a request opens or closes inside the cell.
pub fn news_of(cell: Cell) -> tasks.Notify { cell_changed.derive(cell.number()) }

data Tally { count: Int, version: Int }

// The quadtree has a row for each cell that isn't empty, at every level. So a count is one lookup,
// and an event changes one row at each level.
type Quadtree { tallies: Table<Cell, Tally> = Table(), last_version: Int = 0 }

fn Quadtree.count(self, cell: Cell) -> Int { @tallies.get(cell)?.count else 0 }

fn Quadtree.add(edit self, edit tx: Tx, point: Point, amount: Int) {
  claim every cell: Cell {
    @count(cell) == (old self).count(cell) + if is_inside(point, cell) { amount } else { 0 }
  }

  @last_version += 1
  for level in 0..max_level + 1 {
    invariant every other: Cell {
      is_done = other.level < level and is_inside(point, other)
      @count(other) == (old self).count(other) + if is_done { amount } else { 0 }
    }

    cell = point.cell_at(level)
    count = @count(cell) + amount
    if count == 0 {
      @tallies.remove(cell)
    } else {
      @tallies.put(cell, Tally { count, version: @last_version })
    }

    tx.wake_all(news_of(cell))
  }
}

pub type Demand {
  requests: Table<RequestId, Point> = Table(),
  tree: Quadtree = Quadtree {},

  // The same as `requests`, in a form that a claim can count.
  pub readonly open_requests: ProofOnly<SpecMap<RequestId, Point>> = proof_only(SpecMap()),
}
  claim every id: RequestId { @requests.get(id) == @open_requests.get(id) }
  claim every cell: Cell { @tree.count(cell) == requests_inside(@open_requests, cell) }

pub spec fn requests_inside(requests: SpecMap<RequestId, Point>, cell: Cell) -> Int {
  requests.entry_list().sum(request => Int(is_inside(request.value, cell)))
}

pub data Full {}
pub data NotOpen {}

fn Demand.visit_tables(edit self, edit visitor: Visitor) {
  @requests.visit(edit visitor)
  @tree.tallies.visit(edit visitor)
}

pub fn Demand.new() -> Demand { Demand {} }

pub fn new() -> SharedState<Demand> { shared_state.new(Demand(), Demand.visit_tables) }

pub fn Demand.count(self, cell: Cell) -> Int {
  claim result == requests_inside(@open_requests, cell)

  @tree.count(cell)
}

// While this stays the same, so does every count inside the cell. It's none for an empty cell.
pub fn Demand.version(self, cell: Cell) -> Int? { @tree.tallies.get(cell)?.version }

// Opens a request, or moves it if it's already open, so a message that's sent twice does no harm.
pub fn Demand.open(
  edit self,
  edit tx: Tx,
  id: RequestId,
  point: Point,
  capacity: Size = max_open_requests,
) {
  claim fails == (not old @open_requests.has(id) and old @requests.size() >= capacity)
  claim if succeeds { @open_requests == (old @open_requests).with_entry(id, point) }
  claim if fails { @open_requests == old @open_requests }

  if @requests.get(id) is some(earlier) {
    @tree.add(edit tx, earlier, -1)
  } else if @requests.size() >= capacity {
    fail Full {}
  }

  @tree.add(edit tx, point, 1)
  @requests.put(id, point)
  @open_requests = proof_only(@open_requests.with_entry(id, point))
}

// Fails if the request isn't open, so that nothing is committed. When memory is short, committing a
// change that removes no row would panic.
pub fn Demand.close(edit self, edit tx: Tx, id: RequestId) {
  claim fails == not old @open_requests.has(id)
  claim @open_requests == (old @open_requests).without(id)

  point = @requests.get(id) else fail NotOpen {}
  @tree.add(edit tx, point, -1)
  @requests.remove(id)
  @open_requests = proof_only(@open_requests.without(id))
}
