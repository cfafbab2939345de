// The open requests, and a quadtree of their counts. This is all that connections share.
import shared_state { SharedState, Table, Visitor }
import ./grid { Cell, Point, is_inside, max_level }

const max_open_requests = 1_000_000

pub shared port Shared = SharedState<Demand>

pub type RequestId = Text where 1 <= it.size <= 64

// The quadtree has a row for each cell that isn't empty, at every level. So a count is one lookup,
// and an event changes one row at each level.
type Quadtree { counts: Table<Cell, Int> = Table() }

fn Quadtree.count(self, cell: Cell) -> Int { @counts.get(cell) else 0 }

fn Quadtree.add(edit self, point: Point, amount: Int) {
  claim every cell: Cell {
    @count(cell) == (old self).count(cell) + if is_inside(point, cell) { amount } else { 0 }
  }

  for level in 0..max_level + 1 {
    invariant every other: Cell {
      is_done = other.level < level and is_inside(point, other)
      @count(other) == (old self).count(other) + if is_done { amount } else { 0 }
    }

    cell = point.cell_at(level)
    count = @count(cell) + amount
    if count == 0 { @counts.remove(cell) } else { @counts.put(cell, count) }
  }
}

pub type Demand {
  requests: Table<RequestId, Point> = Table(),
  tree: Quadtree = Quadtree {},

  // The same as `requests`, in a form that a claim can count.
  pub readonly open_requests: ProofOnly<SpecMap<RequestId, Point>> = proof_only(SpecMap()),
}
  claim every id: RequestId { @requests.get(id) == @open_requests.get(id) }
  claim every cell: Cell { @tree.count(cell) == requests_inside(@open_requests, cell) }

pub spec fn requests_inside(requests: SpecMap<RequestId, Point>, cell: Cell) -> Int {
  requests.entry_list().sum(request => Int(is_inside(request.value, cell)))
}

pub data Full {}

fn Demand.visit_tables(edit self, edit visitor: Visitor) {
  @requests.visit(edit visitor)
  @tree.counts.visit(edit visitor)
}

pub fn Demand.new() -> Demand { Demand {} }

pub fn new() -> SharedState<Demand> { shared_state.new(Demand(), Demand.visit_tables) }

pub fn Demand.count(self, cell: Cell) -> Int {
  claim result == requests_inside(@open_requests, cell)

  @tree.count(cell)
}

// Opens a request, or moves it if it's already open, so a message that's sent twice does no harm.
pub fn Demand.open(edit self, id: RequestId, point: Point, capacity: Size = max_open_requests) {
  claim fails == (not old @open_requests.has(id) and old @requests.size() >= capacity)
  claim if succeeds { @open_requests == (old @open_requests).with_entry(id, point) }

  if @requests.get(id) is some(earlier) {
    @tree.add(earlier, -1)
  } else if @requests.size() >= capacity {
    fail Full {}
  }

  @tree.add(point, 1)
  @requests.put(id, point)
  @open_requests = proof_only(@open_requests.with_entry(id, point))
}

// Does nothing if the request isn't open.
pub fn Demand.close(edit self, id: RequestId) {
  claim @open_requests == (old @open_requests).without(id)

  @tree.add(@requests.get(id) else return, -1)
  @requests.remove(id)
  @open_requests = proof_only(@open_requests.without(id))
}
