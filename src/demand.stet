// The open requests, and a quadtree of their counts. This is all that connections share.
import shared_state { SharedState, Table, Tx, Visitor }
import tasks
import ./grid { Cell, Point, is_inside, is_within, max_level }
import ./request { Listing, Owner, Request }

const max_open_requests = 1_000_000
const cell_changed = tasks.Notify.new()

pub shared port Shared = SharedState<Demand>

pub type RequestId = Text where 1 <= it.size <= 64

// Is woken whenever a request opens or closes inside the cell.
pub fn news_of(cell: Cell) -> tasks.Notify { cell_changed.derive(cell.number()) }

// A claim can't ask about `wake_all` itself, so it asks about this.
fn announce(edit tx: Tx, cell: Cell) { tx.wake_all(news_of(cell)) }

spec fn was_announced(cell: Cell) -> Bool { announce(_, cell) called }

data Tally { count: Int, version: Int }

// The quadtree has a row for each cell that isn't empty, at every level. So a count is one lookup,
// and an event changes one row at each level.
type Quadtree { tallies: Table<Cell, Tally> = Table(), last_version: Int = 0 }
  claim every cell: Cell {
    if @version(cell) is some(version) { version <= @last_version }
  }

fn Quadtree.count(self, cell: Cell) -> Int { @tallies.get(cell)?.count else 0 }

fn Quadtree.version(self, cell: Cell) -> Int? { @tallies.get(cell)?.version }

// A cell that's touched gets a version that was never used before, unless it's left empty.
spec fn Quadtree.has_changed_by(
  self,
  earlier: Quadtree,
  cell: Cell,
  is_touched: Bool,
  amount: Int,
) -> Bool {
  if is_touched {
    @count(cell) == earlier.count(cell) + amount
      and (@version(cell) else @last_version) == @last_version
  } else {
    @tallies.get(cell) == earlier.tallies.get(cell)
  }
}

fn Quadtree.add(edit self, edit tx: Tx, point: Point, amount: Int) {
  claim @last_version == old @last_version + 1
  claim every cell: Cell {
    @has_changed_by(old self, cell, is_inside(point, cell), amount)
  }

  claim every cell: Cell {
    if is_inside(point, cell) { was_announced(cell) }
  }

  @last_version += 1
  for level in 0..max_level + 1 {
    invariant every other: Cell {
      @has_changed_by(old self, other, other.level < level and is_inside(point, other), amount)
    }

    invariant every other: Cell {
      if other.level < level and is_inside(point, other) { was_announced(other) }
    }

    cell = point.cell_at(level)
    count = @count(cell) + amount
    if count == 0 {
      @tallies.remove(cell)
    } else {
      @tallies.put(cell, Tally { count, version: @last_version })
    }

    announce(edit tx, cell)
  }
}

pub type Demand {
  requests: Table<RequestId, Request> = Table(),
  tree: Quadtree = Quadtree {},

  // The points of `requests`, in a form that a claim can count.
  pub readonly open_requests: ProofOnly<SpecMap<RequestId, Point>> = proof_only(SpecMap()),
}
  claim every id: RequestId { @requests.get(id)?.point() == @open_requests.get(id) }
  claim every id: RequestId {
    if @requests.get(id) is some(request) { request.opened_at <= @tree.last_version }
  }

  claim every cell: Cell { @tree.count(cell) == requests_inside(@open_requests, cell) }
  claim every pub method { @follows(old self) }

  // Whoever waits on a cell is woken if its version changes.
  claim every pub method {
    every cell: Cell {
      if @version(cell) != (old self).version(cell) { was_announced(cell) }
    }
  }

pub spec fn requests_inside(requests: SpecMap<RequestId, Point>, cell: Cell) -> Int {
  requests.entry_list().sum(request => Int(is_inside(request.value, cell)))
}

pub spec fn Demand.owner_of(self, id: RequestId) -> Owner? { @requests.get(id)?.owner() }

// Every other request has the owner that it had, and is in the same listings.
spec fn Demand.differs_only_in(self, earlier: Demand, id: RequestId) -> Bool {
  every other: RequestId {
    other == id or @requests.get(other) == earlier.requests.get(other)
  }
}

pub data Full {}
pub data NotOpen {}

fn Demand.visit_tables(edit self, edit visitor: Visitor) {
  @requests.visit(edit visitor)
  @tree.tallies.visit(edit visitor)
}

pub fn Demand.new() -> Demand { Demand {} }

pub fn new() -> SharedState<Demand> { shared_state.new(Demand(), Demand.visit_tables) }

pub fn Demand.count(self, cell: Cell) -> Int {
  claim result == requests_inside(@open_requests, cell)

  @tree.count(cell)
}

// While this stays the same, so does every count inside the cell. It's none for an empty cell.
pub fn Demand.version(self, cell: Cell) -> Int? { @tree.version(cell) }

// This goes up with every change.
pub fn Demand.last_version(self) -> Int { @tree.last_version }

pub spec fn agree_inside(a: Demand, b: Demand, area: Cell) -> Bool {
  every cell: Cell {
    if is_within(cell, area) { a.count(cell) == b.count(cell) }
  }
}

// What any series of changes keeps true: a cell with an old version hasn't been touched.
pub spec fn Demand.follows(self, earlier: Demand) -> Bool {
  earlier.tree.last_version <= @tree.last_version and every area: Cell {
    if @version(area) is some(version) and version <= earlier.tree.last_version {
      earlier.version(area) == version and agree_inside(earlier, self, area)
    }
  }
}

pub proof fn follows_is_transitive(first: Demand, second: Demand, third: Demand) {
  require second.follows(first), third.follows(second)
  claim third.follows(first)
}

pub proof fn same_version_means_same_counts(earlier: Demand, later: Demand, area: Cell) {
  require later.follows(earlier), later.version(area) == earlier.version(area)
  claim agree_inside(earlier, later, area)
}

// Opens a request, or moves it if it's already open, so a message that's sent twice does no harm.
// Either way it now belongs to `owner`.
pub fn Demand.open(
  edit self,
  edit tx: Tx,
  id: RequestId,
  point: Point,
  owner: Owner,
  capacity: Size = max_open_requests,
) {
  claim fails == (not old @open_requests.has(id) and old @requests.size() >= capacity)
  claim if succeeds { @open_requests == (old @open_requests).with_entry(id, point) }
  claim if fails { @open_requests == old @open_requests }
  claim @differs_only_in(old self, id)

  // It's the opener's now, and no listing that has already begun leaves it out.
  claim if succeeds { @owner_of(id) == owner }
  claim every listing: Listing {
    if succeeds and listing.since <= (old self).last_version() { not @is_unlisted(id, listing) }
  }

  if @requests.get(id) is some(earlier) {
    @tree.add(edit tx, earlier.point(), -1)
  } else if @requests.size() >= capacity {
    fail Full {}
  }

  @tree.add(edit tx, point, 1)
  @requests.put(id, Request(point, owner, @tree.last_version))
  @open_requests = proof_only(@open_requests.with_entry(id, point))
}

// Fails if the request isn't open, so that nothing is committed. When memory is short, committing a
// change that removes no row would panic.
pub fn Demand.close(edit self, edit tx: Tx, id: RequestId) {
  claim fails == not old @open_requests.has(id)
  claim @open_requests == (old @open_requests).without(id)
  claim @differs_only_in(old self, id)

  point = @requests.get(id)?.point() else fail NotOpen {}
  @tree.add(edit tx, point, -1)
  @requests.remove(id)
  @open_requests = proof_only(@open_requests.without(id))
}

pub fn Demand.begin_listing(self, owner: Owner) -> Listing {
  claim result.owner == owner and result.since == @last_version()

  // It starts by leaving out all of the name's requests, and no others.
  claim every id: RequestId { @is_unlisted(id, result) == (@owner_of(id) == owner) }

  Listing { owner, since: @tree.last_version }
}

pub fn Demand.has_unlisted(self, listing: Listing) -> Bool {
  claim every id: RequestId {
    if @is_unlisted(id, listing) { result }
  }

  @requests.any((_, request) => listing.leaves_out(request))
}

// Returns up to `most` of the requests that the listing leaves out. It may look at every request.
pub fn Demand.find_unlisted(self, listing: Listing, most: Size) -> List<RequestId> {
  var found = List<RequestId>()
  _ = @requests.any((id, request) => {
    if listing.leaves_out(request) { found.push(id) }
    found.size >= most
  })

  found
}

pub fn Demand.is_unlisted(self, id: RequestId, listing: Listing) -> Bool {
  @requests.get(id) is some(request) and listing.leaves_out(request)
}

// Like `close`, but fails unless the listing leaves the request out.
pub fn Demand.close_unlisted(edit self, edit tx: Tx, id: RequestId, listing: Listing) {
  claim succeeds == (old self).is_unlisted(id, listing)
  claim if succeeds { (old self).owner_of(id) == listing.owner }
  claim @open_requests
    == if succeeds { (old @open_requests).without(id) } else { old @open_requests }
  claim @differs_only_in(old self, id)

  if not @is_unlisted(id, listing) { fail NotOpen {} }
  @close(edit tx, id)
}
