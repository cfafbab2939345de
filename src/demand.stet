// The open requests and their owners, with a quadtree that's kept in step with them.
import server/config
import ./grid { Cell, Point, is_inside, is_within }
import ./memory/room { Room }
import ./quadtree { Quadtree, was_announced }
import ./request { Listing, Owner, Request, RequestId }
import ./rows { Rows }

must only panic explicitly

const max_open_requests = 1_000_000

pub type Demand {
  requests: Rows<RequestId, Request> = Rows(),
  tree: Quadtree = Quadtree(),
  room: Room = Room(),

  // The points of `requests`, in a form that a claim can count.
  pub readonly open_requests: ProofOnly<SpecMap<RequestId, Point>> = proof_only(SpecMap()),
}
  claim every id: RequestId { @requests.map.get(id)?.point() == @open_requests.get(id) }
  claim every id: RequestId {
    if @requests.map.get(id) is some(request) { request.opened_at <= @tree.last_version }
  }

  claim every cell: Cell { @tree.count(cell) == requests_inside(@open_requests, cell) }
  claim every pub method { @follows(old self) }

  // Whoever waits on a cell is woken if its version changes.
  claim every pub method {
    every cell: Cell {
      if @version(cell) != (old self).version(cell) { was_announced(cell) }
    }
  }

pub spec fn requests_inside(requests: SpecMap<RequestId, Point>, cell: Cell) -> Int {
  requests.entry_list().sum(request => Int(is_inside(request.value, cell)))
}

pub spec fn Demand.owner_of(self, id: RequestId) -> Owner? { @requests.map.get(id)?.owner() }

// Every other request has the owner that it had, and is in the same listings.
spec fn Demand.differs_only_in(self, earlier: Demand, id: RequestId) -> Bool {
  every other: RequestId {
    other == id or @requests.map.get(other) == earlier.requests.map.get(other)
  }
}

pub data Full {}
pub data NotOpen {}

pub fn Demand.new() -> Demand { Demand {} }

pub fn Demand.count(self, cell: Cell) -> Int {
  claim result == requests_inside(@open_requests, cell)

  @tree.count(cell)
}

// While this stays the same, so does every count inside the cell. It's none for an empty cell.
pub fn Demand.version(self, cell: Cell) -> Int? { @tree.version(cell) }

// This goes up with every change.
pub fn Demand.last_version(self) -> Int { @tree.last_version }

pub spec fn agree_inside(a: Demand, b: Demand, area: Cell) -> Bool {
  every cell: Cell {
    if is_within(cell, area) { a.count(cell) == b.count(cell) }
  }
}

// What any series of changes keeps true: a cell with an old version hasn't been touched.
pub spec fn Demand.follows(self, earlier: Demand) -> Bool {
  earlier.tree.last_version <= @tree.last_version and every area: Cell {
    if @version(area) is some(version) and version <= earlier.tree.last_version {
      earlier.version(area) == version and agree_inside(earlier, self, area)
    }
  }
}

pub proof fn follows_is_transitive(first: Demand, second: Demand, third: Demand) {
  require second.follows(first), third.follows(second)
  claim third.follows(first)
}

pub proof fn same_version_means_same_counts(earlier: Demand, later: Demand, area: Cell) {
  require later.follows(earlier), later.version(area) == earlier.version(area)
  claim agree_inside(earlier, later, area)
}

// Whether there's memory to open or move this request.
pub fn Demand.has_memory_for(self, id: RequestId) -> Bool {
  claim result or config.has_memory_for_growth returned false

  @room.fits(id, @requests, @tree)
}

// Opens a request, or moves it if it's already open, so a message that's sent twice does no harm.
// Either way it now belongs to `owner`.
pub fn Demand.open(
  edit self,
  id: RequestId,
  point: Point,
  owner: Owner,
  capacity: Size = max_open_requests,
) {
  claim fails == (not old @open_requests.has(id) and old @requests.map.size >= capacity)
  claim if succeeds { @open_requests == (old @open_requests).with_entry(id, point) }
  claim if fails { @open_requests == old @open_requests }
  claim @differs_only_in(old self, id)

  // It's the opener's now, and no listing that has already begun leaves it out.
  claim if succeeds { @owner_of(id) == owner }
  claim every listing: Listing {
    if succeeds and listing.since <= (old self).last_version() { not @is_unlisted(id, listing) }
  }

  if @requests.map.get(id) is some(earlier) {
    @tree.add(earlier.point(), -1)
  } else if @requests.map.size >= capacity {
    fail Full {}
  } else {
    @room.occupy(id, @requests.map.size, edit @tree)
  }

  @tree.add(point, 1)
  @requests.put(id, Request(point, owner, @tree.last_version))
  @open_requests = proof_only(@open_requests.with_entry(id, point))
}

pub fn Demand.close(edit self, id: RequestId) {
  claim fails == not old @open_requests.has(id)
  claim @open_requests == (old @open_requests).without(id)
  claim @differs_only_in(old self, id)

  point = @requests.map.get(id)?.point() else fail NotOpen {}
  @tree.add(point, -1)
  @requests.remove(id)
  @room.vacate(id)
  @open_requests = proof_only(@open_requests.without(id))
}

pub fn Demand.begin_listing(self, owner: Owner) -> Listing {
  claim result.owner == owner and result.since == @last_version()

  // It starts by leaving out all of the name's requests, and no others.
  claim every id: RequestId { @is_unlisted(id, result) == (@owner_of(id) == owner) }

  Listing { owner, since: @tree.last_version }
}

pub fn Demand.has_unlisted(self, listing: Listing) -> Bool {
  claim every id: RequestId {
    if @is_unlisted(id, listing) { result }
  }

  @requests.map.any((_, request) => listing.leaves_out(request))
}

// Returns up to `most` of the requests that the listing leaves out. It may look at every request.
pub fn Demand.find_unlisted(self, listing: Listing, most: Size) -> List<RequestId> {
  var found = List<RequestId>()
  _ = @requests.map.any((id, request) => {
    if listing.leaves_out(request) { found.push(id) }
    found.size >= most
  })

  found
}

pub fn Demand.is_unlisted(self, id: RequestId, listing: Listing) -> Bool {
  @requests.map.get(id) is some(request) and listing.leaves_out(request)
}

// Like `close`, but fails unless the listing leaves the request out.
pub fn Demand.close_unlisted(edit self, id: RequestId, listing: Listing) {
  claim succeeds == (old self).is_unlisted(id, listing)
  claim if succeeds { (old self).owner_of(id) == listing.owner }
  claim @open_requests
    == if succeeds { (old @open_requests).without(id) } else { old @open_requests }
  claim @differs_only_in(old self, id)

  if not @is_unlisted(id, listing) { fail NotOpen {} }
  @close(id)
}
