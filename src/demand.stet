// The open requests. This is all that connections share.
import shared_state { SharedState, Table, Visitor }
import ./grid { Point }

const max_open_requests = 1_000_000

pub shared port Shared = SharedState<Demand>

pub type RequestId = Text where 1 <= it.size <= 64

pub type Demand { requests: Table<RequestId, Point> = Table() }

pub data Full {}

fn Demand.visit_tables(edit self, edit visitor: Visitor) { @requests.visit(edit visitor) }

pub fn new() -> SharedState<Demand> { shared_state.new(Demand {}, Demand.visit_tables) }

// Opens a request, or moves it if it's already open, so a message that's sent twice does no harm.
pub fn Demand.open(edit self, id: RequestId, point: Point, capacity: Size = max_open_requests) {
  if not @requests.has(id) and @requests.size() >= capacity { fail Full {} }
  @requests.put(id, point)
}

// Does nothing if the request isn't open.
pub fn Demand.close(edit self, id: RequestId) { @requests.remove(id) }
