// Whether there's memory for a request. Until memory is short there always is. After that, a
// request has to fit in the room that closed ones have left.
import serving
import server/config
import ../grid { max_level }
import ../quadtree { Quadtree }
import ../request { Request, RequestId }
import ../rows { Rows }
import ./marks

must only panic explicitly

// The peak's mark is moved up by this much, for what the broker keeps besides the requests. Tables
// grow in steps, so stopping a few KB early can cost a whole step, and a tenth of the requests.
const overhead_bytes = 64 << 10

pub type Room {
  peak: Size = 0,            // The most requests that have been open at once.
  freed_id_bytes: Size = 0,  // What the ids of closed requests took, and no later ones have taken.
}

pub fn Room.new() -> Room { Room {} }

// The rows that are kept free at each new peak. Riders who share their cells free no rows when they
// leave, and the next ones may be anywhere. It starts at a power of two, as `Rows` needs.
fn spare_rows(tree: Quadtree) -> rows.Count { tree.tallies.map.size / 256 + 512 }

// Whether there's memory to open or move this request.
pub fn Room.fits(self, id: RequestId, requests: Rows<RequestId, Request>, tree: Quadtree) -> Bool {
  claim result or config.has_memory_for_growth returned false

  // The library says no this many bytes before the peak's mark. Usually neither index has to grow,
  // and the number is negative, so it says no that many bytes after the mark.
  bytes_early =
    requests.index_growth(1) + tree.tallies.index_growth(spare_rows(tree)) - overhead_bytes
  if config.has_memory_for_growth(bytes_early) { return true }

  // Memory is short, so it has to take the place of one that has closed.
  if requests.map.size >= @peak { return false }
  growth =
    requests.growth(1) + tree.tallies.growth(max_level + 1) + max(id.size - @freed_id_bytes, 0)
  percent = if growth > 0 { marks.growth_percent } else { marks.reuse_percent }
  not serving.lasts_past(percent, pages: growth.ceil_div(4096))
}

// Call this before a new request joins the `others` that are open.
pub fn Room.occupy(edit self, id: RequestId, others: rows.Count, edit tree: Quadtree) {
  if others >= @peak {
    @peak = others + 1
    tree.reserve(spare_rows(tree))
  }

  @freed_id_bytes = max(@freed_id_bytes - id.size, 0)
}

pub fn Room.vacate(edit self, id: RequestId) {
  @freed_id_bytes = Size.of(@freed_id_bytes + id.size) else panic("those ids were all in memory")
}
