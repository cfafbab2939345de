// What's kept of an open request.
import ./grid { Point, map_size }

pub type RequestId = Text where 1 <= it.size <= 64

// A name's position in DISPATCH_TOKENS, which as an environment variable has no room for more.
pub type Owner = Int where 0 <= it < 1 << 15

// The owner shares a number with the point, so that a million requests take no more memory for it.
pub type Request {
  packed: Int,
  pub readonly opened_at: Int,  // The demand's version just after the request's latest `open`.
} where 0 <= packed

pub fn Request.new(point: Point, owner: Owner, opened_at: Int) -> Request {
  claim result.point() == point and result.owner() == owner and result.opened_at == opened_at

  Request { packed: (owner * map_size + point.y) * map_size + point.x, opened_at }
}

pub fn Request.point(self) -> Point {
  Point { x: @packed % map_size, y: @packed / map_size % map_size }
}

pub fn Request.owner(self) -> Owner { @packed / map_size / map_size }

// What a name has opened since a `sync`. The requests record that themselves, so a listing takes no
// memory, and beginning or abandoning one changes nothing.
pub data Listing { owner: Owner, since: Int }

pub fn Listing.leaves_out(self, request: Request) -> Bool {
  request.owner() == @owner and request.opened_at <= @since
}
