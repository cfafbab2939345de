// A table that knows how much room it has, and can give that back. A Map keeps the memory of every
// row that it has held, and grows in steps that are large beside the process's limit.
import runtime

must only panic explicitly

// Both of the broker's tables have rows of this size.
const row_bytes = 40

// A Map's index takes this much for each row, with their number rounded up to a power of two.
const index_bytes = 8

// When memory is short, a Map's rows grow by an eighth, except that they double up to this size.
const doubling_bytes = 1 << 20

// A table this small isn't worth shrinking.
const least_room = 1024

pub type Count = Int where 0 <= it <= 1 << 50

pub type Rows<K: Key, V> {
  pub readonly map: Map<K, V> = Map(),
  room: Count = 0,  // The map can hold this many without growing.
}

pub fn Rows.new<K: Key, V>() -> Rows<K, V> { Rows {} }

pub fn Rows.put<K: Key + Copy + Owned, V>(edit self, key: read K, take row: V) {
  @map.set(key, row)
  @room = max(@room, @map.size)
}

pub fn Rows.remove(edit self, key: read K) {
  _ = @map.swap_remove(key)
  if @map.is_empty() and @room > least_room { @shrink() }

  // From a power of two it grows back by the same steps as at first, so as many rows will fit
  // again.
  if least_room <= @map.size <= @room / 2 and @map.size.is_power_of_two() { @try_shrink() }
}

// Shrinking copies the rows while every task waits, and holds both copies meanwhile. So it has to
// fit, and to be worth a tenth of the memory.
fn Rows.try_shrink(edit self) {
  limit = runtime.read(:memory_limit) else return
  if (@room - @map.size) * (row_bytes + index_bytes) < limit / 10 { return }
  copy_bytes = @map.size * (row_bytes + index_bytes)
  _reserved = runtime.reserve(copy_bytes, is_lasting: false) else return
  @shrink()
}

fn Rows.shrink(edit self) {
  @map.shrink_to_fit()
  @room = @map.size
}

pub fn Rows.reserve(edit self, more: Count) {
  @map.reserve(more)
  @room = Count.of(max(@room, @map.size + more)) else panic("the map has reserved that many")
}

fn Rows.has_room_for(self, more: Count) -> Bool { @map.size + more <= @room }

fn index_size(rows: Size) -> Int { index_bytes << max(rows - 1, 0).bit_width() }

// How many bytes the index grows by, to hold `more` rows. That can be a tenth of all memory.
pub fn Rows.index_growth(self, more: Count) -> Int {
  if @has_room_for(more) { 0 } else { index_size(@map.size + more) - index_size(@room) }
}

// The most bytes that the whole table grows by, to hold `more` rows when memory is short.
pub fn Rows.growth(self, more: Count) -> Int {
  if @has_room_for(more) { return 0 }
  held = (@map.size + more) * row_bytes
  @index_growth(more) + max(held / 8, min(held, doubling_bytes))
}
