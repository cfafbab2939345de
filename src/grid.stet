// The map: a square of whole-numbered points.

pub const max_level = 24
pub const map_size = 1 << max_level

pub type Coordinate = Int where 0 <= it < map_size
pub data Point { x: Coordinate, y: Coordinate }
