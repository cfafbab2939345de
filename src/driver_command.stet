// What a driver's line asks for.
import ./cover { Limit }
import ./grid { View, map_size }
import ./layout { Largest }
import ./snapshot { Subscription }
import ./wire

pub type Command =
  | subscribe(Subscription)
  | bad_view(u64)
  | bad_limit(u64)
  | bad_largest(u64)
  | status

// Returns none if the line isn't a command.
pub fn parse_command(line: [u8]) -> Command? {
  words = wire.words(line)
  if words is ["status"] { return :status }
  ["view", id_word, left, top, right, bottom, limit_word, ..] = words else return none
  id = try id_word.to_u64()
  view = View.on_map(
    try wire.number(left),
    try wire.number(top),
    try wire.number(right),
    try wire.number(bottom),
  )
  limit = Limit.of(try wire.number(limit_word))
  largest = Largest.of(match words[7..] {
    [] => map_size
    [word] => try wire.number(word)
    else => return none
  })

  :subscribe(Subscription {
    id,
    view: view else return :bad_view(id),
    limit: limit else return :bad_limit(id),
    largest: largest else return :bad_largest(id),
  })
}
