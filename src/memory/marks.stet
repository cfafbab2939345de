// The marks at which the broker acts as its memory fills, as percentages of STET_MEMORY. room.stet
// and seats.stet compare theirs with long-lived memory, which is mostly the requests.
// crowding.stet compares its two with all the memory in use.

// Past this, a request can only take the place of one that has closed, and no driver's limit is
// raised past 64. `config.has_memory_for_growth` has it built in, so changing it here moves
// nothing.
const peak_percent = 70

// A request that takes a closed one's place may still need more memory, for a longer id or for
// cells of its own. It can have that up to here.
pub const growth_percent = 77

// Drivers with large limits who aren't reading are dropped, which leaves room for a table's next
// step. The last step of a peak can take the requests about this far by themselves.
pub const drop_stalled_percent = 80

// Even a request that seems to need no more memory is refused, since the holes that closed ids
// leave don't suit ids of every size.
pub const reuse_percent = 82

// Other drivers are dropped too, from `drop_others_margin` bytes below this.
pub const drop_others_percent = 86
pub const drop_others_margin = 1 << 20

// Within a megabyte of seven eighths, the runtime stops a task that reads pipelined lines, which
// may be the dispatch system's. This is its choice too.
const cut_off_percent = 87

// Replacements have room to grow past a peak, but stop short of where drivers are dropped.
expect peak_percent < growth_percent < drop_stalled_percent

// Stalled drivers go before a closed request's room is refused, and the others only after that.
// Under a limit of 25M, their margin is large enough to put them before it too.
expect drop_stalled_percent < reuse_percent < drop_others_percent

// Drivers go before the dispatch system does.
expect drop_others_percent < cut_off_percent
