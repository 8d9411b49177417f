// Numbers get coarser as they grow, so a claim that allows for rounding holds only up to some size.
// These are those sizes, in ticks and in the watch's units. Only claims use them, so they put no
// limit on play.

// The last firing time that such a claim covers, which is 115 days into an attempt.
pub const horizon = 1_000_000_000

// The twenty seconds that light lasts. It's kept apart from thread.stet's `lifetime` on purpose, so
// that a longer life breaks the proofs.
pub const longest_flight = 2000.0

// A leg begins no later than `horizon` plus `longest_flight`, which this rounds up.
pub const latest_start = 1.1e9

// Light that went straight on from then would be out of any circle within 14,000 ticks more. This
// rounds that up, to where one F64 is still less than a millionth of a tick from the next.
pub const latest_time = 2e9

// At 1.44 units a tick, light goes 2880 units in `longest_flight`, which this rounds up.
pub const longest_path = 3000.0

// A leg starts at the lantern, or touching a ring. A Circle's center and radius are each within
// 1000, so that's within 2000 and a hair of the middle along each axis, which this rounds up.
pub const farthest_start = 3000.0
