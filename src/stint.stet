// The program only looks at the clock and for Ctrl-C between turns, so no turn may be long. But a
// single step of some methods can take seconds, or even minutes.
//
// Each such step takes a `stint` argument. It pauses when it has done that much, keeps its place,
// and goes on from there at the next call, so its result is the same wherever it pauses. These are
// the defaults, and each takes about 20 ms. Only tests pass others.

// The conclusions that a learner draws, which may run across a whole canvas.
pub const stint_conclusions = 1 << 14

// The squares that prices pass messages through, on a long strip.
pub const stint_squares = 1 << 16

// The states that an audit works through, in one column.
pub const stint_states = 1 << 20
