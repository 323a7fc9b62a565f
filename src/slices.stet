// The rule, applied to 64 cells of a row at once. Bit i of every word here is about column i, and
// nothing branches, so a caller can also run several rows side by side in a vector.
import ./rule { Rule }

// Each word is all ones if a cell in that state holds still with that many live neighbors.
pub data Masks { live: [u64; 9], empty: [u64; 9] }

pub fn Masks.of(rule: Rule) -> Masks {
  var masks = Masks { live: [0; 9], empty: [0; 9] }
  for count in 0..9 {
    if rule.keeps(true, count) { masks.live[count] = u64.max_value() }
    if rule.keeps(false, count) { masks.empty[count] = u64.max_value() }
  }

  masks
}

// A row of cells, between the rows that touch it.
pub data Rows { above: u64, middle: u64, below: u64 }

// What a cell and its neighbors could be, if that cell is to hold still. A cell that can be neither
// live nor empty is a contradiction.
pub data Options {
  can_be_live: u64,
  can_be_empty: u64,
  can_gain: u64,   // At least one of its unknown neighbors can be live.
  can_spare: u64,  // At least one of its unknown neighbors can be empty.
}

// No cell may be both live and unknown.
pub inline fn options(masks: Masks, live: Rows, unknown: Rows) -> Options {
  possible = Rows {
    above: live.above | unknown.above,
    middle: live.middle | unknown.middle,
    below: live.below | unknown.below,
  }

  // A cell can end up with any count from that of its live neighbors to that of its possible ones.
  has = at_least(live)
  could_have = at_least(possible)
  var found = Options { can_be_live: 0, can_be_empty: 0, can_gain: 0, can_spare: 0 }
  for count in 0..9 {
    in_range = could_have[count] & ~has[count + 1]
    as_live = in_range & masks.live[count] & possible.middle
    as_empty = in_range & masks.empty[count] & ~live.middle
    found.can_be_live |= as_live
    found.can_be_empty |= as_empty
    found.can_gain |= (as_live | as_empty) & ~has[count]
    found.can_spare |= (as_live | as_empty) & could_have[count + 1]
  }

  found
}

// Returns the cells that one step would change, if only these cells were live.
pub inline fn changing(masks: Masks, live: Rows) -> u64 {
  has = at_least(live)
  var kept: u64 = 0
  for count in 0..9 {
    allowed = (masks.live[count] & live.middle) | (masks.empty[count] & ~live.middle)
    kept |= has[count] & ~has[count + 1] & allowed
  }

  ~kept
}

// Word n of the result has the cells with at least n neighbors in the rows. Counting in unary makes
// a range of counts as cheap to test for one rule as for any other. It's a sorting network.
inline fn at_least(rows: Rows) -> [u64; 10] {
  claim every n in 0..10 {
    every i in 0..64 { has_cell(result[n], i) == (count_around(rows, i) >= n) }
  } by bits

  // Sort each column: first the two cells that touch the middle one, and then all three.
  (either, both) = sorted(rows.above, rows.below)
  one = either | rows.middle
  two = both | (either & rows.middle)
  three = both & rows.middle

  // Merge the columns on the left and on the right.
  (side_1, low_one) = sorted(one <<% 1, one >> 1)
  (high_two, low_two) = sorted(two <<% 1, two >> 1)
  (high_three, side_6) = sorted(three <<% 1, three >> 1)
  (upper, lower) = sorted(low_one, high_three)
  (side_2, side_3) = sorted(high_two, upper)
  (side_4, side_5) = sorted(low_two, lower)

  [
    u64.max_value(),
    side_1 | either,
    side_2 | (side_1 & either) | both,
    side_3 | (side_2 & either) | (side_1 & both),
    side_4 | (side_3 & either) | (side_2 & both),
    side_5 | (side_4 & either) | (side_3 & both),
    side_6 | (side_5 & either) | (side_4 & both),
    (side_6 & either) | (side_5 & both),
    side_6 & both,
    0,
  ]
}

inline fn sorted(a: u64, b: u64) -> (u64, u64) { (a | b, a & b) }

// The count, a cell at a time.
spec fn count_around(rows: Rows, i: Int) -> Int {
  three_at(rows.above, i)
    + one_at(rows.middle, i - 1)
    + one_at(rows.middle, i + 1)
    + three_at(rows.below, i)
}

spec fn three_at(word: u64, i: Int) -> Int {
  one_at(word, i - 1) + one_at(word, i) + one_at(word, i + 1)
}

spec fn one_at(word: u64, i: Int) -> Int {
  if has_cell(word, i) { 1 } else { 0 }
}

spec fn has_cell(word: u64, i: Int) -> Bool { 0 <= i < 64 and (word >> i) & 1 == 1 }
