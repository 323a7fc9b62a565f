// The rule, applied to 64 cells of a row at once. Bit i of every word here is about column i, and
// nothing branches, so a caller can also run several rows side by side in a vector.
import ./picture { Picture }
import ./rule { Rule }
import ./terms { is_still_at, live_at }

// Each word is all ones if a cell in that state holds still with that many live neighbors.
pub data Masks { live: [u64; 9], empty: [u64; 9] }

pub fn Masks.of(rule: Rule) -> Masks {
  claim result.are_for(rule)

  var masks = Masks { live: [0; 9], empty: [0; 9] }
  for count in 0..9 {
    if rule.keeps(true, count) { masks.live[count] = u64.max_value() }
    if rule.keeps(false, count) { masks.empty[count] = u64.max_value() }
  }

  masks
}

// A row of cells, between the rows that touch it.
pub data Rows { above: u64, middle: u64, below: u64 }

// What a cell and its neighbors could be, if that cell is to hold still. A cell that can be neither
// live nor empty is a contradiction.
pub data Options {
  can_be_live: u64,
  can_be_empty: u64,
  can_gain: u64,   // At least one of its unknown neighbors can be live.
  can_spare: u64,  // At least one of its unknown neighbors can be empty.
}

// No cell may be both live and unknown.
pub inline fn options(masks: Masks, live: Rows, unknown: Rows) -> Options {
  // However the unknown cells turn out, a cell that then holds still had those options.
  claim every truth: Rows {
    every i in 0..64 {
      if is_between(live, unknown, truth) and masks.keep(truth, i) {
        result.cover(unknown, truth, i)
      }
    }
  }

  possible = Rows {
    above: live.above | unknown.above,
    middle: live.middle | unknown.middle,
    below: live.below | unknown.below,
  }

  // A cell can end up with any count from that of its live neighbors to that of its possible ones.
  has = at_least(live)
  could_have = at_least(possible)
  prove every truth: Rows {
    if is_between(live, unknown, truth) { are_counts_between(live, unknown, possible, truth) }
  } by {
    counts_between(live, unknown, possible, truth)
  }

  var found = Options { can_be_live: 0, can_be_empty: 0, can_gain: 0, can_spare: 0 }
  for count in 0..9 {
    invariant every truth: Rows {
      every i in 0..64 {
        if is_between(live, unknown, truth)
            and masks.keep(truth, i)
            and count_around(truth, i) < count {
          found.cover(unknown, truth, i)
        }
      }
    }

    in_range = could_have[count] & ~has[count + 1]
    as_live = in_range & masks.live[count] & possible.middle
    as_empty = in_range & masks.empty[count] & ~live.middle
    found.can_be_live |= as_live
    found.can_be_empty |= as_empty
    found.can_gain |= (as_live | as_empty) & ~has[count]
    found.can_spare |= (as_live | as_empty) & could_have[count + 1]
  }

  found
}

// Returns the cells that one step would change, if only these cells were live.
pub inline fn changing(masks: Masks, live: Rows) -> u64 {
  claim every i in 0..64 { has_bit(result, i) == not masks.keep(live, i) }

  has = at_least(live)
  var kept: u64 = 0
  for count in 0..9 {
    invariant every i in 0..64 {
      has_bit(kept, i) == (masks.keep(live, i) and count_around(live, i) < count)
    }

    allowed = (masks.live[count] & live.middle) | (masks.empty[count] & ~live.middle)
    kept |= has[count] & ~has[count + 1] & allowed
  }

  ~kept
}

// Word n of the result has the cells with at least n neighbors in the rows. Counting in unary makes
// a range of counts as cheap to test for one rule as for any other. It's a sorting network.
inline fn at_least(rows: Rows) -> [u64; 10] {
  claim every n in 0..10 {
    every i in 0..64 { has_bit(result[n], i) == (count_around(rows, i) >= n) }
  } by bits

  // Sort each column: first the two cells that touch the middle one, and then all three.
  (either, both) = sorted(rows.above, rows.below)
  one = either | rows.middle
  two = both | (either & rows.middle)
  three = both & rows.middle

  // Merge the columns on the left and on the right.
  (side_1, low_one) = sorted(one <<% 1, one >> 1)
  (high_two, low_two) = sorted(two <<% 1, two >> 1)
  (high_three, side_6) = sorted(three <<% 1, three >> 1)
  (upper, lower) = sorted(low_one, high_three)
  (side_2, side_3) = sorted(high_two, upper)
  (side_4, side_5) = sorted(low_two, lower)

  [
    u64.max_value(),
    side_1 | either,
    side_2 | (side_1 & either) | both,
    side_3 | (side_2 & either) | (side_1 & both),
    side_4 | (side_3 & either) | (side_2 & both),
    side_5 | (side_4 & either) | (side_3 & both),
    side_6 | (side_5 & either) | (side_4 & both),
    (side_6 & either) | (side_5 & both),
    side_6 & both,
    0,
  ]
}

inline fn sorted(a: u64, b: u64) -> (u64, u64) { (a | b, a & b) }

pub spec fn Masks.are_for(self, rule: Rule) -> Bool {
  every count in 0..9 {
    @live[count] == all_if(rule.survivals[count])
      and @empty[count] == all_if(not rule.births[count])
  }
}

spec fn all_if(is_set: Bool) -> u64 {
  if is_set { u64.max_value() } else { 0 }
}

// Cell i of the middle row holds still.
pub spec fn Masks.keep(self, rows: Rows, i: Int) -> Bool {
  count = count_around(rows, i)
  has_bit(if has_bit(rows.middle, i) { @live[count] } else { @empty[count] }, i)
}

pub spec fn Masks.keep_all(self, rows: Rows, cells: u64) -> Bool {
  every i in 0..64 { not has_bit(cells, i) or @keep(rows, i) }
}

// The true cells have all of the live ones, and otherwise only unknown ones.
pub spec fn is_between(live: Rows, unknown: Rows, truth: Rows) -> Bool {
  fits(live.above, unknown.above, truth.above)
    and fits(live.middle, unknown.middle, truth.middle)
    and fits(live.below, unknown.below, truth.below)
}

pub spec fn fits(live: u64, unknown: u64, truth: u64) -> Bool {
  opaque
  truth & ~unknown == live
}

// Cell i has the option of being as it truly is, and so do its unknown neighbors.
pub spec fn Options.cover(self, unknown: Rows, truth: Rows, i: Int) -> Bool {
  has_bit(if has_bit(truth.middle, i) { @can_be_live } else { @can_be_empty }, i)
    and (has_bit(@can_gain, i) or not has_bit(gaining(unknown, truth), i))
    and (has_bit(@can_spare, i) or not has_bit(sparing(unknown, truth), i))
}

// The cells that have an unknown neighbor that's truly live.
pub spec fn gaining(unknown: Rows, truth: Rows) -> u64 {
  touching(unknown.above & truth.above, unknown.middle & truth.middle, unknown.below & truth.below)
}

// The cells that have an unknown neighbor that's truly empty.
pub spec fn sparing(unknown: Rows, truth: Rows) -> u64 {
  touching(
    unknown.above & ~truth.above,
    unknown.middle & ~truth.middle,
    unknown.below & ~truth.below,
  )
}

spec fn touching(above: u64, middle: u64, below: u64) -> u64 {
  columns = above | middle | below
  (columns <<% 1) | (columns >> 1) | above | below
}

proof fn counts_between(live: Rows, unknown: Rows, possible: Rows, truth: Rows) {
  require is_between(live, unknown, truth)
  require possible.above == live.above | unknown.above
  require possible.middle == live.middle | unknown.middle
  require possible.below == live.below | unknown.below
  claim are_counts_between(live, unknown, possible, truth) by bits
}

spec fn are_counts_between(live: Rows, unknown: Rows, possible: Rows, truth: Rows) -> Bool {
  every i in 0..64 {
    count_around(live, i) + one_at(gaining(unknown, truth), i) <= count_around(truth, i)
      and count_around(truth, i) + one_at(sparing(unknown, truth), i) <= count_around(possible, i)
      and has_bit(if has_bit(truth.middle, i) { possible.middle } else { ~live.middle }, i)
  }
}

// The square around cell i of the rows is the one around (x, y) in the picture.
pub spec fn shows(rows: Rows, i: Int, picture: Picture, x: Int, y: Int) -> Bool {
  shows_three(rows.above, i, picture, x, y - 1)
    and shows_three(rows.middle, i, picture, x, y)
    and shows_three(rows.below, i, picture, x, y + 1)
}

spec fn shows_three(word: u64, i: Int, picture: Picture, x: Int, y: Int) -> Bool {
  has_bit(word, i - 1) == live_at(picture, x - 1, y)
    and has_bit(word, i) == live_at(picture, x, y)
    and has_bit(word, i + 1) == live_at(picture, x + 1, y)
}

pub proof fn keeps_still_cell(
  rule: Rule,
  masks: Masks,
  rows: Rows,
  i: Int,
  picture: Picture,
  x: Int,
  y: Int,
) {
  require masks.are_for(rule), 0 <= i < 64, shows(rows, i, picture, x, y)
  claim masks.keep(rows, i) == is_still_at(rule, picture, x, y)

  prove count_around(rows, i) == terms.live_neighbors(picture, x, y)
}

// The count, a cell at a time.
spec fn count_around(rows: Rows, i: Int) -> Int {
  opaque

  claim 0 <= result <= 8

  three_at(rows.above, i)
    + one_at(rows.middle, i - 1)
    + one_at(rows.middle, i + 1)
    + three_at(rows.below, i)
}

spec fn three_at(word: u64, i: Int) -> Int {
  one_at(word, i - 1) + one_at(word, i) + one_at(word, i + 1)
}

spec fn one_at(word: u64, i: Int) -> Int {
  if has_bit(word, i) { 1 } else { 0 }
}
