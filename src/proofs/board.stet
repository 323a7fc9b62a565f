// The steps of the proof that propagation rules out no solution.
part of board

// These cells are truly live, and those are truly empty.
spec fn is_true(truth: u64, to_live: u64, to_empty: u64) -> Bool {
  opaque
  to_live & ~truth == 0 and to_empty & truth == 0
}

// The same, for just the cells that are unknown.
spec fn agrees(truth: u64, to_live: u64, to_empty: u64, unknown: u64) -> Bool {
  every i in 0..64 {
    not has_bit(unknown, i) or not has_bit(if has_bit(truth, i) { to_empty } else { to_live }, i)
  }
}

// No checked cell is stuck, and all that they force is true.
proof fn forces_only_truth(found: Options, checked: u64, unknown: Rows, truth: Rows) {
  require every i in 0..64 { not has_bit(checked, i) or found.cover(unknown, truth, i) }

  spec all_live = checked & ~found.can_spare
  spec all_empty = checked & ~found.can_gain
  spec own_live = beside(all_live) | (checked & ~found.can_be_empty)
  spec own_empty = beside(all_empty) | (checked & ~found.can_be_live)
  spec near_live = beside(all_live) | all_live
  spec near_empty = beside(all_empty) | all_empty
  claim checked & ~(found.can_be_live | found.can_be_empty) == 0 by bits
  claim agrees(truth.above, near_live, near_empty, unknown.above) by bits
  claim agrees(truth.middle, own_live, own_empty, unknown.middle) by bits
  claim agrees(truth.below, near_live, near_empty, unknown.below) by bits

  covers_all(found, checked, unknown, truth)
  prove is_true(truth.above, near_live & unknown.above, near_empty & unknown.above) by bits
  prove is_true(truth.middle, own_live & unknown.middle, own_empty & unknown.middle) by bits
  prove is_true(truth.below, near_live & unknown.below, near_empty & unknown.below) by bits
}

// What's true of each checked cell, as facts about whole words.
proof fn covers_all(found: Options, checked: u64, unknown: Rows, truth: Rows) {
  require every i in 0..64 { not has_bit(checked, i) or found.cover(unknown, truth, i) }
  claim checked & truth.middle & ~found.can_be_live == 0 by bits
  claim checked & ~truth.middle & ~found.can_be_empty == 0 by bits
  claim checked & slices.gaining(unknown, truth) & ~found.can_gain == 0 by bits
  claim checked & slices.sparing(unknown, truth) & ~found.can_spare == 0 by bits
}

proof fn still_fits(live: u64, unknown: u64, truth: u64, to_live: u64, to_empty: u64) {
  about fits(live, unknown, truth), is_true(truth, to_live, to_empty)
  claim if fits(live, unknown, truth) and is_true(truth, to_live, to_empty) {
    fits(live | to_live, unknown & ~(to_live | to_empty), truth)
  } by bits
}

proof fn mirrors_agree() {
  claim every left: u64, right: u64, to_live: u64, to_empty: u64 {
    if left >> strip_width == right & 3 {
      (if is_true(left, to_live, to_empty) {
        is_true(right, to_live >> strip_width, to_empty >> strip_width)
      })
        and (if is_true(right, to_live, to_empty) {
          is_true(left, to_live <<% strip_width, to_empty <<% strip_width)
        })
    }
  }
}

proof fn forced_are_true(truth: u64, to_live: u64, to_empty: u64, unknown: u64) {
  about agrees(truth, to_live, to_empty, unknown)
  spec forced = (to_live | to_empty) & unknown
  claim if agrees(truth, to_live, to_empty, unknown) {
    is_true(truth, forced & to_live, forced & ~to_live)
  } by bits
}

// No cell that was known has become unknown.
spec fn knows_more(unknown: [u64], before: [u64]) -> Bool {
  unknown.size == before.size and every word in 0..unknown.size {
    every i in 0..64 { has_bit(before[word], i) or not has_bit(unknown[word], i) }
  }
}
