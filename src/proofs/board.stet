// The steps of the proof that propagation rules out no solution.
part of board

// These cells are truly live, and those are truly empty.
spec fn is_true(truth: u64, to_live: u64, to_empty: u64) -> Bool {
  opaque
  to_live & ~truth == 0 and to_empty & truth == 0
}

// The same, for just the cells that are unknown.
spec fn agrees(truth: u64, to_live: u64, to_empty: u64, unknown: u64) -> Bool {
  every i in 0..64 {
    not has_bit(unknown, i) or not has_bit(if has_bit(truth, i) { to_empty } else { to_live }, i)
  }
}

// No checked cell is stuck, and all that they force is true.
proof fn forces_only_truth(found: Options, checked: u64, unknown: Rows, truth: Rows) {
  require every i in 0..64 { not has_bit(checked, i) or found.cover(unknown, truth, i) }

  spec all_live = checked & ~found.can_spare
  spec all_empty = checked & ~found.can_gain
  spec own_live = beside(all_live) | (checked & ~found.can_be_empty)
  spec own_empty = beside(all_empty) | (checked & ~found.can_be_live)
  spec near_live = beside(all_live) | all_live
  spec near_empty = beside(all_empty) | all_empty
  claim checked & ~(found.can_be_live | found.can_be_empty) == 0 by bits
  claim agrees(truth.above, near_live, near_empty, unknown.above) by bits
  claim agrees(truth.middle, own_live, own_empty, unknown.middle) by bits
  claim agrees(truth.below, near_live, near_empty, unknown.below) by bits

  covers_all(found, checked, unknown, truth)

  // A cell is only forced where a checked cell of its square has no other option for it.
  prove is_true(truth.above, near_live & unknown.above, near_empty & unknown.above) by bits
  prove is_true(truth.middle, own_live & unknown.middle, own_empty & unknown.middle) by bits
  prove is_true(truth.below, near_live & unknown.below, near_empty & unknown.below) by bits
}

// What's true of each checked cell, as facts about whole words.
proof fn covers_all(found: Options, checked: u64, unknown: Rows, truth: Rows) {
  require every i in 0..64 { not has_bit(checked, i) or found.cover(unknown, truth, i) }
  claim checked & truth.middle & ~found.can_be_live == 0 by bits
  claim checked & ~truth.middle & ~found.can_be_empty == 0 by bits
  claim checked & slices.gaining(unknown, truth) & ~found.can_gain == 0 by bits
  claim checked & slices.sparing(unknown, truth) & ~found.can_spare == 0 by bits
}

spec fn is_right_for(truth: [u64], word: Int, to_live: u64, to_empty: u64) -> Bool {
  padding <= word < truth.size - padding and is_true(truth[word], to_live, to_empty)
}

// The same is right for the cells' mirrors, in the swaths on either side.
spec fn are_mirrors_right(
  truth: [u64],
  word: Int,
  height: Int,
  to_live: u64,
  to_empty: u64,
) -> Bool {
  (word + height >= truth.size - padding
      or is_right_for(truth, word + height, to_live >> swath_width, to_empty >> swath_width))
    and (word - height < padding
      or is_right_for(truth, word - height, to_live <<% swath_width, to_empty <<% swath_width))
}

proof fn mirrors_agree(truth: [u64], word: Int, height: Int, to_live: u64, to_empty: u64) {
  require is_mirrored(truth, height), is_right_for(truth, word, to_live, to_empty)
  claim are_mirrors_right(truth, word, height, to_live, to_empty)
}

proof fn forced_are_true(truth: u64, to_live: u64, to_empty: u64, unknown: u64) {
  spec forced = (to_live | to_empty) & unknown
  claim if agrees(truth, to_live, to_empty, unknown) {
    is_true(truth, forced & to_live, forced & ~to_live)
  } by bits
}

// No cell that was known has become unknown.
spec fn knows_more(unknown: [u64], before: [u64]) -> Bool {
  unknown.size == before.size and every word in 0..unknown.size {
    every i in 0..64 { has_bit(before[word], i) or not has_bit(unknown[word], i) }
  }
}

// The words of a new board have been filled in from this one on.
spec fn is_laid_from(first: Int, board: Board, cell_at: fn(Int, Int) -> Cell) -> Bool {
  size = words_for(board.area)
  board.live.size == size
    and board.unknown.size == size
    and board.checked.size == size
    and every word in 0..size {
      words = (board.live[word], board.unknown[word], board.checked[word])
      is_laid_to(if word < first { 0 } else { 64 }, board.area, word, words, cell_at)
    }
}

// The bits before this one are as their cells are, and only checked if their squares are in view.
spec fn is_laid_to(
  end: Int,
  area: Area,
  word: Int,
  words: (u64, u64, u64),
  cell_at: fn(Int, Int) -> Cell,
) -> Bool {
  (live, unknown, checked) = words
  every bit in 0..64 {
    (x, y) = (x_of(area, word) + bit, y_of(area, word))
    is_in_view =
      1 <= bit <= swath_width and area.left < x < area.right - 1 and area.top < y < area.bottom - 1
    if bit < end and is_cell(area, word, bit) {
      has_bit(live, bit) == (cell_at(x, y) is :live)
        and has_bit(unknown, bit) == (cell_at(x, y) is :open | :soft)
        and (is_in_view or not has_bit(checked, bit))
    } else {
      not has_bit(live | unknown | checked, bit)
    }
  }
}

proof fn allows_picture(
  board: Board,
  rule: Rule,
  drawing: Drawing,
  inner: Area,
  picture: Picture,
  truth: [u64],
) {
  spec area = board.area

  require inner.left <= inner.right, inner.top <= inner.bottom
  require area.left == inner.left - 1,
    area.top == inner.top - 1,
    area.right == inner.right + 1,
    area.bottom == inner.bottom + 1
  require board.masks.are_for(rule)
  require is_laid_from(0, board, (x, y) => drawn_at(drawing, x, y))
  require is_candidate(rule, drawing, inner, picture), spells(area, picture, truth)

  claim board.allows(truth)

  spec height = area.bottom - area.top
  prove every word in 0..truth.size {
    fits(board.live[word], board.unknown[word], truth[word])
  } by {
    fits_by_bits(board.live[word], board.unknown[word], truth[word])
  }

  prove every word in padding..truth.size - padding - height {
    truth[word] >> swath_width == truth[word + height] & 3
  } by {
    mirrors_are_spelled(area, picture, truth, word)
  }

  prove every word in 1..truth.size - 1 {
    every bit in 0..64 {
      if has_bit(board.checked[word], bit) { board.masks.keep(rows_in(truth, word), bit) }
    }
  } by {
    square_is_spelled(area, picture, truth, word, bit)
    slices.keeps_still_cell(
      rule,
      board.masks,
      rows_in(truth, word),
      bit,
      picture,
      x_of(area, word) + bit,
      y_of(area, word),
    )
  }
}

proof fn fits_by_bits(live: u64, unknown: u64, truth: u64) {
  require every i in 0..64 {
    (has_bit(truth, i) and not has_bit(unknown, i)) == has_bit(live, i)
  }

  claim fits(live, unknown, truth) by bits
}

// The word that's a swath further on is in the same row.
proof fn mirrors_are_spelled(area: Area, picture: Picture, truth: [u64], word: Int) {
  spec height = area.bottom - area.top

  require height > 0, spells(area, picture, truth), padding <= word < truth.size - padding - height

  claim truth[word] >> swath_width == truth[word + height] & 3

  prove (word - padding + height) / height == (word - padding) / height + 1
}

// The words on each side of a checked cell's are the rows above and below it.
proof fn square_is_spelled(area: Area, picture: Picture, truth: [u64], word: Int, bit: Int) {
  spec x = x_of(area, word) + bit
  spec y = y_of(area, word)
  spec height = area.bottom - area.top

  require spells(area, picture, truth), is_cell(area, word, bit), 1 <= bit <= swath_width
  require x < area.right - 1, area.top < y < area.bottom - 1

  claim slices.shows(rows_in(truth, word), bit, picture, x, y)

  spec swath = (word - padding) / height
  spec row = (word - padding) % height
  divides(word + 1 - padding, height, swath, row + 1)
  prove x_of(area, word - 1) == x_of(area, word) and y_of(area, word - 1) == y - 1
}

proof fn divides(number: Int, divisor: Int, quotient: Int, remainder: Int) {
  require number == quotient * divisor + remainder, quotient >= 0, 0 <= remainder < divisor
  claim number / divisor == quotient and number % divisor == remainder
}
