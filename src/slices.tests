fn has_cell(word: u64, column: Int) -> Bool { 0 <= column < 64 and (word >> column) & 1 == 1 }

fn neighbors(rows: Rows, column: Int) -> Int {
  var count = -Int(has_cell(rows.middle, column))
  for word in [rows.above, rows.middle, rows.below] {
    for x in column - 1..=column + 1 { count += Int(has_cell(word, x)) }
  }

  count
}

// Tries the cell both ways, with every number of its unknown neighbors live.
fn expect_plain_options(rule: Rule, live: Rows, unknown: Rows, column: Int) {
  var can_be_live = false, can_be_empty = false, can_gain = false, can_spare = false
  for is_live in [false, true] {
    if not has_cell(unknown.middle, column) and is_live != has_cell(live.middle, column) {
      continue
    }

    for gained in 0..=neighbors(unknown, column) {
      if not rule.keeps(is_live, neighbors(live, column) + gained) { continue }
      if is_live { can_be_live = true } else { can_be_empty = true }
      if gained > 0 { can_gain = true }
      if gained < neighbors(unknown, column) { can_spare = true }
    }
  }

  found = options(Masks.of(rule), live, unknown)
  expect has_cell(found.can_be_live, column) == can_be_live
  expect has_cell(found.can_be_empty, column) == can_be_empty
  expect has_cell(found.can_gain, column) == can_gain
  expect has_cell(found.can_spare, column) == can_spare
}

// Lays out nine bits as a square in the first three columns.
fn square(bits: u64) -> Rows {
  Rows { above: bits & 7, middle: (bits >> 3) & 7, below: bits >> 6 }
}

test "every neighborhood has the options that trying each count finds" {
  rule = Rule.parse(each("B3/S23", "B1357/S02468", "B2468/S1357")) else panic("a rule")
  for live in 0..512 {
    for unknown in 0..512 {
      if live & unknown != 0 { continue }
      expect_plain_options(rule, square(u64(live)), square(u64(unknown)), 1)
    }
  }
}

test "under any rule, every column has the options that trying each count finds" (
  rule: Rule,
  live: Rows,
  others: Rows,
) {
  unknown = Rows {
    above: others.above & ~live.above,
    middle: others.middle & ~live.middle,
    below: others.below & ~live.below,
  }

  for column in 0..64 { expect_plain_options(rule, live, unknown, column) }
}

test "the cells that would change are those that the rule doesn't keep" (rule: Rule, live: Rows) {
  changed = changing(Masks.of(rule), live)
  for column in 0..64 {
    is_kept = rule.keeps(has_cell(live.middle, column), neighbors(live, column))
    expect has_cell(changed, column) == not is_kept
  }
}
