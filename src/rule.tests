test "Life keeps a live cell with 2 or 3 neighbors, and an empty one without 3" {
  count = each(0..9)
  expect life.keeps(true, count) == (count == 2 or count == 3)
  expect life.keeps(false, count) == (count != 3)
}

test "a rule reads back from its text" (rule: Rule) { expect Rule.parse("{rule}") == rule }

test "case, order and repeats don't matter" { expect Rule.parse("b33/s32") == life }

test "anything else isn't a rule" {
  expect Rule.parse(each("", "B3", "23/3", "B9/S23", "B3/S23/C4", "B3/23", "B3 /S23")) is none
}
