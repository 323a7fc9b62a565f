import random
import ./helpers { any_drawing, any_rule }
import ./rule { life }

fn Board.cell_at(self, word: Int, bit: Int) -> Cell {
  if (@live[word] >> bit) & 1 == 1 { return :live }
  if (@unknown[word] >> bit) & 1 == 1 { :open } else { :empty }
}

// Checks the mirrors too, since it reads all 64 bits of each word.
fn expect_cells(board: Board, drawing: Drawing) {
  for word in first_word..board.end_word() {
    for bit in 0..64 {
      point = board.point_of(word, bit)
      expect board.cell_at(word, bit) == drawing.at(point.x, point.y)
    }
  }
}

// The plain version of propagation, for a drawing with no margin. It rules out a cell's value
// whenever that value leaves some cell with no way to hold still.
fn plain_settle(rule: Rule, edit drawing: Drawing) -> Bool {
  reach = drawing.reach()
  for y in reach.top..reach.bottom {
    for x in reach.left..reach.right {
      if not can_hold(rule, drawing, x, y) { return false }
    }
  }

  var has_changed = false
  for y in 0..drawing.rows.size {
    for x in 0..drawing.width {
      for (value, other) in [(Cell.live, Cell.empty), (Cell.empty, Cell.live)] {
        if drawing.rows[y][x] is not :open { continue }
        drawing.rows[y][x] = value
        is_possible =
          [-1, 0, 1].all(dy => [-1, 0, 1].all(dx => can_hold(rule, drawing, x + dx, y + dy)))
        drawing.rows[y][x] = if is_possible { :open } else { other }
        if not is_possible { has_changed = true }
      }
    }
  }

  not has_changed or plain_settle(rule, edit drawing)
}

fn can_hold(rule: Rule, drawing: Drawing, x: Int, y: Int) -> Bool {
  var least = 0, most = 0
  for dy in -1..=1 {
    for dx in -1..=1 {
      if dx == 0 and dy == 0 { continue }
      least += Int(drawing.at(x + dx, y + dy) is :live)
      most += Int(drawing.at(x + dx, y + dy) is not :empty)
    }
  }

  for count in least..=most {
    if drawing.at(x, y) is not :empty and rule.survivals[count] { return true }
    if drawing.at(x, y) is not :live and not rule.births[count] { return true }
  }

  false
}

test "propagation forces what the plain version does, and undoing takes it back" (seed: u64) {
  var rng = random.new(seed)
  rule = any_rule(edit rng)
  (width, height) = [(5, 14), (9, 9), (58, 2), (59, 2), (64, 3), (126, 2)][rng.below(6)]
  var model = any_drawing(edit rng, width, height, 0.05)
  var board = Board.of(rule, model, model.reach())
  fixed = model.rows.sum(row => row.count(cell => cell is :live))

  is_possible = board.settle()
  expect is_possible == plain_settle(rule, edit model)
  if not is_possible { return }

  for _ in 0..12 {
    expect_cells(board, model)
    expect board.score.added == model.rows.sum(row => row.count(cell => cell is :live)) - fixed
    expect Set.of(board.changes()).size == board.score.added
    expect board.changes().all(point => model.at(point.x, point.y) is :live)

    // Most decisions are near the border between two swaths.
    word = rng.between(first_word, board.end_word() - 1)
    near_border = board.unknown[word] & 0xf000_0000_0000_000f
    var bits = List<Int>()
    each_bit(
      if near_border != 0 { near_border } else { board.unknown[word] },
      bit => bits.push(bit),
    )
    bit = rng.choice(bits) else continue

    (point, is_live, mark) = (board.point_of(word, bit), rng.chance(0.7), board.mark())
    var next = model
    next.rows[point.y][point.x] = if is_live { :live } else { :empty }
    is_settled = board.decide(word, u64(1) << bit, is_live)
    expect is_settled == plain_settle(rule, edit next)
    if is_settled { model = next } else { board.undo(mark) }
  }
}

test "a corner of a block forces the rest" {
  drawing = Drawing.parse("#?\n??", 0)
  var board = Board.of(life, drawing, drawing.reach())
  expect board.settle() and board.decide(first_word + 2, 1 << 3, true)
  expect board.decide(first_word + 3, 1 << 2, true)
  expect_cells(board, Drawing.parse("##\n##", 0))
}

test "a contradiction is reported where it is" {
  drawing = Drawing.parse("???\n???\n###\n ##", 1)
  var board = Board.of(life, drawing, drawing.reach())
  expect not board.settle()
  expect board.last_conflict is some(point) and point.x == 1 and point.y >= 2
}
