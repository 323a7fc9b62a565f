import ./helpers { any_drawing, any_rule, softened }
import ./rule { life }

fn expect_consistent(mender: Mender, rule: Rule, drawing: Drawing) {
  expect mender.score == mender.picture.score_in(drawing, drawing.canvas())
  if mender.is_still { expect mender.picture.finishes(drawing, rule) }
}

test "once it has a picture, that stays finished and never gets worse" (seed: u64) {
  var rng = random.new(seed)
  rule = any_rule(edit rng)
  hard = Drawing { ..any_drawing(edit rng, 14, 10, 0.1), margin: u16(rng.below(3)) }
  drawing = each(hard, softened(edit rng, hard))
  var mender = Mender(drawing)
  for _ in 0..30 {
    (was_still, score) = (mender.is_still, mender.score)
    mender.advance(rule, drawing, 700)
    expect_consistent(mender, rule, drawing)
    if was_still { expect mender.is_still and mender.score <= score }
  }
}

// The dots are too far apart to share any cells, and each needs three.
test "it finishes a drawing that's several strips wide" {
  drawing = Drawing.parse(("#       ".repeat(20) + "\n".repeat(8)).repeat(3), 2)
  var mender = Mender(drawing)
  mender.advance(life, drawing, 200_000)
  expect_consistent(mender, life, drawing)
  expect mender.is_still and mender.score.added == 3 * 60
}

test "it trims a wasteful solution" {
  drawing = Drawing.parse("#", 6)
  beehive = [(1, -1), (2, -1), (3, 0), (1, 1), (2, 1)]
  stray_block = [(-6, -6), (-5, -6), (-6, -5), (-5, -5)]
  var mender = Mender(drawing)
  mender.adopt(drawing, (beehive[..] + stray_block).map(((x, y)) => Point { x, y }))
  expect_consistent(mender, life, drawing)
  mender.advance(life, drawing, 20_000)
  expect mender.score.added == 3
}

test "it stays beside a cell that can't be repaired" {
  drawing = Drawing.parse("#         #\n         ###\n          #", 2)
  var mender = Mender(drawing)
  mender.advance(life, drawing, 20_000)
  expect not mender.is_still and mender.failures > 0
  expect Area.around(Point { x: 10, y: 1 }, 2).has(mender.cursor.x, mender.cursor.y)
}

test "it gives up a soft cell that can't be kept, and wins back one that can" {
  drawing = Drawing.parse("o         #\n         #o#\n          #", 2)
  var mender = Mender(drawing)
  if each(false, true) {
    mender.adopt(drawing, [Point { x: 0, y: 0 }, Point { x: 10, y: 1 }])
  }

  mender.advance(life, drawing, 20_000)
  expect_consistent(mender, life, drawing)
  expect mender.is_still and mender.score == Score { given_up: 1, added: 3 }
}
