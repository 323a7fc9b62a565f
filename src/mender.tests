import ./helpers { any_drawing, any_rule, softened }
import ./rule { life }

fn expect_consistent(best: Best, rule: Rule, drawing: Drawing) {
  expect best.score == best.picture.score_in(drawing, drawing.canvas())
  if best.is_still { expect best.picture.finishes(drawing, rule) }
}

test "once it has a picture, that stays finished and never gets worse" (seed: u64) {
  var rng = random.new(seed)
  rule = any_rule(edit rng)
  hard = Drawing { ..any_drawing(edit rng, 14, 10, 0.1), margin: u16(rng.below(3)) }
  drawing = each(hard, softened(edit rng, hard))
  var mender = Mender(drawing), best = Best(drawing)
  for _ in 0..30 {
    (was_still, score) = (best.is_still, best.score)
    mender.advance(rule, drawing, edit best, 700)
    expect_consistent(best, rule, drawing)
    if was_still { expect best.is_still and best.score <= score }
  }
}

// The dots are too far apart to share any cells, and each needs three.
test "it finishes a drawing that's several swaths wide" {
  drawing = Drawing.parse(("#       ".repeat(20) + "\n".repeat(8)).repeat(3), 2)
  var mender = Mender(drawing), best = Best(drawing)
  mender.advance(life, drawing, edit best, 200_000)
  expect_consistent(best, life, drawing)
  expect best.is_still and best.score.added == 3 * 60
}

test "it trims a wasteful solution" {
  drawing = Drawing.parse("#", 6)
  beehive = [(1, -1), (2, -1), (3, 0), (1, 1), (2, 1)]
  stray_block = [(-6, -6), (-5, -6), (-6, -5), (-5, -5)]
  var mender = Mender(drawing), best = Best(drawing)
  best.offer(drawing, (beehive[..] + stray_block).map(((x, y)) => Point { x, y }))
  expect_consistent(best, life, drawing)
  mender.advance(life, drawing, edit best, 20_000)
  expect best.score.added == 3
}

test "it stays beside a cell that can't be repaired" {
  drawing = Drawing.parse("#         #\n         ###\n          #", 2)
  var mender = Mender(drawing), best = Best(drawing)
  mender.advance(life, drawing, edit best, 20_000)
  expect not best.is_still and mender.failures > 0
  expect Area.around(Point { x: 10, y: 1 }, 2).has(mender.cursor.x, mender.cursor.y)
}

test "it gives up a soft cell that can't be kept, and wins back one that can" {
  drawing = Drawing.parse("o         #\n         #o#\n          #", 2)
  var mender = Mender(drawing), best = Best(drawing)
  if each(false, true) {
    best.offer(drawing, [Point { x: 0, y: 0 }, Point { x: 10, y: 1 }])
  }

  mender.advance(life, drawing, edit best, 20_000)
  expect_consistent(best, life, drawing)
  expect best.is_still and best.score == Score { given_up: 1, added: 3 }
}
