import ./helpers { any_drawing, any_rule }
import ./rule { life }

fn expect_consistent(mender: Mender, rule: Rule, drawing: Drawing) {
  expect mender.added == mender.picture.additions_in(drawing, drawing.canvas())
  if mender.is_still { expect mender.picture.finishes(drawing, rule) }
}

test "once it has a picture, that stays finished and never gains cells" (seed: u64) {
  var rng = random.new(seed)
  rule = any_rule(edit rng)
  drawing = Drawing { ..any_drawing(edit rng, 14, 10, 0.1), margin: u16(rng.below(3)) }
  var mender = Mender(drawing)
  for _ in 0..30 {
    (was_still, added) = (mender.is_still, mender.added)
    mender.advance(rule, drawing, 700)
    expect_consistent(mender, rule, drawing)
    if was_still { expect mender.is_still and mender.added <= added }
  }
}

// The dots are too far apart to share any cells, and each needs three.
test "it finishes a drawing that's several strips wide" {
  drawing = Drawing.parse(("#       ".repeat(20) + "\n".repeat(8)).repeat(3), 2)
  var mender = Mender(drawing)
  mender.advance(life, drawing, 200_000)
  expect_consistent(mender, life, drawing)
  expect mender.is_still and mender.added == 3 * 60
}

test "it trims a wasteful solution" {
  drawing = Drawing.parse("#", 6)
  beehive = [(1, -1), (2, -1), (3, 0), (1, 1), (2, 1)]
  stray_block = [(-6, -6), (-5, -6), (-6, -5), (-5, -5)]
  var mender = Mender(drawing)
  mender.adopt(drawing, (beehive[..] + stray_block).map(((x, y)) => Point { x, y }))
  expect_consistent(mender, life, drawing)
  mender.advance(life, drawing, 20_000)
  expect mender.added == 3
}

test "it stays beside a cell that can't be repaired" {
  drawing = Drawing.parse("#         #\n         ###\n          #", 2)
  var mender = Mender(drawing)
  mender.advance(life, drawing, 20_000)
  expect not mender.is_still and mender.failures > 0
  expect Area.around(Point { x: 10, y: 1 }, 2).has(mender.cursor.x, mender.cursor.y)
}
