import ./helpers { any_drawing, any_rule, on_panel, softened }
import ./rule { life }

fn expect_consistent(bands: Bands, rule: Rule, drawing: Drawing) {
  expect bands.score == bands.picture.score_in(drawing, drawing.canvas())
  if bands.is_still() { expect bands.picture.finishes(drawing, rule) }

  // Each row that's said to hold still does, all the way along.
  for i, holds in bands.holds {
    if not holds { continue }
    row = bands.area_of(Span { first: i - 1, end: i })
    for y in row.top..row.bottom {
      for x in row.left..row.right { expect bands.picture.holds_at(rule, x, y) }
    }
  }
}

test "once it has a picture, that stays finished and never gets worse" (seed: u64) {
  var rng = random.new(seed)
  (width, height) = [(31, 30), (30, 31), (9, 9)][rng.below(3)]
  (rule, hard) = (any_rule(edit rng), any_drawing(edit rng, width, height, 0.04))
  drawing = each(hard, softened(edit rng, hard))
  var bands = Bands(drawing)
  while bands.laps < 4 {
    (was_still, score) = (bands.is_still(), bands.score)
    bands.advance(rule, drawing, 20_000)
    expect_consistent(bands, rule, drawing)
    if was_still { expect bands.is_still() and bands.score <= score }
  }
}

// The dots are too far apart to share any cells, and each needs three.
fn dots(across: Size = 5, down: Size = 5) -> Text {
  ("#      ".repeat(across) + "\n".repeat(7)).repeat(down)
}

// The first two rounds have to leave additions to spare, or the trimming wouldn't be tested.
fn expect_trimmed_in(laps: Int, across: Size, down: Size, margin: u16) {
  (drawing, fewest) = (Drawing.parse(dots(across, down), margin), 3 * across * down)
  var bands = Bands(drawing)
  while bands.laps < 2 { bands.advance(life, drawing, 20_000) }
  expect_consistent(bands, life, drawing)
  expect bands.is_still() and bands.score.added > fewest
  while bands.laps < laps { bands.advance(life, drawing, 20_000) }
  expect bands.score.added == fewest
}

test "two rounds finish a drawing and a third trims it, at a narrow margin or a wide one" {
  expect_trimmed_in(3, across: 5, down: 5, margin: 1)
  expect_trimmed_in(3, across: 6, down: 3, margin: 9)
}

test "where the bands' edges fall badly among the dots, five rounds trim them" {
  expect_trimmed_in(5, across: 5, down: 5, margin: 9)
}

test "on a panel that cuts off a wide margin, they do as with that much room drawn by hand" {
  // The dots are 35 cells wide, and the bands use up to six rows of a margin.
  (columns, left) = each((0, ""), (3, " "))
  (rows, band) = each((0, ""), (17, "\n".repeat(6)))
  drawing = on_panel(Drawing.parse(dots(), 30), columns, rows)
  lines = dots().lines().map(line => "{left}{line}".pad_end(35 + columns) + "\n")
  by_hand = Drawing.parse(band + lines.join("") + band, 0)

  var bands = Bands(drawing), model = Bands(by_hand)
  while bands.laps < 3 { bands.advance(life, drawing, 20_000) }
  while model.laps < 3 { model.advance(life, by_hand, 20_000) }
  expect_consistent(bands, life, drawing)
  expect bands.is_still() and bands.score == model.score
}

test "a band that can't be finished doesn't hold up the others" {
  drawing = Drawing.parse(dots() + " #\n###\n #", 1)
  var bands = Bands(drawing)
  while bands.laps < 3 { bands.advance(life, drawing, 20_000) }
  expect_consistent(bands, life, drawing)
  expect not bands.is_still() and bands.holds.count(holds => holds) > 10
}

test "it improves a picture that it's offered" {
  drawing = Drawing.parse("#", 9)
  var picture = Picture.of(drawing), bands = Bands(drawing)
  beehive = [(1, -1), (2, -1), (3, 0), (1, 1), (2, 1)]
  picture.replace(drawing, drawing.canvas(), beehive.map(((x, y)) => Point { x, y }))
  bands.offer(picture, Score { added: 5 })
  expect bands.is_still() and bands.score.added == 5
  while bands.laps < 2 { bands.advance(life, drawing, 20_000) }
  expect_consistent(bands, life, drawing)
  expect bands.score.added == 3
}
