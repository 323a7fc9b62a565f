fn points(places: [(Int, Int)]) -> List<Point> { places.map(((x, y)) => Point { x, y }) }

// These are ways to finish a single dot.
const beehive = points([(1, -1), (2, -1), (3, 0), (1, 1), (2, 1)])
const block = points([(1, 0), (0, 1), (1, 1)])
const tub = points([(1, -1), (2, 0), (1, 1)])

test "it takes any first picture, and then only a better one" {
  drawing = Drawing.parse("#", 3)
  var best = Best(drawing)
  expect not best.is_still
  for changes in [beehive, block, tub, beehive] { best.offer(drawing, changes) }
  expect best.is_still and best.offers_taken == 2
  expect best.score == Score { added: 3 } and best.picture.changes(drawing) == block
}

test "a better picture replaces all of the last, even if it's of a smaller canvas" {
  (drawing, part) = (Drawing.parse("#", 3), Drawing.parse("#", each(1, 3)))
  var best = Best(drawing), other = Best(part)
  best.offer(drawing, beehive)
  other.offer(part, block)
  for _ in 0..2 { best.offer_picture(drawing, other.picture, other.score) }
  expect best.picture.canvas == drawing.canvas() and best.picture.changes(drawing) == block
  expect best.score == other.score and best.offers_taken == 2
}
