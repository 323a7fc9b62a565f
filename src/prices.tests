import random
import ./drawing { Drawing }
import ./helpers { any_drawing, any_rule, settled_prices, small_drawing }
import ./plain
import ./rule { life }

fn floor_of(prices: Prices) -> Int {
  var base = 0
  for x in 0..prices.strip.length() { base += prices.costs(x, :left).base }
  prices.weight_for(base)
}

// Looks up a square's cost by its cells, which are 1 if they're live.
fn cost_of(square: Square, cell: fn(Int, Int) -> Int) -> u8 {
  var lane = 0, rest = 0
  for y in 0..3 {
    lane += (cell(0, y) + 2 * cell(1, y)) << (2 * y)
    rest += cell(2, y) << y
  }

  square[rest][lane]
}

test "from either end, a picture's squares cost what its cells do, or one is barred" (seed: u64) {
  var rng = random.new(seed)
  (width, height) = [(45, 3), (2, 9), (4, 4), (29, 28)][rng.below(4)]
  (rule, drawing) = (any_rule(edit rng), any_drawing(edit rng, width, height, 0.1))
  var prices = settled_prices(rule, drawing, 1 + rng.below(2))
  if rng.chance(0.5) { expect prices.refine([rng.below(prices.strip.length())], 2) }
  while not prices.is_settled() { _ = prices.improve() }
  strip = prices.strip
  cells = List.filled_by(strip.length() + 2, x => List.filled_by(strip.rows + 2, y => {
    point = strip.point_of(x, y)
    cell = drawing.at(point.x, point.y)
    Int(cell is :live or (cell is :open and rng.chance(0.1)))
  }))

  var total = 0, is_cut = false
  for x in 0..strip.length() {
    (costs, mirrored) = (prices.costs(x, :left), prices.costs(x, :mirrored))
    expect costs.base == mirrored.base
    total += costs.base
    for y in 0..strip.rows {
      cost = cost_of(costs.squares[y], (across, down) => cells[x + across][y + down])
      expect cost == cost_of(mirrored.squares[y], (across, down) => cells[x + 2 - across][y + down])

      is_live = cells[x + 1][y + 1] == 1
      neighbors = cells[x..x + 3].sum(column => column[y..y + 3].sum()) - Int(is_live)
      if not rule.keeps(is_live, neighbors) { expect cost == barred }
      if cost == barred { is_cut = true }
      total += cost
    }
  }

  if not is_cut { expect total == unit * cells.sum(column => column.sum()) }
}

test "the floor is never above the plain solver's answer" (seed: u64) {
  var rng = random.new(seed)
  (rule, drawing) = (any_rule(edit rng), small_drawing(edit rng))
  fewest = plain.fewest_additions(rule, drawing) else return
  expect floor_of(settled_prices(rule, drawing, 1 + rng.below(4))) <= fewest
}

// The dots are too far apart to share any cells, and each needs three.
test "the floor is a good one" {
  expect floor_of(settled_prices(life, Drawing.parse("#      #      #", 2), 12)) >= 7
}

test "refining a place raises the floor, and is only done once" {
  var prices = settled_prices(life, Drawing.parse("#####", 3), 1)
  before = floor_of(prices)
  expect prices.refine([5], 10)
  while not prices.is_settled() { _ = prices.improve() }
  expect floor_of(prices) > before and not prices.refine([5], 10)
}

test "short stints leave the same prices as whole rounds" (seed: u64) {
  var rng = random.new(seed)
  var whole = settled_prices(any_rule(edit rng), any_drawing(edit rng, 70, 3, 0.1), 2)
  var cut = Prices(whole.strip, 2)
  stint = 1 + rng.below(200)
  while not cut.is_settled() { _ = cut.improve(stint) }
  expect cut.blocks == whole.blocks

  expect whole.refine([5], 3) and cut.refine([5], 3)
  while not whole.is_settled() { _ = whole.improve() }
  while not cut.is_settled() { _ = cut.improve(stint) }
  expect cut.blocks == whole.blocks
}
