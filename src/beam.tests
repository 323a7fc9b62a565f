import random
import ./drawing { Drawing }
import ./helpers { any_drawing, any_rule, lettering, settled_prices, small_drawing }
import ./plain
import ./rule { Rule, life }

// Returns the additions of the picture that it finds, if it finds one, and checks that picture.
fn beamed(rule: Rule, drawing: Drawing, width: Int) -> Int? {
  prices = settled_prices(rule, drawing, 3)
  strip = prices.strip
  var beam = Beam.from_start(strip, Width { usual: width, most: 16 * width })
  while beam.x < strip.length() {
    beam.advance(prices)
    if beam.is_stuck { return none }
  }

  path = beam.path_to(strip.live_in(strip.length())) else panic("every path ends there")
  additions = changes_on(path, strip)
  expect plain.is_solution(rule, drawing, additions)
  expect path.size == strip.length() + 1 and beam.cheapest.size == path.size
  for x, state in path { expect beam.cheapest[x] <= state.cost }
  expect beam.base + path[strip.length()].cost == unit * (additions.size + strip.fixed_live())
  additions.size
}

test "a wide beam adds as few cells as the plain solver" (seed: u64) {
  var rng = random.new(seed)
  (rule, drawing) = (any_rule(edit rng), small_drawing(edit rng))
  expect beamed(rule, drawing, 1 << 20) == plain.fewest_additions(rule, drawing)
}

test "whatever a narrow beam finds is a solution" (seed: u64) {
  var rng = random.new(seed)
  (rule, drawing) = (any_rule(edit rng), small_drawing(edit rng))
  _ = beamed(rule, Drawing { ..drawing, margin: 3 }, 1 + rng.below(20))
}

// The dots are too far apart to share any cells, and each needs three.
test "it finds its way back along a long strip, in one part or in several" {
  expect beamed(life, Drawing.parse("#      ".repeat(12), 2), each(30, 600)) == 36
}

test "a beam that's one state wide gets stuck on an impossible drawing" {
  expect beamed(life, Drawing.parse(" #\n###\n #", 1), 1) is none
}

test "where it's blocked, it goes back and tries again with more states" {
  drawing = Drawing.parse(lettering("O", 0), 3)
  prices = settled_prices(life, drawing, 1)
  var beam = Beam.from_start(prices.strip, Width { usual: 1, most: 4096 }), was_blocked = false
  while beam.x < prices.strip.length() {
    beam.advance(prices)
    expect not beam.is_stuck and beam.cheapest.size == beam.x + 1
    if beam.blocked_at is not none { was_blocked = true }
  }

  path = beam.path_to(prices.strip.live_in(beam.x)) else panic("every path ends there")
  expect was_blocked and plain.is_solution(life, drawing, changes_on(path, prices.strip))
}

fn keys_in(wave: Wave) -> List<u64> { wave.layer().parts.flatten().map(state => state.key) }

// It once went back to states whose beginnings it had forgotten, and joined them to another's.
test "however far it goes back, its path is all of a piece" (seed: u64) {
  var rng = random.new(seed)
  drawing = Drawing { ..any_drawing(edit rng, 70, 1, 0.15), margin: 2 }
  prices = settled_prices(life, drawing, 1)
  var beam = Beam.from_start(prices.strip, Width { usual: 8, most: 1 << 20 })
  while beam.x < 50 and not beam.is_stuck { beam.advance(prices) }
  for _ in 0..6 { beam.go_back(most_retreat, 8) }
  for key in keys_in(beam.wave) {
    path = beam.path_to(key) else panic("it's in the wave")
    for x in 1..path.size {
      expect path[x].key & older_column == (path[x - 1].key >> 1) & older_column
    }
  }
}

// A bar can be propped up in several ways, which never meet.
test "it keeps few states for the columns that it has left behind" {
  prices = settled_prices(life, Drawing.parse("#".repeat(200), 3), 2)
  var beam = Beam.from_start(prices.strip, Width { usual: 200, most: 200 })
  while beam.x < 200 and not beam.is_stuck { beam.advance(prices) }
  expect beam.layers[..150].sum(layer => layer.parts.flatten().size) < 150 * 200 / 4
}
