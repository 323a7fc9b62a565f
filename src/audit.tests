import random
import ./beam { Beam, Width }
import ./drawing { Drawing }
import ./helpers {
  any_drawing, any_lettering, any_rule, level_strip, settled, settled_prices, small_drawing,
}
import ./plain
import ./prices { unit }
import ./rule { life }

// Floors that rise at random, and have nothing to do with the drawing.
fn any_floors(edit rng: random.Rng, length: Int) -> List<i32> {
  var floors: List<i32> = [0]
  for x in 0..length { floors.push(floors[x] + i32(rng.between(-2, 2 * unit))) }
  floors
}

fn complete(edit audit: Audit, prices: Prices, floors: [i32]) {
  while audit.x > 0 and not audit.has_given_up { audit.advance(prices, floors) }
}

test "whatever the guesses are, its floor is never above the plain solver's answer" (seed: u64) {
  var rng = random.new(seed)
  (rule, drawing) = (any_rule(edit rng), small_drawing(edit rng))
  fewest = plain.fewest_additions(rule, drawing) else return
  prices = settled_prices(rule, drawing, 2)
  length = prices.strip.length()
  floors = any_floors(edit rng, length)
  var audit = Audit(length, 1 << 20), base = 0
  complete(edit audit, prices, floors)
  if audit.has_given_up { return }

  for x in 0..length { base += prices.costs(x, :left).base }
  expect prices.weight_for(base + floors[length] - audit.shortfall()) <= fewest
}

// Good guesses leave the least room for error, so a state that's wrongly dropped shows here.
test "it notices when a beam's floors are made a little too high, from any column on" (seed: u64) {
  var rng = random.new(seed)
  drawing = Drawing { ..any_drawing(edit rng, 12, 4, 0.2), margin: 1 }
  prices = settled_prices(any_rule(edit rng), drawing, 2)
  length = prices.strip.length()
  var beam = Beam.from_start(prices.strip, Width { usual: 100, most: 400 })
  while beam.x < length and not beam.is_stuck { beam.advance(prices) }
  if beam.is_stuck { return }

  for first in 1..=length {
    excess = i32(1 + rng.below(4))
    var floors = copy beam.cheapest, audit = Audit(length, 1 << 20)
    for edit floor in floors[first..] { floor += excess }
    complete(edit audit, prices, floors)
    expect audit.has_given_up or audit.shortfall() >= excess
  }
}

// Each of a beam's costs is that of a real way to fill the columns so far. The floors before the
// last are those or lower, so the audit has to find a way that's as cheap.
test "on lettering up to 28 cells across, it notices a last floor that's just too high" (
  seed: u64,
) {
  var rng = random.new(seed)
  (rule, drawing) = any_lettering(edit rng)
  prices = settled(level_strip(rule, drawing), 8)
  length = rng.between(4, prices.strip.length())
  var beam = Beam.from_start(prices.strip, Width { usual: 50, most: 800 })
  while beam.x < length and not beam.is_stuck { beam.advance(prices) }
  if beam.is_stuck { return }

  var floors = copy beam.cheapest, audit = Audit(length, 1 << 15)
  floors[length] += 1
  complete(edit audit, prices, floors)
  if not audit.has_given_up { expect audit.shortfall() >= 1 }
}

test "after its floors are revised, it ends as a new audit would" (seed: u64) {
  var rng = random.new(seed)
  prices = settled_prices(any_rule(edit rng), any_drawing(edit rng, 50, 3, 0.05), 1)
  length = prices.strip.length()
  var floors = any_floors(edit rng, length).map(floor => floor / 8), audit = Audit(length, 1 << 20)
  for _ in 0..3 {
    complete(edit audit, prices, floors)
    if audit.has_given_up { return }

    (unchanged, drop) = (1 + rng.below(length), i32(rng.below(unit)))
    for x in 1..=length {
      floors[x] -= if x < unchanged { i32(rng.below(4)) } else { drop }
    }

    audit.revise(floors, unchanged, 1 << 20)
    var fresh = Audit(length, 1 << 20)
    complete(edit audit, prices, floors)
    complete(edit fresh, prices, floors)
    expect audit.shortfall() == fresh.shortfall()
  }
}

test "however short its stints are, it ends as it does with long ones" (seed: u64) {
  var rng = random.new(seed)
  prices = settled_prices(any_rule(edit rng), any_drawing(edit rng, 12, 4, 0.05), 1)
  (length, most) = (prices.strip.length(), 1 << rng.between(6, 12))
  floors = any_floors(edit rng, length)
  var pausing = Audit(length, most), steady = Audit(length, most)
  while pausing.x > 0 and not pausing.has_given_up { pausing.advance(prices, floors, stint: 1) }
  complete(edit steady, prices, floors)
  expect pausing.x == steady.x and pausing.shortfall() == steady.shortfall()
  expect pausing.wave.layer().parts == steady.wave.layer().parts
}

test "it gives up if there are too many states, or more credit than a byte can hold" {
  prices = settled_prices(life, Drawing.parse("#", 3), 2)
  (rise, most) = each((2 * unit, 10), (256, 1 << 20))
  var audit = Audit(prices.strip.length(), most)
  complete(edit audit, prices, List.filled_by(prices.strip.length() + 1, x => i32(x * rise)))
  expect audit.has_given_up
}
