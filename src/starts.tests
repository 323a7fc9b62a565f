import random
import ./columns { any_columns, cheap_ways, listed, next_key, plain_cost, real_columns }
import ./step { step_of }

fn cheapest_of(starts: Starts, shares: Int) -> Map<u64, Int> {
  var found = Map<u64, Int>()
  for share in 0..shares {
    var bookmark = Bookmark {}, ending = Ending.paused
    while ending is :paused {
      ending = starts.each(share, shares, 1 << 20, 3, edit bookmark, (key, total) => {
        edit least = found.get_or_insert(key, total)
        least = min(least, total)
      })
    }

    expect ending is :whole
  }

  found
}

test "it finds the cheapest way to each key that trying every pattern does" (seed: u64) {
  var rng = random.new(seed)
  rows = 2 + rng.below(3)
  (columns, cost) = (any_columns(edit rng, rows, 60), rng.between(-50, 50))
  ahead = [cost + rng.below(120), cost + rng.below(256), cost + rng.between(100, 255), cost]
  limits = Limits { own: cost + rng.below(10 * rows), ahead: ahead }

  var expected = Map<u64, Int>()
  for key in 0..16 << (2 * rows) {
    for column in 0..4 << rows {
      own = cost + plain_cost(columns, u64(key), column, 0)
      if own >= limits.own { continue }
      if [(0, 2), (1, 1), (2, 3)].all(((i, depth)) => {
        cost + plain_cost(columns, u64(key), column, depth) < limits.ahead[i]
      }) {
        edit least = expected.get_or_insert(next_key(u64(key), column, rows), own)
        least = min(least, own)
      }
    }
  }

  step = step_of(columns, [2, 1, 3, 4], 0)
  starts = listed(columns[0].squares, step, limits, cost, 1 << 20) else panic("there's room")
  found = cheapest_of(starts, 3)
  expect found == expected
  if found.size == 0 { return }
  var bookmark = Bookmark {}
  expect starts.each(0, 1, 0, 1 << 30, edit bookmark, (_, _) => {}) is :too_many
  expect listed(columns[0].squares, step, limits, cost, 0) is none
}

test "on lettering up to 28 cells across, it finds the cheapest way to each key" (seed: u64) {
  var rng = random.new(seed)
  columns = real_columns(edit rng)
  own = rng.between(8, 28)
  limits = Limits { own, ahead: [own + rng.below(60), own + rng.below(40), own + rng.below(80), 0] }
  ways = cheap_ways(columns[0].squares, none, own, 5000) else return

  var expected = Map<u64, Int>()
  for way in ways {
    if [(1, 1), (0, 2), (2, 3)].all(((i, depth)) => {
      plain_cost(columns, way.key, way.column, depth) < limits.ahead[i]
    }) {
      cost = plain_cost(columns, way.key, way.column, 0)
      edit least =
        expected.get_or_insert(next_key(way.key, way.column, columns[0].squares.size), cost)
      least = min(least, cost)
    }
  }

  step = step_of(columns, [2, 1, 3, 4], 0)
  starts = listed(columns[0].squares, step, limits, 0, 1 << 20) else panic("there's room")
  expect cheapest_of(starts, 16) == expected
}
