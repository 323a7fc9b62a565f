import random
import ./columns { any_columns, next_key, plain_cost }
import ./step { step_of }

test "it finds the cheapest way to each key that trying every pattern does" (seed: u64) {
  var rng = random.new(seed)
  rows = 2 + rng.below(3)
  (columns, cost) = (any_columns(edit rng, rows, 60), rng.between(-50, 50))
  ahead = [cost + rng.below(120), cost + rng.below(256), cost + rng.between(100, 255), cost]
  limits = Limits { own: cost + rng.below(10 * rows), ahead: ahead }

  var expected = Map<u64, Int>()
  for key in 0..16 << (2 * rows) {
    for column in 0..4 << rows {
      own = cost + plain_cost(columns, u64(key), column, 0)
      if own >= limits.own { continue }
      if [(0, 2), (1, 1), (2, 3)].all(((i, depth)) => {
        cost + plain_cost(columns, u64(key), column, depth) < limits.ahead[i]
      }) {
        edit least = expected.get_or_insert(next_key(u64(key), column, rows), own)
        least = min(least, own)
      }
    }
  }

  step = step_of(columns, [2, 1, 3, 4], 0)
  starts = Starts.of(columns[0].squares, step, limits, cost, 1 << 20) else panic("there's room")
  var found = Map<u64, Int>()
  for share in 0..3 {
    expect starts.each(share, 3, 1 << 20, (key, total) => {
      edit least = found.get_or_insert(key, total)
      least = min(least, total)
    })
  }

  expect found == expected
  if found.size == 0 { return }
  expect not starts.each(0, 1, 0, (_, _) => {})
  expect Starts.of(columns[0].squares, step, limits, cost, 0) is none
}
