import random
import ./columns { any_columns, cheap_ways, next_key, plain_cost, real_columns }
import ./step { step_of }

// Goes on after each pause, and says whether there weren't too many.
fn extend_fully<n>(
  step: Step<n>,
  limits: Limits<n>,
  states: [State],
  most: Int,
  emit: fn(u64, Int, Int, Int),
) -> Bool {
  var cursor = Cursor(), ending = Ending.paused
  while ending is :paused {
    ending = extend(step, limits, states, most, 100, edit cursor, emit)
  }

  ending is :whole
}

test "it finds just the columns that trying every one does" (seed: u64) {
  var rng = random.new(seed)
  rows = 2 + rng.below(5)
  (columns, top) = (any_columns(edit rng, rows, 40), rng.below(4))
  limits = Limits { own: rng.below(200), ahead: [rng.below(400), rng.below(200)] }
  states = List.filled_by([1, 7, 70][rng.below(3)], _ => {
    State { key: u64(rng.below(16 << (2 * rows))), cost: i32(rng.between(-50, 50)), parent: 0 }
  })

  var expected = List<(Int, u64, Int, Int)>()
  for parent, state in states {
    for column in top..4 << rows by 4 {
      own = state.cost + plain_cost(columns, state.key, column, 0)
      if own >= limits.own { continue }
      guided = state.cost + plain_cost(columns, state.key, column, 2)
      if guided < min(limits.ahead[0], Int(state.cost) + barred)
          and state.cost + plain_cost(columns, state.key, column, 1) < limits.ahead[1] {
        expected.push((parent, next_key(state.key, column, rows), own, guided))
      }
    }
  }

  var found = List<(Int, u64, Int, Int)>()
  step = step_of(columns, [2, 1], u8(top))
  expect extend_fully(step, limits, states, 1 << 20, (key, own, guided, parent) => {
    found.push((parent, key, own, guided))
  })

  expect found.sorted() == expected.sorted()
  if found.size > 0 {
    expect not extend_fully(step, limits, states, 0, (_, _, _, _) => {})
  }
}

fn expect_plain_ways_on_lettering(seed: u64) {
  var rng = random.new(seed)
  columns = real_columns(edit rng)
  (rows, later) = (columns[0].squares.size, columns[1..])
  before = cheap_ways(columns[0].squares, none, 12, 5000) else return
  states = List.filled_by(min(before.size, 5), _ => {
    way = before[rng.below(before.size)]
    State { key: next_key(way.key, way.column, rows), cost: i32(rng.below(20)), parent: 0 }
  })

  own = rng.between(40, 100)
  limits = Limits { own, ahead: [own + rng.below(80), own + rng.below(60)] }
  var expected = List<(Int, u64, Int)>()
  for parent, state in states {
    for way in cheap_ways(later[0].squares, state.key, own - state.cost, 1 << 24)
        else panic("there's room") {
      if [(1, 1), (0, 2)].all(((i, depth)) => {
        state.cost + plain_cost(later, way.key, way.column, depth) < limits.ahead[i]
      }) {
        cost = state.cost + plain_cost(later, way.key, way.column, 0)
        expected.push((parent, next_key(way.key, way.column, rows), cost))
      }
    }
  }

  var found = List<(Int, u64, Int)>()
  expect extend_fully(
    step_of(later, [2, 1], 0),
    limits,
    states,
    1 << 20,
    (key, cost, _, parent) => { found.push((parent, key, cost)) },
  )

  expect found.sorted() == expected.sorted()
}

test "on lettering up to 28 cells across, it finds the plain version's columns" (seed: u64) {
  expect_plain_ways_on_lettering(seed)
}

test "it finds the plain version's columns where that has over a million ways to try" {
  expect_plain_ways_on_lettering(5160)
}

test "every row of the broadest strip is in its place" (seed: u64) {
  var rng = random.new(seed)
  rows = max_rows - rng.below(4)
  (columns, key) = (any_columns(edit rng, rows, 12), u64(rng.below(1 << 62)) >> (62 - 2 * rows))
  limits = Limits { own: 250, ahead: [250] }
  states = [State { key, cost: 0, parent: 0 }]
  _ = extend_fully(step_of(columns, [1], 0), limits, states, 100, (next, own, guided, _) => {
    var column = 0
    for y in 0..rows + 2 { column |= Int((next >> (2 * y + 1)) & 1) << y }
    expect next == next_key(key, column, rows)
    expect own == plain_cost(columns, key, column, 0)
      and guided == plain_cost(columns, key, column, 1)
  })
}
