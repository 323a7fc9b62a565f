import random
import ./columns { any_columns, listed }
import ./step { max_depth, step_of }

fn keep_cheapest(edit cheapest: Map<u64, Int>, key: u64, cost: Int) {
  edit least = cheapest.get_or_insert(key, cost)
  least = min(least, cost)
}

// The counts of states make for one part, for four and for all of them.
test "however many parts it's in and however often it pauses, it keeps the cheapest way to each key" {
  set_time_limit(120s)
  var rng = random.new(1)
  (count, parts) = each((100, 1), (3000, 4), (140_000, max_parts))
  rows = 6
  columns = any_columns(edit rng, rows, 40)
  step = step_of(columns, [2, 1, 3, 4], 0)
  states = List.filled_by(count, _ => {
    State { key: u64(rng.below(16 << (2 * rows))), cost: i32(rng.below(20)), parent: 0 }
  })

  // The second step goes on from a wave that's in parts, and takes in starts too.
  var wave = Wave(Layer.of(states))
  for round, own in [60, 100] {
    limits: Limits<max_depth> = Limits { own, ahead: [250; max_depth] }
    starts =
      listed(columns[0].squares, step, limits, own - 24 * round, 1 << 20) else panic("there's room")
    var expected = Map<u64, Int>(), found = Map<u64, Int>()
    var cursor = Cursor(), bookmark = Bookmark {}
    (all, plenty) = (wave.layer().parts.flatten(), 1 << 30)
    expect extend(step, limits, all, plenty, plenty, edit cursor, (key, cost, _, _) => {
      keep_cheapest(edit expected, key, cost)
    }) is :whole

    expect starts.each(0, 1, plenty, plenty, edit bookmark, (key, cost) => {
      keep_cheapest(edit expected, key, cost)
    }) is :whole

    var tally = wave.extend(step, limits, plenty, starts, count / 8)
    expect tally.ending is :paused
    while tally.ending is :paused { tally = wave.extend(step, limits, plenty, starts, count / 8) }
    wave.merge()
    for state in wave.layer().parts.flatten() { keep_cheapest(edit found, state.key, state.cost) }
    expect tally.ending is :whole and found == expected and tally.least == expected.values().min()
    if round == 0 { expect wave.count == parts }
    for key in expected.keys().first_items(20) {
      expect wave.find(key) is some(state) and state.cost == expected[key]
    }
  }
}
