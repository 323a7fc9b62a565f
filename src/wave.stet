// The partial pictures that a search has at one column of a strip. They're kept in parts by their
// keys' hashes, so that several cores can extend and merge them without sharing anything.
import ./branch { Limits, State, extend }
import ./step { Step }

// The count of parts depends only on the count of states, so any machine gets the same answers.
const part_bits = 4
const max_parts = 1 << part_bits

table parts_for(states: Int) -> Int {
  0..=255       => 1
  256..=4095    => 4
  4096..=65_535 => 8
  else          => max_parts
}

// What came of extending some states. The least costs are only set if it found any.
pub data Tally {
  found: Int = 0,
  is_whole: Bool = true,  // It didn't stop at too many.
  least: Int = Int.max_value(),
  least_guided: Int = Int.max_value(),
}

// Extends one part, and sorts what it finds by the part that it will be in.
type Worker { outboxes: List<List<State>>, tally: Tally = Tally {} }

// `slots` is a hash table of positions in `states`. It's never cleared and a key may be pushed out,
// which at worst leaves a key in twice.
type Part { states: List<State> = [], slots: List<u32> = [] }

pub type Wave { parts: List<Part>, count: Int = 1, next_count: Int = 1, workers: List<Worker> = [] }

// A copy of a wave's states, in which each state of the next wave can find its parent.
pub type Layer { parts: List<List<State>> }

pub fn Layer.of(take states: List<State>) -> Layer { Layer { parts: [states] } }

pub fn Layer.at(self, parent: u32) -> State { @parts[parent % max_parts][parent / max_parts] }

pub fn Layer.states(self) -> List<State> { @parts.flatten() }

// Returns the same states, with this much added to each one's cost.
pub fn Layer.raised(self, amount: i32) -> Layer {
  Layer {
    parts: @parts.map(states => states.map(state => State { ..state, cost: state.cost + amount })),
  }
}

pub fn Wave.new(take layer: Layer) -> Wave {
  var parts = List<Part>()
  for states in take layer.parts { parts.push(Part { states }) }
  Wave { count: parts.size, parts }
}

pub fn Wave.size(self) -> Int { @parts[..@count].sum(part => part.states.size) }

// Returns the cheapest state with this key.
pub fn Wave.find(self, key: u64) -> State? {
  @parts[part_of(key, @count)].states.filter(state => state.key == key).min_by(state => state.cost)
}

pub fn Wave.layer(self) -> Layer { Layer { parts: @parts[..@count].map(part => part.states) } }

// Takes the states away, which is allowed between `extend` and `merge`.
pub fn Wave.take_layer(edit self) -> Layer {
  var parts = List<List<State>>()
  for edit part in @parts[..@count] { parts.push(replace(edit part.states, [])) }
  Layer { parts }
}

// Finds the next states, or about `most` of them. It can be tried again with other limits, until
// `merge` makes them the wave. `extra` is how many states that will be given.
pub fn Wave.extend<n>(
  edit self,
  step: Step<n>,
  limits: Limits<n>,
  most: Int,
  extra: Int = 0,
) -> Tally {
  @next_count = parts_for(@size() + extra)
  while @workers.size < @count { @workers.push(Worker { outboxes: [] }) }

  (parts, count, share) = (@parts[..], @next_count, most / @count)
  @workers[..@count].parallel_each((i, edit worker) => {
    worker.extend(step, limits, parts[i].states, i, count, share)
  })

  var sum = Tally {}
  for worker in @workers[..@count] {
    sum = Tally {
      found: sum.found + worker.tally.found,
      is_whole: sum.is_whole and worker.tally.is_whole,
      least: min(sum.least, worker.tally.least),
      least_guided: min(sum.least_guided, worker.tally.least_guided),
    }
  }

  sum
}

simd fn Worker.extend<n>(
  edit self,
  step: Step<n>,
  limits: Limits<n>,
  states: [State],
  part: Int,
  parts: Int,
  most: Int,
) {
  @outboxes.grow_to(parts, [])
  for edit outbox in @outboxes { outbox.clear() }

  edit outboxes = @outboxes[..parts]
  var least = Int.max_value(), least_guided = Int.max_value()
  is_whole = extend(step, limits, states, most, (key, cost, guided, parent) => {
    state = State { key, cost: i32(cost), parent: u32(parent * max_parts + part) }
    outboxes[part_of(key, parts)].push(state)
    (least, least_guided) = (min(least, cost), min(least_guided, guided))
  })

  @tally = Tally { found: outboxes.sum(outbox => outbox.size), is_whole, least, least_guided }
}

// Moves on to the states that were found, along with these. Of those with one key, it keeps the
// cheapest.
pub fn Wave.merge(edit self, extra: [State] = []) {
  (workers, count) = (@workers[..@count], @next_count)
  @parts.grow_to(count, Part {})
  @parts[..count].parallel_each((i, edit part) => {
    arrivals = workers.sum(worker => worker.outboxes[i].size) + extra.size / count
    slot_bits = u64(2 * arrivals + 16).bit_width()
    part.slots.grow_to(1 << slot_bits, 0)
    part.states.clear()
    for worker in workers {
      for state in worker.outboxes[i] { part.add(state, slot_bits) }
    }

    for state in extra {
      if part_of(state.key, count) == i { part.add(state, slot_bits) }
    }
  })

  @count = count
}

inline fn Part.add(edit self, state: State, slot_bits: Int) {
  edit slot = @slots[Int((hash_of(state.key) <<% part_bits) >> (64 - slot_bits))]
  if slot < @states.size and @states[slot].key == state.key {
    if state.cost < @states[slot].cost { @states[slot] = state }
  } else {
    slot = u32(@states.size)
    @states.push(state)
  }
}

inline fn part_of(key: u64, parts: Int) -> Int {
  Int(hash_of(key) >> (64 - part_bits)) & (parts - 1)
}

// The factor is 2^64 over the golden ratio.
inline fn hash_of(key: u64) -> u64 { key *% 0x9e37_79b9_7f4a_7c15 }
