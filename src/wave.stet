// The partial pictures that a search has at one column of a strip. They're kept in parts by their
// keys' hashes, so that several cores can extend and merge them without sharing anything.
import ./branch { Cursor, Ending, Limits, State, extend }
import ./starts { Bookmark, Starts }
import ./step { Step }

// The count of parts depends only on the count of states, so any machine gets the same answers.
const part_bits = 4
const max_parts = 1 << part_bits

table parts_for(states: Int) -> Int {
  0..=255       => 1
  256..=131_071 => 4
  else          => max_parts
}

// What came of extending some states. The least costs are only set if it found any.
pub data Tally {
  found: Int = 0,
  ending: Ending = :whole,
  least: Int = Int.max_value(),
  least_guided: Int = Int.max_value(),
}

// Extends one part, and sorts what it finds by the part that it will be in.
type Worker {
  outboxes: List<List<State>> = [],
  tally: Tally = Tally {},
  cursor: Cursor = Cursor(),
  bookmark: Bookmark = Bookmark {},
}

// `slots` is a hash table of positions in `states`. It's never cleared and a key may be pushed out,
// which at worst leaves a key in twice.
type Part { states: List<State> = [], slots: List<u32> = [] }

pub type Wave {
  parts: List<Part>,  // Only the first `count` are in use. The rest are kept for their memory.
  count: Int,
  workers: List<Worker> = [],
  busy: Int = 0,        // How many of those have found the next states,
  next_count: Int = 1,  // and for how many parts.
  pub readonly is_paused: Bool = false,
}

// A copy of a wave's states, in which each state of the next wave can find its parent.
pub type Layer { pub readonly parts: List<List<State>> }

pub fn Layer.of(take states: List<State>) -> Layer { Layer { parts: [states] } }

pub fn Layer.at(self, parent: u32) -> State { @parts[parent % max_parts][parent / max_parts] }

// Drops every state that isn't a parent of one in the next layer, and says whether there were any.
pub fn Layer.keep_parents_of(edit self, edit next: Layer) -> Bool {
  longest = @parts.map(states => states.size).max() else 0

  // They count from 1.
  var kept = List<State>(), numbers = List.filled(longest * max_parts, u32(0))
  for edit states in next.parts {
    for edit state in states {
      if numbers[state.parent] == 0 {
        kept.push(@at(state.parent))
        numbers[state.parent] = u32(kept.size)
      }

      state.parent = (numbers[state.parent] - 1) * max_parts
    }
  }

  has_shrunk = kept.size < @parts.sum(states => states.size)
  @parts = [copy kept[..]]  // A copy has no room to spare.
  has_shrunk
}

// Returns the same states, with this much added to each one's cost.
pub fn Layer.raised(self, amount: i32) -> Layer {
  Layer {
    parts: @parts.map(states => states.map(state => State { ..state, cost: state.cost + amount })),
  }
}

pub fn Wave.new(take layer: Layer) -> Wave {
  var parts = List<Part>()
  for states in take layer.parts { parts.push(Part { states }) }
  Wave { count: parts.size, parts }
}

pub fn Wave.size(self) -> Int { @parts[..@count].sum(part => part.states.size) }

// Returns the cheapest state with this key.
pub fn Wave.find(self, key: u64) -> State? {
  @parts[part_of(key, @count)].states.filter(state => state.key == key).min_by(state => state.cost)
}

pub fn Wave.layer(self) -> Layer { Layer { parts: @parts[..@count].map(part => part.states) } }

// Takes the states away, which is allowed between `extend` and `merge`.
pub fn Wave.take_layer(edit self) -> Layer {
  var parts = List<List<State>>()
  for edit part in @parts[..@count] { parts.push(replace(edit part.states, [])) }
  Layer { parts }
}

// Finds the next states, or about `most` of them, and takes in these starts. It can be tried again
// with other limits, until `merge` makes them the wave. If it pauses after about this much work,
// the next call goes on from there, and has to ask for the same.
pub fn Wave.extend<n>(
  edit self,
  step: Step<n>,
  limits: Limits<n>,
  most: Int,
  starts: Starts = Starts.empty(),
  work: Int = Int.max_value(),
) -> Tally {
  @next_count = parts_for(@size() + starts.estimate())
  @busy = max(@count, @next_count)
  @workers.grow_to(@busy, Worker {})

  (parts, busy, next_count, is_new) = (@parts[..@count], @busy, @next_count, not @is_paused)
  @workers[..busy].parallel_each((i, edit worker) => {
    if is_new { worker.clear(next_count) }
    states: [State] = if i < parts.size { parts[i].states } else { [] }
    share = Share {
      number: i,
      of: busy,
      most_extended: most / parts.size,
      most_started: most / busy,
      work: work.ceil_div(busy),
    }

    worker.extend(step, limits, states, starts, share, next_count)
  })

  var sum = Tally {}
  for worker in @workers[..busy] {
    sum = Tally {
      found: sum.found + worker.tally.found,
      ending: if sum.ending is :too_many or worker.tally.ending is :whole {
        sum.ending
      } else {
        worker.tally.ending
      },
      least: min(sum.least, worker.tally.least),
      least_guided: min(sum.least_guided, worker.tally.least_guided),
    }
  }

  @is_paused = sum.ending is :paused
  sum
}

// Which worker it is, how many states it may find in each of its two ways, and its work for each.
data Share { number: Int, of: Int, most_extended: Int, most_started: Int, work: Int }

fn Worker.clear(edit self, parts: Int) {
  @outboxes.grow_to(parts, [])
  for edit outbox in @outboxes { outbox.clear() }
  (@tally, @cursor, @bookmark) = (Tally {}, Cursor(), Bookmark {})
}

simd fn Worker.extend<n>(
  edit self,
  step: Step<n>,
  limits: Limits<n>,
  states: [State],
  starts: Starts,
  share: Share,
  parts: Int,
) {
  edit outboxes = @outboxes[..parts]
  var least = @tally.least, least_guided = @tally.least_guided
  var ending = extend(
    step,
    limits,
    states,
    share.most_extended,
    share.work,
    edit @cursor,
    (key, cost, guided, parent) => {
      state = State { key, cost: i32(cost), parent: u32(parent * max_parts + share.number) }
      outboxes[part_of(key, parts)].push(state)
      (least, least_guided) = (min(least, cost), min(least_guided, guided))
    },
  )

  if ending is :whole {
    ending = starts.each(
      share.number,
      share.of,
      share.most_started,
      share.work,
      edit @bookmark,
      (key, cost) => {
        outboxes[part_of(key, parts)].push(State { key, cost: i32(cost), parent: 0 })
        least = min(least, cost)
      },
    )
  }

  @tally = Tally { found: outboxes.sum(outbox => outbox.size), ending, least, least_guided }
}

// Moves on to the states that were found. Of those with one key, it keeps the cheapest.
pub fn Wave.merge(edit self) {
  workers = @workers[..@busy]
  @count = @next_count
  @parts.grow_to(@count, Part {})
  @parts[..@count].parallel_each((i, edit part) => {
    arrivals = workers.sum(worker => worker.outboxes[i].size)
    slot_bits = u64(arrivals + 16).bit_width()
    part.slots.grow_to(1 << slot_bits, 0)
    part.states.clear()
    for worker in workers {
      for state in worker.outboxes[i] { part.add(state, slot_bits) }
    }
  })
}

inline fn Part.add(edit self, state: State, slot_bits: Int) {
  edit slot = @slots[Int((hash_of(state.key) <<% part_bits) >> (64 - slot_bits))]
  if slot < @states.size and @states[slot].key == state.key {
    if state.cost < @states[slot].cost { @states[slot] = state }
  } else {
    slot = u32(@states.size)
    @states.push(state)
  }
}

inline fn part_of(key: u64, parts: Int) -> Int {
  Int(hash_of(key) >> (64 - part_bits)) & (parts - 1)
}

// The factor is 2^64 over the golden ratio.
inline fn hash_of(key: u64) -> u64 { key *% 0x9e37_79b9_7f4a_7c15 }
