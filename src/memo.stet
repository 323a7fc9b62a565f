// Remembers how high a score the rest of a sweep needs. It's a cache: an entry may be pushed out,
// which only costs time, but whole keys are compared, so it never answers for another key.
import ./score { Score }

const initial_slots = 1 << 10
const max_slots = 1 << 22  // This comes to 128 MB.

// The rows from this word on are undecided, and the two rows above it have these live cells.
pub data Frontier { word: Size, upper: u64, lower: u64 }

// No solution scores less than this. If it's exact, one scores just that.
pub data Need { score: Score, is_exact: Bool }

// The tag is twice the frontier's word, plus one if the need is exact, so that a slot is 32 bytes.
data Slot { upper: u64, lower: u64, tag: u32, given_up: i32, added: i32 }

fn Slot.of(frontier: Frontier, need: Need) -> Slot {
  tag = u32(2 * frontier.word + Int(need.is_exact))
  Slot {
    upper: frontier.upper,
    lower: frontier.lower,
    tag,
    given_up: i32(need.score.given_up),
    added: i32(need.score.added),
  }
}

fn Slot.frontier(self) -> Frontier { Frontier { word: @tag / 2, upper: @upper, lower: @lower } }

fn Slot.need(self) -> Need {
  Need { score: Score { given_up: @given_up, added: @added }, is_exact: @tag % 2 == 1 }
}

// Nothing needs less than no changes, so an unused slot is true of any frontier.
const nothing_known = Need { score: Score {}, is_exact: false }
const unused = Slot.of(Frontier { word: 0, upper: 0, lower: 0 }, nothing_known)

pub type Memo { slots: List<Slot>, stores: Int = 0 } where slots.size > 0

pub fn Memo.new() -> Memo { Memo { slots: List.filled(initial_slots, unused) } }

pub fn Memo.get(self, frontier: Frontier) -> Need {
  slot = @slots[slot_of(frontier, @slots.size)]
  if slot.frontier() == frontier { slot.need() } else { nothing_known }
}

pub fn Memo.put(edit self, frontier: Frontier, need: Need) {
  @stores += 1
  if @stores > @slots.size / 4 and @slots.size < max_slots { @grow() }
  @slots[slot_of(frontier, @slots.size)] = Slot.of(frontier, need)
}

fn Memo.grow(edit self) {
  var larger = List.filled(4 * @slots.size, unused)
  for slot in @slots { larger[slot_of(slot.frontier(), larger.size)] = slot }
  @slots = larger
}

inline fn slot_of(frontier: Frontier, slots: Size) -> Int {
  require slots > 0

  hash = mix(mix(frontier.upper +% u64(frontier.word).rotate_left(48)) ^ frontier.lower)
  Int(hash & u64(slots - 1))
}

// The factor is 2^64 over the golden ratio.
inline fn mix(bits: u64) -> u64 {
  factor = u64(0x9e37_79b9_7f4a_7c15)
  (bits *% factor) ^ bits.mul_high(factor)
}
