// Finds every cheap enough way to fill one column of squares, whatever came before it.
//
// Most of them are one of a few top halves with one of a few bottom halves, so it lists the halves
// and pairs them up.
import masks
import ./bits { each_bit }
import ./branch { Ending, Limits }
import ./prices { Square, barred }
import ./step { Step, max_depth, with_outlook }
import ./views { lanes }

// It tests the cost by itself, and with each of the first three outlooks.
const bounds = 4

// How much more can be spent under each bound, beyond the cheapest way to finish the column.
type Room = [u8; bounds]

// The six cells that a square shares with the one above it: four of a key's, and then two new ones.
type Seam = u8 where it < lanes

// For each bound, each way to fill the square's last row and each seam, how much more that costs
// than the best way.
type Regrets = [[[u8; lanes]; 8]; bounds]

// Some rows of a column. `key` has their part of the next state's.
data Half { key: u64, room: Room, seam: Seam, y: u8 }

// Up to 64 bottom halves, and how much of each bound's room they take.
data Bottoms { keys: [u64; lanes], spent: [[u8; lanes]; bounds] }

// The halves that meet at one seam.
data Group { tops: List<Half>, bottoms: List<Bottoms> }

pub type Starts { groups: List<Group> = [], limit: Int = 0 }

pub fn Starts.empty() -> Starts { Starts {} }

// A rough guess at how many there are.
pub fn Starts.estimate(self) -> Int {
  @groups.sum(group => 4 * group.tops.size * group.bottoms.size)
}

// How far `each` has got: to a group, and past so many of its tops.
pub data Bookmark { group: Int = 0, passed: Int = 0, found: Int = 0 }

// A top is tried with this many sets of bottoms in the time that it takes to extend a state.
const sets_per_state = 8

// Calls `emit` with the key and the cost of each state in one of some equal shares. It may find
// `most` in all, and do about this much work, counted in states.
pub inline fn Starts.each(
  self,
  share: Int,
  shares: Int,
  most: Int,
  work: Int,
  edit bookmark: Bookmark,
  emit: fn(u64, Int),
) -> Ending {
  var done = 0
  while @groups.get(bookmark.group) is some(group) {
    for at in bookmark.passed + (share + bookmark.group) % shares..group.tops.size by shares {
      if done >= work { return :paused }
      top = group.tops[at]
      var found = 0
      for bottoms in group.bottoms {
        var fitting = u64.max_value()
        for bound in 0..bounds {
          fitting &= masks.bitmask_x64(k => bottoms.spent[bound][k] < top.room[bound])
        }

        each_bit(
          fitting,
          k => emit(top.key | bottoms.keys[k], @limit - top.room[0] + bottoms.spent[0][k]),
        )
        found += fitting.count_ones()
      }

      done += 1 + found + group.bottoms.size / sets_per_state
      bookmark.passed += shares
      bookmark.found += found
      if bookmark.found > most { return :too_many }
    }

    (bookmark.group, bookmark.passed) = (bookmark.group + 1, 0)
  }

  :whole
}

// Lists the halves a few at a time: the tops, and then the bottoms for each seam that those end in.
pub type Listing {
  pub readonly starts: Starts,  // It has them all once the listing is over, unless it has too many.
  pub readonly has_too_many: Bool = false,
  most: Int,
  regrets: List<Regrets> = [],
  descent: Descent? = none,
  unmatched: List<List<Half>> = [],  // The tops of each seam. The descent is for the last.
}

// Halves on their way down some rows.
type Descent {
  pending: List<Half>,
  finished: List<Half> = [],
  positions: Map<(u64, u8), Int> = Map(),
  arrivals: Int = 0,
}

// Taking a half down one row takes as long as extending this many states.
const half_work = 4

// It's for the states that follow any state that has this cost, and may list `most` halves at once.
// No limit may be more than `barred` above the cost.
pub fn Listing.new(
  squares: [Square],
  step: Step<max_depth>,
  limits: Limits<max_depth>,
  cost: Int,
  most: Int,
) -> Listing {
  starts = Starts { limit: limits.own }
  if limits.own <= cost { return Listing { starts, most } }

  (regrets, least) = regrets_of(squares, step)
  var firsts = List<Half>()
  for seam in 0..lanes {
    var room = [u8(0); bounds]
    for i in 0..bounds {
      room[i] =
        u8(max((if i == 0 { limits.own } else { limits.ahead[i - 1] }) - cost - least[i][seam], 0))
    }

    key = ((seam >> 1) & 0b0101) | ((seam >> 3) & 0b0010) | ((seam >> 2) & 0b1000)
    if room.all(left => left > 0) {
      firsts.push(Half { key: u64(key), room, seam: u8(seam), y: 0 })
    }
  }

  Listing { starts, most, regrets, descent: Descent { pending: firsts } }
}

pub fn Listing.is_over(self) -> Bool { @descent is none }

// Goes on until it's over, or has done about this much work, which is counted in states.
pub fn Listing.advance(edit self, work: Int) {
  var steps = work.ceil_div(half_work)
  while steps > 0 {
    var descent = @descent.take() else return
    rows = if @unmatched.is_empty() { @regrets.size / 2 } else { @regrets.size }
    descent.advance(@regrets[..rows], @most, edit steps)
    if descent.arrivals > @most {
      @has_too_many = true
    } else if descent.pending.is_empty() {
      @take_in(descent.finished)
    } else {
      @descent = descent
    }
  }
}

// Keeps the halves that a descent has found, and starts the next.
fn Listing.take_in(edit self, take halves: List<Half>) {
  if @unmatched.pop() is some(tops) {
    room = most_room(tops)
    bottoms = halves.chunks(lanes).map(some_halves => packed(some_halves, room))
    @starts.groups.push(Group { tops, bottoms })
  } else {
    halves.sort_by_int(top => top.seam)
    for tops in reverse halves.chunks_by(top => top.seam) { @unmatched.push(copy tops) }
  }

  tops = @unmatched.last() else return
  start = Half { key: 0, room: most_room(tops), seam: tops[0].seam, y: u8(@regrets.size / 2) }
  @descent = Descent { pending: [start] }
}

fn most_room(halves: [Half]) -> Room {
  var room = [u8(0); bounds]
  for half in halves {
    for i in 0..bounds { room[i] = max(room[i], half.room[i]) }
  }

  room
}

fn packed(halves: [Half], room: Room) -> Bottoms {
  var bottoms = Bottoms { keys: [0; lanes], spent: [[barred; lanes]; bounds] }
  for k, half in halves {
    bottoms.keys[k] = half.key
    for i in 0..bounds { bottoms.spent[i][k] = room[i] - half.room[i] }
  }

  bottoms
}

// The seam below each pattern.
const lower_seams: [[Seam; lanes]; 8] = list_lower_seams()

fn list_lower_seams() -> [[Seam; lanes]; 8] {
  var seams: [[Seam; lanes]; 8] = [[0; lanes]; 8]
  for cells in 0..8 {
    for lane in 0..lanes { seams[cells][lane] = u8((lane >> 2) | ((cells >> 1) << 4)) }
  }

  seams
}

// Also returns the least that the whole column can cost under each bound, from each seam at its
// top.
simd fn regrets_of(
  squares: [Square],
  step: Step<max_depth>,
) -> (List<Regrets>, [[u8; lanes]; bounds]) {
  var regrets = List<Regrets>.filled(squares.size, [[[0; lanes]; 8]; bounds])
  var least = [[u8(0); lanes]; bounds]
  for y in reverse 0..squares.size {
    least[0] = weigh(squares[y], least[0], edit regrets[y][0])
    for i in 1..bounds {
      least[i] =
        weigh(with_outlook(squares[y], step.outlooks[i - 1][y]), least[i], edit regrets[y][i])
    }
  }

  (regrets, least)
}

// Returns the least cost from each seam above the square, given that from each seam below it.
inline fn weigh(square: Square, below: [u8; lanes], edit regrets: [[u8; lanes]; 8]) -> [u8; lanes] {
  for cells in 0..8 {
    var onward = [u8(0); lanes]
    for k in 0..lanes {
      onward[k] = square[cells][k].saturating_add(below[lower_seams[cells][k]])
    }

    for pair in 0..4 {
      for k in 0..16 {
        regrets[(cells & 4) | pair][16 * (cells & 3) + k] = onward[16 * pair + k]
      }
    }
  }

  var least = [barred; lanes]
  for row in 0..8 {
    for k in 0..lanes { least[k] = min(least[k], regrets[row][k]) }
  }

  for row in 0..8 {
    for k in 0..lanes { regrets[row][k] = regrets[row][k].saturating_sub(least[k]) }
  }

  least
}

// Takes the halves on to the end of these rows, in every way that they have room for. Of those that
// differ only in cells that nothing else will see, it keeps the cheapest.
fn Descent.advance(edit self, regrets: [Regrets], most: Int, edit steps: Int) {
  while steps > 0 and @pending.pop() is some(half) {
    steps -= 1
    if half.y == regrets.size {
      @arrivals += 1
      if @arrivals > most { return }
      at = @positions.get_or_insert((half.key, half.seam), @finished.size)
      if at == @finished.size {
        @finished.push(half)
      } else if half.room[0] > @finished[at].room[0] {
        @finished[at] = half
      }

      continue
    }

    (costs, seam) = (regrets[half.y], half.seam)
    var affordable: u64 = 0
    for row in 0..8 { affordable |= u64(costs[0][row][seam] < half.room[0]) << row }
    each_bit(affordable, row => {
      var room = half.room, has_room = true
      for i in 0..bounds {
        room[i] = room[i].saturating_sub(costs[i][row][seam])
        has_room &= room[i] > 0
      }

      if has_room {
        @pending.push(Half {
          key: half.key | (u64(row >> 1) << (2 * half.y + 4)),
          room,
          seam: ((seam >> 2) & 3) | ((seam >> 1) & 16) | u8(((row & 3) << 2) | ((row & 4) << 3)),
          y: half.y + 1,
        })
      }
    })
  }
}
