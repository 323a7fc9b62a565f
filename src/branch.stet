// Finds every cheap enough way to add a column to a partial picture, for 64 pictures at a time.
//
// A pass up the rows works out the least that the rest of the column can cost from each. A pass
// down then takes the cheaper value of each cell, except in the rows that it's told to flip, and
// notes where one more flip would still be cheap enough. Those flips are later lanes' work, so
// every lane ends in a column, and no column is found twice.
import masks
import ./bits { each_bit }
import ./prices { Square, barred }
import ./step { Outlook, Step }
import ./strip { RowCount, max_rows }
import ./views { lanes }

// A partial picture. All that the rest can see of it is its last two columns, so that's the key:
// the cell in row y is bit 2 * y of the older one, and the next bit of the newer.
pub data State { key: u64, cost: i32, parent: u32 }

pub const older_column: u64 = 0x5555_5555_5555_5555

// A new state's cost has to be below `own`, and with each outlook it has to be below that limit.
pub data Limits<n> { own: Int, ahead: [Int; n] }

// The position of a state to extend, above 32 bits for the rows at which to take the dearer value.
type Task = u64

// It has found every state, or more than it may, or has done its work and can go on later.
pub type Ending = whole | too_many | paused

// How far `extend` has got.
pub type Cursor { pending: List<Task> = [], next: Int = 0, found: Int = 0 }

pub fn Cursor.new() -> Cursor { Cursor {} }

type Bytes = [u8; lanes]

// The three rows of a key that one square has.
type Window = u8 where it < lanes

type Windows = [[Window; lanes]; max_rows]

// For each row and each value of its square's three new cells, the least cost from there down.
type Onward = [[Bytes; 8]; max_rows]

// Calls `emit` with the key, the cost, the cost with the guide's outlook and the parent's position
// for each state that's within the limits, except that one step never costs `barred` or more with
// the guide's outlook. It may find `most` in all, and do about this much work, counted in states.
pub inline fn extend<n>(
  step: Step<n>,
  limits: Limits<n>,
  states: [State],
  most: Int,
  work: Int,
  edit cursor: Cursor,
  emit: fn(u64, Int, Int, Int),
) -> Ending {
  rows: RowCount = step.guided.size
  var pending = replace(edit cursor.pending, []), next = cursor.next, found = cursor.found, done = 0
  var windows: Windows = [[0; lanes]; max_rows], onward: Onward = [[[0; lanes]; 8]; max_rows]
  var tasks = [u64(0); lanes], keys = [u64(0); lanes], costs = [i32(0); lanes]
  pending.reserve(4 * lanes)
  while found <= most {
    while pending.size < lanes and next < states.size {
      pending.push(u64(next) << 32)
      next += 1
    }

    count = min(pending.size, lanes)
    if count == 0 or done >= work {
      cursor = Cursor { pending, next, found }
      return if count == 0 { :whole } else { :paused }
    }

    done += lanes
    for k, task in pending.last_items(count) {
      state = states[Int(task >> 32)]
      (tasks[k], keys[k], costs[k]) = (task, state.key, state.cost)
    }

    pending.truncate(pending.size - count)
    in_use = u64.max_value() >> (lanes - count)
    budget = room_under(limits.ahead[0], costs)
    cut_windows(keys, rows, edit windows)
    var total = weigh(step.guided[..rows], step.top, windows, edit onward)
    if in_use & masks.bitmask_x64(k => total[k] < budget[k]) == 0 { continue }

    var branches = [u64(0); max_rows]
    total = descend(onward, rows, step.top, tasks, total, budget, edit windows, edit branches)
    for y in 0..rows {
      each_bit(branches[y] & in_use, k => pending.push(tasks[k] | (u64(1) << y)))
    }

    var own = outlook(step.outlooks[0][..rows], windows)
    for k in 0..lanes { own[k] = total[k].saturating_sub(own[k]) }
    var kept = in_use & masks.bitmask_x64(k => total[k] < budget[k]) & under(limits.own, costs, own)
    for i in 1..n {
      var ahead = outlook(step.outlooks[i][..rows], windows)
      for k in 0..lanes { ahead[k] = ahead[k].saturating_add(own[k]) }
      kept &= under(limits.ahead[i], costs, ahead)
    }

    joined = join_windows(windows, rows)
    each_bit(kept, k => {
      emit(joined[k], Int(costs[k]) + own[k], Int(costs[k]) + total[k], Int(tasks[k] >> 32))
    })

    found += kept.count_ones()
  }

  :too_many
}

// Decides each lane's column, moves its windows on, and returns its cost. For each row, it sets the
// bits of the lanes that could also have flipped that one, below the last that they do flip.
inline fn descend(
  onward: Onward,
  rows: RowCount,
  top: u8,
  tasks: [Task; lanes],
  least: Bytes,
  budget: Bytes,
  edit windows: Windows,
  edit branches: [u64; max_rows],
) -> Bytes {
  var total = least, flipped = [u8(0); lanes], cells = [((top & 1) << 3) | ((top & 2) << 4); lanes]
  var flipping = [u64(0); max_rows]
  for y in 0..rows {
    if y % 8 == 0 {
      for k in 0..lanes { flipped[k] = u8((tasks[k] >> y) & 255) }
    }

    var dearer = [u8(0); lanes]
    flipping[y] = masks.bitmask_x64(k => flipped[k] & 1 != 0)
    for k in 0..lanes {
      (empty, live) = (pick(onward[y], 0, cells[k], k), pick(onward[y], 4, cells[k], k))
      is_flipped = flipped[k] & 1 != 0
      dearer[k] = total[k].saturating_add(max(empty, live) - min(empty, live))
      total[k] = if is_flipped { dearer[k] } else { total[k] }
      cells[k] = (cells[k] >> 2) | if (live < empty) != is_flipped { 32 } else { 0 }
      flipped[k] >>= 1
    }

    for k in 0..lanes {
      windows[y][k] = ((windows[y][k] >> 1) & 0b010101) | (cells[k] & 0b101010)
    }

    branches[y] = masks.bitmask_x64(k => dearer[k] < budget[k])
  }

  var flips_below: u64 = 0
  for y in reverse 0..rows {
    flips_below |= flipping[y]
    branches[y] &= ~flips_below
  }

  total
}

inline fn outlook(rows: [Outlook], windows: Windows) -> Bytes {
  require rows.size <= max_rows

  var sum = [u8(0); lanes]
  for y, row in rows {
    for k in 0..lanes { sum[k] = sum[k].saturating_add(row[windows[y][k]]) }
  }

  sum
}

// Returns how much each lane may spend, as far as a byte can say.
inline fn room_under(limit: Int, costs: [i32; lanes]) -> Bytes {
  (high, low) = (i32(limit), i32(limit - barred))
  var room = [u8(0); lanes]
  for k in 0..lanes { room[k] = u8(high - costs[k].clamp(low, high)) }
  room
}

// A lane with more room than a byte can say is always kept, which only costs time.
inline fn under(limit: Int, costs: [i32; lanes], spent: Bytes) -> u64 {
  room = room_under(limit, costs)
  masks.bitmask_x64(k => (spent[k] < room[k]) | (room[k] == barred))
}

// Bits 3 and 5 of `cells` are the two new cells above the one that's being decided.
inline fn pick(onward: [Bytes; 8], first: Int, cells: u8, k: Int) -> u8 {
  without_lower = if cells & 8 != 0 { onward[first + 1][k] } else { onward[first][k] }
  with_lower = if cells & 8 != 0 { onward[first + 3][k] } else { onward[first + 2][k] }
  if cells & 32 != 0 { with_lower } else { without_lower }
}

// Each byte of the keys has four rows, and a window may run on into the next.
inline fn cut_windows(keys: [u64; lanes], rows: RowCount, edit windows: Windows) {
  var low = [u8(0); lanes], high = [u8(0); lanes]
  for k in 0..lanes { low[k] = u8(keys[k] & 255) }
  for byte in 0..rows.ceil_div(4) {
    y = 4 * byte
    for k in 0..lanes { windows[y][k] = low[k] & 63 }
    for k in 0..lanes { windows[y + 1][k] = low[k] >> 2 }
    if y + 2 >= rows { break }

    for k in 0..lanes { high[k] = u8((keys[k] >> (8 * byte + 8)) & 255) }
    for k in 0..lanes { windows[y + 2][k] = (low[k] >> 4) | ((high[k] & 3) << 4) }
    for k in 0..lanes { windows[y + 3][k] = (low[k] >> 6) | ((high[k] & 15) << 2) }
    low = high
  }
}

inline fn join_windows(windows: Windows, rows: RowCount) -> [u64; lanes] {
  var keys = [u64(0); lanes]
  for third in 0..(rows + 2).ceil_div(3) {
    y = min(3 * third, rows - 1)
    for k in 0..lanes { keys[k] |= u64(windows[y][k]) << (2 * y) }
  }

  keys
}

// Fills in `onward`, and returns the cost of each lane's cheapest column.
inline fn weigh(squares: [Square], top: u8, windows: Windows, edit onward: Onward) -> Bytes {
  require squares.size <= max_rows

  var below = [[u8(0); lanes]; 4]
  for y, square in reverse squares {
    var least = [[u8(0); lanes]; 4]
    for cells in 0..4 {
      for k in 0..lanes {
        empty = square[cells][windows[y][k]].saturating_add(below[cells / 2][k])
        live = square[cells + 4][windows[y][k]].saturating_add(below[cells / 2 + 2][k])
        (onward[y][cells][k], onward[y][cells + 4][k]) = (empty, live)
        least[cells][k] = min(empty, live)
      }
    }

    below = least
  }

  var cheapest = [u8(0); lanes]
  for k in 0..lanes { cheapest[k] = min(onward[0][top][k], onward[0][top + 4][k]) }
  cheapest
}
