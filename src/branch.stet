// Finds every cheap enough way to add a column to a partial picture, for 64 pictures at a time.
//
// A pass up the rows works out the least that the rest of the column can cost from each. A pass
// down then takes the cheaper value of each cell, except in the rows that it's told to flip, and
// notes where one more flip would still be cheap enough. Those flips are later lanes' work, so
// every lane ends in a column, and no column is found twice.
import masks
import ./prices { barred }
import ./step { Step }
import ./strip { max_rows }
import ./views { lanes }

// A partial picture. All that the rest can see of it is its last two columns, so that's the key:
// the cell in row y is bit 2 * y of the older one, and the next bit of the newer.
pub data State { key: u64, cost: i32, parent: u32 }

// A new state's cost has to be below `own`, and with each outlook it has to be below that limit.
pub data Limits<n> { own: Int, ahead: [Int; n] }

// A state to extend, and the rows at which to take the dearer value.
data Task { state: u32, flips: u32 }

type Bytes = [u8; lanes]

// The three rows of a key that one square has.
type Window = u8 where it < lanes

// Room to work in, which is kept between calls since it takes a while to clear.
pub type Scratch {
  tasks: List<Task> = [],
  windows: [[Window; lanes]; max_rows] = [[0; lanes]; max_rows],
  // For each row and each value of the square's three new cells, the cost from there down.
  onward: [[Bytes; 8]; max_rows] = [[[0; lanes]; 8]; max_rows],
}

pub fn Scratch.new() -> Scratch { Scratch {} }

// Calls `emit` with the key, the cost, the cost with the guide's outlook and the parent's position
// for each state that's within the limits, except that one step never costs `barred` or more with
// the guide's outlook. It stops, and returns false, once it has found more than `most`.
pub inline fn extend<n>(
  step: Step<n>,
  limits: Limits<n>,
  states: [State],
  most: Int,
  edit scratch: Scratch,
  emit: fn(u64, Int, Int, Int),
) -> Bool {
  rows = step.guided.size
  var next = 0, found = 0
  scratch.tasks.clear()
  while found <= most {
    while scratch.tasks.size < lanes and next < states.size {
      scratch.tasks.push(Task { state: u32(next), flips: 0 })
      next += 1
    }

    count = min(scratch.tasks.size, lanes)
    if count == 0 { return true }

    var tasks = [Task { state: 0, flips: 0 }; lanes], keys = [u64(0); lanes]
    var flips = [u32(0); lanes], costs = [i32(0); lanes], first_free = [u8(0); lanes]
    for k, task in scratch.tasks.last_items(count) {
      state = states[task.state]
      (tasks[k], keys[k], costs[k]) = (task, state.key, state.cost)
      (flips[k], first_free[k]) = (task.flips, u8(task.flips.bit_width()))
    }

    scratch.tasks.truncate(scratch.tasks.size - count)
    in_use = u64.max_value() >> (lanes - count)
    budget = room_under(limits.ahead[0], costs)
    scratch.cut_windows(keys, rows)
    var total = scratch.weigh(step)
    if in_use & masks.bitmask_x64(k => total[k] < budget[k]) == 0 { continue }

    var outlooks = [[u8(0); lanes]; n], flipped = [u8(0); lanes], cells = [u8(0); lanes]
    var branches = [u64(0); max_rows]
    for k in 0..lanes { cells[k] = ((step.top & 1) << 3) | ((step.top & 2) << 4) }
    for y in 0..rows {
      if y % 8 == 0 {
        for k in 0..lanes { flipped[k] = u8((flips[k] >> y) & 255) }
      }

      var dearer = [u8(0); lanes]
      for k in 0..lanes {
        empty = pick(scratch.onward[y], 0, cells[k], k)
        live = pick(scratch.onward[y], 4, cells[k], k)
        is_flipped = flipped[k] & 1 != 0
        dearer[k] = total[k].saturating_add(max(empty, live) - min(empty, live))
        total[k] = if is_flipped { dearer[k] } else { total[k] }
        cells[k] = (cells[k] >> 2) | if (live < empty) != is_flipped { 32 } else { 0 }
        flipped[k] >>= 1
      }

      for k in 0..lanes {
        scratch.windows[y][k] = ((scratch.windows[y][k] >> 1) & 0b010101) | (cells[k] & 0b101010)
      }

      for i in 0..n {
        for k in 0..lanes {
          outlooks[i][k] = outlooks[i][k].saturating_add(step.outlooks[y][i][scratch.windows[y][k]])
        }
      }

      row = u8(y)
      branches[y] = masks.bitmask_x64(k => (dearer[k] < budget[k]) & (first_free[k] <= row))
    }

    for y in 0..rows {
      each_lane(branches[y] & in_use, k => {
        scratch.tasks.push(Task { state: tasks[k].state, flips: tasks[k].flips | (u32(1) << y) })
      })
    }

    var kept = in_use & masks.bitmask_x64(k => total[k] < budget[k]), own = [u8(0); lanes]
    for k in 0..lanes { own[k] = total[k].saturating_sub(outlooks[0][k]) }
    kept &= under(limits.own, costs, own)
    for i in 1..n {
      for k in 0..lanes { outlooks[i][k] = outlooks[i][k].saturating_add(own[k]) }
      kept &= under(limits.ahead[i], costs, outlooks[i])
    }

    keys = scratch.join_windows(rows)
    each_lane(
      kept,
      k => emit(keys[k], Int(costs[k]) + own[k], Int(costs[k]) + total[k], tasks[k].state),
    )
    found += kept.count_ones()
  }

  false
}

// Returns how much each lane may spend, as far as a byte can say.
inline fn room_under(limit: Int, costs: [i32; lanes]) -> Bytes {
  (high, low) = (i32(limit), i32(limit - barred))
  var room = [u8(0); lanes]
  for k in 0..lanes { room[k] = u8.wrap(high -% max(min(costs[k], high), low)) }
  room
}

// A lane with more room than a byte can say is always kept, which only costs time.
inline fn under(limit: Int, costs: [i32; lanes], spent: Bytes) -> u64 {
  room = room_under(limit, costs)
  masks.bitmask_x64(k => (spent[k] < room[k]) | (room[k] == barred))
}

// Bits 3 and 5 of `cells` are the two new cells above the one that's being decided.
inline fn pick(onward: [Bytes; 8], first: Int, cells: u8, k: Int) -> u8 {
  without_lower = if cells & 8 != 0 { onward[first + 1][k] } else { onward[first][k] }
  with_lower = if cells & 8 != 0 { onward[first + 3][k] } else { onward[first + 2][k] }
  if cells & 32 != 0 { with_lower } else { without_lower }
}

inline fn Scratch.cut_windows(edit self, keys: [u64; lanes], rows: Int) {
  var bits = [u8(0); lanes], window = [u8(0); lanes]
  for y in 0..rows + 2 {
    if y % 4 == 0 {
      for k in 0..lanes { bits[k] = u8((keys[k] >> (2 * y)) & 255) }
    }

    for k in 0..lanes {
      window[k] = ((window[k] >> 2) & 15) | ((bits[k] & 3) << 4)
      bits[k] >>= 2
    }

    if y >= 2 {
      for k in 0..lanes { @windows[y - 2][k] = window[k] & 63 }
    }
  }
}

inline fn Scratch.join_windows(self, rows: Int) -> [u64; lanes] {
  var keys = [u64(0); lanes]
  for third in 0..=rows / 3 + 1 {
    y = min(3 * third, rows - 1)
    for k in 0..lanes { keys[k] |= u64(@windows[y][k]) <<% (2 * y) }
  }

  keys
}

// Fills in `onward`, and returns the cost of each lane's cheapest column.
inline fn Scratch.weigh<n>(edit self, step: Step<n>) -> Bytes {
  var below = [[u8(0); lanes]; 4]
  for y in reverse 0..step.guided.size {
    (square, window) = (step.guided[y], @windows[y])
    var onward = [[u8(0); lanes]; 8]
    for cells in 0..8 {
      for k in 0..lanes {
        onward[cells][k] = square[cells][window[k]].saturating_add(below[cells / 2][k])
      }
    }

    for cells in 0..4 {
      for k in 0..lanes {
        below[cells][k] = min(onward[cells][k], onward[cells + 4][k])
      }
    }

    @onward[y] = onward
  }

  var cheapest = [u8(0); lanes]
  for k in 0..lanes {
    cheapest[k] = min(@onward[0][step.top][k], @onward[0][step.top + 4][k])
  }

  cheapest
}

pub inline fn each_lane(mask: u64, visit: fn(masks.Lane64)) {
  var remaining = mask
  while remaining != 0 {
    visit(remaining.trailing_zeros())
    remaining &= remaining - 1
  }
}
