// Prices that tell a search along a strip what its choices will cost later on.
//
// Each way to fill a seam has a price, which one of its two squares is paid and the other pays. So
// whatever the prices are, a picture's squares cost as much in all as it has live cells. Good
// prices leave each square's cheapest patterns those that a good picture has, and they're found by
// passing messages up and down the strip (it's a damped TRW-S). Bad prices only make a search
// slower.
import ./strip { Demand, Strip, max_rows, middle }
import ./views { Side, View, lanes, marked_patterns, views }

// What one live cell costs.
pub const unit = 16

// The cost of a pattern that isn't allowed. Any higher cost is cut down to this too.
pub const barred: u8 = 255

// Until they're settled, prices are kept in finer steps.
const fineness = 8
const max_price: i16 = 16 * unit * fineness
const max_push: i16 = 12 * unit * fineness
const never_used: i16 = 8 * max_price

// How many columns one core passes messages through at a time.
const block_length = 8

type Price = i16 where -max_price <= it <= max_price
type Seam = [Price; lanes]

// What a pattern costs its square.
type Cost = i16 where -4 * max_price <= it <= never_used

// The prices around some columns of squares. The seams at each end are also in the next block.
type Block {
  first: Int,
  length: Int,
  upright: List<Seam>,  // Item x * rows + y is on the left of square (first + x, y).
  level: List<Seam>,    // Item x * (rows + 1) + y is above it.
}

pub type Prices {
  pub readonly strip: Strip,
  patterns: List<[[u16; lanes]; 8]>,
  blocks: List<Block>,
  rounds_left: Int,
}

pub fn Prices.new(take strip: Strip, rounds: Int) -> Prices {
  blocks = List.filled_by(strip.length().ceil_div(block_length), i => {
    first = i * block_length
    Block { first, length: min(block_length, strip.length() - first), upright: [], level: [] }
  })

  Prices { patterns: marked_patterns(strip.rule), strip, blocks, rounds_left: max(rounds, 1) }
}

pub fn Prices.is_settled(self) -> Bool { @rounds_left == 0 }

// Passes messages to the far corner of the strip and back.
pub fn Prices.improve(edit self) {
  require not @is_settled()

  (strip, patterns, rows) = (@strip, @patterns[..], @strip.rows)
  @rounds_left -= 1
  is_last = @rounds_left == 0
  @blocks.parallel_each((_, edit block) => {
    block.upright.grow_to((block.length + 1) * rows, [0; lanes])
    block.level.grow_to(block.length * (rows + 1), [0; lanes])
    block.push_on(strip, patterns)
  })

  for i in 1..@blocks.size {
    @blocks.edit_two(i - 1, i, (edit before, edit after) => {
      after.upright[..rows].copy_from(before.upright.last_items(rows))
    })
  }

  @blocks.parallel_each((_, edit block) => {
    if is_last { block.settle(strip, patterns) } else { block.push_back(strip, patterns) }
  })

  for i in 1..@blocks.size {
    @blocks.edit_two(i - 1, i, (edit before, edit after) => {
      before.upright[before.length * rows..].copy_from(after.upright[..rows])
    })
  }
}

// The four seams of a square. It pays for the first two, and is paid for the others.
data Seams { left: Seam, top: Seam, right: Seam, bottom: Seam }

inline fn Block.seams(self, rows: Int, x: Int, y: Int) -> Seams {
  Seams {
    left: @upright[x * rows + y],
    top: @level[x * (rows + 1) + y],
    right: @upright[(x + 1) * rows + y],
    bottom: @level[x * (rows + 1) + y + 1],
  }
}

// Has each square pass some of its costs to the squares on its right and below it.
simd fn Block.push_on(edit self, strip: Strip, patterns: [[[u16; lanes]; 8]]) {
  rows = strip.rows
  for x in 0..@length {
    for y in 0..rows {
      (seams, demand) = (@seams(rows, x, y), strip.demand(@first + x, y))
      if @first + x + 1 < strip.length() {
        @upright[(x + 1) * rows + y] =
          pushed(seams.right, 1, share(:right, patterns, seams, demand))
      }

      if y + 1 < rows {
        @level[x * (rows + 1) + y + 1] =
          pushed(seams.bottom, 1, share(:bottom, patterns, seams, demand))
      }
    }
  }
}

simd fn Block.push_back(edit self, strip: Strip, patterns: [[[u16; lanes]; 8]]) {
  rows = strip.rows
  for x in reverse 0..@length {
    for y in reverse 0..rows {
      (seams, demand) = (@seams(rows, x, y), strip.demand(@first + x, y))
      if @first + x > 0 {
        @upright[x * rows + y] = pushed(seams.left, -1, share(:left, patterns, seams, demand))
      }

      if y > 0 {
        @level[x * (rows + 1) + y] = pushed(seams.top, -1, share(:top, patterns, seams, demand))
      }
    }
  }
}

// A pass heaps the costs up at its far end, so the last prices are halfway between those of two.
simd fn Block.settle(edit self, strip: Strip, patterns: [[[u16; lanes]; 8]]) {
  before = copy self
  @push_back(strip, patterns)
  for i, edit seam in @upright { seam = halfway(seam, before.upright[i]) }
  for i, edit seam in @level { seam = halfway(seam, before.level[i]) }
}

// lane.
inline fn halfway(one: Seam, other: Seam) -> Seam {
  var seam: Seam = [0; lanes]
  for k in 0..lanes {
    seam[k] = (one[k] + other[k] + fineness) >> (2 * fineness).trailing_zeros()
  }

  seam
}

inline fn pushed(seam: Seam, sign: i16, share: Seam) -> Seam {
  var moved: Seam = [0; lanes]
  for k in 0..lanes {
    moved[k] = max(min(seam[k] + sign * share[k], max_price), -max_price)
  }

  moved
}

// For each way to fill one seam, returns 13/32 of the least extra that it costs the square. With a
// half the floor would be higher, but the searches would have more near ties to look through.
inline fn share(side: Side, patterns: [[[u16; lanes]; 8]], seams: Seams, demand: Demand) -> Seam {
  var least: [Cost; lanes] = [never_used; lanes]
  for rest in 0..8 {
    costs = costs_in(views[Int(side)], patterns[Int(side)], rest, seams, demand, fineness)
    for k in 0..lanes { least[k] = min(least[k], costs[k]) }
  }

  var lowest: Cost = never_used
  for k in 0..lanes { lowest = min(lowest, least[k]) }
  var extra: Seam = [0; lanes]
  for k in 0..lanes {
    extra[k] = ((least[k] - lowest).clamp(0, max_push) * 13) >> 5
  }

  extra
}

inline fn costs_in(
  view: View,
  patterns: [[u16; lanes]; 8],
  rest: Int,
  seams: Seams,
  demand: Demand,
  scale: i16,
) -> [Cost; lanes] {
  var costs: [Cost; lanes] = [0; lanes]
  for k in 0..lanes {
    cost = i16(patterns[rest][k] & middle) * scale
      + seams.left[view.left[rest][k]]
      + seams.top[view.top[rest][k]]
      - seams.right[view.right[rest][k]]
      - seams.bottom[view.bottom[rest][k]]
    costs[k] = if patterns[rest][k] & demand.mask == demand.bits { cost } else { never_used }
  }

  costs
}

// What each pattern of a square costs, in the view from the side that a search comes from.
pub type Square = [[u8; lanes]; 8]

// The costs of a column of squares. Each is `base` less than it should be in all, so that the
// cheapest pattern of every square is free.
pub data Costs { squares: List<Square>, base: Int }

pub simd fn Prices.costs(self, x: Int, side: Side) -> Costs {
  require @is_settled()

  (block, view, patterns) = (@blocks[x / block_length], views[Int(side)], @patterns[Int(side)])
  var squares = List<Square>.filled(@strip.rows, [[0; lanes]; 8]), base = 0
  for y, edit square in squares {
    (seams, demand) = (block.seams(@strip.rows, x - block.first, y), @strip.demand(x, y))
    var costs: [[Cost; lanes]; 8] = [[0; lanes]; 8], least: [Cost; lanes] = [never_used; lanes]
    for rest in 0..8 {
      costs[rest] = costs_in(view, patterns, rest, seams, demand, 1)
      for k in 0..lanes { least[k] = min(least[k], costs[rest][k]) }
    }

    // A square with no allowed pattern must keep them all barred.
    var lowest: Cost = max_price
    for k in 0..lanes { lowest = min(lowest, least[k]) }
    for rest in 0..8 {
      for k in 0..lanes { square[rest][k] = u8(min(costs[rest][k] - lowest, barred)) }
    }

    base += lowest
  }

  Costs { squares, base }
}

// Returns the fewest additions that a picture can have, if its squares cost at least this much.
pub fn Prices.additions_for(self, cost: Int) -> Int {
  max(-(-cost).floor_div(unit) - @strip.fixed_live(), 0)
}
