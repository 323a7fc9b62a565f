// Prices that tell a search along a strip what its choices will cost later on.
//
// Each way to fill a seam has a price, which one of its two squares is paid and the other pays. So
// whatever the prices are, a picture's squares cost as much in all as its cells do. Good
// prices leave each square's cheapest patterns those that a good picture has, and they're found by
// passing messages up and down the strip (it's a damped TRW-S). Bad prices only make a search
// slower.
import ./stint { stint_squares }
import ./strip { CellCost, Constraint, Strip }
import ./views { Side, View, lanes, views }

// What one live cell costs, on a strip with no soft cells.
pub const unit = 16

// The cost of a pattern that isn't allowed. Any higher cost is cut down to this too.
pub const barred: u8 = 255

// Until they're settled, prices are kept in finer steps.
const fineness = 8
const max_price: i16 = 16 * unit * fineness
const max_push: i16 = 12 * unit * fineness
const ruled_out: i16 = 9000
const max_cost: i16 = 3 * ruled_out + 2 * max_price

// How many columns one core passes messages through at a time.
const block_length = 8

type Price = i16 where -max_price <= it <= max_price

// The price of each way to fill one seam.
type SeamPrices = [Price; lanes]

// A pattern's cost is a sum of tolls. One of them is for its middle cell.
type Toll = i16 where -max_price <= it <= ruled_out
type Cost = i16 where -5 * max_price <= it <= max_cost

// That one, for each side's view.
type OwnCosts = [[[Toll; lanes]; 8]; 5]

// The prices around some columns of squares. The seams at each end are also in the next block.
type Block {
  first: Int,
  length: Int,
  upright: List<SeamPrices>,  // Item x * rows + y is on the left of square (first + x, y).
  level: List<SeamPrices>,    // Item x * (rows + 1) + y is above it.
  is_active: Bool = true,     // It takes part in every round, and not just the last.
  is_refined: Bool = false,
}

// A round is a pass onward through every block, and then a pass back.
type Heading = onward | back

pub type Prices {
  pub readonly strip: Strip,
  pub readonly per_cell: CellCost,  // What a live cell costs, unless it's soft.
  own_costs: Box<[OwnCosts; 4]>,    // For each kind of middle cell.
  blocks: List<Block>,
  rounds_left: Int,
  heading: Heading = :onward,
  next_block: Int = 0,  // Where the pass goes on after a pause.
}

pub fn Prices.new(take strip: Strip, rounds: Int) -> Prices {
  blocks = List.filled_by(strip.length().ceil_div(block_length), i => {
    first = i * block_length
    Block { first, length: min(block_length, strip.length() - first), upright: [], level: [] }
  })

  var prices = Prices {
    own_costs: Box.of([[[[0; lanes]; 8]; 5]; 4]),
    per_cell: if strip.has_soft() { strip.rate.per_cell } else { unit },
    strip,
    blocks,
    rounds_left: max(rounds, 1),
  }

  prices.set_own_costs(fineness)
  prices
}

inline fn kind_of(is_checked: Bool, is_soft: Bool) -> Int { Int(is_checked) + 2 * Int(is_soft) }

fn Prices.set_own_costs(edit self, scale: Int) {
  (per_cell, per_loss) =
    (i16(scale * @per_cell), i16(scale * @strip.rate.per_cell * @strip.rate.additions))
  for side, view in views {
    for rest in 0..8 {
      for k in 0..lanes {
        is_live = view.is_live[rest][k]
        (cost, loss): (Toll, Toll) = if is_live { (per_cell, 0) } else { (0, per_loss) }
        is_kept = @strip.rule.keeps(is_live, view.neighbors[rest][k])
        @own_costs[kind_of(false, false)][side][rest][k] = cost
        @own_costs[kind_of(true, false)][side][rest][k] = if is_kept { cost } else { ruled_out }
        @own_costs[kind_of(false, true)][side][rest][k] = loss
        @own_costs[kind_of(true, true)][side][rest][k] = if is_kept { loss } else { ruled_out }
      }
    }
  }
}

pub fn Prices.is_settled(self) -> Bool { @rounds_left == 0 }

// Passes messages to the far corner of the strip and back, or through a stint of its squares.
// Returns the work, counted in states.
pub fn Prices.improve(edit self, stint: Int = stint_squares) -> Int {
  require not @is_settled()

  if @rounds_left == 1 and @heading is :onward and @next_block == 0 {
    for edit block in @blocks { block.is_active = true }
  }

  var active_columns = 0
  count = stint.ceil_div(block_length * @strip.rows)
  if @heading is :onward { active_columns += @pass(count) }
  if @heading is :back { active_columns += @pass(count) }
  2 * @strip.rows * active_columns
}

// Takes the pass through up to so many more blocks, and returns how many columns took part. Within
// a pass the blocks don't depend on each other, so it takes them in the same order either way.
fn Prices.pass(edit self, count: Int) -> Int {
  (strip, heading, is_last) = (@strip, @heading, @rounds_left == 1)
  own_costs: [OwnCosts; 4] = @own_costs
  (first, end) = (@next_block, min(@next_block + count, @blocks.size))
  @blocks[first..end].parallel_each((_, edit block) => {
    if not block.is_active { return }
    match heading {
      :onward => {
        block.make_room(strip.rows)
        block.push_on(strip, own_costs)
      }
      :back if is_last => block.settle(strip, own_costs)
      :back => block.push_back(strip, own_costs)
    }
  })

  @next_block = end
  if end == @blocks.size { @end_pass() }
  @blocks[first..end].sum(block => block.length * Int(block.is_active))
}

fn Prices.end_pass(edit self) {
  @share_seams()
  @next_block = 0
  match @heading {
    :onward => @heading = :back
    :back => {
      (@heading, @rounds_left) = (:onward, @rounds_left - 1)
      if @is_settled() { @set_own_costs(1) }
    }
  }
}

// Has each block that took part hand the seams at its far end to the block that shares them.
fn Prices.share_seams(edit self) {
  (rows, heading) = (@strip.rows, @heading)
  for i in 1..@blocks.size {
    @blocks.edit_two(i - 1, i, (edit before, edit after) => match heading {
      :onward => if before.is_active {
        after.upright[..rows].copy_from(before.upright[before.length * rows..])
      }
      :back => if after.is_active {
        before.upright[before.length * rows..].copy_from(after.upright[..rows])
      }
    })
  }
}

// A block has no prices until its first pass, so that setting up a long strip is quick.
fn Block.make_room(edit self, rows: Int) {
  @upright.grow_to((@length + 1) * rows, [0; lanes])
  @level.grow_to(@length * (rows + 1), [0; lanes])
}

// Where the cells are so crowded that few patterns can really be used, the prices take far longer
// to learn that. This unsettles them, for more rounds around these columns, and changes every cost.
// It returns false, and does nothing, if it has already done so for them all.
pub fn Prices.refine(edit self, columns: [Int], rounds: Int) -> Bool {
  require @is_settled(), rounds > 0

  fresh = columns.map(x => x / block_length).filter(i => not @blocks[i].is_refined)
  if fresh.is_empty() { return false }

  for edit block in @blocks {
    block.is_active = false
    for edit seam in block.upright { make_finer(edit seam) }
    for edit seam in block.level { make_finer(edit seam) }
  }

  for i in fresh {
    @blocks[i].is_refined = true
    for edit block in @blocks[
      max(i - refined_blocks, 0)..min(i + refined_blocks + 1, @blocks.size)
    ] {
      block.is_active = true
    }
  }

  @rounds_left = rounds
  @set_own_costs(fineness)
  true
}

// How many blocks on each side of a column are refined with it.
const refined_blocks = 2

fn make_finer(edit seam: SeamPrices) {
  for edit price in seam { price *= fineness }
}

// What the four seams of a square add to its patterns' costs. The first two also rule out the
// patterns that go against its fixed cells, since between them they have all nine.
data Tolls { left: [Toll; lanes], right: [Toll; lanes], top: SeamPrices, bottom: SeamPrices }

inline fn Block.tolls(self, rows: Int, x: Int, y: Int, constraint: Constraint) -> Tolls {
  (left, right) = (@upright[x * rows + y], @upright[(x + 1) * rows + y])
  var tolls = Tolls {
    left: [0; lanes],
    right: [0; lanes],
    top: @level[x * (rows + 1) + y],
    bottom: @level[x * (rows + 1) + y + 1],
  }

  for k in 0..lanes {
    tolls.left[k] = if constraint.left.allows(k) { left[k] } else { ruled_out }
    tolls.right[k] = if constraint.right.allows(k) { -right[k] } else { ruled_out }
  }

  tolls
}

// Has each square pass some of its costs to the squares on its right and below it.
simd fn Block.push_on(edit self, strip: Strip, own_costs: [OwnCosts; 4]) {
  rows = strip.rows
  for diagonal in 0..@length + rows - 1 {
    for x in max(diagonal - rows + 1, 0)..min(diagonal + 1, @length) {
      y = diagonal - x
      constraint = strip.constraint_at(@first + x, y)
      (tolls, own) = (
        @tolls(rows, x, y, constraint),
        own_costs[kind_of(constraint.is_checked, constraint.is_soft)],
      )
      (right, bottom) = (least_costs(:right, own, tolls), least_costs(:bottom, own, tolls))
      lowest = lowest_of(right, ruled_out)
      if @first + x + 1 < strip.length() {
        push(edit @upright[(x + 1) * rows + y], 1, right, lowest)
      }

      if y + 1 < rows { push(edit @level[x * (rows + 1) + y + 1], 1, bottom, lowest) }
    }
  }
}

simd fn Block.push_back(edit self, strip: Strip, own_costs: [OwnCosts; 4]) {
  rows = strip.rows
  for diagonal in reverse 0..@length + rows - 1 {
    for x in max(diagonal - rows + 1, 0)..min(diagonal + 1, @length) {
      y = diagonal - x
      constraint = strip.constraint_at(@first + x, y)
      (tolls, own) = (
        @tolls(rows, x, y, constraint),
        own_costs[kind_of(constraint.is_checked, constraint.is_soft)],
      )
      (left, top) = (least_costs(:left, own, tolls), least_costs(:top, own, tolls))
      lowest = lowest_of(left, ruled_out)
      if @first + x > 0 { push(edit @upright[x * rows + y], -1, left, lowest) }
      if y > 0 { push(edit @level[x * (rows + 1) + y], -1, top, lowest) }
    }
  }
}

// A pass heaps the costs up at its far end, so the last prices are halfway between those of two.
simd fn Block.settle(edit self, strip: Strip, own_costs: [OwnCosts; 4]) {
  before = copy self
  @push_back(strip, own_costs)
  for i, edit seam in @upright { seam = halfway(seam, before.upright[i]) }
  for i, edit seam in @level { seam = halfway(seam, before.level[i]) }
}

inline fn halfway(one: SeamPrices, other: SeamPrices) -> SeamPrices {
  var seam: SeamPrices = [0; lanes]
  for k in 0..lanes {
    seam[k] = (one[k] + other[k] + fineness) >> (2 * fineness).trailing_zeros()
  }

  seam
}

// Passes on 7/16 of the extra that each way to fill a seam costs the square. With a half the floor
// would be higher, but the searches would have more near ties to look through.
inline fn push(edit seam: SeamPrices, sign: i16, costs: [Cost; lanes], lowest: Lowest) {
  for k in 0..lanes {
    share = ((costs[k].clamp(lowest, lowest + max_push) - lowest) * 7) >> 4
    seam[k] = (seam[k] + sign * share).clamp(-max_price, max_price)
  }
}

type Lowest = Cost where it <= ruled_out

inline fn lowest_of(costs: [Cost; lanes], at_most: Lowest) -> Lowest {
  var lowest = at_most
  for k in 0..lanes { lowest = min(lowest, costs[k]) }
  lowest
}

// Returns the least that the square can cost with each way to fill one seam. The last of the other
// three cells is in only two seams, so it's chosen before the rest are added.
inline fn least_costs(side: Side, own: OwnCosts, tolls: Tolls) -> [Cost; lanes] {
  (view, middles) = (views[Int(side)], own[Int(side)])
  var least: [Partial; lanes] = [max_partial; lanes]
  for rest in 0..4 {
    for k in 0..lanes {
      without = middles[rest][k] + far_tolls(side, view, rest, k, tolls)
      with_it = middles[rest + 4][k] + far_tolls(side, view, rest + 4, k, tolls)
      near = if side is :left | :right {
        tolls.top[view.top[rest][k]]
      } else {
        tolls.left[view.left[rest][k]]
      }

      least[k] = min(least[k], min(without, with_it) + near)
    }
  }

  var costs: [Cost; lanes] = [0; lanes]
  for k in 0..lanes {
    costs[k] = match side {
      :left => min(least[k], max_cost - ruled_out) + tolls.left[k]
      :right | :mirrored => min(least[k], max_cost - ruled_out) + tolls.right[k]
      :top => least[k] + tolls.top[k]
      :bottom => least[k] - tolls.bottom[k]
    }
  }

  costs
}

const max_partial = max_cost - max_price
type Partial = i16 where -4 * max_price <= it <= max_partial

inline fn far_tolls(side: Side, view: View, rest: Int, k: Int, tolls: Tolls) -> i16 {
  match side {
    :right | :mirrored => tolls.left[view.left[rest][k]] - tolls.bottom[view.bottom[rest][k]]
    :left | :top => tolls.right[view.right[rest][k]] - tolls.bottom[view.bottom[rest][k]]
    :bottom => tolls.right[view.right[rest][k]] + tolls.top[view.top[rest][k]]
  }
}

inline fn costs_in(view: View, rest: Int, own: [Toll; lanes], tolls: Tolls) -> [Cost; lanes] {
  var costs: [Cost; lanes] = [0; lanes]
  for k in 0..lanes {
    costs[k] = own[k]
      + tolls.left[view.left[rest][k]]
      + tolls.right[view.right[rest][k]]
      + tolls.top[view.top[rest][k]]
      - tolls.bottom[view.bottom[rest][k]]
  }

  costs
}

// What each pattern of a square costs, in the view from the side that a search comes from.
pub type Square = [[u8; lanes]; 8]

// The costs of a column of squares. Each is `base` less than it should be in all, so that the
// cheapest pattern of every square is free.
pub data Costs { squares: List<Square>, base: Int }

pub simd fn Prices.costs(self, x: Int, side: Side) -> Costs {
  require @is_settled(), side is :left | :mirrored

  if side is :left { @costs_from(x, :left) } else { @costs_from(x, :mirrored) }
}

inline fn Prices.costs_from(self, x: Int, side: Side) -> Costs {
  block = @blocks[x / block_length]
  var squares = List<Square>.filled(@strip.rows, [[0; lanes]; 8]), base = 0
  for y, edit square in squares {
    constraint = @strip.constraint_at(x, y)
    (tolls, own) = (
      block.tolls(@strip.rows, x - block.first, y, constraint),
      @own_costs[kind_of(constraint.is_checked, constraint.is_soft)],
    )
    var costs: [[Cost; lanes]; 8] = [[0; lanes]; 8], least: [Cost; lanes] = [max_cost; lanes]
    for rest in 0..8 {
      costs[rest] = costs_in(views[Int(side)], rest, own[Int(side)][rest], tolls)
      for k in 0..lanes { least[k] = min(least[k], costs[rest][k]) }
    }

    // A square with no allowed pattern must keep them all barred.
    lowest = lowest_of(least, max_price)
    for rest in 0..8 {
      for k in 0..lanes {
        square[rest][k] = u8(costs[rest][k].clamp(lowest, lowest + barred) - lowest)
      }
    }

    base += lowest
  }

  Costs { squares, base }
}

// Returns the least that a picture can weigh, if its squares cost at least this much.
pub fn Prices.weight_for(self, cost: Int) -> Int {
  spec fixed = @strip.fixed_live()
  claim every weight: Size { (@per_cell * (fixed + weight) >= cost) == (weight >= result) }

  max(-(-cost).floor_div(@per_cell) - @strip.fixed_live(), 0)
}
