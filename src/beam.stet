// A search along a strip that keeps only the most promising partial pictures at each column. With a
// width of a thousand or so it nearly always finds the best picture, but it can't show that.
import ./area { Point }
import ./bits { each_bit }
import ./branch { Limits, State, older_column }
import ./prices { Prices, barred, unit }
import ./step { Feed, Step, max_depth, step_of }
import ./strip { Strip }
import ./wave { Layer, Tally, Wave }

// About how much the limit has to rise to let through twice as many states.
const doubling = 9

// How many columns it goes back when it's blocked, at first and at most.
const least_retreat = 8
const most_retreat = 16

// What it takes to make one column's tables, counted in states.
pub const column_work = 200

// A picture, as its state before each column of squares and after the last.
pub type Path = List<State>

// How many states to keep. Where none can go on, the beam goes back and tries again with more.
pub data Width { usual: Int, most: Int }

pub type Beam {
  pub readonly x: Int,                   // The next column to cross.
  pub readonly blocked_at: Int? = none,  // A column that it has yet to find a way across.
  pub readonly is_stuck: Bool = false,   // It has given up on that column.
  // The least cost it has seen before each column, from its first.
  pub readonly cheapest: List<i32>,
  pub readonly base: Int = 0,  // What the costs leave out, for the columns that it has crossed.
  pub readonly work: Int = 0,
  widths: Width,
  width: Int,
  wide_until: Int = 0,
  furthest: Int,
  limit: Int,
  feed: Feed,
  steps: List<(Step<1>, Int)> = [],  // Each is with its column's base.
  wave: Wave,
  layers: List<Layer> = [],  // The waves so far.
  closed_layers: Int = 0,    // These first ones have only the ancestors of the rest.
}

// Starts from one state, before column x.
pub fn Beam.new(x: Int, start: State, widths: Width) -> Beam {
  Beam {
    x,
    cheapest: [start.cost],
    widths,
    width: widths.usual,
    furthest: x,
    limit: start.cost + 4 * unit,
    feed: Feed.forward_from(x),
    wave: Wave(Layer.of([start])),
  }
}

pub fn Beam.from_start(strip: Strip, widths: Width) -> Beam {
  Beam(0, State { key: strip.live_in(0), cost: 0, parent: 0 }, widths)
}

// Changes the usual width from here on.
pub fn Beam.set_width(edit self, usual: Int) { @widths.usual = usual }

// Crosses one more column, or goes back, or gets stuck.
pub fn Beam.advance(edit self, prices: Prices) {
  if @steps.is_empty() {
    @steps = @feed.take_batch(prices, (_, columns, top) => {
      (step_of(columns, [max_depth], top), columns[0].base)
    })
  }

  (step, base) = @steps.pop() else panic("the strip has another column")
  @work += column_work
  tally = @extend(step)
  if tally.found == 0 { return @retreat() }

  @layers.push(@wave.take_layer())
  @wave.merge()
  @cheapest.push(i32(tally.least))
  if @x == @furthest {
    (@furthest, @base, @blocked_at) = (@x + 1, @base + base, none)
  }

  @x += 1
  if @x >= @wide_until { @width = @widths.usual }
  @limit = min(@limit + @correction(tally), tally.least_guided + @span()) + unit / 4
  if @layers.size - @closed_layers >= most_retreat + least_retreat { @forget() }
}

fn Beam.retreat(edit self) {
  distance = if @blocked_at is none { least_retreat } else { most_retreat }
  @blocked_at = @furthest
  if @width >= @widths.most { @is_stuck = true } else { @go_back(distance, 4 * @width) }
}

// Goes over the last few columns again with more states, unless it already had more.
pub fn Beam.look_again(edit self, width: Int) {
  if min(width, @widths.most) >= 2 * @width { @go_back(least_retreat, width) }
}

fn Beam.go_back(edit self, distance: Int, width: Int) {
  @width = min(width, @widths.most)
  @wide_until = @furthest + 3
  back = min(distance, @layers.size - @closed_layers)
  if back > 0 {
    @wave = Wave(@layers.split_off(@layers.size - back).swap_remove(0))
  }

  @x -= back
  @cheapest.truncate(@cheapest.size - back)
  @limit = @cheapest[@cheapest.size - 1] + 4 * unit
  @feed = Feed.forward_from(@x)
  @steps.clear()
}

// States that cost this much more than the best are hopeless, even if there's room for them.
fn Beam.span(self) -> Int { unit * max(u64(@width).bit_width() - 3, 5) }

// Returns a change to the limit that would have let through about as many states as are wanted.
fn Beam.correction(self, tally: Tally) -> Int {
  doublings = (F64(@width) / F64(max(tally.found, 1))).log2()
  (F64(doubling) * doublings).to_int_clamped(-2 * unit, 3 * unit)
}

// Looks for a limit that lets through about the right number of states.
fn Beam.extend(edit self, step: Step<1>) -> Tally {
  hopeless = @limit + barred
  var too_low: Int? = none, too_high: Int? = none
  loop {
    tally = @wave.extend(step, Limits { own: @limit, ahead: [@limit] }, 3 * @width)
    @work += @wave.size() + tally.found
    if tally.ending is :too_many {
      if too_low == @limit - 1 { return tally }
      too_high = @limit
    } else if tally.found == 0 {
      if @limit >= hopeless { return tally }
      too_low = @limit
    } else {
      is_enough = 8 * tally.found >= 5 * @width or @limit + unit >= tally.least_guided + @span()
      if is_enough or too_high is not none { return tally }
      too_low = @limit
    }

    @limit = match (too_low, too_high) {
      (some(low), some(high)) => (low + high + 1) >> 1
      (none, some(high)) => high - unit
      else => @limit + max(@correction(tally), doubling)
    }
  }
}

// Drops the states that have no descendants in a layer that it could still go back to.
fn Beam.forget(edit self) {
  recent = @layers.size - most_retreat
  for i in reverse 0..recent {
    var has_shrunk = false
    @layers.edit_two(i, i + 1, (edit layer, edit next) => {
      has_shrunk = layer.keep_parents_of(edit next)
    })

    if not has_shrunk and i < @closed_layers { break }
  }

  @closed_layers = recent
}

// Returns the cheapest way that it has found from its start to this key.
pub fn Beam.path_to(self, key: u64) -> Path? {
  var state = try @wave.find(key)
  var path: Path = [state]
  for layer in reverse @layers {
    state = layer.at(state.parent)
    path.push(state)
  }

  path.reverse()
  path
}

// Returns the cells that a whole path adds or gives up.
pub fn changes_on(path: [State], strip: Strip) -> List<Point> {
  var points = List<Point>()
  for x, state in path {
    changed = (state.key ^ strip.soft_in(x)) & ~strip.live_in(x) & older_column
    each_bit(changed, bit => points.push(strip.point_of(x, bit / 2)))
  }

  points
}

// Returns how many soft cells a whole path gives up.
pub fn losses_on(path: [State], strip: Strip) -> Int {
  var losses = 0
  for x, state in path { losses += (strip.soft_in(x) & ~state.key).count_ones() }
  losses
}
