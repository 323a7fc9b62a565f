// A search along a strip that keeps only the most promising partial pictures at each column. With a
// width of a thousand or so it nearly always finds the best picture, but it can't show that.
import ./area { Point }
import ./branch { Limits, State }
import ./prices { Prices, barred, unit }
import ./step { Feed, Step, max_depth, step_of }
import ./strip { Strip }
import ./wave { Layer, Tally, Wave }

// About how much the limit has to rise to let through twice as many states.
const doubling = 9

// A picture, as its state before each column of squares and after the last.
pub type Path = List<State>

pub type Beam {
  pub readonly x: Int,  // The next column to cross.
  pub readonly is_stuck: Bool = false,
  // The least cost that it has seen before each column, from its first.
  pub readonly cheapest: List<i32>,
  pub readonly work: Int = 0,
  width: Int,
  limit: Int,
  feed: Feed,
  steps: List<Step<1>> = [],
  wave: Wave,
  path: Path = [],           // What every state in the wave began with.
  layers: List<Layer> = [],  // The waves since then.
  layers_to_keep: Int = 16,
}

// Starts from one state, before column x.
pub fn Beam.new(x: Int, start: State, width: Int) -> Beam {
  Beam {
    x,
    cheapest: [start.cost],
    width,
    limit: start.cost + 4 * unit,
    feed: Feed.forward_from(x),
    wave: Wave(Layer.of([start])),
  }
}

pub fn Beam.from_start(strip: Strip, width: Int) -> Beam {
  Beam(0, State { key: fixed_key(strip, 0), cost: 0, parent: 0 }, width)
}

// Returns the key of the fixed cells in columns x and x + 1.
pub fn fixed_key(strip: Strip, x: Int) -> u64 {
  (older, newer) = (u64(strip.live_in(x)), u64(strip.live_in(x + 1)))
  var key: u64 = 0
  for y in 0..strip.rows + 2 {
    key |= (((older >> y) & 1) | (((newer >> y) & 1) << 1)) << (2 * y)
  }

  key
}

// What the costs leave out, for the columns that have been crossed and perhaps a few more.
pub fn Beam.base(self) -> Int { @feed.base }

// Crosses one more column, or gets stuck.
pub fn Beam.advance(edit self, prices: Prices) {
  if @steps.is_empty() {
    @steps = @feed.take_batch(prices, (_, columns, top) => step_of(columns, [max_depth], top))
  }

  step = @steps.pop() else panic("the strip has another column")
  tally = @extend(step)
  if tally.found == 0 {
    @is_stuck = true
    return
  }

  @layers.push(@wave.take_layer())
  @wave.merge()
  @cheapest.push(i32(tally.least))
  @x += 1
  @limit = min(@limit + @correction(tally), tally.least_guided + @span()) + unit / 2
  if @layers.size > @layers_to_keep { @forget() }
}

// States that cost this much more than the best are hopeless, even if there's room for them.
fn Beam.span(self) -> Int { unit * max(u64(@width).bit_width() - 5, 5) }

// Returns a change to the limit that would have let through about as many states as are wanted.
fn Beam.correction(self, tally: Tally) -> Int {
  doublings = (F64(@width) / F64(max(tally.found, 1))).log2()
  (F64(doubling) * doublings).to_int_clamped(-2 * unit, 3 * unit)
}

// Looks for a limit that lets through about the right number of states.
fn Beam.extend(edit self, step: Step<1>) -> Tally {
  hopeless = @limit + barred
  var too_low: Int? = none, too_high: Int? = none
  loop {
    tally = @wave.extend(step, Limits { own: @limit, ahead: [@limit] }, 8 * @width)
    @work += @wave.size() + tally.found
    if not tally.is_whole {
      if too_low == @limit - 1 { return tally }
      too_high = @limit
    } else if tally.found == 0 {
      if @limit >= hopeless { return tally }
      too_low = @limit
    } else {
      is_enough = 2 * tally.found >= @width or @limit + unit >= tally.least_guided + @span()
      if is_enough or too_high is not none { return tally }
      too_low = @limit
    }

    @limit = match (too_low, too_high) {
      (some(low), some(high)) => (low + high + 1) >> 1
      (none, some(high)) => high - unit
      else => @limit + max(@correction(tally), doubling)
    }
  }
}

// Drops the layers up to the last in which all of the wave has one ancestor, and keeps just that
// ancestor's path.
fn Beam.forget(edit self) {
  var ancestors = @wave.parents()
  for i in reverse 0..@layers.size {
    ancestors.sort_by_int(parent => parent)
    ancestors.dedup()
    if ancestors.size == 1 and i > 0 {
      @path.append(path_in(@layers[..i], @layers[i].at(ancestors[0]).parent))
      @layers.remove_range(0, i)
      break
    }

    for edit ancestor in ancestors { ancestor = @layers[i].at(ancestor).parent }
  }

  @layers_to_keep = @layers.size + max(@layers.size / 2, 16)
}

fn path_in(layers: [Layer], last: u32) -> Path {
  var path = List<State>(), parent = last
  for layer in reverse layers {
    path.push(layer.at(parent))
    parent = layer.at(parent).parent
  }

  path.reverse()
  path
}

// Returns the cheapest way that it has found from its start to this key.
pub fn Beam.path_to(self, key: u64) -> Path? {
  end = try @wave.find(key)
  @path + path_in(@layers, end.parent) + [end]
}

// Returns the cells that a whole path makes live, other than the fixed ones.
pub fn additions_on(path: [State], strip: Strip) -> List<Point> {
  var points = List<Point>()
  for x, state in path {
    for y in 0..strip.rows + 2 {
      is_added = (state.key >> (2 * y)) & 1 == 1 and (strip.live_in(x) >> y) & 1 == 0
      if is_added { points.push(strip.point_of(x, y)) }
    }
  }

  points
}
