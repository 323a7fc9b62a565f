// Finds the best picture of a drawing that fits in a strip, such as a line of lettering, and shows
// that it's the best. It prices the strip, sends a beam along it, and audits what the beam saw.
import ./area { Area, Point }
import ./audit { Audit }
import ./beam { Beam, Path, Width, changes_on, column_work, losses_on }
import ./prices { Prices, unit }
import ./stint { stint_states }
import ./strip { Strip }

// How hard to try. Each setback in the audit doubles its states, and the next beam's width.
pub data Effort {
  rounds: Int = 16,        // How often to pass messages.
  more_rounds: Int = 150,  // How often again, around a crowded place.
  width: Int = 900,        // The usual width of the first beam.
  states: Int = 1 << 19,   // How many states the audit may have at one column.
  setbacks: Int = 5,       // It gives up after this many in one place.
}

// The audit's states are never doubled more often than this, which comes to about 100 MB.
const max_doublings = 3

// Where the costs rise by this much in three columns, the beam has probably lost a better way, and
// a floor that's too high would cost the audit most.
const steep = 21 * unit / 4
const very_steep = 15 * unit / 2

// Where they rise by this much in eight columns, the prices are too poor for the audit.
const crowded = 25 * unit / 2

// A floor that's too high by less than a cell doesn't spoil the audit, but does slow it down.
const tolerance = unit / 2

// The last floor is made too high by this much, so the audit has to find the best path for itself,
// from the other end. One that loses it can't be trusted to have found a better one.
const bait: i32 = 1

// How many columns a beam crosses to look into a setback, the first time.
const first_reach = 24

// What gets a beam stuck may be a choice from further back than it can retreat. So later beams are
// wider for this many columns before that place, and a few after it.
const run_up = 48
const run_out = 8

// They're four times as wide for each beam that has been stuck there, up to this many.
const max_widenings = 3

// More work than an audit of lettering does for a column, on average.
const usual_audit = 100_000

type Stage =
  | pricing
  | beaming(Beam)
  | auditing
  | correcting(Beam, from: Int, to: Int)  // A wider beam looks for what the first one missed.
  | finished

pub type Line {
  pub readonly best: List<Point>? = none,
  pub readonly weight: Int = 0,  // The best picture's.
  pub readonly floor: Int = 0,   // Every picture weighs at least this much.
  pub readonly prices: Prices,
  pub readonly work: Int = 0,
  effort: Effort,
  stage: Stage = :pricing,
  audit: Audit,
  path: Path = [],
  floors: List<i32> = [],
  base: Int = 0,
  stuck_columns: List<Int> = [],  // Where each first beam so far has got stuck.
  // The furthest column at which the audit has had a setback, and how many since it got there.
  last_setback: Int = Int.max_value(),
  setbacks: Int = 0,
}

pub fn Line.new(take strip: Strip, effort: Effort = Effort {}) -> Line {
  Line { audit: Audit(strip.length(), effort.states), prices: Prices(strip, effort.rounds), effort }
}

// It has shown its picture to be minimal, or has given up.
pub fn Line.is_finished(self) -> Bool { @stage is :finished }

// It's partway through a step that's too long for one turn.
pub fn Line.is_paused(self) -> Bool { @audit.is_paused() }

// Returns the fewest cells that a picture can add, if it gives up so many.
pub fn Line.floor_with(self, given_up: Int) -> Int {
  @floor - @prices.strip.rate.additions * given_up
}

// The cells of a column that the first beam can't get across, which may mean that no picture can.
pub fn Line.blocked_at(self) -> Area? {
  :beaming(beam) = @stage else return none
  @prices.strip.middles_of(try beam.blocked_at)
}

// The cells that the first beam has got to, while it's under way.
pub fn Line.focus(self) -> Area? {
  :beaming(beam) = @stage else return none
  @prices.strip.middles_of(beam.blocked_at else beam.x)
}

// It isn't blocked, and the audit hasn't been unusually slow.
pub fn Line.is_going_well(self) -> Bool {
  @blocked_at() is none and @audit.work < usual_audit * (@prices.strip.length() - @audit.x + 16)
}

// Does about this much work, which is counted in states. It returns early with its first picture,
// when it's first blocked, or when it pauses.
pub fn Line.advance(edit self, work: Int) {
  end = @work + work
  while @work < end and not @is_finished() {
    if @stage is :pricing {
      @work += @prices.improve()
      if @prices.is_settled() { @start_beam() }
    } else if @stage is :auditing {
      before = @audit.work
      @audit.advance(@prices, @floors)

      // The audit counts no work until it's across a column. Without this charge its long stints
      // would seem free, and the scouts, who get as much work as the solver does, would get less.
      if @is_paused() {
        @work += stint_states
        return
      }

      @work += column_work + @audit.work - before
      @review_audit()
    } else if edit @stage is :beaming(beam) | :correcting(beam, _, _) {
      (before, was_blocked, had_none) = (beam.work, beam.blocked_at is not none, @best is none)
      beam.advance(@prices)
      @work += beam.work - before
      @review_beam()
      if (had_none and @best is not none) or (not was_blocked and @blocked_at() is not none) {
        return
      }
    }
  }
}

fn Line.finish(edit self) { @stage = :finished }

fn Line.start_beam(edit self) {
  widths = Width { usual: @effort.width, most: @effort.width << (2 * max_widenings) }
  @stage = :beaming(Beam.from_start(@prices.strip, widths))
}

// Starts again after a beam has got stuck, with better prices or else just a wider beam.
fn Line.try_again(edit self, column: Int) {
  @stuck_columns.push(column)
  if @refine([column]) { return }
  times = @stuck_columns.count(other => (other - column).abs() <= run_out)
  if times > max_widenings { @finish() } else { @start_beam() }
}

fn Line.review_beam(edit self) {
  length = @prices.strip.length()
  if edit @stage is :beaming(beam) {
    fit_width(edit beam, @effort.width)
    times = @stuck_columns.count(column => column - run_up <= beam.x <= column + run_out)
    if times > 0 {
      beam.set_width(@effort.width << (2 * min(times, max_widenings)))
    }
  }

  match @stage {
    :beaming(beam) if beam.is_stuck => @try_again(beam.x)
    :beaming(beam) if beam.x == length => {
      @path = beam.path_to(@prices.strip.live_in(length)) else panic("every path ends there")
      (@floors, @base) = (softened(beam.cheapest), beam.base)
      @floor = max(@floor, @prices.weight_for(@base))
      @go_on()
      if not @is_finished() { _ = @refine(crowded_columns(@floors)) }
    }
    :correcting(beam, from, to) if beam.is_stuck or beam.x == to => {
      detour = if beam.is_stuck { none } else { beam.path_to(@path[to].key) }
      for i, cost in softened(beam.cheapest) { @floors[from + i] = min(@floors[from + i], cost) }
      if detour is some(states) { @take_detour(from, states) }
      @go_on()
      @audit.revise(@floors, to + 1, @effort.states << min(@setbacks + 1, max_doublings))
    }
    else => {}
  }
}

// A beam's costs are what the prices failed to foresee. Where they've been rising more slowly than
// lettering's do under Life, the prices are a good guide, and a narrower beam will do.
fn fit_width(edit beam: Beam, full: Int) {
  cost = beam.cheapest[beam.x]
  pace = F64(cost + 8 * unit) / F64((beam.x + 16) * unit)
  beam.set_width((F64(full) * (pace / 0.3).powi(4)).to_int_clamped(full.ceil_div(16), full))

  rise = cost - beam.cheapest[max(beam.x - 3, 0)]
  if rise > steep {
    beam.look_again(full * if rise > very_steep { 16 } else { 4 })
  }
}

// The audit's starts grow exponentially with each rise in the floors, so this spreads out the steep
// ones. The last floor is kept, since it's the one that counts.
fn softened(costs: [i32]) -> List<i32> {
  var floors = copy costs
  for x in 1..floors.size - 1 {
    rise = costs[x] - floors[x - 1]
    floors[x] = floors[x - 1] + min(rise, max(rise * 5 / 8, unit))
  }

  floors
}

// Returns the middle of each stretch in which the floors rise too fast for the audit.
fn crowded_columns(floors: [i32]) -> List<Int> {
  var columns = List<Int>()
  for x in 4..floors.size - 4 {
    if floors[x + 4] - floors[x - 4] > crowded { columns.push(x) }
  }

  columns
}

// Starts again with better prices around these columns, unless they've had them.
fn Line.refine(edit self, columns: [Int]) -> Bool {
  if not @prices.refine(columns, @effort.more_rounds) { return false }
  @stage = :pricing
  @audit = Audit(@prices.strip.length(), @effort.states)
  (@last_setback, @setbacks) = (Int.max_value(), 0)
  true
}

// Puts these states in the path from this column on, if they're cheaper.
fn Line.take_detour(edit self, from: Int, detour: Path) {
  end = from + detour.size
  saving = @path[end - 1].cost - detour[detour.size - 1].cost
  if saving <= 0 { return }

  @path[from..end].copy_from(detour)
  for edit state in @path[end..] { state.cost -= saving }
  for edit floor in @floors[end..] { floor -= saving }
}

fn Line.go_on(edit self) {
  (strip, last) = (@prices.strip, @path.size - 1)
  changes = changes_on(@path, strip)
  @weight = changes.size + (strip.rate.additions - 1) * losses_on(@path, strip)
  if @base + @path[last].cost != @prices.per_cell * (@weight + strip.fixed_live()) {
    panic("the best picture's squares don't cost what its cells do")
  }

  @floors[last] = @path[last].cost + bait
  @best = changes
  if @weight == @floor { @finish() } else { @stage = :auditing }
}

fn Line.review_audit(edit self) {
  x = @audit.x
  if @audit.has_given_up {
    // Too many states are a sign that the prices around here are poor, or the floors too high.
    if not @refine([x - 1]) { @look_into(x, max(x - first_reach / 2, 0)) }
    return
  }

  if x % 4 != 0 { return }
  shortfall = @audit.shortfall_by(@path[x]) else panic("the audit has lost the best picture")
  if shortfall < bait { panic("the audit has overpriced the best picture") }
  if x == 0 {
    least = @base + @floors[@floors.size - 1] - @audit.shortfall()
    @floor = max(@floor, @prices.weight_for(least))
    if @weight == @floor { @finish() } else { @look_into(x, x) }
  } else if shortfall > tolerance {
    @look_into(x, x)
  }
}

// Answers a setback at column x with a wider beam.
fn Line.look_into(edit self, x: Int, from: Int) {
  @setbacks = if x < @last_setback { 0 } else { @setbacks + 1 }
  @last_setback = min(@last_setback, x)
  if @setbacks == @effort.setbacks and x == 0 { return @lower_floors() }
  if @setbacks >= @effort.setbacks { return @finish() }

  width = @effort.width << (@setbacks + 2)
  to = min(x + (first_reach << @setbacks), @prices.strip.length())
  @stage = :correcting(Beam(from, @path[from], Width { usual: width, most: width }), from, to)
}

// A beam drops a dead end however cheap it is, so one can leave a floor too high at any width. The
// audit has shown by how much at most, so as a last resort it tries again with that taken off.
fn Line.lower_floors(edit self) {
  (length, shortfall) = (@prices.strip.length(), i32(@audit.shortfall()))
  for edit floor in @floors[..length] { floor = max(floor - shortfall, 0) }
  @audit = Audit(length, @effort.states << max_doublings)
}
