// Finds the best picture of a drawing that fits in a strip, such as a line of lettering, and shows
// that it's the best. It prices the strip, sends a beam along it, and audits what the beam saw.
import ./area { Point }
import ./audit { Audit }
import ./beam { Beam, Path, additions_on, fixed_key }
import ./prices { Prices, unit }
import ./strip { Strip }

// How hard to try.
pub data Effort {
  rounds: Int = 12,           // How often to pass messages.
  width: Int = 1500,          // The width of the first beam.
  max_width: Int = 100_000,   // It gives up if it would need a beam wider than this,
  max_states: Int = 1 << 21,  // or if the audit would need more states at one column.
}

// A floor that's too high by less than a cell doesn't spoil the audit, but does slow it down.
const tolerance = unit / 2

// How many columns the first beam to look into a shortfall crosses.
const first_reach = 24

type Stage =
  | pricing
  | beaming(Beam, width: Int)
  | auditing
  | correcting(Beam, from: Int, to: Int)  // A wider beam looks for what the first one missed.
  | finished

pub type Line {
  pub readonly best: List<Point>? = none,
  pub readonly floor: Int = 0,         // Every picture adds at least this many cells.
  pub readonly stuck_at: Int? = none,  // The column of squares at which the last beam got stuck.
  pub readonly prices: Prices,
  effort: Effort,
  stage: Stage = :pricing,
  audit: Audit,
  path: Path = [],
  floors: List<i32> = [],
  base: Int = 0,
  // Where the audit last met a shortfall, and how many times it has since it got any further.
  last_shortfall: Int = Int.max_value(),
  setbacks: Int = 0,
}

pub fn Line.new(take strip: Strip, effort: Effort = Effort {}) -> Line {
  Line {
    audit: Audit(strip.length(), effort.max_states),
    prices: Prices(strip, effort.rounds),
    effort,
  }
}

// It has shown its picture to be minimal, or has given up.
pub fn Line.is_finished(self) -> Bool { @stage is :finished }

// No beam is stuck, and the audit hasn't been unusually slow.
pub fn Line.is_going_well(self) -> Bool {
  @stuck_at is none and @audit.work < usual_audit * (@prices.strip.length() - @audit.x + 16)
}

// More than an audit of lettering does for a column, on average.
const usual_audit = 100_000

// Does about this much work, which is counted in states. It also returns if a beam gets stuck.
pub fn Line.advance(edit self, work: Int) {
  var done = 0
  while done < work and not @is_finished() {
    done += column_work
    if @stage is :pricing {
      @prices.improve()
      done += 4 * @prices.strip.length() * @prices.strip.rows
      if @prices.is_settled() { @start_beam(@effort.width) }
    } else if @stage is :auditing {
      before = @audit.work
      @audit.advance(@prices, @floors)
      done += @audit.work - before
      @review_audit()
    } else if edit @stage is :beaming(beam, _) | :correcting(beam, _, _) {
      before = beam.work
      beam.advance(@prices)
      done += beam.work - before
      is_stuck = beam.is_stuck
      @review_beam()
      if is_stuck { return }
    }
  }
}

// What it takes to make one column's tables, in states.
const column_work = 200

fn Line.start_beam(edit self, width: Int) {
  if width > @effort.max_width { return @finish() }
  @stage = :beaming(Beam.from_start(@prices.strip, width), width)
}

fn Line.finish(edit self) {
  @stage = :finished
  @audit = Audit(0, 0)
}

fn Line.review_beam(edit self) {
  length = @prices.strip.length()
  match @stage {
    :beaming(beam, width) if beam.is_stuck => {
      @stuck_at = beam.x
      @start_beam(8 * width)
    }
    :beaming(beam, _) if beam.x == length => {
      @path = beam.path_to(fixed_key(@prices.strip, length)) else panic("every path ends there")
      (@floors, @base, @stuck_at) = (beam.cheapest, beam.base(), none)
      @floor = @prices.additions_for(@base)
      @go_on()
    }
    :correcting(beam, from, to) if beam.is_stuck or beam.x == to => {
      detour = if beam.is_stuck { none } else { beam.path_to(@path[to].key) }
      for i, cost in beam.cheapest { @floors[from + i] = min(@floors[from + i], cost) }
      if detour is some(states) { @take_detour(from, states) }
      @audit.revise(@floors, to + 1)
      @go_on()
    }
    else => {}
  }
}

// Puts these states in the path from this column on, if they're cheaper.
fn Line.take_detour(edit self, from: Int, detour: Path) {
  end = from + detour.size
  saving = @path[end - 1].cost - detour[detour.size - 1].cost
  if saving <= 0 { return }

  @path[from..end].copy_from(detour)
  for edit state in @path[end..] { state.cost -= saving }
  for edit floor in @floors[end..] { floor -= saving }
}

fn Line.go_on(edit self) {
  @best = additions_on(@path, @prices.strip)
  if @best?.size == @floor { @finish() } else { @stage = :auditing }
}

fn Line.review_audit(edit self) {
  x = @audit.x
  if @audit.has_given_up { return @finish() }
  if x == 0 {
    @floor =
      max(@floor, @prices.additions_for(@base + @floors[@floors.size - 1] - @audit.shortfall()))
    if @best?.size == @floor { return @finish() }
  } else if x % 4 != 0 or @audit.shortfall_by(@path[x]) <= tolerance {
    return
  }

  @setbacks = if x < @last_shortfall { 0 } else { @setbacks + 1 }
  @last_shortfall = min(@last_shortfall, x)
  width = @effort.width << (2 * @setbacks + 2)
  if width > @effort.max_width { return @finish() }
  to = min(x + (first_reach << @setbacks), @prices.strip.length())
  @stage = :correcting(Beam(x, @path[x], width), x, to)
}
