// Gives each method its turns, and says what's known at any point.
import ./area { Area, Point }
import ./board { Board }
import ./drawing { Drawing }
import ./line { Line }
import ./mender { Mender }
import ./picture { Picture, holds_still, respects }
import ./rule { Rule }
import ./search { Search, no_limit }
import ./strip { Strip }
import ./sweep { Sweep }
import ./trouble { Trouble }

// The work in one method's turn, which takes about a third of a millisecond.
const turn_work = 10_000

// The work in a line's turn, which is counted in states and takes a millisecond or two.
const line_work = 60_000

// A line's prices take 256 bytes a cell, so a drawing with more cells is left to the sweep.
const max_line_cells = 1 << 21

// The sweep is quicker than a line on a drawing where it takes less work than this for each row.
const sweep_pace = 1000

// After this many failures to repair a cell, it's worth asking whether that can be done at all.
const suspicious_failures = 20

pub type Outcome =
  | minimal(Picture)
  | impossible(Area)  // These cells can't all hold still.
  | space_fills  // It's impossible for any drawing, since cells are born with no neighbors.
  | stopped_with(Picture, floor: Int)  // No picture has fewer additions than the floor.
  | stopped_at(Area)  // There's no picture yet, and this is where the work had got to.

pub type Solver {
  pub readonly rule: Rule,
  pub readonly drawing: Drawing,
  search: Search,
  search_allowance: Int = 0,
  sweep: Sweep?,
  line: Line?,
  mender: Mender,  // It keeps the best picture so far, whichever method found that.
  floor: Int = 0,  // Completed searches have ruled out every picture with fewer additions.
  trouble: Trouble? = none,  // It's set once a completed search has found no picture.
  last_suspect: Point? = none,
}

pub fn Solver.new(rule: Rule, take drawing: Drawing) -> Solver {
  search = Search(Board.of(rule, drawing, drawing.reach()), no_limit)
  sweep = Sweep.of(rule, drawing, drawing.reach())
  canvas = drawing.canvas()
  strip = if canvas.width() * canvas.height() <= max_line_cells {
    Strip.of(rule, drawing)
  } else {
    none
  }

  Solver {
    rule,
    search,
    sweep,
    line: strip.map(whole => Line(whole)),
    mender: Mender(drawing),
    drawing,
  }
}

pub fn Solver.is_done(self) -> Bool {
  if @trouble is some(found) { return found.is_narrowed() }
  @rule.births[0] or (@mender.is_still and @mender.added == @floor)
}

pub fn Solver.take_turn(edit self) {
  if edit @trouble is some(found) { return found.narrow(@rule, @drawing, turn_work) }

  // A line that's going well is far likelier to finish than the rest, so they only get a moment.
  if @line is some(line) and line.is_going_well() {
    if @is_searching() { @run_search(turn_work / 10) }
    if @is_searching() and not @sweep_keeps_pace() { @run_line() }
    return
  }

  if @is_searching() { @run_mender() }
  if @is_searching() { @run_search(turn_work) }
  if @is_searching() { @run_sweep(4 * turn_work) }
  if @is_searching() { @run_line() }
}

// Gives the sweep a turn, but only for as long as it keeps up its pace.
fn Solver.sweep_keeps_pace(edit self) -> Bool {
  for _ in 0..50 {
    sweep = @sweep else return false
    head_start = 2 + sweep.rows() / 128
    if sweep.work() > sweep_pace * (sweep.rows_done() + head_start) { return false }
    if @is_searching() { @run_sweep(turn_work / 10) }
  }

  true
}

fn Solver.run_line(edit self) {
  edit line = @line else return
  line.advance(line_work)
  @floor = max(@floor, line.floor)
  is_finished = line.is_finished()
  if line.best is some(additions) { @offer(additions) }
  if is_finished { @line = none }
}

fn Solver.is_searching(self) -> Bool { @trouble is none and not @is_done() }

fn Solver.run_mender(edit self) {
  @mender.advance(@rule, @drawing, 2 * turn_work)
  if not @mender.is_still
      and @mender.failures >= suspicious_failures
      and @last_suspect != @mender.cursor {
    @last_suspect = @mender.cursor
    @trouble = @refuted_near(@mender.cursor).map(area => Trouble(area))
  }
}

fn Solver.run_search(edit self, work: Int) {
  if @mender.is_still { @search.must_beat(@mender.added) }

  // On a huge board one node outlasts a turn, so the search then sits out until it has paid for it.
  @search_allowance += work
  @search.advance(@search_allowance - @search.work())
  if @search.best is some(additions) { @offer(additions) }
  if not @search.is_complete { return }

  // The search's limit was one less than the best picture's additions, if there is one.
  if @mender.is_still {
    @floor = @search.limit + 1
  } else {
    // On a large drawing, the last conflict is a much quicker start than all of it.
    area = @refuted_near(@search.board.last_conflict) else @drawing.reach()
    @trouble = Trouble(area, @search.work())
  }
}

fn Solver.run_sweep(edit self, work: Int) {
  edit sweep = @sweep else return
  sweep.advance(work)
  @floor = max(@floor, sweep.floor())
  match sweep.progress {
    :running => {}
    :solved(additions) => @offer(additions)
    :impossible => @trouble = Trouble(@drawing.reach(), sweep.work())
  }
}

fn Solver.offer(edit self, additions: [Point]) {
  if not @mender.is_still or additions.size < @mender.added { @mender.adopt(@drawing, additions) }
}

fn Solver.refuted_near(self, point: Point?) -> Area? {
  trouble.refuted_near(@rule, @drawing, try point)
}

pub fn Solver.outcome(self) -> Outcome {
  claim if result is :minimal(found) | :stopped_with(found, _) {
    holds_still(@rule, found) and respects(@drawing, found)
  }

  if @rule.births[0] { return :space_fills }
  if @trouble is some(found) { return :impossible(found.area) }
  if not @mender.is_still {
    return :stopped_at(Area.around(@mender.cursor, 2).within(@drawing.reach()))
  }

  found = @mender.picture
  if not found.finishes(@drawing, @rule) { panic("the best picture failed its check") }
  if @mender.added == @floor { :minimal(found) } else { :stopped_with(found, @floor) }
}
