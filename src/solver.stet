// Runs the mender and the two complete searches in turns, and says what's known at any point.
import ./area { Area, Point }
import ./board { Board }
import ./drawing { Drawing }
import ./mender { Mender }
import ./picture { Picture, holds_still, respects }
import ./rule { Rule }
import ./search { Search, no_limit }
import ./sweep { Sweep }
import ./trouble { Trouble }

// The work in one method's turn, which takes about a third of a millisecond.
const turn_work = 10_000

// After this many failures to repair a cell, it's worth asking whether that can be done at all.
const suspicious_failures = 20

pub type Outcome =
  | minimal(Picture)
  | impossible(Area)  // These cells can't all hold still.
  | space_fills  // It's impossible for any drawing, since cells are born with no neighbors.
  | stopped_with(Picture, floor: Int)  // No picture has fewer additions than the floor.
  | stopped_at(Area)  // There's no picture yet, and this is where the work had got to.

pub type Solver {
  pub readonly rule: Rule,
  pub readonly drawing: Drawing,
  search: Search,
  search_allowance: Int = 0,
  sweep: Sweep?,
  mender: Mender,  // It keeps the best picture so far, whichever method found that.
  floor: Int = 0,  // Completed searches have ruled out every picture with fewer additions.
  trouble: Trouble? = none,  // It's set once a completed search has found no picture.
  last_suspect: Point? = none,
}

pub fn Solver.new(rule: Rule, take drawing: Drawing) -> Solver {
  search = Search(Board.of(rule, drawing, drawing.reach()), no_limit)
  sweep = Sweep.of(rule, drawing, drawing.reach())
  Solver { rule, search, sweep, mender: Mender(drawing), drawing }
}

pub fn Solver.is_done(self) -> Bool {
  if @trouble is some(found) { return found.is_narrowed() }
  @rule.births[0] or (@mender.is_still and @mender.added == @floor)
}

pub fn Solver.take_turn(edit self) {
  if edit @trouble is some(found) { return found.narrow(@rule, @drawing, turn_work) }

  if @is_searching() { @run_mender() }
  if @is_searching() { @run_search() }
  if @is_searching() { @run_sweep() }
}

fn Solver.is_searching(self) -> Bool { @trouble is none and not @is_done() }

fn Solver.run_mender(edit self) {
  @mender.advance(@rule, @drawing, 2 * turn_work)
  if @mender.is_still {
    @search.must_beat(@mender.added)
  } else if @mender.failures >= suspicious_failures and @last_suspect != @mender.cursor {
    @last_suspect = @mender.cursor
    @trouble = @refuted_near(@mender.cursor).map(area => Trouble(area))
  }
}

fn Solver.run_search(edit self) {
  // On a huge board one node outlasts a turn, so the search then sits out until it has paid for it.
  @search_allowance += turn_work
  @search.advance(@search_allowance - @search.work())
  if @search.best is some(additions) { @offer(additions) }
  if not @search.is_complete { return }

  // The search's limit was one less than the best picture's additions, if there is one.
  if @mender.is_still {
    @floor = @search.limit + 1
  } else {
    // On a large drawing, the last conflict is a much quicker start than all of it.
    area = @refuted_near(@search.board.last_conflict) else @drawing.reach()
    @trouble = Trouble(area, @search.work())
  }
}

fn Solver.run_sweep(edit self) {
  edit sweep = @sweep else return
  sweep.advance(4 * turn_work)  // Where a sweep is possible, it's the likeliest to complete.
  @floor = sweep.floor()
  match sweep.progress {
    :running => {}
    :solved(additions) => @offer(additions)
    :impossible => @trouble = Trouble(@drawing.reach(), sweep.work())
  }
}

fn Solver.offer(edit self, additions: [Point]) {
  if not @mender.is_still or additions.size < @mender.added { @mender.adopt(@drawing, additions) }
}

fn Solver.refuted_near(self, point: Point?) -> Area? {
  trouble.refuted_near(@rule, @drawing, try point)
}

pub fn Solver.outcome(self) -> Outcome {
  claim if result is :minimal(found) | :stopped_with(found, _) {
    holds_still(@rule, found) and respects(@drawing, found)
  }

  if @rule.births[0] { return :space_fills }
  if @trouble is some(found) { return :impossible(found.area) }
  if not @mender.is_still {
    return :stopped_at(Area.around(@mender.cursor, 2).within(@drawing.reach()))
  }

  found = @mender.picture
  if not found.finishes(@drawing, @rule) { panic("the best picture failed its check") }
  if @mender.added == @floor { :minimal(found) } else { :stopped_with(found, @floor) }
}
