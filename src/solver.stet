// Runs the searches in turns, and says what's known when one completes or they're stopped.
import ./area { Area, Point }
import ./board { Board }
import ./drawing { Drawing }
import ./picture { Picture, holds_still, respects }
import ./rule { Rule }
import ./search { Search, no_limit }
import ./sweep { Sweep }
import ./trouble { Trouble }

// The work in one method's turn, which takes about a third of a millisecond.
const turn_work = 10_000

pub type Outcome =
  | minimal(Picture)
  | impossible(Area)  // These cells can't all hold still.
  | space_fills  // It's impossible for any drawing, since cells are born with no neighbors.
  | stopped_with(Picture, floor: Int)  // No picture has fewer additions than the floor.
  | stopped_at(Area)  // There's no picture yet, and this is where the search was stuck.

pub type Solver {
  pub readonly rule: Rule,
  pub readonly drawing: Drawing,
  search: Search,
  sweep: Sweep?,
  best: List<Point>? = none,  // The additions of the best picture so far.
  floor: Int = 0,  // Completed searches have ruled out every picture with fewer additions.
  trouble: Trouble? = none,  // It's set once a completed search has found no picture.
}

pub fn Solver.new(rule: Rule, take drawing: Drawing) -> Solver {
  search = Search(Board.of(rule, drawing, drawing.reach()), no_limit)
  Solver { rule, search, sweep: Sweep.of(rule, drawing), drawing }
}

pub fn Solver.is_done(self) -> Bool {
  if @trouble is some(found) { return found.is_narrowed() }
  @rule.births[0] or @best?.size == @floor
}

pub fn Solver.take_turn(edit self) {
  if edit @trouble is some(found) { return found.narrow(@rule, @drawing) }

  @run_search()
  if @is_searching() { @run_sweep() }
}

fn Solver.is_searching(self) -> Bool { @trouble is none and not @is_done() }

fn Solver.run_search(edit self) {
  @search.advance(turn_work)
  if @search.best is some(additions) { @offer(additions) }
  if not @search.is_complete { return }

  // The search's limit was one less than the best, whichever method found that.
  if @best is some(additions) {
    @floor = additions.size
  } else {
    @trouble = Trouble(@refuted_near(@search.board.last_conflict) else @drawing.reach())
  }
}

fn Solver.run_sweep(edit self) {
  edit sweep = @sweep else return
  sweep.advance(4 * turn_work)  // Where a sweep is possible, it's the likeliest to finish.
  @floor = sweep.floor()
  match sweep.progress {
    :running => {}
    :solved(additions) => @offer(additions)
    :impossible => @trouble = Trouble(@drawing.reach())
  }
}

fn Solver.offer(edit self, additions: [Point]) {
  if @best is some(best) and best.size <= additions.size { return }
  @best = copy additions
  @search.must_beat(additions.size)
}

// On a large drawing, this is a much quicker start than narrowing down from all of it.
fn Solver.refuted_near(self, point: Point?) -> Area? {
  trouble.refuted_near(@rule, @drawing, try point)
}

pub fn Solver.outcome(self) -> Outcome {
  claim if result is :minimal(found) | :stopped_with(found, _) {
    holds_still(@rule, found) and respects(@drawing, found)
  }

  if @rule.births[0] { return :space_fills }
  if @best is some(additions) {
    found = @checked_picture(additions)
    return if additions.size == @floor { :minimal(found) } else { :stopped_with(found, @floor) }
  }

  if @trouble is some(found) { :impossible(found.area) } else { :stopped_at(@drawing.reach()) }
}

fn Solver.checked_picture(self, additions: [Point]) -> Picture {
  claim holds_still(@rule, result) and respects(@drawing, result)

  var found = Picture.of(@drawing)
  for point in additions { found.set(point, true) }
  if not found.finishes(@drawing, @rule) { panic("the search's picture failed its check") }
  found
}
