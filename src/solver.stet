// Runs the search a turn at a time, and says what's known when it ends or is stopped.
import ./area { Area, Point }
import ./board { Board }
import ./drawing { Drawing }
import ./picture { Picture, holds_still, respects }
import ./rule { Rule }
import ./search { Search, no_limit }
import ./trouble { Trouble }

// The work in one turn, which takes about a millisecond.
const turn_work = 10_000

pub type Outcome =
  | minimal(Picture)
  | impossible(Area)  // These cells can't all hold still.
  | space_fills       // It's impossible for any drawing, since cells are born with no neighbors.
  | stopped_with(Picture)
  | stopped_at(Area)  // There's no picture yet, and this is where the search was stuck.

pub type Solver {
  pub readonly rule: Rule,
  pub readonly drawing: Drawing,
  search: Search,
  trouble: Trouble? = none,  // It's set once a completed search has found no picture.
}

pub fn Solver.new(rule: Rule, take drawing: Drawing) -> Solver {
  search = Search(Board.of(rule, drawing, drawing.reach()), no_limit)
  Solver { rule, drawing, search }
}

pub fn Solver.is_done(self) -> Bool {
  if @trouble is some(found) { return found.is_narrowed() }
  @rule.births[0] or (@search.is_complete and @search.best is not none)
}

pub fn Solver.take_turn(edit self) {
  if edit @trouble is some(found) { return found.narrow(@rule, @drawing) }

  @search.advance(turn_work)
  if @search.is_complete and @search.best is none {
    @trouble = Trouble(@refuted_near_conflict() else @drawing.reach())
  }
}

// On a large drawing, this is a much quicker start than narrowing down from all of it.
fn Solver.refuted_near_conflict(self) -> Area? {
  trouble.refuted_near(@rule, @drawing, try @search.board.last_conflict)
}

pub fn Solver.outcome(self) -> Outcome {
  claim if result is :minimal(found) | :stopped_with(found) {
    holds_still(@rule, found) and respects(@drawing, found)
  }

  if @rule.births[0] { return :space_fills }
  if @search.best is some(additions) {
    found = @checked_picture(additions)
    return if @search.is_complete { :minimal(found) } else { :stopped_with(found) }
  }

  if @trouble is some(found) { :impossible(found.area) } else { :stopped_at(@drawing.reach()) }
}

fn Solver.checked_picture(self, additions: [Point]) -> Picture {
  claim holds_still(@rule, result) and respects(@drawing, result)

  var found = Picture.of(@drawing)
  for point in additions { found.set(point, true) }
  if not found.finishes(@drawing, @rule) { panic("the search's picture failed its check") }
  found
}
