// Runs the search a turn at a time, and says what's known when it ends or is stopped.
import ./area { Area, Point }
import ./board { Board }
import ./drawing { Drawing }
import ./picture { Picture, holds_still, respects }
import ./rule { Rule }
import ./search { Search, no_limit }

// The work in one turn, which takes about a millisecond.
const turn_work = 10_000

pub type Outcome =
  | minimal(Picture)
  | impossible(Area)  // These cells can't all hold still.
  | space_fills       // It's impossible for any drawing, since cells are born with no neighbors.
  | stopped_with(Picture)
  | stopped_at(Area)  // There's no picture yet, and this is where the search was stuck.

pub type Solver { pub readonly rule: Rule, pub readonly drawing: Drawing, search: Search }

pub fn Solver.new(rule: Rule, take drawing: Drawing) -> Solver {
  search = Search(Board.of(rule, drawing, drawing.reach()), no_limit)
  Solver { rule, drawing, search }
}

pub fn Solver.is_done(self) -> Bool { @rule.births[0] or @search.is_complete }

pub fn Solver.take_turn(edit self) { @search.advance(turn_work) }

pub fn Solver.outcome(self) -> Outcome {
  claim if result is :minimal(found) | :stopped_with(found) {
    holds_still(@rule, found) and respects(@drawing, found)
  }

  if @rule.births[0] { return :space_fills }
  if @search.best is some(additions) {
    found = @checked_picture(additions)
    return if @search.is_complete { :minimal(found) } else { :stopped_with(found) }
  }

  if @search.is_complete { :impossible(@drawing.reach()) } else { :stopped_at(@drawing.reach()) }
}

fn Solver.checked_picture(self, additions: [Point]) -> Picture {
  claim holds_still(@rule, result) and respects(@drawing, result)

  var found = Picture.of(@drawing)
  for point in additions { found.set(point, true) }
  if not found.finishes(@drawing, @rule) { panic("the search's picture failed its check") }
  found
}
