// The sweep's answers, for the tests to compare with on drawings that are too large for the plain
// solver. The functions are those of plain.tests.
import ./area { Area }
import ./drawing { Drawing }
import ./plain
import ./rule { Rule }
import ./score { Score }
import ./sweep { Sweep }

// Returns the least score that makes the tested cells hold still, or none if nothing does. It also
// checks that no floor on the way was above that score, and checks a whole drawing's picture.
pub fn best_score(rule: Rule, drawing: Drawing, tested: Area? = none) -> Score? {
  var sweep = Sweep.of(rule, drawing, tested else drawing.reach()) else panic("it's narrow")
  var highest_floor = Score {}
  while sweep.progress is :running {
    sweep.advance(7)
    highest_floor = max(highest_floor, sweep.floor())
  }

  :solved(changes) = sweep.progress else return none
  expect highest_floor == drawing.score_of(changes)
  if tested is none { expect plain.is_solution(rule, drawing, changes) }
  highest_floor
}

pub fn fewest_additions(rule: Rule, drawing: Drawing, tested: Area? = none) -> Int? {
  best_score(rule, drawing, tested)?.added
}
