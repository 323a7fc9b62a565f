import random
import ./area { Point }
import ./helpers { any_drawing, any_rule, lettering, small_drawing, small_soft_drawing, softened }
import ./plain
import ./referee { Referee }
import ./rule { life }
import ./swept
import ./trouble { review }

// Returns the part of the area that it refutes, if it does. A referee has to take every argument.
fn refuted(rule: Rule, drawing: Drawing, area: Area, max_clauses: Int = 2000) -> Area? {
  var learner = Learner { ..Learner(rule, drawing, area), max_clauses }
  var referee = Referee(rule, drawing, area)
  while learner.verdict is :running { learner.advance(100) }
  part = (try review(edit learner, edit referee)).area
  expect part.within(area) == part and part.width() > 0 and part.height() > 0
  part
}

test "it judges any part of a drawing as the plain solver does" (seed: u64) {
  var rng = random.new(seed)
  (rule, drawing) =
    (any_rule(edit rng), each(small_drawing(edit rng), small_soft_drawing(edit rng)))
  middle = Point { x: rng.below(drawing.width), y: rng.below(drawing.rows.size) }
  area = Area.around(middle, rng.below(8)).within(drawing.reach())
  part = refuted(rule, drawing, area)
  expect (part is none) == (plain.fewest_additions(rule, drawing, area) is not none)
  if part is some(trouble) {
    expect plain.fewest_additions(rule, drawing, trouble) is none
  }
}

test "its changes finish a drawing, if any do" (seed: u64) {
  var rng = random.new(seed)
  (rule, drawing) =
    (any_rule(edit rng), each(small_drawing(edit rng), small_soft_drawing(edit rng)))
  var learner = Learner(rule, drawing, drawing.reach())
  while learner.verdict is :running { learner.advance(100) }
  match learner.changes(drawing) {
    some(changes) => expect plain.is_solution(rule, drawing, changes)
    none => expect plain.fewest_additions(rule, drawing) is none
  }
}

// These are too large for the plain solver, and have many more conflicts.
test "it agrees with the sweep on larger drawings" (seed: u64) {
  var rng = random.new(seed)
  (rule, drawing) = (any_rule(edit rng), any_drawing(edit rng, 24, 6, 0.2))
  part = refuted(rule, drawing, drawing.reach(), 10)
  expect (swept.best_score(rule, drawing, part) is none) == (part is not none)
}

test "it refutes letters that are too close together, though it has to forget clauses" {
  drawing = Drawing.parse(lettering("ZO", 2), 3)
  part = refuted(life, drawing, drawing.reach(), 10) else panic("it's impossible")
  expect swept.best_score(life, drawing, part) is none
}

// Runs a triage to its end, and checks that its picture meets its floor.
fn triaged(rule: Rule, drawing: Drawing, max_clauses: Int = 2000) -> Triage {
  var triage = Triage(rule, drawing)
  triage.learner.max_clauses = max_clauses
  while not triage.is_finished() { triage.advance(100) }
  if triage.changes(drawing) is some(changes) {
    expect plain.is_solution(rule, drawing, changes)
    expect drawing.score_of(changes).given_up == triage.floor
  }

  triage
}

test "a triage gives up as few as the plain solver, and the cells that it pins lose nothing" (
  seed: u64,
) {
  var rng = random.new(seed)
  (rule, drawing) = (any_rule(edit rng), small_soft_drawing(edit rng))
  (triage, best) = (triaged(rule, drawing), plain.best_score(rule, drawing))
  expect triage.is_impossible == (best is none)
  if best is some(score) {
    expect triage.floor == score.given_up
    expect plain.best_score(rule, drawing.pinned(triage.at_risk)) == score
  }
}

// These are too large for the plain solver, and their clashes overlap. A floor that's too high
// would depend on the order of the wishes.
test "a triage that forgets clauses gives up as few of a crowded drawing either way up" (
  seed: u64,
) {
  var rng = random.new(seed)
  (rule, hard) = (any_rule(edit rng), any_drawing(edit rng, 12, 6, 0.5))
  drawing = softened(edit rng, hard)
  turned = Drawing { ..drawing, rows: drawing.rows.reversed().map(row => row.reversed()) }
  (one, other) = (triaged(rule, drawing, -1000), triaged(rule, turned))
  expect one.is_impossible == other.is_impossible
  expect one.is_impossible or one.floor == other.floor
}

test "however short its stints are, a learner or a triage ends as it does with long ones" (
  seed: u64,
) {
  var rng = random.new(seed)
  (rule, hard) = (any_rule(edit rng), any_drawing(edit rng, 12, 6, 0.2))
  var steady = Learner(rule, hard, hard.reach()), pausing = Learner(rule, hard, hard.reach())
  while steady.verdict is :running { steady.advance(100) }
  while pausing.verdict is :running { pausing.advance(100, stint: 1) }
  expect pausing.verdict == steady.verdict and pausing.trail == steady.trail

  drawing = softened(edit rng, hard)
  var triage = Triage(rule, drawing)
  while not triage.is_finished() { triage.advance(100, stint: 1) }
  whole = triaged(rule, drawing)
  expect triage.floor == whole.floor and triage.changes(drawing) == whole.changes(drawing)
}
