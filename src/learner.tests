import random
import ./area { Point }
import ./helpers { any_drawing, any_rule, small_drawing, small_soft_drawing }
import ./plain
import ./referee { Referee }
import ./rule { life }
import ./sweep { Sweep }
import ./trouble { review }

// Returns the part of the area that it refutes, if it does. A referee has to take every argument.
fn refuted(rule: Rule, drawing: Drawing, area: Area, max_clauses: Int = 2000) -> Area? {
  var learner = Learner { ..Learner(rule, drawing, area), max_clauses }
  var referee = Referee(rule, drawing, area)
  while learner.verdict is :running { learner.advance(100) }
  part = (try review(edit learner, edit referee)).area
  expect part.within(area) == part and part.width() > 0 and part.height() > 0
  part
}

test "it judges any part of a drawing as the plain solver does" (seed: u64) {
  var rng = random.new(seed)
  (rule, drawing) =
    (any_rule(edit rng), each(small_drawing(edit rng), small_soft_drawing(edit rng)))
  middle = Point { x: rng.below(drawing.width), y: rng.below(drawing.rows.size) }
  area = Area.around(middle, rng.below(8)).within(drawing.reach())
  part = refuted(rule, drawing, area)
  expect (part is none) == (plain.fewest_additions(rule, drawing, area) is not none)
  if part is some(trouble) {
    expect plain.fewest_additions(rule, drawing, trouble) is none
  }
}

test "its changes finish a drawing, if any do" (seed: u64) {
  var rng = random.new(seed)
  (rule, drawing) =
    (any_rule(edit rng), each(small_drawing(edit rng), small_soft_drawing(edit rng)))
  var learner = Learner(rule, drawing, drawing.reach())
  while learner.verdict is :running { learner.advance(100) }
  match learner.changes(drawing) {
    some(changes) => expect plain.is_solution(rule, drawing, changes)
    none => expect plain.fewest_additions(rule, drawing) is none
  }
}

fn is_refuted_by_sweep(rule: Rule, drawing: Drawing, area: Area) -> Bool {
  var sweep = Sweep.of(rule, drawing, area) else panic("it's narrow")
  while sweep.progress is :running { sweep.advance(1000) }
  sweep.progress is :impossible
}

// These are too large for the plain solver, and have many more conflicts.
test "it agrees with the sweep on larger drawings" (seed: u64) {
  var rng = random.new(seed)
  (rule, drawing) = (any_rule(edit rng), any_drawing(edit rng, 24, 6, 0.2))
  part = refuted(rule, drawing, drawing.reach(), 10)
  expect is_refuted_by_sweep(rule, drawing, part else drawing.reach()) == (part is not none)
}

test "it refutes letters that are too close together, though it has to forget clauses" {
  rows = [
    "#####   ###",
    "    #  #   #",
    "   #   #   #",
    "  #    #   #",
    " #     #   #",
    "#      #   #",
    "#####   ###",
  ]

  drawing = Drawing.parse(rows.join("\n"), 3)
  part = refuted(life, drawing, drawing.reach(), 10) else panic("it's impossible")
  expect is_refuted_by_sweep(life, drawing, part)
}
