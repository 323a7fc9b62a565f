import random
import sim
import tasks
import ./drawing { Cell }
import ./helpers {
  any_drawing, any_rule, any_word, close_set, crowded_word, lettering, on_panel, rule_of,
  small_drawing, small_panel_drawing, small_soft_drawing, softened,
}
import ./line { Effort }
import ./plain
import ./rule { life }
import ./swept

fn changes_in(found: Picture, drawing: Drawing) -> List<Point> {
  var changes = List<Point>()
  for y in found.canvas.top..found.canvas.bottom {
    for x in found.canvas.left..found.canvas.right {
      if found.is_live(x, y) != (drawing.at(x, y) is :live | :soft) { changes.push(Point { x, y }) }
    }
  }

  changes
}

// Checks what the artist would be told at this point, given the true answer.
fn expect_honest(solver: Solver, best: Score?) {
  (rule, drawing) = (solver.rule, solver.drawing)
  match solver.outcome() {
    :minimal(found) => {
      changes = changes_in(found, drawing)
      expect plain.is_solution(rule, drawing, changes) and drawing.score_of(changes) == best
    }
    :stopped_with(found, floor) => {
      expect plain.is_solution(rule, drawing, changes_in(found, drawing))
      expect best is some(score) and floor <= score and not solver.is_done()
    }
    :impossible(area) => expect best is none and plain.fewest_additions(rule, drawing, area) is none
    :space_fills => expect rule.births[0]
    :stopped_at(_) => expect not solver.is_done()
  }
}

fn expect_honest_at_every_turn(rule: Rule, drawing: Drawing, best: Score?) {
  var solver = Solver(rule, drawing)
  expect_honest(solver, best)
  while not solver.is_done() {
    solver.take_turn()
    expect_honest(solver, best)
  }
}

test "wherever it's stopped, what it says agrees with the plain solver" (seed: u64) {
  var rng = random.new(seed)
  (rule, drawing) =
    (any_rule(edit rng), each(small_drawing(edit rng), small_soft_drawing(edit rng)))
  expect_honest_at_every_turn(rule, drawing, plain.best_score(rule, drawing))
}

test "on a panel with or without room for the margin, it agrees with the plain solver" (seed: u64) {
  var rng = random.new(seed)
  (rule, drawing) = (any_rule(edit rng), small_panel_drawing(edit rng))
  expect_honest_at_every_turn(rule, drawing, plain.best_score(rule, drawing))
}

// The dots are too far apart to share any cells, and each needs three.
test "on a drawing that takes many turns, what it says is true after each" {
  expect_honest_at_every_turn(life, Drawing.parse("#       ".repeat(12), 3), Score { added: 36 })
}

// Propagation alone doesn't refute the corner, and the search is lost among the dots above it.
test "trouble is found in a large drawing, behind much that's easy" {
  dots = ("#       ".repeat(9) + "\n".repeat(8)).repeat(8)
  corner = "#  #\n#  ##\n#   #\n#\n"
  var solver = Solver(life, Drawing.parse(dots + corner, 2))
  expect not solver.search.is_complete
  for _ in 0..200 {
    if not solver.is_done() { solver.take_turn() }
  }

  expect solver.outcome() is :impossible(area) and area.top >= 62 and area.right <= 9
}

// Checks what the solver says after each of so many turns, or until it's done.
fn expect_agrees_with_sweep(take solver: Solver, turns: Int = Int.max_value()) {
  (rule, drawing) = (solver.rule, solver.drawing)
  best = swept.best_score(rule, drawing)
  for _ in 0..turns {
    solver.take_turn()
    if solver.outcome() is :impossible(area) {
      expect best is none and swept.best_score(rule, drawing, area) is none
    } else {
      expect_honest(solver, best)
    }

    if solver.is_done() { return }
  }
}

// These outlast the search's first moment. The sweep is taken away, so that it's an outside check.
test "on longer drawings, what it says at every turn agrees with the sweep" (seed: u64) {
  var rng = random.new(seed)
  rule = any_rule(edit rng)
  drawing = Drawing { ..any_drawing(edit rng, 30, 4, 0.15), margin: 1 }
  expect_agrees_with_sweep(Solver { ..Solver(rule, drawing), sweep: none })
}

test "on a low panel, what it says of longer drawings agrees with the sweep" (seed: u64) {
  var rng = random.new(seed)
  (rule, hard) = (any_rule(edit rng), any_drawing(edit rng, 24, 3, 0.2))
  whole = Drawing { ..each(hard, softened(edit rng, hard)), margin: 3 }
  drawing = on_panel(whole, rng.below(9), rng.below(3))
  expect_agrees_with_sweep(Solver { ..Solver(rule, drawing), sweep: none }, turns: 12)
}

// The triage and the lines don't always finish without the sweep.
test "with soft cells, what it says of longer drawings agrees with the sweep" (seed: u64) {
  var rng = random.new(seed)
  (rule, hard) = (any_rule(edit rng), any_drawing(edit rng, 24, 3, 0.3))
  drawing = Drawing { ..softened(edit rng, hard), margin: 1 }
  expect_agrees_with_sweep(Solver { ..Solver(rule, drawing), sweep: none, bands: none }, turns: 12)
}

// A triage is slow to count how many must go, since no small part of it says much.
test "a solid slab is thinned as little as it can be" {
  drawing = Drawing.parse(("o".repeat(30) + "\n").repeat(4), 0)
  expect_honest_at_every_turn(life, drawing, Score { given_up: 58 })
}

// The dots are too far apart to share any cells, and each needs three. The blocks make it dense.
test "where bands go first, a line then shows their picture to be minimal" {
  drawing =
    Drawing.parse(("##      #       ".repeat(2) + "\n##              ##\n\n\n\n\n\n").repeat(3), 1)
  expect Solver(life, drawing).are_bands_leading()
  expect_honest_at_every_turn(life, drawing, Score { added: 18 })
}

// The beam is too narrow to get far, and there's no sweep to take over from it.
test "once a line gives up, a picture or a verdict takes no longer than the learner does" (
  seed: u64,
) {
  var rng = random.new(seed)
  drawing = crowded_word(edit rng)
  var trial = Trial(life, drawing, drawing.reach()), turns = 1
  while trial.advance(inquiry_work / 4) is :undecided { turns += 1 }

  strip = Strip.of(life, drawing) else panic("it's narrow")
  line = Line(strip, Effort { rounds: 1, more_rounds: 1, width: 1, states: 0 })
  var solver = Solver { ..Solver(life, drawing), line, sweep: none, bands: none }
  while solver.line is not none and solver.is_searching() { solver.run_line() }
  for _ in 0..turns {
    if solver.is_searching() { solver.take_turn() }
  }

  expect solver.outcome() is not :stopped_at(_)
}

test "with no picture yet, it shows where the beam has got to" {
  var solver = Solver(life, Drawing.parse("#".repeat(400), 3))
  while solver.line?.focus() is none { solver.take_turn() }
  solver.take_turn()
  expect solver.outcome() is :stopped_at(area) and area.width() == 1 and 0 < area.left < 400
}

// The bands run across it, and each is over within a turn.
test "with no picture yet of a long banner, it shows where the bands have got to" {
  var solver = Solver(life, Drawing.parse(("#    ".repeat(420) + "\n".repeat(5)).repeat(6), 1))
  for _ in 0..3 { solver.take_turn() }
  expect solver.outcome() is :stopped_at(area) and area.height() >= 30 and area.left > 0
}

// A line, a page and a banner of dots, none of which holds up a beam.
test "until there's a picture, the area that a line or bands are working on goes right across" {
  (across, down) = each((420, 1), (12, 6), (420, 6))
  text = ("#    ".repeat(across) + "\n".repeat(5)).repeat(down)
  drawing = Drawing.parse(text, 1)
  var solver = Solver { ..Solver(life, drawing), sweep: none }
  for _ in 0..12 {
    solver.take_turn()
    :stopped_at(area) = solver.outcome() else return
    expect area.width() >= drawing.width or area.height() >= drawing.rows.size
  }
}

test "of two troubles that propagation finds, it shows the one that the mender meets first" {
  var solver = Solver(life, Drawing.parse(lettering("HE", 2), 2))
  while not solver.is_done() { solver.take_turn() }
  expect solver.outcome() is :impossible(area) and area == Area.around(Point { x: 8, y: 3 }, 0)
}

fn is_refused(solver: Solver) -> Bool {
  sim.allow_panics(1)
  _ = tasks.isolated(() => solver.outcome()) catch _ { return true }
  false
}

test "a wrong picture, a wrong count or a floor above the picture is never reported" {
  drawing = Drawing.parse("#?\n??", 0)
  (picture, added, floor, is_wrong) = each(
    ("##\n##", 3, 3, false),
    ("##\n#.", 2, 2, true),
    ("##\n##", 2, 2, true),
    ("##\n##", 3, 4, true),
  )

  var solver = Solver { ..Solver(life, drawing), floor: Score { added: floor } }
  solver.best.offer_picture(drawing, Picture.of(Drawing.parse(picture, 0)), Score { added })
  expect is_refused(solver) == is_wrong
}

test "a drawing that's wrongly found impossible is never said to be" {
  drawing = Drawing.parse("#", 1)
  var solver = Solver { ..Solver(life, drawing), trouble: Trouble(:unchecked(drawing.reach())) }
  expect solver.outcome() is :stopped_at(_)

  sim.allow_panics(1)
  expect tasks.isolated(() => {
    var checking = copy solver
    while not checking.is_done() { checking.take_turn() }
  }) fails tasks.StopReport { .. }
}

// Each cross has to lose its middle, and the dot needs three. The margin is too wide for a line.
test "it shows the fewest given up, and then the fewest added, however much room there is" {
  drawing = Drawing.parse("o        o       o\n        ooo     ooo\n         o       o", 40)
  expect_honest_at_every_turn(life, drawing, Score { given_up: 2, added: 3 })
}

// Under this rule a live cell needs two live neighbors, so the first soft cell takes the whole
// ring. The second has no neighbors.
test "one soft cell outweighs any number of additions, beside one that has to go" {
  length = each(5, 20, 90, 300)
  (side, middle) = ("?".repeat(length), ".".repeat(length))
  drawing = Drawing.parse(".{side}...\no{middle}?.o\n.{side}...", 0)
  best = Score { given_up: 1, added: 2 * length + 1 }
  expect_honest_at_every_turn(rule_of("B/S2"), drawing, best)
}

// There are too many dots for the search, and each needs two. The rings are too dear for the first
// rate, the first two and all of them.
test "one soft cell outweighs any number of additions, on a line that's beyond the search" {
  length = each(15, 20, 120)
  (side, middle) = ("?".repeat(length), ".".repeat(length))
  text = ".{side}...{"..???".repeat(30)}\no{middle}?.o{"..?#?".repeat(30)}\n.{side}...{"..???".repeat(30)}"
  best = Score { given_up: 1, added: 2 * length + 1 + 60 }
  var solver = Solver { ..Solver(rule_of("B/S2"), Drawing.parse(text, 0)), sweep: none }
  while not solver.is_done() { solver.take_turn() }
  expect_honest(solver, best)
}

// What's known at this point, with places counted from the canvas's corner.
fn progress_of(solver: Solver) -> (List<List<Bool>>, Score, Area?) {
  Area { left, top, .. } = solver.drawing.canvas()
  match solver.outcome() {
    :minimal(found) | :stopped_with(found, _) => (found.rows, solver.floor, none)
    :impossible(area) | :stopped_at(area) => ([], solver.floor, moved(area, -left, -top))
    :space_fills => panic("no rule here has B0")
  }
}

fn moved(area: Area, x: Int, y: Int) -> Area {
  Area { left: area.left + x, top: area.top + y, right: area.right + x, bottom: area.bottom + y }
}

test "every turn ends the same, whether the room is drawn as spaces or comes from the margin" (
  seed: u64,
) {
  var rng = random.new(seed)
  (rule, size) = (any_rule(edit rng), rng.between(1, 3))
  word = close_set(any_word(edit rng, size))
  tight = if rng.chance(0.3) { softened(edit rng, word) } else { word }
  (left, top, right, bottom) = (rng.below(30), rng.below(30), rng.below(30), rng.below(30))
  rows = tight.rows.map(row => List.filled(left, Cell.open) + row)
  spaced = Drawing {
    rows: List.filled(top, List<Cell>()) + rows + List.filled(bottom, List<Cell>()),
    width: left + tight.width + right,
    margin: u16(rng.below(5)),
  }

  var drawn = Solver(rule, spaced)
  var given =
    Solver(rule, Drawing { ..tight, margin: 40, boundary: moved(spaced.canvas(), -left, -top) })
  expect drawn.scouts.map(scout => scout.rooms.map(room => moved(room, -left, -top)))
    == given.scouts.map(scout => scout.rooms)
  for _ in 0..4 {
    if not drawn.is_done() { drawn.take_turn() }
    if not given.is_done() { given.take_turn() }
    expect progress_of(drawn) == progress_of(given)
  }
}

// The scouts go first in every turn, as they would after a long search with no picture.
fn scouts_first(rule: Rule, drawing: Drawing) -> Solver {
  Solver { ..Solver(rule, drawing), work: 1 << 50 }
}

// Under this rule the cell takes the whole ring, which is longer than any scout's room.
test "what a scout finds impossible or minimal in its own room isn't said of the canvas" {
  (side, middle) = ("?".repeat(20), ".".repeat(20))
  drawing = Drawing.parse(".{side}.\n{each("#", "o")}{middle}?\n.{side}.", 0)
  var solver = scouts_first(rule_of("B/S2"), drawing)
  expect solver.scouts.size == 1
  while not solver.is_done() {
    solver.take_turn()
    expect_honest(solver, Score { added: 41 })
  }
}

test "with scouts, what it says at every turn agrees with the sweep" (seed: u64) {
  var rng = random.new(seed)
  (rule, hard) = (any_rule(edit rng), any_drawing(edit rng, 6, 3, 0.3))
  whole = Drawing { ..each(hard, softened(edit rng, hard)), margin: 9 }
  drawing = on_panel(whole, 18, rng.below(3))
  expect_agrees_with_sweep(scouts_first(rule, drawing), turns: 12)
}

// The ring ends six cells from the ink.
test "a scout whose room has no picture goes on to a wider one" {
  var solver = scouts_first(rule_of("B/S2"), Drawing.parse(".?????..\n#.....?.\n.?????..", 0))
  while not solver.scouts.is_empty() { solver.run_scouts() }
  expect solver.has_picture() and solver.best.score == Score { added: 11 }
}
