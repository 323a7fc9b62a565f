import random
import sim
import tasks
import ./drawing { Drawing }
import ./helpers {
  any_drawing, any_lettering, any_rule, broad_drawing, close_set, level_strip, rule_of,
  small_drawing, small_soft_drawing,
}
import ./learner { Learner }
import ./plain
import ./rule { Rule, life }
import ./strip { Rate }
import ./swept

// Runs a line to its end, and checks all that it says on the way against the true answer.
fn finished(rule: Rule, drawing: Drawing, effort: Effort, fewest: Int?) -> Line {
  finished_on(Strip.of(rule, drawing) else panic("it's narrow"), drawing, effort, fewest)
}

fn finished_on(strip: Strip, drawing: Drawing, effort: Effort, fewest: Int?) -> Line {
  var line = Line(strip, effort)
  while not line.is_finished() {
    line.advance(2000)
    if fewest is some(count) { expect line.floor <= count }
  }

  if line.best is some(additions) { expect plain.is_solution(strip.rule, drawing, additions) }
  line
}

// Poor prices and a narrow beam leave many wrong floors for the audit to find.
fn any_effort(edit rng: random.Rng) -> Effort {
  Effort { rounds: 1 + rng.below(3), width: [1, 2, 10, 300][rng.below(4)], more_rounds: 3 }
}

test "it shows the plain solver's answer to be minimal" (seed: u64) {
  var rng = random.new(seed)
  (rule, drawing) = (any_rule(edit rng), small_drawing(edit rng))
  fewest = plain.fewest_additions(rule, drawing)
  line = finished(rule, drawing, any_effort(edit rng), fewest)
  expect line.best?.size == fewest
  if fewest is some(count) { expect line.floor == count }
}

test "with soft cells, no floor is above the plain solver's least weight, at any rate" (seed: u64) {
  var rng = random.new(seed)
  (rule, drawing) = (any_rule(edit rng), small_soft_drawing(edit rng))
  var strip = Strip.of(rule, drawing) else panic("it's narrow")
  strip.rate = Rate.all[rng.below(Rate.all.size)]
  least = plain.least_weight(rule, drawing, strip.rate.additions)
  line = finished_on(strip, drawing, any_effort(edit rng), least)
  if line.best is some(changes) {
    score = drawing.score_of(changes)
    expect line.weight == strip.rate.additions * score.given_up + score.added
  }
}

test "it agrees with the sweep on longer drawings, either way up" (seed: u64) {
  var rng = random.new(seed)
  (width, height) = [(40, 3), (3, 40), (20, 5), (7, 7)][rng.below(4)]
  rule = any_rule(edit rng)
  drawing = Drawing { ..any_drawing(edit rng, width, height, 0.08), margin: 1 }
  fewest = swept.fewest_additions(rule, drawing)
  line = finished(rule, drawing, any_effort(edit rng), fewest)
  if line.best?.size == line.floor { expect line.floor == fewest }
}

// The beam is so narrow that it often misses the best picture, and only the audit can notice.
test "it agrees with the sweep on strips from 13 to 28 cells across" (seed: u64) {
  var rng = random.new(seed)
  (rule, drawing) = (any_rule(edit rng), broad_drawing(edit rng))
  fewest = swept.fewest_additions(rule, drawing)
  effort = Effort { rounds: 6, more_rounds: 6, width: 1 + rng.below(4), states: 1 << 13 }
  line = finished_on(level_strip(rule, drawing), drawing, effort, fewest)
  if line.best?.size == line.floor { expect line.floor == fewest }
}

// It's too large for the sweep, but no picture may beat a floor, whichever way up each was found.
test "on lettering with any margin, a narrow beam's floor isn't above a wide one's picture" (
  seed: u64,
) {
  var rng = random.new(seed)
  (rule, drawing) = any_lettering(edit rng)
  upside_down = Drawing { ..drawing, rows: drawing.rows.reversed() }
  var wide = Line(level_strip(rule, upside_down), Effort { rounds: 8 })
  while wide.best is none and wide.is_going_well() and not wide.is_finished() { wide.advance(2000) }
  additions = wide.best else return
  expect plain.is_solution(rule, upside_down, additions)

  effort = Effort { rounds: 8, more_rounds: 8, width: 8, states: 1 << 13, setbacks: 2 }
  line = finished_on(level_strip(rule, drawing), drawing, effort, additions.size)
  if line.best is some(others) { expect wide.floor <= others.size }
}

test "it finds a picture of every crowded word of four letters that has one" {
  drawing = close_set(List.filled_by(4, _ => "OUY"[each(0..3)]))
  var learner = Learner(life, drawing, drawing.reach())
  while learner.verdict is :running { learner.advance(1000) }
  if learner.verdict is not :possible { return }

  var line = Line(level_strip(life, drawing))
  while line.best is none and not line.is_finished() { line.advance(2000) }
  expect line.best is some(additions) and plain.is_solution(life, drawing, additions)
}

test "the audit makes up for a beam that's too narrow" {
  drawing = Drawing.parse(" ###     #\n#   #    #\n#        #\n#   #    #\n ###     #####", 3)
  fewest = swept.fewest_additions(life, drawing)
  line = finished(life, drawing, Effort { rounds: 4, width: 16, setbacks: 6 }, fewest)
  expect line.best?.size == fewest and line.floor == fewest
}

// It once gave up on this, with a floor of 3.
test "it makes up for a cheap dead end, which no beam sees" {
  (rule, drawing) = (rule_of("B35/S012345"), Drawing.parse("???#??#\n?..?#??\n??????#", 0))
  line = finished(rule, drawing, Effort { rounds: 1, more_rounds: 3, width: 1 }, 4)
  expect line.best?.size == 4 and line.floor == 4
}

test "if the audit gives up, it keeps its picture and doesn't call it minimal" {
  drawing = Drawing.parse("#######", 3)
  line = finished(
    life,
    drawing,
    Effort { rounds: 1, more_rounds: 1, states: 0 },
    swept.fewest_additions(life, drawing),
  )
  expect line.best is some(additions) and additions.size > line.floor
}

type Fault = harmless | wrong_base | lost_credit

test "prices that don't add up, or an audit that loses the best picture, end the program" {
  fault = each(Fault.all)
  sim.allow_panics(1)
  has_panicked = tasks.isolated(() => {
    strip = Strip.of(life, Drawing.parse("#######", 3)) else panic("it's narrow")
    var line = Line(strip, Effort { rounds: 1, more_rounds: 1 })
    while line.stage is not :auditing { line.advance(1) }
    if fault is :wrong_base { line.base += 1 }
    line.go_on()

    // With so little credit, the audit drops every way to fill the strip.
    if fault is :lost_credit { line.floors[line.floors.size - 1] -= 8 * unit }
    while not line.is_finished() { line.advance(2000) }
    false
  }) catch _ {
    true
  }

  expect has_panicked == (fault is not :harmless)
}
