// Checks an argument that an area can't hold still. A search only proposes arguments, and this
// module decides, a step at a time and with none of the search's tables.
import ./area { Area, Point }
import ./drawing { Cell, Drawing }
import ./picture { Picture }
import ./rule { Rule }
import ./terms {
  allows, cant_hold_still, drawn_at, is_still_at, is_candidate, live_at, live_neighbors,
}

// That a cell has a value.
pub data Fact { x: Int, y: Int, is_live: Bool }

// What some facts may go against: a cell's holding still, or an earlier lemma.
pub type Ground = cell(Point) | lemma(Int)

// A step of an argument. The fact follows, since its opposite would go against the ground.
pub data Inference { fact: Fact, ground: Ground }

// If the supposed facts held, then the steps would follow, and they'd go against the last ground.
pub data Argument { supposed: List<Fact>, steps: List<Inference>, conflict: Ground }

// These facts can't all hold, if the cells of the basis hold still.
type Lemma { facts: List<Fact>, basis: Area }

// An area that has been shown to be impossible.
pub type Refutation { pub readonly area: Area, rule: ProofOnly<Rule>, drawing: ProofOnly<Drawing> }
  claim cant_hold_still(@rule, @drawing, @area)

// A cell's value is known in every round up to this one. Each argument has a round of its own.
data Known { is_live: Bool, until: Int }

const always = Int.max_value()

// The cells of an area and a ring around it.
type Grid { left: Int, top: Int, rows: List<List<Known>>, round: Int = 1 }

pub type Referee {
  rule: Rule,
  drawing: ProofOnly<Drawing>,
  grid: Grid,
  lemmas: Map<Int, Lemma> = Map(),
}
  claim keeps_only_fixed(@grid, @drawing)
  claim every _, lemma in @lemmas { is_true(@rule, @drawing, lemma.facts, lemma.basis) }

// It takes arguments about the cells of this area.
pub fn Referee.new(rule: Rule, drawing: Drawing, area: Area) -> Referee {
  claim result.is_about(rule, drawing)

  ringed = area.grown(1)
  rows = List.filled_by(ringed.height(), y => {
    List.filled_by(ringed.width(), x => known_of(drawing.at(ringed.left + x, ringed.top + y)))
  })

  grid = Grid { left: ringed.left, top: ringed.top, rows }
  Referee { rule, drawing: proof_only(drawing), grid }
}

fn known_of(cell: Cell) -> Known {
  Known { is_live: cell is :live, until: if cell is :open | :soft { 0 } else { always } }
}

// Keeps an argument's conclusion as the lemma with this number. Returns false if it's unsound.
pub fn Referee.admit(edit self, number: Int, argument: Argument) -> Bool {
  claim @rule == old @rule and identical(@drawing, old @drawing)

  basis = @check(argument) else return false
  @lemmas[number] = Lemma { facts: argument.supposed, basis }
  true
}

pub fn Referee.forget(edit self, number: Int) {
  claim @rule == old @rule and identical(@drawing, old @drawing)

  _ = @lemmas.swap_remove(number)
}

// Returns what an argument that supposes nothing refutes, or none if it's unsound.
pub fn Referee.conclude(edit self, argument: Argument) -> Refutation? {
  claim @rule == old @rule and identical(@drawing, old @drawing)
  claim if result is some(refutation) { refutation.is_about(@rule, @drawing) }

  if not argument.supposed.is_empty() { return none }
  Refutation { area: try @check(argument), rule: proof_only(@rule), drawing: @drawing }
}

// A larger area can't hold still either.
pub fn Refutation.widened(self, area: Area) -> Refutation {
  claim identical(result, Refutation { ..self, area: result.area })

  Refutation { ..self, area: @area.joined(area) }
}

// Returns the cells that a sound argument rests on.
fn Referee.check(edit self, argument: Argument) -> Area? {
  claim @rule == old @rule and identical(@drawing, old @drawing) and identical(@lemmas, old @lemmas)
  claim if result is some(basis) { is_true(@rule, @drawing, argument.supposed, basis) }

  var basis = try @basis_of(argument.conflict)
  for step in argument.steps { basis = basis.joined(try @basis_of(step.ground)) }
  if @grid.follows(@rule, @drawing, @lemmas, argument, basis) { basis } else { none }
}

fn Referee.basis_of(self, ground: Ground) -> Area? {
  match ground {
    :cell(point) => Area.around(point, 0)
    :lemma(number) => @lemmas.get(number)?.basis
  }
}

// Says whether each step of the argument follows, if the cells of the basis hold still.
fn Grid.follows(
  edit self,
  rule: Rule,
  drawing: ProofOnly<Drawing>,
  lemmas: Map<Int, Lemma>,
  argument: Argument,
  basis: Area,
) -> Bool {
  proved require keeps_only_fixed(self, drawing)
  proved require every _, lemma in lemmas { is_true(rule, drawing, lemma.facts, lemma.basis) }
  claim keeps_only_fixed(self, drawing)
  claim if result { is_true(rule, drawing, argument.supposed, basis) }

  @round += 1
  for fact in argument.supposed { @set(fact) }

  for step in argument.steps {
    invariant every picture: Picture {
      if is_example(rule, drawing, argument.supposed, basis, picture) { describes(self, picture) }
    }

    if not @infer(rule, drawing, lemmas, step, basis) { return false }
  }

  @goes_against(rule, drawing, lemmas, argument.conflict, basis)
}

fn Grid.infer(
  edit self,
  rule: Rule,
  drawing: ProofOnly<Drawing>,
  lemmas: Map<Int, Lemma>,
  step: Inference,
  basis: Area,
) -> Bool {
  proved require keeps_only_fixed(self, drawing)
  proved require every _, lemma in lemmas { is_true(rule, drawing, lemma.facts, lemma.basis) }
  claim keeps_only_fixed(self, drawing)
  claim every picture: Picture {
    if result and is_candidate(rule, drawing, basis, picture) and describes(old self, picture) {
      describes(self, picture)
    }
  }

  @set(Fact { ..step.fact, is_live: not step.fact.is_live })
  is_forced = @goes_against(rule, drawing, lemmas, step.ground, basis)
  @set(step.fact)
  is_forced
}

fn Grid.goes_against(
  self,
  rule: Rule,
  drawing: ProofOnly<Drawing>,
  lemmas: Map<Int, Lemma>,
  ground: Ground,
  basis: Area,
) -> Bool {
  proved require every _, lemma in lemmas { is_true(rule, drawing, lemma.facts, lemma.basis) }
  claim every picture: Picture {
    if result and is_candidate(rule, drawing, basis, picture) { not describes(self, picture) }
  }

  match ground {
    :cell(point) => basis.has(point.x, point.y) and not @can_hold(rule, point.x, point.y)
    :lemma(number) => {
      lemma = lemmas.get(number) else return false
      basis.covers(lemma.basis) and lemma.facts.all(fact => @knows(fact.x, fact.y, fact.is_live))
    }
  }
}

// Says whether what's known leaves a cell some way to hold still.
fn Grid.can_hold(self, rule: Rule, x: Int, y: Int) -> Bool {
  claim every picture: Picture {
    if describes(self, picture) and is_still_at(rule, picture, x, y) { result }
  }

  (least, most) = @neighbors_range(x, y)
  (may_be_live, may_be_empty) = (not @knows(x, y, false), not @knows(x, y, true))
  for count in least..most + 1 {
    if (may_be_live and rule.survivals[count]) or (may_be_empty and not rule.births[count]) {
      return true
    }
  }

  false
}

inline fn Grid.neighbors_range(self, x: Int, y: Int) -> (Int, Int) {
  claim every picture: Picture {
    if describes(self, picture) { result.0 <= live_neighbors(picture, x, y) <= result.1 }
  }

  (@known_around(x, y, true), 8 - @known_around(x, y, false))
}

inline fn Grid.known_around(self, x: Int, y: Int, is_live: Bool) -> Int {
  @known_along(x, y - 1, is_live)
    + @known_along(x, y + 1, is_live)
    + Int(@knows(x - 1, y, is_live))
    + Int(@knows(x + 1, y, is_live))
}

inline fn Grid.known_along(self, x: Int, y: Int, is_live: Bool) -> Int {
  Int(@knows(x - 1, y, is_live)) + Int(@knows(x, y, is_live)) + Int(@knows(x + 1, y, is_live))
}

inline fn Grid.knows(self, x: Int, y: Int, is_live: Bool) -> Bool {
  claim result == is_known(self, @round, x, y, is_live)

  known = @rows[y - @top][x - @left]
  (known.until >= @round) & (known.is_live == is_live)
}

inline fn Grid.set(edit self, fact: Fact) {
  @rows[fact.y - @top][fact.x - @left] = Known { is_live: fact.is_live, until: @round }
}

pub spec fn Referee.is_about(self, rule: Rule, drawing: Drawing) -> Bool {
  @rule == rule and @drawing == drawing
}

pub spec fn Refutation.is_about(self, rule: Rule, drawing: Drawing) -> Bool {
  @rule == rule and @drawing == drawing
}

spec fn is_true(rule: Rule, drawing: Drawing, facts: [Fact], basis: Area) -> Bool {
  every picture: Picture { not is_example(rule, drawing, facts, basis, picture) }
}

spec fn is_example(
  rule: Rule,
  drawing: Drawing,
  facts: [Fact],
  basis: Area,
  picture: Picture,
) -> Bool {
  is_candidate(rule, drawing, basis, picture)
    and every fact in facts { live_at(picture, fact.x, fact.y) == fact.is_live }
}

// All that's known in this round is true of the picture.
spec fn describes(grid: Grid, picture: Picture) -> Bool {
  every x: Int, y: Int {
    not is_known(grid, grid.round, x, y, not live_at(picture, x, y))
  }
}

// All that will be known in the next round is fixed in the drawing.
spec fn keeps_only_fixed(grid: Grid, drawing: Drawing) -> Bool {
  every x: Int, y: Int, is_live: Bool {
    if is_known(grid, grid.round + 1, x, y, is_live) {
      not allows(drawn_at(drawing, x, y), not is_live)
    }
  }
}

spec fn is_known(grid: Grid, round: Int, x: Int, y: Int, is_live: Bool) -> Bool {
  (column, row) = (x - grid.left, y - grid.top)
  0 <= row < grid.rows.size
    and 0 <= column < grid.rows[row].size
    and grid.rows[row][column].until >= round
    and grid.rows[row][column].is_live == is_live
}
