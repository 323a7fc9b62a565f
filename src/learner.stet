// Decides whether an area's cells can all hold still, however many cells that adds. It's a search
// that learns a clause from each conflict, as a SAT solver does, so it isn't slowed down by all the
// ways to fill the space around the trouble.
//
// It notes down an argument for all that it learns, so that a referee needn't take its word.
part triage

import ./agenda { Agenda }
import ./area { Area, Point }
import ./drawing { Drawing }
import ./lists { grow }
import ./referee { Argument, Ground, Inference }
import ./rule { Rule }
import ./stint { stint_conclusions }
import ./tally { Demand, demands_of, neighbor_weight, own_weight }

// That a cell has a value. It's twice the cell's number, plus one for live.
type Fact = i32

// A fact as an Int, which indexes a list without the range check that making a Fact takes.
inline fn index_of(cell: Int, is_live: Bool) -> Int { 2 * cell + Int(is_live) }

inline fn fact_that(cell: Int, is_live: Bool) -> Fact { i32(index_of(cell, is_live)) }
inline fn cell_of(fact: Fact) -> Int { fact >> 1 }
inline fn says_live(fact: Fact) -> Bool { fact & 1 == 1 }
inline fn opposite(fact: Fact) -> Fact { fact ^ 1 }

// Why a fact holds, or what a conflict is with.
type Reason = given | square(i32) | clause(i32)

// These facts can't all hold. The first two are watched. `levels` is how many decisions they came
// from, and the fewer the more useful it tends to be. One that came from none is always kept.
data Clause { first: Int, size: Int, levels: Int, lemma: Int }

// A clause to look at when a fact comes to hold, unless the other one is known not to.
data Watch { clause: i32, other: Fact }

data Cause { reason: Reason = :given, level: i32 = 0, position: i32 = 0 }

pub type Verdict = running | possible | refuted(Argument)

// A cell that's settled with no decisions gives its number to a lemma. Clauses get higher ones.
pub type Note = learned(lemma: Int, Argument) | forgotten(lemma: Int)

pub type Learner {
  pub readonly verdict: Verdict = :running,
  pub readonly work: Int = 0,
  grid: Area,        // The area and two rings around it. Its cells are numbered in reading order.
  square: [Int; 9],  // How far each cell of a square is from its middle.
  demands: [Demand; 256],
  next_cell: Int,  // The number for the next cell that's added below the grid.
  // `make_room` sizes these, from here to `watches`. Most have an item for each cell.
  is_checked: List<Bool> = [],
  tallies: List<u8> = [],
  causes: List<Cause> = [],
  was_live: List<Bool> = [],  // The value that each cell last had, which is tried first.
  is_seen: List<Bool> = [],   // Scratch space for `learn`.
  agenda: Agenda = Agenda(),
  holds: List<Bool> = [],  // This and the next have an item for each fact.
  watches: List<List<Watch>> = [],
  trail: List<Fact> = [],
  propagated: Int = 0,
  unenforced: Int,            // So many of the grid's last cells have yet to be looked at.
  decisions: List<Int> = [],  // Where each one is in the trail.
  clauses: List<Clause> = [],
  facts: List<Fact> = [],  // Those of all the clauses.
  conflicts: Int = 0,
  max_clauses: Int = 2000,
  next_lemma: Int,
  notes: List<Note> = [],
}

const conflicts_between_restarts = 64

pub fn Learner.new(rule: Rule, drawing: Drawing, area: Area) -> Learner {
  grid = area.grown(2)
  (width, cells) = (grid.width(), grid.width() * grid.height())
  var learner = Learner {
    grid,
    square: [0, -width - 1, -width, 1 - width, -1, 1, width - 1, width, width + 1],
    demands: demands_of(rule),
    next_cell: cells,
    unenforced: cells,
    work: cells,
    next_lemma: cells,
  }

  learner.make_room(cells)
  for y in area.top - 1..=area.bottom {
    for x in area.left - 1..=area.right {
      cell = learner.cell_at(x, y)
      learner.is_checked[cell] = area.has(x, y)
      learner.was_live[cell] = drawing.at(x, y) is :soft
      match drawing.at(x, y) {
        :open | :soft => learner.agenda.add(cell)
        :live => learner.assume(fact_that(cell, is_live: true), :given)
        :empty => learner.assume(fact_that(cell, is_live: false), :given)
      }
    }
  }

  learner
}

fn Learner.make_room(edit self, cells: Size) {
  grow(edit @is_checked, cells, false)
  grow(edit @tallies, cells, 0)
  grow(edit @causes, cells, Cause {})
  grow(edit @was_live, cells, false)
  grow(edit @is_seen, cells, false)
  @agenda.grow_to(cells)
  grow(edit @holds, 2 * cells, false)
  grow(edit @watches, 2 * cells, [])
}

// Returns a fact that only clauses can tie to the others. It's about a new cell below the grid,
// where nothing has to hold still.
fn Learner.new_fact(edit self) -> Fact {
  cell = @next_cell
  @next_cell += 1

  // Assuming it changes the tallies of its whole square.
  @make_room(cell + @square[8] + 1)
  @agenda.add(cell)
  fact_that(cell, is_live: true)
}

// Searches until there's a verdict, or it has done about this much more work, or it pauses.
pub fn Learner.advance(edit self, work: Int, stint: Int = stint_conclusions) {
  end = @work + work
  while @verdict is :running and @work < end {
    if @propagate(stint) is some(conflict) {
      if @decisions.is_empty() { return @refute(conflict) }
      @learn(conflict)
    } else if @is_paused() {
      return
    } else if @conflicts >= conflicts_between_restarts {
      @restart()
    } else {
      @decide()
    }
  }
}

// It has conclusions still to draw.
fn Learner.is_paused(self) -> Bool { @unenforced > 0 or @propagated < @trail.size }

// Returns what it has learned and forgotten since the last call, in order.
pub fn Learner.take_notes(edit self) -> List<Note> { replace(edit @notes, []) }

// Returns the cells that it has changed, once it has found a way for the area to hold still.
pub fn Learner.changes(self, drawing: Drawing) -> List<Point>? {
  if @verdict is not :possible { return none }

  @trail.filter_map(fact => {
    point = @point_of(cell_of(fact))
    is_changed = says_live(fact) != drawing.at(point.x, point.y).is_drawn_live()
    if is_changed and @grid.has(point.x, point.y) { some(point) } else { none }
  })
}

inline fn Learner.is_live(self, cell: Int) -> Bool { @holds[index_of(cell, is_live: true)] }
inline fn Learner.is_empty(self, cell: Int) -> Bool { @holds[index_of(cell, is_live: false)] }
inline fn Learner.is_open(self, cell: Int) -> Bool { not (@is_empty(cell) | @is_live(cell)) }
inline fn Learner.fact_about(self, cell: Int) -> Fact { fact_that(cell, @is_live(cell)) }

fn Learner.decide(edit self) {
  while @agenda.pop() is some(cell) {
    @work += 1
    if not @is_open(cell) { continue }
    @decisions.push(@trail.size)
    return @assume(fact_that(cell, @was_live[cell]), :given)
  }

  @verdict = :possible
}

fn Learner.assume(edit self, fact: Fact, reason: Reason) {
  (cell, is_live) = (cell_of(fact), says_live(fact))
  @holds[fact] = true
  edit cause = @causes[cell]
  (cause.reason, cause.level, cause.position) = (reason, i32(@decisions.size), i32(@trail.size))
  @trail.push(fact)
  @tallies[cell] += own_weight(is_live)
  for i in 1..9 { @tallies[cell + @square[i]] += neighbor_weight(is_live) }
  if @decisions.is_empty() and reason is not :given {
    @notes.push(:learned(cell, @argument([opposite(fact)], @premises(reason, cell), reason)))
  }
}

// Takes back all but this many decisions, and what followed from them.
fn Learner.go_back(edit self, level: Int) {
  if level == @decisions.size { return }
  @undo(@decisions[level])
  @decisions.truncate(level)
}

// Takes back the facts from this place in the trail on.
fn Learner.undo(edit self, position: Int) {
  @propagated = position
  for fact in @trail[@propagated..] {
    (cell, is_live) = (cell_of(fact), says_live(fact))
    (@holds[fact], @was_live[cell]) = (false, is_live)
    @tallies[cell] -= own_weight(is_live)
    for i in 1..9 { @tallies[cell + @square[i]] -= neighbor_weight(is_live) }
    @agenda.add(cell)
  }

  @trail.truncate(@propagated)
}

// Draws all conclusions, or a stint of them, and returns what's in conflict if anything is.
fn Learner.propagate(edit self, stint: Int) -> Reason? {
  end = @trail.size + stint

  // Some rules make demands even of a square in which nothing is fixed.
  while @unenforced > 0 and @trail.size < end {
    middle = @grid.width() * @grid.height() - @unenforced
    @unenforced -= 1
    if not @enforce(middle) { return :square(i32(middle)) }
  }

  while @propagated < @trail.size and @trail.size < end {
    fact = @trail[@propagated]
    @propagated += 1
    @work += 2
    for i in 0..9 {
      middle = cell_of(fact) + @square[i]
      if not @enforce(middle) { return :square(i32(middle)) }
    }

    if @visit_watches(fact) is some(clause) { return :clause(clause) }
  }

  none
}

// Decides what a cell needs in order to hold still. Returns false if it can't.
inline fn Learner.enforce(edit self, middle: Int) -> Bool {
  demand = @demands[@tallies[middle]]
  if demand is :nothing or not @is_checked[middle] { return true }
  if demand is :too_much { return false }

  (first, end) = if demand is :own_empty | :own_live { (0, 1) } else { (1, 9) }
  for i in first..end {
    cell = middle + @square[i]
    if @is_open(cell) {
      @assume(fact_that(cell, demand is :own_live | :all_live), :square(i32(middle)))
    }
  }

  true
}

// Returns a clause whose facts all hold, if it finds one.
fn Learner.visit_watches(edit self, fact: Fact) -> i32? {
  var at = 0
  @work += @watches[fact].size / 4
  while at < @watches[fact].size {
    watch = @watches[fact][at]
    at += 1
    if @holds[opposite(watch.other)] { continue }

    Clause { first, size, .. } = @clauses[watch.clause]
    edit facts = @facts[first..first + size]
    if facts[0] == fact { facts.swap(0, 1) }
    other = facts[0]
    @watches[fact][at - 1].other = other
    if @holds[opposite(other)] { continue }

    if facts[2..].find_where(candidate => not @holds[candidate]) is some(i) {
      facts.swap(1, i + 2)
      @watches[facts[1]].push(Watch { clause: watch.clause, other })
      at -= 1
      _ = @watches[fact].swap_remove(at)
    } else if @holds[other] {
      return watch.clause
    } else {
      @assume(opposite(other), :clause(watch.clause))
    }
  }

  none
}

// Visits enough earlier facts to have forced this cell, or with no cell to have made the conflict.
inline fn Learner.explain(self, reason: Reason, forced: Int?, visit: fn(Fact)) {
  match reason {
    :given => {}
    :clause(number) => {
      clause = @clauses[number]
      for fact in @facts[clause.first..clause.first + clause.size] {
        if cell_of(fact) != forced { visit(fact) }
      }
    }
    :square(middle) => {
      needed = @needed_in(middle, forced)
      for i in 0..9 {
        if needed[i] > 0 { visit(@fact_about(middle + @square[i])) }
      }
    }
  }
}

// Returns the weights of some cells of a square that would stop it from holding still, if the
// forced one had its other value. The rest are 0. It keeps the cells that are already in a clause
// if it can.
fn Learner.needed_in(self, middle: Int, forced: Int?) -> [u8; 9] {
  before = if forced is some(cell) { Int(@causes[cell].position) } else { @trail.size }
  var weights = [u8(0); 9], tally: u8 = 0
  for i in 0..9 {
    cell = middle + @square[i]
    is_live = @is_live(cell) != (cell == forced)
    weight = if i == 0 { own_weight(is_live) } else { neighbor_weight(is_live) }
    if not @is_open(cell) and @causes[cell].position < before { weights[i] = weight }
    tally += if cell == forced { weight } else { weights[i] }
  }

  for is_free in [false, true] {
    for i in 0..9 {
      cell = middle + @square[i]
      if weights[i] == 0 or (@is_seen[cell] or @causes[cell].level == 0) != is_free { continue }
      if @demands[tally - weights[i]] is :too_much { (tally, weights[i]) = (tally - weights[i], 0) }
    }
  }

  weights
}

fn Learner.premises(self, reason: Reason, forced: Int?) -> List<Fact> {
  var facts = List<Fact>()
  @explain(reason, forced, fact => facts.push(fact))
  facts
}

fn Learner.refute(edit self, conflict: Reason) {
  @verdict = :refuted(@argument([], @premises(conflict, none), conflict))
}

// Spells out how some facts lead to a conflict, by way of others that are on the trail.
fn Learner.argument(
  self,
  supposed: [Fact],
  take derived: List<Fact>,
  conflict: Reason,
) -> Argument {
  derived.retain(fact => @causes[cell_of(fact)].reason is not :given)
  derived.sort_by_int(fact => @causes[cell_of(fact)].position)
  derived.dedup()
  steps = derived.map(fact => {
    cause = @causes[cell_of(fact)]
    ground = if cause.level == 0 { Ground.lemma(cell_of(fact)) } else { @ground_of(cause.reason) }
    Inference { fact: @spelled(fact), ground }
  })

  Argument { supposed: supposed.map(fact => @spelled(fact)), steps, conflict: @ground_of(conflict) }
}

fn Learner.ground_of(self, reason: Reason) -> Ground {
  match reason {
    :square(middle) => :cell(@point_of(middle))
    :clause(number) => :lemma(@clauses[number].lemma)
    :given => panic("what's given isn't argued for")
  }
}

inline fn Learner.spelled(self, fact: Fact) -> referee.Fact {
  Point { x, y } = @point_of(cell_of(fact))
  referee.Fact { x, y, is_live: says_live(fact) }
}

inline fn Learner.cell_at(self, x: Int, y: Int) -> Int {
  (y - @grid.top) * @grid.width() + x - @grid.left
}

inline fn Learner.point_of(self, cell: Int) -> Point {
  Point { x: @grid.left + cell % @grid.width(), y: @grid.top + cell / @grid.width() }
}

// Traces a conflict back until just one of its facts follows from the last decision. It keeps them
// as a clause, and goes back to where that clause rules the one out.
fn Learner.learn(edit self, conflict: Reason) {
  var seen = List<Fact>(), derived = List<Fact>(), reason = conflict, forced: Int? = none
  var untraced = 0, at = @trail.size, found = List<Fact>()
  loop {
    found.clear()
    @explain(reason, forced, fact => found.push(fact))
    @work += 2 + found.size
    for fact in found {
      (cell, level) = (cell_of(fact), @causes[cell_of(fact)].level)
      if level == 0 { derived.push(fact) }
      if level == 0 or @is_seen[cell] { continue }
      @is_seen[cell] = true
      @agenda.promote(cell)
      seen.push(fact)
      untraced += Int(level == @decisions.size)
    }

    at = @trail[..at].find_last_where(fact => @is_seen[cell_of(fact)]) else panic("one is untraced")
    untraced -= 1
    if untraced == 0 { break }
    derived.push(@trail[at])
    (reason, forced) = (@causes[cell_of(@trail[at])].reason, cell_of(@trail[at]))
  }

  var kept: List<Fact> = [@trail[at]]
  for fact in seen {
    if @causes[cell_of(fact)].level == @decisions.size { continue }
    if not @derive_from_seen(fact, edit derived) { kept.push(fact) }
  }

  for fact in seen { @is_seen[cell_of(fact)] = false }
  @agenda.age()
  @conflicts += 1
  @notes.push(:learned(@next_lemma, @argument(kept, derived, conflict)))
  @keep(kept)
}

// If a fact follows from the others in a clause, adds it to `derived` with what else that takes.
fn Learner.derive_from_seen(self, fact: Fact, edit derived: List<Fact>) -> Bool {
  (reason, before) = (@causes[cell_of(fact)].reason, derived.size)
  var is_implied = reason is not :given
  @explain(reason, cell_of(fact), premise => {
    cell = cell_of(premise)
    if @causes[cell].level == 0 { derived.push(premise) } else { is_implied &= @is_seen[cell] }
  })

  if is_implied { derived.push(fact) } else { derived.truncate(before) }
  is_implied
}

fn Learner.keep(edit self, take facts: List<Fact>) {
  facts.sort_by(fact => -@causes[cell_of(fact)].level)
  levels = facts.chunks_by(fact => @causes[cell_of(fact)].level).size
  @go_back(if facts.size > 1 { @causes[cell_of(facts[1])].level } else { 0 })
  @add_clause(facts, levels, @next_lemma)
  @next_lemma += 1
  @assume(opposite(facts[0]), :clause(i32(@clauses.size - 1)))
}

// Adds a clause that's never forgotten.
fn Learner.forbid(edit self, facts: [Fact]) {
  @add_clause(facts, levels: 0, lemma: @next_lemma)
  @next_lemma += 1
  @max_clauses += 2
}

fn Learner.add_clause(edit self, facts: [Fact], levels: Int, lemma: Int) {
  clause = i32(@clauses.size)
  @clauses.push(Clause { first: @facts.size, size: facts.size, levels, lemma })
  @facts.extend(facts)
  [first, second, ..] = facts else return
  @watches[first].push(Watch { clause, other: second })
  @watches[second].push(Watch { clause, other: first })
}

// Takes back all but so many decisions. If there are many clauses, it takes those back too, and
// forgets the less useful half.
fn Learner.restart(edit self, keeping: Int = 0) {
  @conflicts = 0
  if @clauses.size < @max_clauses { return @go_back(keeping) }

  @go_back(0)
  @max_clauses += 300
  (clauses, facts) = (replace(edit @clauses, []), replace(edit @facts, []))
  for edit watches in @watches { watches.clear() }
  for rank, clause in clauses.sorted_by(clause => (clause.levels, -clause.first)) {
    if rank < clauses.size / 2 or clause.levels == 0 {
      @add_clause(facts[clause.first..clause.first + clause.size], clause.levels, clause.lemma)
    } else {
      @notes.push(:forgotten(clause.lemma))
    }
  }
}
