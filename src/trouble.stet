// Finds a small area that can't hold still, to show the artist why a drawing is impossible.
import ./area { Area, Point }
import ./board { Board }
import ./drawing { Drawing }
import ./learner { Learner }
import ./referee { Referee, Refutation }
import ./rule { Rule }
import ./search { Search, no_limit }

const least_allowance = 200_000

// A learner takes hundreds of bytes a cell, so a larger area is left to the search, which takes 1.
pub const max_learner_cells = 1 << 20

// A completed search has found that an area can't hold still. Only the learner's can be checked,
// and the artist isn't told of any other until the learner has done it again.
pub type Evidence = checked(Refutation) | unchecked(Area)

pub fn Evidence.area(self) -> Area {
  match self {
    :checked(refutation) => refutation.area
    :unchecked(area) => area
  }
}

// Returns the same evidence, for an area that covers this one too.
fn Evidence.widened(self, area: Area) -> Evidence {
  match self {
    :checked(refutation) => :checked(refutation.widened(area))
    :unchecked(part) => :unchecked(part.joined(area))
  }
}

// Asks whether an area's cells can all hold still, if the cells around it don't have to.
pub type Trial { pub readonly area: Area, method: Method, allowance: Int = Int.max_value() }

type Method = learning(Learner, Referee) | searching(Search)

// Only a completed search refutes an area, or a part of it. One that outlasts its allowance is let
// off.
pub type Finding = undecided | refuted(Evidence) | let_off

pub fn Trial.new(
  rule: Rule,
  drawing: Drawing,
  area: Area,
  allowance: Int = Int.max_value(),
) -> Trial {
  claim result.is_about(rule, drawing)

  method = if area.width() * area.height() <= max_learner_cells {
    learning(rule, drawing, area)
  } else {
    :searching(Search(Board.of(rule, drawing, area), no_limit))
  }

  Trial { area, method, allowance }
}

fn learning(rule: Rule, drawing: Drawing, area: Area) -> Method {
  :learning(Learner(rule, drawing, area), Referee(rule, drawing, area))
}

pub fn Trial.work(self) -> Int {
  match @method {
    :learning(learner, _) => learner.work
    :searching(search) => search.work()
  }
}

// The changes with which the area holds still, if it has found some.
pub fn Trial.changes(self, drawing: Drawing) -> List<Point>? {
  match @method {
    :learning(learner, _) => learner.changes(drawing)
    :searching(search) => search.best
  }
}

pub fn Trial.advance(edit self, work: Int) -> Finding {
  claim every rule: Rule, drawing: Drawing {
    if (old self).is_about(rule, drawing) {
      @is_about(rule, drawing) and if result is :refuted(found) { found.is_about(rule, drawing) }
    }
  }

  before = @work()
  if edit @method is :learning(learner, referee) {
    learner.advance(work)
    if learner.verdict is :possible { return :let_off }
    if review(edit learner, edit referee) is some(refutation) {
      return :refuted(:checked(refutation))
    }
  } else if edit @method is :searching(search) {
    search.advance(work)
    if search.best is not none { return :let_off }
    if search.is_complete { return :refuted(:unchecked(@area)) }
  }

  // A learner that pauses hasn't had its turn out.
  if @work() - before >= work { @allowance -= work }
  if @allowance > 0 { :undecided } else { :let_off }
}

// Has the referee check all that the learner has said since the last time.
pub fn review(edit learner: Learner, edit referee: Referee) -> Refutation? {
  claim every rule: Rule, drawing: Drawing {
    if (old referee).is_about(rule, drawing) {
      referee.is_about(rule, drawing) and if result is some(found) { found.is_about(rule, drawing) }
    }
  }

  for note in learner.take_notes() {
    match note {
      :learned(lemma, argument) => if not referee.admit(lemma, argument) {
        panic("the learner's argument for a lemma failed its check")
      }
      :forgotten(lemma) => referee.forget(lemma)
    }
  }

  :refuted(argument) = learner.verdict else return none
  referee.conclude(argument) else panic("the learner's last argument failed its check")
}

// Looks briefly for an area near a point that can't hold still.
pub fn refuted_near(rule: Rule, drawing: Drawing, point: Point) -> Evidence? {
  claim if result is some(found) { found.is_about(rule, drawing) }

  for radius in [0, 1, 2, 3, 5, 8] {
    area = Area.around(point, radius).within(drawing.reach())
    var trial = Trial(rule, drawing, area, least_allowance), finding = Finding.undecided
    while finding is :undecided { finding = trial.advance(1000) }
    if finding is :refuted(found) { return found.widened(area) }
  }

  none
}

type Edge = bottom | right | top | left

// An area that can't hold still. Each edge in turn is moved in for as long as that stays true.
pub type Trouble {
  pub readonly evidence: Evidence,
  allowance: Int,
  edges: List<Edge> = [:left, :top, :right, :bottom],  // The last is the one that's moving.
  stride: Int? = none,  // How far to try moving it. It's halved at each failure.
  trial: Trial? = none,
}

// A smaller area has fewer cells to force the rest, so it may take more work to refute than this
// one did.
pub fn Trouble.new(evidence: Evidence, work_taken: Int = 0) -> Trouble {
  Trouble { evidence, allowance: least_allowance + 4 * work_taken }
}

// It's as small as it will get, and has been checked.
pub fn Trouble.is_settled(self) -> Bool { @edges.is_empty() and @evidence is :checked(_) }

// Does about this much work on trying a smaller area, or at the end on checking this one.
pub fn Trouble.advance(edit self, rule: Rule, drawing: Drawing, work: Int) {
  claim if (old self).is_about(rule, drawing) { @is_about(rule, drawing) }

  if @edges.last() is some(edge) {
    @narrow(rule, drawing, edge, work)
  } else if @evidence is :unchecked(area) {
    @confirm(rule, drawing, area, work)
  }
}

fn Trouble.narrow(edit self, rule: Rule, drawing: Drawing, edge: Edge, work: Int) {
  area = @evidence.area()
  extent = if edge is :left | :right { area.width() } else { area.height() }
  stride = min(@stride else extent, extent / 2)
  if stride == 0 {
    _ = @edges.pop()
    @stride = none
    return
  }

  var trial = @trial.take() else Trial(rule, drawing, moved_in(area, edge, stride), @allowance)
  match trial.advance(work) {
    :undecided => @trial = trial
    :refuted(part) => @evidence = part.widened(moved_to(area, edge, part.area()))
    :let_off => @stride = stride / 2
  }
}

// Has the learner refute the area too, however large that is and however long it takes.
fn Trouble.confirm(edit self, rule: Rule, drawing: Drawing, area: Area, work: Int) {
  var trial = @trial.take() else Trial { area, method: learning(rule, drawing, area) }
  match trial.advance(work) {
    :undecided => @trial = trial
    :refuted(part) => @evidence = part.widened(area)
    :let_off => panic("an area that was refuted can hold still")
  }
}

fn moved_in(area: Area, edge: Edge, stride: Int) -> Area {
  match edge {
    :left => Area { ..area, left: area.left + stride }
    :top => Area { ..area, top: area.top + stride }
    :right => Area { ..area, right: area.right - stride }
    :bottom => Area { ..area, bottom: area.bottom - stride }
  }
}

// Moves just one edge, so that which trouble is shown doesn't depend on how it was refuted.
fn moved_to(area: Area, edge: Edge, part: Area) -> Area {
  match edge {
    :left => Area { ..area, left: part.left }
    :top => Area { ..area, top: part.top }
    :right => Area { ..area, right: part.right }
    :bottom => Area { ..area, bottom: part.bottom }
  }
}

// A refutation is only of use for the rule and the drawing that it was made for.
pub spec fn Evidence.is_about(self, rule: Rule, drawing: Drawing) -> Bool {
  if self is :checked(refutation) { refutation.is_about(rule, drawing) }
}

pub spec fn Trial.is_about(self, rule: Rule, drawing: Drawing) -> Bool {
  if @method is :learning(_, referee) { referee.is_about(rule, drawing) }
}

pub spec fn Trouble.is_about(self, rule: Rule, drawing: Drawing) -> Bool {
  @evidence.is_about(rule, drawing) and if @trial is some(trial) { trial.is_about(rule, drawing) }
}
