// Finds the fewest soft cells that a picture can give up, however many cells that adds.
//
// It *wishes* for every soft cell to be kept, and has a learner look for a picture. If some wishes
// clash, one of them has to go. So it counts one, and trades them for wishes of which one fewer are
// broken in any picture. A picture that grants every wish gives up just as many as it has counted.
part of learner

// A wish that has been made to hold, and how long the trail was before that.
data Grant { wish: Fact, position: Int }

pub type Triage {
  pub readonly floor: Int = 0,  // Every picture gives up at least this many cells.
  pub readonly is_impossible: Bool = false,
  // A picture that gives up no more than the floor keeps every soft cell but these.
  pub readonly at_risk: List<Point> = [],
  learner: Learner,  // The wishes, all together, are its first decision.
  waiting: List<Fact>,
  granted: List<Grant> = [],
}

pub fn Triage.new(rule: Rule, drawing: Drawing) -> Triage {
  learner = Learner(rule, drawing, drawing.reach())
  var waiting = List<Fact>()
  for y, row in drawing.rows {
    for x, cell in row {
      if cell is :soft {
        waiting.push(fact_that(learner.cell_at(x, y), is_live: true))
      }
    }
  }

  // They're granted along the drawing's length, so that a clash takes back few others.
  ink = drawing.ink()
  if ink.width() > ink.height() {
    waiting.sort_by_int(wish => learner.point_of(cell_of(wish)).x)
  }

  Triage { waiting, learner }
}

pub fn Triage.is_finished(self) -> Bool { @is_impossible or @learner.verdict is :possible }

// Returns the changes of a picture that meets the floor, once it has found one.
pub fn Triage.changes(self, drawing: Drawing) -> List<Point>? { @learner.changes(drawing) }

pub fn Triage.work(self) -> Int { @learner.work }

// Searches until it's finished, or has done about this much more work, or its learner pauses.
pub fn Triage.advance(edit self, work: Int, stint: Int = stint_conclusions) {
  end = @work() + work
  while not @is_finished() and @work() < end {
    if @learner.propagate(stint) is some(conflict) {
      if @learner.decisions.size > 1 {
        @learner.learn(conflict)
      } else {
        @trade(@learner.wishes_behind(@learner.premises(conflict, none)))
      }
    } else if @learner.is_paused() {
      break
    } else if @learner.decisions.is_empty() {
      while @granted.pop() is some(grant) { @waiting.push(grant.wish) }
      @learner.decisions.push(@learner.trail.size)
    } else if @waiting.pop() is some(wish) {
      @grant(wish)
    } else if @learner.conflicts >= conflicts_between_restarts {
      @learner.restart(keeping: 1)
    } else {
      @learner.decide()
    }
  }

  // A referee only knows real cells, so it can't follow these arguments.
  _ = @learner.take_notes()
}

fn Triage.grant(edit self, wish: Fact) {
  @learner.work += 1
  @granted.push(Grant { wish, position: @learner.trail.size })
  if @learner.is_open(cell_of(wish)) {
    @learner.assume(wish, :given)
  } else if not @learner.holds[wish] {
    @trade(@learner.wishes_behind([opposite(wish)]) + [wish])
  }
}

// Returns the wishes that these facts follow from.
fn Learner.wishes_behind(edit self, facts: [Fact]) -> List<Fact> {
  var pending = copy facts, seen = List<Fact>()
  while pending.pop() is some(fact) {
    cell = cell_of(fact)
    if @causes[cell].level == 0 or @is_seen[cell] { continue }
    @is_seen[cell] = true
    seen.push(fact)
    @explain(@causes[cell].reason, cell, premise => pending.push(premise))
  }

  for fact in seen { @is_seen[cell_of(fact)] = false }
  @work += seen.size
  seen.filter(fact => @causes[cell_of(fact)].reason is :given)
}

// Any two wishes are broken as often as a wish for both and one for either. So this pairs them up
// until the last is for all of the clash, which is the one that's known to be broken.
fn Triage.trade(edit self, clash: [Fact]) {
  if clash.is_empty() {
    @is_impossible = true
    return
  }

  @floor += 1
  var wishes = @withdraw(clash)
  while wishes.pop_front() is some(one) and wishes.pop_front() is some(other) {
    (both, either) = (@learner.new_fact(), @learner.new_fact())
    @learner.forbid([both, opposite(one)])
    @learner.forbid([both, opposite(other)])
    @learner.forbid([either, opposite(one), opposite(other)])
    wishes.push_back(both)
    @waiting.push(either)
  }
}

// Takes back these wishes, and returns them in order. Any that were granted since have to wait
// again.
fn Triage.withdraw(edit self, clash: [Fact]) -> Deque<Fact> {
  var withdrawn = Deque<Fact>()
  members = Set.of(clash)
  while withdrawn.size < members.size {
    Grant { wish, position } = @granted.pop() else panic("only a granted wish can clash")
    @learner.undo(position)
    if members.has(wish) { withdrawn.push_back(wish) } else { @waiting.push(wish) }
  }

  points = clash.map(wish => @learner.point_of(cell_of(wish)))
  @at_risk.extend(points.filter(point => @learner.grid.has(point.x, point.y)))
  withdrawn
}
