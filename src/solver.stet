// Runs each method, passes on what it finds to the others, and says what's known at any point.
part schedule, scout

import ./area { Area, Point }
import ./bands { Bands, is_worth_banding }
import ./best { Best }
import ./board { Board }
import ./drawing { Drawing }
import ./learner { Triage }
import ./line { Line }
import ./lineup { is_narrow, line_along, strip_of, strips_after_triage }
import ./mender { Mender }
import ./picture { Picture }
import ./rule { Rule }
import ./score { Score }
import ./search { Search, no_limit }
import ./strip { Strip }
import ./sweep { Sweep }
import ./terms
import ./trouble { Evidence, Trial, Trouble, max_learner_cells }

// After this many failures to repair a cell, it's worth asking whether that can be done at all.
const suspicious_failures = 20

// How far around a suspect an inquiry looks.
const inquiry_radius = 10

pub type Outcome =
  | minimal(Picture)
  | impossible(Area)  // These cells can't all hold still.
  | space_fills  // It's impossible for any drawing, since cells are born with no neighbors.
  | stopped_with(Picture, floor: Score)  // No picture scores less than the floor.
  | stopped_at(Area)  // There's no picture yet, and this is where the work had got to.

// All that an outcome says is true, except perhaps that no picture scores less.
pub spec fn Outcome.is_true_of(self, rule: Rule, drawing: Drawing) -> Bool {
  match self {
    :minimal(found) | :stopped_with(found, _) =>
      terms.is_finished(rule, drawing, found) and found.canvas == terms.canvas(drawing)
    :impossible(area) =>
      terms.is_impossible(rule, drawing) and terms.cant_hold_still(rule, drawing, area)
    :space_fills => rule.births[0] and terms.is_impossible(rule, drawing)
    :stopped_at(_) => true
  }
}

pub type Solver {
  pub readonly rule: Rule,
  pub readonly drawing: Drawing,
  search: Search,
  search_allowance: Int = 0,
  is_triaging: Bool,  // It isn't yet known how few soft cells can be given up.
  triage: Triage?,
  sweep: Sweep?,
  line: Line?,               // It only starts once that's known.
  strips: List<Strip> = [],  // Those for later lines, from the last to the first.
  bands: Bands?,
  scouts: List<Scout>,
  work: Int = 0,  // That of its own methods, by which the scouts get as much time.
  mender: Mender,
  best: Best,
  floor: Score = Score {},     // Completed searches have ruled out every picture that scores less.
  trouble: Trouble? = none,    // It's set once a completed search has found no picture.
  last_cursor: Point? = none,  // Where the mender was last stuck.
  last_suspect: Area? = none,
  inquiry: Trial? = none,  // It asks whether the area around that suspect can hold still.
}
  claim if @trouble is some(found) { found.is_about(@rule, @drawing) }
  claim if @inquiry is some(trial) { trial.is_about(@rule, @drawing) }

pub fn Solver.new(rule: Rule, take drawing: Drawing) -> Solver {
  (reach, has_soft) = (drawing.reach(), drawing.has_soft())
  search = Search(Board.of(rule, drawing, reach), no_limit)
  is_learnable = reach.width() * reach.height() <= max_learner_cells
  triage = if has_soft and is_learnable { some(Triage(rule, drawing)) } else { none }
  sweep = Sweep.of(rule, drawing, reach)
  strip = if has_soft { none } else { strip_of(rule, drawing) }
  is_broad = not (strip is some(whole) and is_narrow(whole))
  bands = if is_broad and is_worth_banding(drawing) { some(Bands(drawing)) } else { none }

  line = strip.map(whole => line_along(whole, bands is not none))
  Solver {
    rule,
    search,
    is_triaging: has_soft,
    triage,
    sweep,
    line,
    bands,
    scouts: scouts_for(drawing),
    mender: Mender(drawing),
    best: Best(drawing),
    drawing,
  }
}

pub fn Solver.is_done(self) -> Bool {
  if @trouble is some(found) { return found.is_settled() }
  @rule.births[0] or (@has_picture() and @best.score == @floor)
}

fn Solver.has_picture(self) -> Bool { @best.is_still }

fn Solver.is_searching(self) -> Bool { @trouble is none and not @is_done() }

fn Solver.run_triage(edit self) {
  if edit @triage is some(triage) {
    triage.advance(triage_work)
    @floor = max(@floor, Score { given_up: triage.floor })
    if triage.is_impossible {
      @trouble = Trouble(:unchecked(@drawing.reach()), triage.work())
    }

    if triage.changes(@drawing) is some(changes) { @best.offer(@drawing, changes) }
  }

  if @has_picture() and @best.score.given_up <= (@triage?.floor else 0) { @end_triage() }
}

// Only additions are left to save, and every picture that could do so keeps the pinned cells. So
// the complete searches start again with those fixed.
fn Solver.end_triage(edit self) {
  (pinned, given_up) = (@drawing.pinned(@triage.take()?.at_risk else []), @floor.given_up)
  @is_triaging = false
  @search = Search(Board.of(@rule, pinned, pinned.reach()), no_limit, given_up)
  @search_allowance = 0
  if given_up == 0 { @sweep = Sweep.of(@rule, pinned, pinned.reach()) }
  @strips = strips_after_triage(@rule, @drawing, pinned, given_up)
  @start_next_line()
}

fn Solver.start_next_line(edit self) {
  @line = @strips.pop().map(strip => line_along(strip, @bands is not none))
}

fn Solver.run_bands(edit self) {
  edit bands = @bands else return
  if @best.is_still { bands.offer(@best.picture, @best.score) }
  before = bands.work
  bands.advance(@rule, @drawing, band_work)
  @work += bands.work - before
  if bands.is_still() { @best.offer_picture(@drawing, bands.picture, bands.score) }

  // The longer they've been stuck, the more widespread the trouble may be.
  if bands.stuck_at is some(column) { @suspect(column.grown(4 * bands.laps)) }
}

fn Solver.run_line(edit self) {
  edit line = @line else return
  before = line.work
  line.advance(line_work)
  @work += line.work - before
  @floor = max(@floor, Score { ..@floor, added: line.floor_with(@floor.given_up) })
  (is_finished, blocked_at) = (line.is_finished(), line.blocked_at())
  if line.best is some(changes) { @best.offer(@drawing, changes) }
  if is_finished {
    @start_next_line()
    @inquiry = none
    @suspect(@drawing.reach())
  }

  // A beam is blocked at the far end of the trouble.
  if blocked_at is some(column) { @suspect(column.grown(inquiry_radius)) }
}

fn Solver.run_mender(edit self) {
  @mender.advance(@rule, @drawing, edit @best, mender_work)
  if @mender.failures < suspicious_failures or @last_cursor == @mender.cursor { return }
  @last_cursor = @mender.cursor
  @trouble = @refuted_near(@mender.cursor).map(found => Trouble(found))
  if @trouble is none { @suspect(Area.around(@mender.cursor, 0)) }
}

// Looks for trouble where a method can't get on, unless there's a picture or it's already looking.
fn Solver.suspect(edit self, area: Area) {
  if @has_picture() or @inquiry is not none or @last_suspect == area { return }
  @last_suspect = area
  @inquiry = Trial(@rule, @drawing, area.grown(inquiry_radius).within(@drawing.reach()))
}

fn Solver.run_inquiry(edit self) {
  var trial = @inquiry.take() else return
  if @has_picture() { return }
  match trial.advance(inquiry_work) {
    :undecided => @inquiry = trial
    :refuted(found) => @trouble = Trouble(found, trial.work())
    // An inquiry into the whole drawing ends with a picture, which no other method may find.
    :let_off => if trial.area == @drawing.reach() and trial.changes(@drawing) is some(changes) {
      @best.offer(@drawing, changes)
    }
  }
}

fn Solver.run_search(edit self, work: Int) {
  claim @search.is_complete or (@floor == old @floor and identical(@trouble, old @trouble))

  if @has_picture() { @search.must_beat(@best.score) }

  // On a huge board one node outlasts a turn, so the search then sits out until it has paid for it.
  @search_allowance += work
  @search.advance(@search_allowance - @search.work())
  if @search.best is some(changes) { @best.offer(@drawing, changes) }
  if not @search.is_complete { return }

  // The search's limit was one addition less than the best picture's score, if there is one.
  if @has_picture() {
    @floor = @search.limit.plus(Score { added: 1 })
  } else {
    // On a large drawing, the last conflict is a much quicker start than all of it.
    found = @refuted_near(@search.board.last_conflict) else :unchecked(@drawing.reach())
    @trouble = Trouble(found, @search.work())
  }
}

fn Solver.run_sweep(edit self, work: Int) {
  edit sweep = @sweep else return
  sweep.advance(work)
  @floor = max(@floor, sweep.floor())
  match sweep.progress {
    :running => {}
    :solved(changes) => @best.offer(@drawing, changes)
    :impossible => @trouble = Trouble(:unchecked(@drawing.reach()), sweep.work())
  }
}

fn Solver.refuted_near(self, point: Point?) -> Evidence? {
  trouble.refuted_near(@rule, @drawing, try point)
}

// Where the work on a first picture has got to. A line with no beam is pricing every cell.
fn Solver.focus(self) -> Area {
  lead = if @are_bands_leading() {
    @bands?.focus()
  } else {
    @line.map(line => line.focus() else @drawing.reach())
  }

  lead else Area.around(@mender.cursor, 2)
}

pub fn Solver.outcome(self) -> Outcome {
  claim result.is_true_of(@rule, @drawing)

  // The verdict goes by the picture's own cells, and not by the count that was kept of them.
  claim if result is :minimal(found) { terms.score(@drawing, found) == @floor }
  claim if result is :stopped_with(found, floor) {
    floor == @floor and floor < terms.score(@drawing, found)
  }

  // So if the floor is a true one, no picture beats one that's called minimal.
  claim if result is :minimal(found) and terms.takes_at_least(@rule, @drawing, @floor) {
    terms.takes_at_least(@rule, @drawing, terms.score(@drawing, found))
  }

  // A search that's done never says that it stopped early. One that isn't always does, unless it
  // has only to narrow down its trouble.
  spec is_early = result is :stopped_with(_, _) | :stopped_at(_)
  claim if @is_done() { not is_early } else { is_early or result is :impossible(_) | :space_fills }

  if @rule.births[0] {
    proof terms.space_comes_alive(@rule, @drawing)
    return :space_fills
  }

  if @trouble is some(found) {
    return match found.evidence {
      :checked(refutation) => :impossible(refutation.area)
      :unchecked(area) => :stopped_at(area)
    }
  }

  if not @has_picture() { return :stopped_at(@focus().within(@drawing.reach())) }

  found = @best.picture
  if not found.finishes(@drawing, @rule) { panic("the best picture failed its check") }
  score = found.score(@drawing)
  if score != @best.score { panic("the best picture's changes were miscounted") }
  if score < @floor { panic("the best picture scores less than the floor") }
  if score == @floor { :minimal(found) } else { :stopped_with(found, @floor) }
}
