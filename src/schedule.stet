// Decides which methods work in each turn, in what order, and for how long.
part of solver

// How much work each method does in a turn. It takes about a third of a millisecond to do 10,000.
const search_work = 10_000
const mender_work = 20_000
const sweep_work = 40_000
const triage_work = 40_000
const inquiry_work = 40_000
const trouble_work = 10_000

// The same for a line and for each band, whose work is counted in states. It takes 1 to 3 ms.
const line_work = 60_000
const band_work = 60_000

// About how much the methods other than those two do in one turn, between them.
const shared_work = 50_000

// Bands or a line that are going well get much further than the other methods. So the search and
// the sweep then only get moments, which are enough for a small drawing.
const moment = 1000
const max_sweep_moments = 50

// The sweep is quicker than a line on a drawing where it takes less work than this for each row.
const sweep_pace = 1000

// How many rounds the bands have to themselves, until they have a picture and in all.
const drafting_laps = 3
const leading_laps = 8

// How much work an inquiry does before the rest go on.
const urgent_work = 200_000

type Phase = refuted_at_once | bands_leading | line_leading | none_leading

type Shift = mender | search(work: Int) | sweep | line | bands | sweep_or_else_line

// Where propagation has refuted a drawing at once, the search only has to report that. The mender
// goes first, since it may find trouble nearer the drawing's start.
table shifts_in(phase: Phase) -> List<Shift> {
  :refuted_at_once => [:mender, :search(0)]
  :bands_leading   => [:search(moment), :bands]
  :line_leading    => [:search(moment), :sweep_or_else_line]
  :none_leading    => [:mender, :search(search_work), :sweep, :line, :bands]
}

pub fn Solver.take_turn(edit self) {
  if edit @trouble is some(found) { return found.advance(@rule, @drawing, trouble_work) }

  // A stint is a long turn by itself. And if the others worked between stints, a hard column would
  // take longer, and what they'd found by its end would depend on the length of a stint.
  if @line is some(line) and line.is_paused() { return @run_line() }

  @run_scouts()
  if not @is_searching() { return }

  @work += shared_work
  @run_inquiry()
  if not @is_searching() or @has_urgent_inquiry() { return }

  if @is_triaging { @run_triage() }
  for shift in shifts_in(@phase()) {
    if @is_searching() { @run(shift) }
  }
}

fn Solver.has_urgent_inquiry(self) -> Bool {
  @inquiry is some(trial) and trial.work() < urgent_work
}

fn Solver.phase(self) -> Phase {
  if @search.is_complete { return :refuted_at_once }
  if @are_bands_leading() { return :bands_leading }
  if @line is some(line) and line.is_going_well() { :line_leading } else { :none_leading }
}

fn Solver.are_bands_leading(self) -> Bool {
  bands = @bands else return false
  if @has_narrow_line() { return false }
  bands.laps < if bands.is_still() { leading_laps } else { drafting_laps }
}

fn Solver.has_narrow_line(self) -> Bool { @line is some(line) and is_narrow(line.prices.strip) }

fn Solver.run(edit self, shift: Shift) {
  match shift {
    :mender => @run_mender()
    :search(work) => @run_search(work)
    :sweep => if not @is_beyond_sweep() { @run_sweep(sweep_work) }
    :line => @run_line()
    :bands => @run_bands()
    :sweep_or_else_line => if not @sweep_keeps_pace() { @run_line() }
  }
}

// On a dense and broad line, the sweep's memo would only take up memory.
fn Solver.is_beyond_sweep(self) -> Bool {
  @line is not none and @bands is not none and not @has_narrow_line()
}

// Gives the sweep a turn, but only for as long as it keeps up its pace.
fn Solver.sweep_keeps_pace(edit self) -> Bool {
  for _ in 0..max_sweep_moments {
    sweep = @sweep else return false
    head_start = 2 + sweep.rows() / 128
    if sweep.work() > sweep_pace * (sweep.rows_done() + head_start) { return false }
    if not @is_searching() { break }
    @run_sweep(moment)
  }

  true
}
