// Finds a small area that can't hold still, to show the artist why a drawing is impossible.
import ./area { Area }
import ./board { Board }
import ./drawing { Drawing }
import ./rule { Rule }
import ./search { Search, no_limit }
import ./sweep { Sweep }

const least_allowance = 200_000

// Asks whether an area's cells can all hold still, if the cells around it don't have to.
type Trial { area: Area, search: Search, sweep: Sweep?, allowance: Int }

// Only a completed search refutes an area. One that outlasts its allowance is let off.
type Finding = undecided | refuted | let_off

fn Trial.new(rule: Rule, drawing: Drawing, area: Area, allowance: Int) -> Trial {
  search = Search(Board.of(rule, drawing, area), no_limit)
  Trial { area, search, sweep: Sweep.of(rule, drawing, area), allowance }
}

fn Trial.advance(edit self, work: Int) -> Finding {
  @search.advance(work)
  if @search.best is not none { return :let_off }
  if @search.is_complete { return :refuted }

  if edit @sweep is some(sweep) {
    sweep.advance(work)
    match sweep.progress {
      :running => {}
      :solved(_) => return :let_off
      :impossible => return :refuted
    }
  }

  @allowance -= work
  if @allowance > 0 { :undecided } else { :let_off }
}

// Looks briefly for an area near this one that can't hold still.
pub fn refuted_near(rule: Rule, drawing: Drawing, suspect: Area) -> Area? {
  for radius in [0, 1, 2, 3, 5, 8] {
    area = suspect.grown(radius).within(drawing.reach())
    var trial = Trial(rule, drawing, area, least_allowance), finding = Finding.undecided
    while finding is :undecided { finding = trial.advance(1000) }
    if finding is :refuted { return area }
  }

  none
}

type Side = bottom | right | top | left

// An area that can't hold still. Each side in turn is moved in for as long as that stays true.
pub type Trouble {
  pub readonly area: Area,
  allowance: Int,
  sides: List<Side> = [:left, :top, :right, :bottom],  // The last is the one that's moving.
  stride: Int? = none,  // How far to try moving it. It's halved at each failure.
  trial: Trial? = none,
}

// A smaller area has fewer cells to force the rest, so it may take more work to refute than this
// one did.
pub fn Trouble.new(area: Area, work_taken: Int = 0) -> Trouble {
  Trouble { area, allowance: least_allowance + 4 * work_taken }
}

pub fn Trouble.is_narrowed(self) -> Bool { @sides.is_empty() }

// Does about this much work on trying a smaller area.
pub fn Trouble.narrow(edit self, rule: Rule, drawing: Drawing, work: Int) {
  side = @sides.last() else return
  extent = if side is :left | :right { @area.width() } else { @area.height() }
  stride = min(@stride else extent, extent / 2)
  if stride == 0 {
    _ = @sides.pop()
    @stride = none
    return
  }

  var trial = @trial.take() else Trial(rule, drawing, moved_in(@area, side, stride), @allowance)
  match trial.advance(work) {
    :undecided => @trial = trial
    :refuted => @area = trial.area
    :let_off => @stride = stride / 2
  }
}

fn moved_in(area: Area, side: Side, stride: Int) -> Area {
  match side {
    :left => Area { ..area, left: area.left + stride }
    :top => Area { ..area, top: area.top + stride }
    :right => Area { ..area, right: area.right - stride }
    :bottom => Area { ..area, bottom: area.bottom - stride }
  }
}
