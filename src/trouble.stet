// Finds a small area that can't hold still, to show the artist why a drawing is impossible.
import ./area { Area, Point }
import ./board { Board }
import ./drawing { Drawing }
import ./rule { Rule }
import ./search { Search, no_limit }

// An area whose search takes longer than this gets the benefit of the doubt.
const trial_work = 200_000

// Returns true only if a completed search shows that the area's cells can't all hold still, even
// when the cells around it don't have to.
fn is_refuted(rule: Rule, drawing: Drawing, area: Area) -> Bool {
  var search = Search(Board.of(rule, drawing, area), no_limit)
  while not search.is_complete and search.best is none and search.work() < trial_work {
    search.advance(100)
  }

  search.is_complete and search.best is none
}

// Looks for an area near a point that can't hold still.
pub fn refuted_near(rule: Rule, drawing: Drawing, point: Point) -> Area? {
  for radius in [0, 1, 2, 3, 5, 8] {
    area = Area.around(point, radius).within(drawing.reach())
    if is_refuted(rule, drawing, area) { return area }
  }

  none
}

type Side = bottom | right | top | left

// An area that can't hold still. Each side in turn is moved in for as long as that stays true.
pub type Trouble {
  pub readonly area: Area,
  sides: List<Side> = [:left, :top, :right, :bottom],  // The last is the one that's moving.
  stride: Int? = none,  // How far to try moving it. It's halved at each failure.
}

pub fn Trouble.new(area: Area) -> Trouble { Trouble { area } }

pub fn Trouble.is_narrowed(self) -> Bool { @sides.is_empty() }

// Tries one smaller area.
pub fn Trouble.narrow(edit self, rule: Rule, drawing: Drawing) {
  side = @sides.last() else return
  extent = if side is :left | :right { @area.width() } else { @area.height() }
  stride = min(@stride else extent, extent / 2)
  if stride == 0 {
    _ = @sides.pop()
    @stride = none
    return
  }

  smaller = match side {
    :left => Area { ..@area, left: @area.left + stride }
    :top => Area { ..@area, top: @area.top + stride }
    :right => Area { ..@area, right: @area.right - stride }
    :bottom => Area { ..@area, bottom: @area.bottom - stride }
  }

  if is_refuted(rule, drawing, smaller) { @area = smaller } else { @stride = stride / 2 }
}
