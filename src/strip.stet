// A long and narrow window of a drawing, laid on its side if need be so that x runs along it.
//
// The methods that work on a strip see it as overlapping *squares* of nine cells, one for each cell
// of the window and of the ring around it. Square (x, y) has the cells from (x, y) to (x + 2, y +
// 2), so the window's first cell is (2, 2), and the two rings of cells around the window are fixed.
import ./area { Area, Point }
import ./drawing { Cell, Drawing }
import ./rule { Rule }

// Two columns of cells fit in a word.
pub const max_rows = 30
pub const max_breadth = max_rows - 2

// How many rows of squares there are.
pub type RowCount = Int where 2 <= it <= max_rows

// Bit y is about the cell in row y.
data Column { live: u32, fixed: u32, checked: u32 }

// Bit 3 * y + x of a *pattern* is a square's cell (x, y). This is the middle one.
pub const middle: u16 = 1 << 4

// This bit is set beside a pattern whose middle cell would change.
pub const unstable: u16 = 1 << 9

// What a square asks of its pattern: the bits in `mask` have to be as they are in `bits`.
pub data Demand { mask: u16, bits: u16 }

pub type Strip {
  pub readonly rule: Rule,
  pub readonly window: Area,
  pub readonly rows: RowCount,
  is_turned: Bool,  // The strip's x is the drawing's y. Every rule reads the same either way.
  columns: List<Column>,
}

// Makes a strip in which the cells that pass the test have to hold still. No cell outside the
// window may be open.
pub fn Strip.new(
  rule: Rule,
  window: Area,
  is_turned: Bool,
  cell_at: fn(Int, Int) -> Cell,
  is_checked: fn(Int, Int) -> Bool,
) -> Strip {
  (length, breadth) = if is_turned {
    (window.height(), window.width())
  } else {
    (window.width(), window.height())
  }

  var strip = Strip { rule, window, rows: breadth + 2, is_turned, columns: [] }
  for x in 0..length + 4 {
    var column = Column { live: 0, fixed: 0, checked: 0 }
    for y in 0..breadth + 4 {
      point = strip.point_of(x, y)
      cell = cell_at(point.x, point.y)
      column.live |= u32(cell is :live) << y
      column.fixed |= u32(cell is not :open) << y
      column.checked |= u32(is_checked(point.x, point.y)) << y
    }

    strip.columns.push(column)
  }

  strip
}

// Returns the whole drawing as a strip, or none if it's too broad either way up.
pub fn Strip.of(rule: Rule, drawing: Drawing) -> Strip? {
  canvas = drawing.canvas()
  if min(canvas.width(), canvas.height()) > max_breadth { return none }
  Strip(rule, canvas, canvas.height() > canvas.width(), (x, y) => drawing.at(x, y), (_, _) => true)
}

// How many columns of squares there are.
pub fn Strip.length(self) -> Int { @columns.size - 2 }

// Returns the cells of a column that are fixed as live.
pub fn Strip.live_in(self, x: Int) -> u32 { @columns[x].live }

// Returns the place in the drawing of one of the strip's cells.
pub fn Strip.point_of(self, x: Int, y: Int) -> Point {
  (across, down) = if @is_turned { (y, x) } else { (x, y) }
  Point { x: @window.left - 2 + across, y: @window.top - 2 + down }
}

pub inline fn Strip.demand(self, x: Int, y: Int) -> Demand {
  (left, center, right) = (@columns[x], @columns[x + 1], @columns[x + 2])
  is_checked = (center.checked >> (y + 1)) & 1 == 1
  Demand {
    mask: pattern_at(left.fixed, center.fixed, right.fixed, y) | (unstable * u16(is_checked)),
    bits: pattern_at(left.live, center.live, right.live, y),
  }
}

inline fn pattern_at(left: u32, center: u32, right: u32, y: Int) -> u16 {
  upright(left >> y) | (upright(center >> y) << 1) | (upright(right >> y) << 2)
}

// Returns the pattern that has these three cells as its first column.
inline fn upright(cells: u32) -> u16 { u16((cells & 1) | ((cells & 2) << 2) | ((cells & 4) << 4)) }

// How many of the squares have a middle cell that's fixed as live.
pub fn Strip.fixed_live(self) -> Int {
  middles = ((u32(1) << @rows) - 1) << 1
  @columns[1..@columns.size - 1].sum(column => (column.live & middles).count_ones())
}
