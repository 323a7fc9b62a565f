// A long and narrow window of a drawing, laid on its side if need be so that x runs along it.
//
// The methods that work on a strip see it as overlapping *squares* of nine cells, one for each cell
// of the window and of the ring around it. Square (x, y) has the cells from (x, y) to (x + 2, y +
// 2), so the window's first cell is (2, 2), and the two rings of cells around the window are fixed.
import ./area { Area, Point }
import ./drawing { Cell, Drawing }
import ./rule { Rule }

// Two columns of cells fit in a word.
pub const max_rows = 30
pub const max_breadth = max_rows - 2

// How many rows of squares there are.
pub type RowCount = Int where 2 <= it <= max_rows

// Bit 2 * y is about the cell in row y, so that two columns can be laid between each other.
data Column { live: u64, fixed: u64, checked: u64, soft: u64 }

// Two columns of a square, with the cell in row y as bit 2 * y of the first and the next bit of the
// second. The cells in `mask` are fixed, and have to be as they are in `live`.
pub data Fixed { mask: u16, live: u16 }

pub inline fn Fixed.allows(self, cells: Int) -> Bool { u16(cells) & @mask == @live }

// What a square asks of its cells.
pub data Constraint { left: Fixed, right: Fixed, is_checked: Bool, is_soft: Bool }

// A square's cost is a byte, so a cell that's given up can't outweigh every count of additions. It
// counts as so many instead, and a picture's *weight* is that for each, plus its additions. A
// higher rate leaves less for one addition to cost, so the prices are coarser and searches slower.
pub table Rate | additions: Int | per_cell: CellCost {
  usual        | 24             | 8
  high         | 32             | 4
  higher       | 48             | 3
  highest      | 192            | 1
}

pub type CellCost = Int where 1 <= it <= 16

pub type Strip {
  pub readonly rule: Rule,
  pub readonly window: Area,
  pub readonly rows: RowCount,
  pub rate: Rate = :usual,
  is_turned: Bool,  // The strip's x is the drawing's y. Every rule reads the same either way.
  columns: List<Column>,
}

// Makes a strip in which the cells that pass the test have to hold still. No cell outside the
// window may be open or soft.
pub fn Strip.new(
  rule: Rule,
  window: Area,
  is_turned: Bool,
  cell_at: fn(Int, Int) -> Cell,
  is_checked: fn(Int, Int) -> Bool,
) -> Strip {
  (length, breadth) = if is_turned {
    (window.height(), window.width())
  } else {
    (window.width(), window.height())
  }

  var strip = Strip { rule, window, rows: breadth + 2, is_turned, columns: [] }
  for x in 0..length + 4 {
    var column = Column { live: 0, fixed: 0, checked: 0, soft: 0 }
    for y in 0..breadth + 4 {
      point = strip.point_of(x, y)
      cell = cell_at(point.x, point.y)
      column.live |= u64(cell is :live) << (2 * y)
      column.fixed |= u64(cell is :live | :empty) << (2 * y)
      column.soft |= u64(cell is :soft) << (2 * y)
      column.checked |= u64(is_checked(point.x, point.y)) << (2 * y)
    }

    strip.columns.push(column)
  }

  strip
}

// Returns the whole drawing as a strip, or none if it's too broad either way up.
pub fn Strip.of(rule: Rule, drawing: Drawing) -> Strip? {
  canvas = drawing.canvas()
  if min(canvas.width(), canvas.height()) > max_breadth { return none }
  Strip(rule, canvas, canvas.height() > canvas.width(), (x, y) => drawing.at(x, y), (_, _) => true)
}

// How many columns of squares there are.
pub fn Strip.length(self) -> Int { @columns.size - 2 }

// Returns the cells that are fixed as live in columns x and x + 1, laid between each other.
pub fn Strip.live_in(self, x: Int) -> u64 { @columns[x].live | (@columns[x + 1].live << 1) }

// Returns the soft cells of a column, as `live_in` has the first of its two.
pub fn Strip.soft_in(self, x: Int) -> u64 { @columns[x].soft }

pub fn Strip.has_soft(self) -> Bool { @columns.any(column => column.soft != 0) }

// Returns the first two cells of a column, which are fixed, as two bits.
pub fn Strip.top_of(self, x: Int) -> u8 {
  u8((@columns[x].live & 1) | ((@columns[x].live >> 1) & 2))
}

// Returns the place in the drawing of one of the strip's cells.
pub fn Strip.point_of(self, x: Int, y: Int) -> Point {
  (across, down) = if @is_turned { (y, x) } else { (x, y) }
  Point { x: @window.left - 2 + across, y: @window.top - 2 + down }
}

// Returns the middle cells of a column of squares.
pub fn Strip.middles_of(self, x: Int) -> Area {
  (first, last) = (@point_of(x + 1, 1), @point_of(x + 1, @rows))
  Area { left: first.x, top: first.y, right: last.x + 1, bottom: last.y + 1 }
}

pub inline fn Strip.constraint_at(self, x: Int, y: Int) -> Constraint {
  (left, center, right) = (@columns[x], @columns[x + 1], @columns[x + 2])
  Constraint {
    left: fixed_at(left, center, y),
    right: fixed_at(center, right, y),
    is_checked: (center.checked >> (2 * y + 2)) & 1 == 1,
    is_soft: (center.soft >> (2 * y + 2)) & 1 == 1,
  }
}

inline fn fixed_at(first: Column, second: Column, y: Int) -> Fixed {
  Fixed {
    mask: u16(((first.fixed | (second.fixed << 1)) >> (2 * y)) & 63),
    live: u16(((first.live | (second.live << 1)) >> (2 * y)) & 63),
  }
}

// How many of the squares have a middle cell that's fixed as live.
pub fn Strip.fixed_live(self) -> Int {
  middles = ((u64(1) << (2 * @rows)) - 1) << 2
  @columns[1..@columns.size - 1].sum(column => (column.live & middles).count_ones())
}
