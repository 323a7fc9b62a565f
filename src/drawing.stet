// What the artist asks for: the cells that are fixed, and the cells where additions are allowed.
import ./area { Area, Point }
import ./panel { PanelSize }
import ./score { Score }
import ./terms { drawn_at, is_read_as, is_row_of, is_symbol }

// A soft cell is wanted live, but may be given up.
pub type Cell = live | empty | open | soft

pub fn Cell.is_drawn_live(self) -> Bool { self is :live | :soft }

// The first cell of the first row is at (0, 0), so the margin has negative places. A row that's
// shorter than the width is open from its end.
pub data Drawing {
  rows: List<List<Cell>>,
  width: Size,
  margin: u16,
  // No cell beyond this may be live. In the artist's drawing it's the panel, if they gave a size.
  // In a scout's copy it's the scout's room.
  boundary: Area? = none,
}

// The line and the column count from 1.
pub data UnknownSymbol { line: Int, column: Int }

// The size of a rectangle that doesn't fit on the panel, or of a canvas that's over the limit.
pub data TooLarge { width: Int, height: Int }

pub const max_canvas_cells = 100_000_000

// A + is live and a - is empty so that a finished picture can be used as a drawing.
table cell_of(symbol: u8, is_soft: Bool) -> Cell? {
  '#'        | true => :soft
  'o'        | _    => :soft
  '#' or '+' | _    => :live
  '.' or '-' | _    => :empty
  ' ' or '?' | _    => :open
  _          | _    => none
}

// If `is_soft` is set, every # is read as an o.
pub fn Drawing.parse(text: Str, margin: u16, is_soft: Bool = false) -> Drawing {
  spec lines = text.lines()
  claim succeeds == every line in lines {
    every symbol in line.bytes { is_symbol(symbol) }
  }

  claim if succeeds {
    is_read_as(lines, is_soft, result) and result.margin == margin and result.boundary is none
  }

  claim if fails unknown {
    1 <= unknown.line <= lines.size
      and lines[unknown.line - 1].bytes.get(unknown.column - 1) is some(symbol)
      and not is_symbol(symbol)
  }

  var rows = List<List<Cell>>(), width: Size = 0
  for y, line in text.lines() {
    var row = List<Cell>()
    for x, symbol in line.bytes {
      invariant is_row_of(line.bytes[..x], is_soft, row)

      row.push(cell_of(symbol, is_soft) else fail UnknownSymbol { line: y + 1, column: x + 1 })
    }

    width = max(width, row.size)
    rows.push(row)
  }

  Drawing { rows, width, margin }
}

// Puts the drawing in the middle of a panel. An odd column goes on the right, and an odd row below.
pub fn Drawing.center_on(edit self, size: PanelSize) {
  claim fails == (@width > size.width or @rows.size > size.height)
  claim if fails needed { needed.width == @width and needed.height == @rows.size }
  claim if succeeds { terms.is_centered_on(size, self) }
  claim identical(self, Drawing { ..old self, boundary: @boundary })

  (spare_columns, spare_rows) = (size.width - @width, size.height - @rows.size)
  if spare_columns < 0 or spare_rows < 0 { fail TooLarge { width: @width, height: @rows.size } }
  (left, top) = (-(spare_columns / 2), -(spare_rows / 2))
  @boundary = Area { left, top, right: left + size.width, bottom: top + size.height }
}

// Returns the same drawing, with only this part of its canvas.
pub fn Drawing.confined_to(self, room: Area) -> Drawing { Drawing { ..self, boundary: room } }

pub fn Drawing.rectangle(self) -> Area {
  Area { left: 0, top: 0, right: @width, bottom: @rows.size }
}

// The smallest rectangle with every cell that's drawn live. The methods go by this, so that it
// makes no difference to them whether the room around it is spaces or margin.
pub fn Drawing.ink(self) -> Area {
  var ink: Area? = none
  for y, row in @rows {
    left = row.find_where(cell => cell.is_drawn_live()) else continue
    last = row.find_last_where(cell => cell.is_drawn_live()) else continue
    span = Area { left, top: y, right: last + 1, bottom: y + 1 }
    ink = span.joined(ink else span)
  }

  ink else Area { left: 0, top: 0, right: 0, bottom: 0 }
}

// The drawing and its margin. Every cell outside it has to be empty. It ends at any boundary,
// since a picture on a panel wouldn't hold still without the additions that were cut off.
pub fn Drawing.canvas(self) -> Area {
  whole = @rectangle().grown(@margin)
  if @boundary is some(boundary) { whole.within(boundary) } else { whole }
}

// The whole canvas is held in memory, so a larger one isn't searched.
pub fn Drawing.check_canvas(self) {
  claim fails == (terms.canvas_cells(self) > 100_000_000)

  (width, height) = (@canvas().width(), @canvas().height())
  if width * height > max_canvas_cells { fail TooLarge { width, height } }
}

// Every cell that could have a live neighbor, and so has to be checked.
pub fn Drawing.reach(self) -> Area { @canvas().grown(1) }

// Says whether the panel cuts off a cell of the margin that's in the area or beside it.
pub fn Drawing.is_at_panel_edge(self, area: Area) -> Bool {
  claim result == terms.is_at_panel_edge(self, area)

  near = area.grown(1).within(@rectangle().grown(@margin))
  is_cut = near.width() > 0 and near.height() > 0 and not @canvas().covers(near)
  prove if is_cut {
    terms.is_cut_off(self, near.left, near.top)
      or terms.is_cut_off(self, near.right - 1, near.bottom - 1)
  }

  is_cut
}

pub fn Drawing.at(self, x: Int, y: Int) -> Cell {
  claim result == drawn_at(self, x, y)

  if not @canvas().has(x, y) { return :empty }
  if 0 <= y < @rows.size and 0 <= x < @rows[y].size { @rows[y][x] } else { :open }
}

pub fn Drawing.has_soft(self) -> Bool {
  claim result == terms.has_soft(self)

  @rows.any(row => row.has(:soft))
}

// Returns the drawing with every soft cell fixed as live, except for these.
pub fn Drawing.pinned(self, except: [Point]) -> Drawing {
  var rows = @rows.map(row => row.map(cell => if cell is :soft { Cell.live } else { cell }))
  for point in except { rows[point.y][point.x] = @rows[point.y][point.x] }
  Drawing { ..self, rows }
}

// A picture's *changes* are the open cells that it adds, and the soft cells that it gives up.
pub fn Drawing.score_of(self, changes: [Point]) -> Score {
  given_up = changes.count(point => @at(point.x, point.y) is :soft)
  Score { given_up, added: changes.size - given_up }
}
