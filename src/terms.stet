// What the promises to the artist mean, for the claims to use. None of it is built, and none of it
// calls the program's code. They're worded for the artist's drawing, whose boundary is its panel.
import ./area { Area }
import ./drawing { Cell, Drawing }
import ./panel { PanelSize }
import ./picture { Picture }
import ./rule { Rule }
import ./score { Score }

// The picture is an answer to the drawing.
pub spec fn is_finished(rule: Rule, drawing: Drawing, picture: Picture) -> Bool {
  holds_still(rule, picture) and respects(drawing, picture)
}

// One step of the rule changes no cell, anywhere on the endless grid.
pub spec fn holds_still(rule: Rule, picture: Picture) -> Bool {
  every x: Int, y: Int { is_still_at(rule, picture, x, y) }
}

// Every fixed cell is as it was drawn, and no cell beyond the margin or the panel is live.
pub spec fn respects(drawing: Drawing, picture: Picture) -> Bool {
  every x: Int, y: Int { allows(drawn_at(drawing, x, y), live_at(picture, x, y)) }
}

// The drawing has no answer.
pub spec fn is_impossible(rule: Rule, drawing: Drawing) -> Bool {
  every picture: Picture { not is_finished(rule, drawing, picture) }
}

// Whatever is added, in the area or around it, one step of the rule changes one of its cells.
pub spec fn cant_hold_still(rule: Rule, drawing: Drawing, area: Area) -> Bool {
  every picture: Picture { not is_candidate(rule, drawing, area, picture) }
}

// The picture respects the drawing, and at least this area of it holds still.
pub spec fn is_candidate(rule: Rule, drawing: Drawing, area: Area, picture: Picture) -> Bool {
  respects(drawing, picture) and is_still_in(rule, picture, area)
}

spec fn is_still_in(rule: Rule, picture: Picture, area: Area) -> Bool {
  every x in area.left..area.right {
    every y in area.top..area.bottom { is_still_at(rule, picture, x, y) }
  }
}

// No answer to the drawing gives up fewer cells than this, or gives up as many and adds fewer.
pub spec fn takes_at_least(rule: Rule, drawing: Drawing, floor: Score) -> Bool {
  every other: Picture {
    if is_finished(rule, drawing, other) {
      losses(drawing, other) > floor.given_up
        or (losses(drawing, other) == floor.given_up and additions(drawing, other) >= floor.added)
    }
  }
}

pub spec fn score(drawing: Drawing, picture: Picture) -> Score {
  Score { given_up: losses(drawing, picture), added: additions(drawing, picture) }
}

// How many soft cells are given up.
pub spec fn losses(drawing: Drawing, picture: Picture) -> Int {
  losses_within(drawing, picture, canvas(drawing))
}

pub spec fn losses_within(drawing: Drawing, picture: Picture, area: Area) -> Int {
  range_list(area.top, area.bottom)
    .sum(y => { losses_along(drawing, picture, y, area.left, area.right) })
}

pub spec fn losses_along(drawing: Drawing, picture: Picture, y: Int, left: Int, right: Int) -> Int {
  range_list(left, right).count(x => is_given_up_at(drawing, picture, x, y))
}

pub spec fn is_given_up_at(drawing: Drawing, picture: Picture, x: Int, y: Int) -> Bool {
  drawn_at(drawing, x, y) is :soft and not live_at(picture, x, y)
}

// How many cells are live that weren't drawn so, as fixed or as soft.
pub spec fn additions(drawing: Drawing, picture: Picture) -> Int {
  additions_within(drawing, picture, picture.canvas)
}

pub spec fn additions_within(drawing: Drawing, picture: Picture, area: Area) -> Int {
  range_list(area.top, area.bottom)
    .sum(y => { additions_along(drawing, picture, y, area.left, area.right) })
}

pub spec fn additions_along(
  drawing: Drawing,
  picture: Picture,
  y: Int,
  left: Int,
  right: Int,
) -> Int {
  range_list(left, right).count(x => is_added_at(drawing, picture, x, y))
}

pub spec fn is_added_at(drawing: Drawing, picture: Picture, x: Int, y: Int) -> Bool {
  live_at(picture, x, y) and drawn_at(drawing, x, y) is :open | :empty
}

pub spec fn is_still_at(rule: Rule, picture: Picture, x: Int, y: Int) -> Bool {
  neighbors = live_neighbors(picture, x, y)
  if live_at(picture, x, y) { rule.survivals[neighbors] } else { not rule.births[neighbors] }
}

pub spec fn live_neighbors(picture: Picture, x: Int, y: Int) -> Int {
  one_if_live(picture, x - 1, y - 1)
    + one_if_live(picture, x, y - 1)
    + one_if_live(picture, x + 1, y - 1)
    + one_if_live(picture, x - 1, y)
    + one_if_live(picture, x + 1, y)
    + one_if_live(picture, x - 1, y + 1)
    + one_if_live(picture, x, y + 1)
    + one_if_live(picture, x + 1, y + 1)
}

spec fn one_if_live(picture: Picture, x: Int, y: Int) -> Int {
  if live_at(picture, x, y) { 1 } else { 0 }
}

pub spec fn live_at(picture: Picture, x: Int, y: Int) -> Bool {
  (column, row) = (x - picture.canvas.left, y - picture.canvas.top)
  x < picture.canvas.right
    and y < picture.canvas.bottom
    and 0 <= row < picture.rows.size
    and 0 <= column < picture.rows[row].size
    and picture.rows[row][column]
}

pub spec fn allows(cell: Cell, is_live: Bool) -> Bool {
  cell is :open | :soft or is_live == (cell is :live)
}

// What the artist asks of a cell.
pub spec fn drawn_at(drawing: Drawing, x: Int, y: Int) -> Cell {
  margin = Int(drawing.margin)
  if not (-margin <= x < drawing.width + margin and -margin <= y < drawing.rows.size + margin) {
    return :empty
  }

  if drawing.boundary is some(panel)
      and not (panel.left <= x < panel.right and panel.top <= y < panel.bottom) {
    return :empty
  }

  if 0 <= y < drawing.rows.size and 0 <= x < drawing.rows[y].size {
    drawing.rows[y][x]
  } else {
    :open
  }
}

pub spec fn has_soft(drawing: Drawing) -> Bool {
  any row in drawing.rows {
    any cell in row { cell is :soft }
  }
}

// The drawing has a cell for each symbol of these lines, and is as wide as the longest.
pub spec fn is_read_as(lines: [Str], is_soft: Bool, drawing: Drawing) -> Bool {
  drawing.rows.size == lines.size
    and (every y, row in drawing.rows {
      is_row_of(lines[y].bytes, is_soft, row) and row.size <= drawing.width
    })
    and (drawing.width == 0 or any row in drawing.rows { row.size == drawing.width })
}

pub spec fn is_row_of(line: [u8], is_soft: Bool, row: [Cell]) -> Bool {
  row.size == line.size and every x, cell in row { stands_for(line[x], is_soft, cell) }
}

pub spec fn is_symbol(symbol: u8) -> Bool { symbol is '#' | '+' | 'o' | '.' | '-' | ' ' | '?' }

spec fn stands_for(symbol: u8, is_soft: Bool, cell: Cell) -> Bool {
  match cell {
    :live => symbol == '+' or (symbol == '#' and not is_soft)
    :empty => symbol is '.' | '-'
    :open => symbol is ' ' | '?'
    :soft => symbol == 'o' or (symbol == '#' and is_soft)
  }
}

// The panel, or else the picture's canvas, with a symbol for each cell.
pub spec fn picture_text(drawing: Drawing, picture: Picture) -> [u8] {
  grid_text(drawing.boundary else picture.canvas, (x, y) => {
    if is_added_at(drawing, picture, x, y) {
      '+'
    } else if is_given_up_at(drawing, picture, x, y) {
      '-'
    } else if drawn_at(drawing, x, y) is :soft {
      'o'
    } else if live_at(picture, x, y) {
      '#'
    } else {
      '.'
    }
  })
}

// The canvas and one more ring, with the cells of an area marked.
pub spec fn trouble_text(drawing: Drawing, area: Area) -> [u8] {
  Area { left, top, right, bottom } = canvas(drawing)
  grid_text(Area { left: left - 1, top: top - 1, right: right + 1, bottom: bottom + 1 }, (x, y) => {
    is_live = drawn_at(drawing, x, y) is :live
    if area.left <= x < area.right and area.top <= y < area.bottom {
      if is_live { 'X' } else { '!' }
    } else {
      if is_live { '#' } else if drawn_at(drawing, x, y) is :soft { 'o' } else { '.' }
    }
  })
}

// The drawing's rectangle, with a band of this width around it.
pub spec fn rectangle(drawing: Drawing, band: Int) -> Area {
  require 0 <= band <= 1 << 16

  Area { left: -band, top: -band, right: drawing.width + band, bottom: drawing.rows.size + band }
}

// The drawing's rectangle and its margin, as far as they're on any panel.
pub spec fn canvas(drawing: Drawing) -> Area {
  whole = rectangle(drawing, drawing.margin)
  panel = drawing.boundary else return whole
  Area {
    left: max(whole.left, panel.left),
    top: max(whole.top, panel.top),
    right: min(whole.right, panel.right),
    bottom: min(whole.bottom, panel.bottom),
  }
}

pub spec fn canvas_cells(drawing: Drawing) -> Int {
  Area { left, top, right, bottom } = canvas(drawing)
  (right - left) * (bottom - top)
}

// The panel cuts off a cell of the margin that's in the area, or is a neighbor of one that is.
pub spec fn is_at_panel_edge(drawing: Drawing, area: Area) -> Bool {
  any x in area.left - 1..area.right + 1 {
    any y in area.top - 1..area.bottom + 1 { is_cut_off(drawing, x, y) }
  }
}

pub spec fn is_cut_off(drawing: Drawing, x: Int, y: Int) -> Bool {
  is_in(rectangle(drawing, drawing.margin), x, y)
    and drawing.boundary is some(panel)
    and not is_in(panel, x, y)
}

spec fn is_in(area: Area, x: Int, y: Int) -> Bool {
  area.left <= x < area.right and area.top <= y < area.bottom
}

// The drawing has a panel of just this size, and all of its rectangle is in the middle of that.
pub spec fn is_centered_on(size: PanelSize, drawing: Drawing) -> Bool {
  drawing.boundary is some(panel)
    and panel.right - panel.left == size.width
    and panel.bottom - panel.top == size.height
    and is_shared_evenly(-panel.left, panel.right - drawing.width)
    and is_shared_evenly(-panel.top, panel.bottom - drawing.rows.size)
}

spec fn is_shared_evenly(before: Int, after: Int) -> Bool { 0 <= before <= after <= before + 1 }

pub spec fn grid_text(area: Area, symbol_at: fn(Int, Int) -> u8) -> [u8] {
  range_list(area.top, area.bottom)
    .flat_map(y => row_text(area.left, area.right, y, symbol_at) + "\n")
}

pub spec fn row_text(left: Int, right: Int, y: Int, symbol_at: fn(Int, Int) -> u8) -> [u8] {
  range_list(left, right).map(x => symbol_at(x, y))
}

// Under a rule with B0, a cell is born two cells beyond the margin, whatever is added.
pub proof fn space_comes_alive(rule: Rule, drawing: Drawing) {
  require rule.births[0]
  claim is_impossible(rule, drawing)

  spec far = -2 - Int(drawing.margin)
  prove every picture: Picture {
    if respects(drawing, picture) { not is_still_at(rule, picture, far, far) }
  }
}

// Trouble that's clear of the panel's edge stays, if a picture is given more of the margin.
pub proof fn trouble_stays(rule: Rule, drawing: Drawing, area: Area, roomier: Drawing) {
  require cant_hold_still(rule, drawing, area), not is_at_panel_edge(drawing, area)
  require is_on_larger_panel(roomier, drawing)
  claim is_impossible(rule, roomier)

  prove every picture: Picture {
    if is_finished(rule, roomier, picture) {
      is_candidate(rule, drawing, area, cropped(drawing, picture))
    }
  } by {
    prove respects(drawing, cropped(drawing, picture))
    prove is_still_in(rule, cropped(drawing, picture), area)
  }
}

// It's the same drawing at the same margin, on a panel that has all of its canvas, or on none.
pub spec fn is_on_larger_panel(roomier: Drawing, drawing: Drawing) -> Bool {
  roomier == Drawing { ..drawing, boundary: roomier.boundary }
    and if roomier.boundary is some(panel) { panel.covers(canvas(drawing)) }
}

// A size that's no narrower and no lower gives such a panel.
pub proof fn sizes_nest(drawing: Drawing, size: PanelSize, roomier: Drawing, larger: PanelSize) {
  require is_centered_on(size, drawing), is_centered_on(larger, roomier)
  require roomier == Drawing { ..drawing, boundary: roomier.boundary }
  require size.width <= larger.width, size.height <= larger.height
  claim is_on_larger_panel(roomier, drawing)
}

// The picture without the cells that the drawing's panel cuts off.
spec fn cropped(drawing: Drawing, picture: Picture) -> Picture {
  claim every x: Int, y: Int {
    live_at(result, x, y) == (live_at(picture, x, y) and not is_cut_off(drawing, x, y))
  }

  Area { left, top, .. } = picture.canvas
  rows = range_list(0, picture.rows.size).map(y => {
    range_list(0, picture.rows[y].size)
      .map(x => picture.rows[y][x] and not is_cut_off(drawing, left + x, top + y))
  })

  Picture { ..picture, rows }
}
