// A picture, and the check that it's finished. The search only proposes pictures, and this module
// decides, a cell at a time and with none of the search's bit tricks.
import ./area { Area, Point }
import ./drawing { Drawing }
import ./rule { Count, Rule }

// rows[0][0] is the top left cell of the canvas. Every cell that has no place in rows is empty.
pub data Picture { canvas: Area, rows: List<List<Bool>> }

// Returns the drawing with nothing added.
pub fn Picture.of(drawing: Drawing) -> Picture {
  canvas = drawing.canvas()
  rows = List.filled_by(canvas.height(), y => {
    List.filled_by(canvas.width(), x => drawing.at(canvas.left + x, canvas.top + y) is :live)
  })

  Picture { canvas, rows }
}

pub fn Picture.is_live(self, x: Int, y: Int) -> Bool {
  claim result == live_at(self, x, y)

  (column, row) = (x - @canvas.left, y - @canvas.top)
  @canvas.has(x, y) and row < @rows.size and column < @rows[row].size and @rows[row][column]
}

// Puts these additions in place of those that are in the window.
pub fn Picture.replace(edit self, drawing: Drawing, window: Area, additions: [Point]) {
  for y in window.top..window.bottom {
    edit row = @rows[y - @canvas.top]
    for x in window.left..window.right { row[x - @canvas.left] = drawing.at(x, y) is :live }
  }

  for point in additions { @rows[point.y - @canvas.top][point.x - @canvas.left] = true }
}

pub fn Picture.is_addition(self, drawing: Drawing, x: Int, y: Int) -> Bool {
  @is_live(x, y) and drawing.at(x, y) is :open
}

pub fn Picture.additions_in(self, drawing: Drawing, window: Area) -> Int {
  var count = 0
  for y in window.top..window.bottom {
    for x in window.left..window.right { count += Int(@is_addition(drawing, x, y)) }
  }

  count
}

// Says whether one step of the rule leaves this cell as it is.
pub fn Picture.holds_at(self, rule: Rule, x: Int, y: Int) -> Bool {
  claim result == (live_after_step(rule, self, x, y) == live_at(self, x, y))

  neighbors: Count = @live_in_row(x, y - 1)
    + @live_in_row(x, y + 1)
    + Int(@is_live(x - 1, y))
    + Int(@is_live(x + 1, y))
  rule.keeps(@is_live(x, y), neighbors)
}

fn Picture.live_in_row(self, x: Int, y: Int) -> Int {
  Int(@is_live(x - 1, y)) + Int(@is_live(x, y)) + Int(@is_live(x + 1, y))
}

// Says whether the picture holds still, and has all of the drawing's fixed cells.
pub fn Picture.finishes(self, drawing: Drawing, rule: Rule) -> Bool {
  claim if result { holds_still(rule, self) and respects(drawing, self) }

  // A birth with no neighbors would fill all of the space that the loops don't visit.
  if rule.births[0] or @canvas != drawing.canvas() { return false }

  reach = drawing.reach()
  for y in reach.top..reach.bottom {
    invariant every row in reach.top..y {
      every x in reach.left..reach.right { is_right_at(rule, drawing, self, x, row) }
    }

    if not @finishes_row(drawing, rule, y, reach.left, reach.right) { return false }
  }

  true
}

fn Picture.finishes_row(self, drawing: Drawing, rule: Rule, y: Int, left: Int, right: Int) -> Bool {
  claim result == every x in left..right { is_right_at(rule, drawing, self, x, y) }

  for x in left..right {
    is_respected = match drawing.at(x, y) {
      :live => @is_live(x, y)
      :empty => not @is_live(x, y)
      :open => true
    }

    if not is_respected or not @holds_at(rule, x, y) { return false }
  }

  true
}

// One step of the rule changes no cell, anywhere on the endless grid.
pub spec fn holds_still(rule: Rule, picture: Picture) -> Bool {
  every x: Int, y: Int {
    live_after_step(rule, picture, x, y) == live_at(picture, x, y)
  }
}

// Every fixed cell is as it was drawn, and no cell beyond the margin is live.
pub spec fn respects(drawing: Drawing, picture: Picture) -> Bool {
  every x: Int, y: Int { respects_at(drawing, picture, x, y) }
}

spec fn is_right_at(rule: Rule, drawing: Drawing, picture: Picture, x: Int, y: Int) -> Bool {
  live_after_step(rule, picture, x, y) == live_at(picture, x, y)
    and respects_at(drawing, picture, x, y)
}

spec fn respects_at(drawing: Drawing, picture: Picture, x: Int, y: Int) -> Bool {
  margin = Int(drawing.margin)
  if not (-margin <= x < drawing.width + margin and -margin <= y < drawing.rows.size + margin) {
    return not live_at(picture, x, y)
  }

  if not (0 <= y < drawing.rows.size and 0 <= x < drawing.rows[y].size) { return true }
  drawing.rows[y][x] is :open or live_at(picture, x, y) == (drawing.rows[y][x] is :live)
}

spec fn live_after_step(rule: Rule, picture: Picture, x: Int, y: Int) -> Bool {
  neighbors = one_if_live(picture, x - 1, y - 1)
    + one_if_live(picture, x, y - 1)
    + one_if_live(picture, x + 1, y - 1)
    + one_if_live(picture, x - 1, y)
    + one_if_live(picture, x + 1, y)
    + one_if_live(picture, x - 1, y + 1)
    + one_if_live(picture, x, y + 1)
    + one_if_live(picture, x + 1, y + 1)
  if live_at(picture, x, y) { rule.survivals[neighbors] } else { rule.births[neighbors] }
}

spec fn one_if_live(picture: Picture, x: Int, y: Int) -> Int {
  if live_at(picture, x, y) { 1 } else { 0 }
}

spec fn live_at(picture: Picture, x: Int, y: Int) -> Bool {
  (column, row) = (x - picture.canvas.left, y - picture.canvas.top)
  x < picture.canvas.right
    and y < picture.canvas.bottom
    and 0 <= row < picture.rows.size
    and 0 <= column < picture.rows[row].size
    and picture.rows[row][column]
}
