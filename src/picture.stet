// A picture, and the check that it's finished. The search only proposes pictures, and this module
// decides, a cell at a time and with none of the search's bit tricks.
import ./area { Area, Point }
import ./drawing { Drawing }
import ./rule { Count, Rule }
import ./score { Score }
import ./terms {
  additions_along, additions_within, allows, drawn_at, is_added_at, is_finished, is_still_at,
  live_at, losses_along, losses_within,
}

// rows[0][0] is the top left cell of the canvas. Every cell that has no place in rows is empty.
pub data Picture { canvas: Area, rows: List<List<Bool>> }

// Returns the drawing with nothing changed.
pub fn Picture.of(drawing: Drawing) -> Picture {
  canvas = drawing.canvas()
  rows = List.filled_by(canvas.height(), y => {
    List.filled_by(canvas.width(), x => drawing.at(canvas.left + x, canvas.top + y).is_drawn_live())
  })

  Picture { canvas, rows }
}

pub fn Picture.is_live(self, x: Int, y: Int) -> Bool {
  claim result == live_at(self, x, y)

  (column, row) = (x - @canvas.left, y - @canvas.top)
  @canvas.has(x, y) and row < @rows.size and column < @rows[row].size and @rows[row][column]
}

// Puts these changes in place of those that are in the window.
pub fn Picture.replace(edit self, drawing: Drawing, window: Area, changes: [Point]) {
  for y in window.top..window.bottom {
    edit row = @rows[y - @canvas.top]
    for x in window.left..window.right { row[x - @canvas.left] = drawing.at(x, y).is_drawn_live() }
  }

  for point in changes {
    @rows[point.y - @canvas.top][point.x - @canvas.left] = drawing.at(point.x, point.y) is not :soft
  }
}

pub fn Picture.is_changed(self, drawing: Drawing, x: Int, y: Int) -> Bool {
  claim result
    == (is_added_at(drawing, self, x, y)
      or (drawn_at(drawing, x, y) is :live | :soft and not live_at(self, x, y)))

  @is_live(x, y) != drawing.at(x, y).is_drawn_live()
}

pub fn Picture.changes(self, drawing: Drawing) -> List<Point> {
  var points = List<Point>()
  for y in @canvas.top..@canvas.bottom {
    for x in @canvas.left..@canvas.right {
      if @is_changed(drawing, x, y) { points.push(Point { x, y }) }
    }
  }

  points
}

// Cells are given up on the drawing's canvas and added on the picture's, so one count gives both
// only if those are the same.
pub fn Picture.score(self, drawing: Drawing) -> Score {
  require @canvas == drawing.canvas()
  claim result == terms.score(drawing, self)

  @score_in(drawing, @canvas)
}

pub fn Picture.score_in(self, drawing: Drawing, window: Area) -> Score {
  claim result.given_up == losses_within(drawing, self, window)
  claim result.added == additions_within(drawing, self, window)

  var score = Score {}
  for y in window.top..window.bottom {
    score = score.plus(@score_in_row(drawing, y, window.left, window.right))
  }

  score
}

fn Picture.score_in_row(self, drawing: Drawing, y: Int, left: Int, right: Int) -> Score {
  claim result.given_up == losses_along(drawing, self, y, left, right)
  claim result.added == additions_along(drawing, self, y, left, right)

  // Only the drawing's own rows have soft cells. Most of a wide margin is empty, so it's much
  // quicker not to look those cells up.
  may_have_soft = 0 <= y < drawing.rows.size
  var given_up = 0, added = 0
  for x in left..right {
    if @is_live(x, y) {
      added += Int(not drawing.at(x, y).is_drawn_live())
    } else if may_have_soft {
      given_up += Int(drawing.at(x, y) is :soft)
    }
  }

  Score { given_up, added }
}

// Says whether one step of the rule leaves this cell as it is.
pub fn Picture.holds_at(self, rule: Rule, x: Int, y: Int) -> Bool {
  claim result == is_still_at(rule, self, x, y)

  neighbors: Count = @live_in_row(x, y - 1)
    + @live_in_row(x, y + 1)
    + Int(@is_live(x - 1, y))
    + Int(@is_live(x + 1, y))
  rule.keeps(@is_live(x, y), neighbors)
}

fn Picture.live_in_row(self, x: Int, y: Int) -> Int {
  Int(@is_live(x - 1, y)) + Int(@is_live(x, y)) + Int(@is_live(x + 1, y))
}

// Says whether the picture holds still, and has all of the drawing's fixed cells.
pub fn Picture.finishes(self, drawing: Drawing, rule: Rule) -> Bool {
  claim if result {
    is_finished(rule, drawing, self) and @canvas == terms.canvas(drawing)
  }

  // A birth with no neighbors would fill all of the space that the loops don't visit.
  if rule.births[0] or @canvas != drawing.canvas() { return false }

  reach = drawing.reach()
  for y in reach.top..reach.bottom {
    if not @finishes_row(drawing, rule, y, reach.left, reach.right) { return false }
  }

  true
}

fn Picture.finishes_row(self, drawing: Drawing, rule: Rule, y: Int, left: Int, right: Int) -> Bool {
  claim result == every x in left..right { is_right_at(rule, drawing, self, x, y) }

  for x in left..right {
    is_respected = match drawing.at(x, y) {
      :live => @is_live(x, y)
      :empty => not @is_live(x, y)
      :open | :soft => true
    }

    if not is_respected or not @holds_at(rule, x, y) { return false }
  }

  true
}

spec fn is_right_at(rule: Rule, drawing: Drawing, picture: Picture, x: Int, y: Int) -> Bool {
  is_still_at(rule, picture, x, y) and allows(drawn_at(drawing, x, y), live_at(picture, x, y))
}
