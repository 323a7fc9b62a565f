// Finds a good picture quickly, however large the drawing is, but never shows that it's the best.
//
// It keeps one picture, and searches a small window of it at a time, with all else held fixed.
// First it repairs each cell that would change, without unsettling any other. Then it goes round
// and round the changes, trying to do without each.
import random
import ./area { Area, Point }
import ./board { Board }
import ./drawing { Cell, Drawing }
import ./picture { Picture }
import ./rule { Rule }
import ./score { Score }
import ./search { Search }

// A search of one window, which is given up when it has done its allowance of work.
type Attempt { window: Area, search: Search, allowance: Int }

pub type Mender {
  pub readonly picture: Picture,
  pub readonly score: Score = Score {},
  pub readonly is_still: Bool = false,
  pub readonly cursor: Point,  // Until the picture holds still, every cell before this one does.
  // How many attempts to repair the cell at the cursor have failed.
  pub readonly failures: Int = 0,
  laps: Int = 0,  // How often the cursor has been round the changes.
  attempt: Attempt? = none,
  rng: random.Rng = random.new(1),
  work: Int = 0,
}

pub fn Mender.new(drawing: Drawing) -> Mender {
  reach = drawing.reach()
  Mender { picture: Picture.of(drawing), cursor: Point { x: reach.left, y: reach.top } }
}

// Goes on from a solution that was found another way.
pub fn Mender.adopt(edit self, drawing: Drawing, changes: [Point]) {
  @replace(drawing, drawing.canvas(), changes)
  @go_on_from_still()
}

// The same, for a whole picture with this score.
pub fn Mender.adopt_picture(edit self, picture: Picture, score: Score) {
  (@picture, @score) = (picture, score)
  @go_on_from_still()
}

fn Mender.go_on_from_still(edit self) {
  @is_still = true
  @failures = 0
  @attempt = none
}

pub fn Mender.advance(edit self, rule: Rule, drawing: Drawing, work: Int) {
  end = @work + work
  while @work < end {
    if edit @attempt is some(attempt) {
      before = attempt.search.work()
      attempt.search.advance(min(end - @work, attempt.allowance - before))
      @work += 1 + attempt.search.work() - before
      if attempt.search.is_complete or attempt.search.work() >= attempt.allowance {
        @conclude(drawing)
      }
    } else if not @is_still and not @picture.holds_at(rule, @cursor.x, @cursor.y) {
      @attempt = @repair(rule, drawing)
    } else if @is_still and @picture.is_changed(drawing, @cursor.x, @cursor.y) {
      @attempt = @trim(rule, drawing)
    } else {
      @move_on(drawing.reach())
    }
  }
}

fn Mender.move_on(edit self, reach: Area) {
  @work += 1
  @cursor.x += 1
  if @cursor.x < reach.right { return }
  @cursor = Point { x: reach.left, y: @cursor.y + 1 }
  if @cursor.y < reach.bottom { return }
  @cursor.y = reach.top
  @is_still = true
  @laps += 1
}

// Each failure makes the next attempt likely to be wider, longer and freer with changes.
fn Mender.repair(edit self, rule: Rule, drawing: Drawing) -> Attempt {
  radius = 2 + @rng.below(2 + @failures.isqrt())
  window = @window(drawing, radius)
  goal = Area.around(@cursor, @rng.below(radius + 1))
  board = Board(
    rule,
    window.grown(1),
    (x, y) => @cell_at(drawing, window, x, y),
    (x, y) => goal.has(x, y) or @picture.holds_at(rule, x, y),
  )

  leeway = Score {
    given_up: if board.has_soft() { @failures.isqrt() } else { 0 },
    added: 6 + @rng.below(1 + 4 * @failures.isqrt()),
  }

  limit = @picture.score_in(drawing, window).plus(leeway)
  @work += 2 * window.width() * window.height()
  Attempt { window, search: Search(board, limit), allowance: 2000 * (1 + @failures.isqrt()) }
}

// Looks for another way to finish the window, with the cell at the cursor as drawn. One that's only
// as good is taken too, since it may leave room for a saving nearby.
fn Mender.trim(edit self, rule: Rule, drawing: Drawing) -> Attempt {
  window = @window(drawing, 2 + @rng.below(2 + @laps.bit_width()))
  drawn = if drawing.at(@cursor.x, @cursor.y) is :soft { Cell.live } else { :empty }
  board = Board(
    rule,
    window.grown(1),
    (x, y) => if Point { x, y } == @cursor { drawn } else { @cell_at(drawing, window, x, y) },
    (_, _) => true,
  )

  @work += window.width() * window.height()
  search = Search(board, @picture.score_in(drawing, window))
  Attempt { window, search, allowance: 1000 * (1 + @laps) }
}

// Returns a window that has the cursor in it or beside it, but not always in its middle.
fn Mender.window(edit self, drawing: Drawing, radius: Int) -> Area {
  x = @cursor.x + @rng.between(-radius / 2, radius / 2)
  y = @cursor.y + @rng.between(-radius / 2, radius / 2)
  Area.around(Point { x, y }, radius).within(drawing.canvas())
}

fn Mender.conclude(edit self, drawing: Drawing) {
  attempt = @attempt.take() else return
  if attempt.search.best is some(changes) {
    @replace(drawing, attempt.window, changes)
    @failures = 0
  } else if not @is_still {
    @failures += 1
  }

  if @is_still { @move_on(drawing.reach()) }
}

// Puts these changes in place of those that are in the window.
fn Mender.replace(edit self, drawing: Drawing, window: Area, changes: [Point]) {
  @score = @score.plus(drawing.score_of(changes)).minus(@picture.score_in(drawing, window))
  @picture.replace(drawing, window, changes)
}

fn Mender.cell_at(self, drawing: Drawing, window: Area, x: Int, y: Int) -> Cell {
  if window.has(x, y) { drawing.at(x, y) } else if @picture.is_live(x, y) { :live } else { :empty }
}
