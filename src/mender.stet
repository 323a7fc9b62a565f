// Finds a good picture quickly, however large the drawing is, but never shows that it's the best.
//
// It searches a small window of the best picture at a time, with all else held fixed.
// First it repairs each cell that would change, without unsettling any other. Then it goes round
// and round the changes, trying to do without each.
import random
import ./area { Area, Point }
import ./best { Best }
import ./board { Board }
import ./drawing { Cell, Drawing }
import ./picture { Picture }
import ./rule { Rule }
import ./score { Score }
import ./search { Search }

// A search of one window, which is given up when it has done its allowance of work.
type Attempt { window: Area, search: Search, allowance: Int }

pub type Mender {
  pub readonly cursor: Point,  // Until the picture holds still, every cell before this one does.
  // How many attempts to repair the cell at the cursor have failed.
  pub readonly failures: Int = 0,
  laps: Int = 0,  // How often the cursor has been round the changes.
  attempt: Attempt? = none,
  offers_seen: Int = 0,
  rng: random.Rng = random.new(1),
  work: Int = 0,
}

pub fn Mender.new(drawing: Drawing) -> Mender {
  reach = drawing.reach()
  Mender { cursor: Point { x: reach.left, y: reach.top } }
}

pub fn Mender.advance(edit self, rule: Rule, drawing: Drawing, edit best: Best, work: Int) {
  // An attempt is of no use once another method has replaced the picture.
  if @offers_seen != best.offers_taken {
    (@attempt, @failures, @offers_seen) = (none, 0, best.offers_taken)
  }

  end = @work + work
  while @work < end {
    if edit @attempt is some(attempt) {
      before = attempt.search.work()
      attempt.search.advance(min(end - @work, attempt.allowance - before))
      @work += 1 + attempt.search.work() - before
      if attempt.search.is_complete or attempt.search.work() >= attempt.allowance {
        @conclude(drawing, edit best)
      }
    } else if not best.is_still and not best.picture.holds_at(rule, @cursor.x, @cursor.y) {
      @attempt = @repair(rule, drawing, best.picture)
    } else if best.is_still and best.picture.is_changed(drawing, @cursor.x, @cursor.y) {
      @attempt = @trim(rule, drawing, best.picture)
    } else {
      @move_on(drawing.reach(), edit best)
    }
  }
}

fn Mender.move_on(edit self, reach: Area, edit best: Best) {
  @work += 1
  @cursor.x += 1
  if @cursor.x < reach.right { return }
  @cursor = Point { x: reach.left, y: @cursor.y + 1 }
  if @cursor.y < reach.bottom { return }
  @cursor.y = reach.top
  best.mark_still()
  @laps += 1
}

// Each failure makes the next attempt likely to be wider, longer and freer with changes.
fn Mender.repair(edit self, rule: Rule, drawing: Drawing, picture: Picture) -> Attempt {
  radius = 2 + @rng.below(2 + @failures.isqrt())
  window = @window(drawing, radius)
  goal = Area.around(@cursor, @rng.below(radius + 1))
  board = Board(
    rule,
    window.grown(1),
    (x, y) => cell_at(drawing, picture, window, x, y),
    (x, y) => goal.has(x, y) or picture.holds_at(rule, x, y),
  )

  leeway = Score {
    given_up: if board.has_soft() { @failures.isqrt() } else { 0 },
    added: 6 + @rng.below(1 + 4 * @failures.isqrt()),
  }

  limit = picture.score_in(drawing, window).plus(leeway)
  @work += 2 * window.width() * window.height()
  Attempt { window, search: Search(board, limit), allowance: 2000 * (1 + @failures.isqrt()) }
}

// Looks for another way to finish the window, with the cell at the cursor as drawn. One that's only
// as good is taken too, since it may leave room for a saving nearby.
fn Mender.trim(edit self, rule: Rule, drawing: Drawing, picture: Picture) -> Attempt {
  window = @window(drawing, 2 + @rng.below(2 + @laps.bit_width()))
  drawn = if drawing.at(@cursor.x, @cursor.y) is :soft { Cell.live } else { :empty }
  board = Board(
    rule,
    window.grown(1),
    (x, y) => if Point { x, y } == @cursor {
      drawn
    } else {
      cell_at(drawing, picture, window, x, y)
    },
    (_, _) => true,
  )

  @work += window.width() * window.height()
  search = Search(board, picture.score_in(drawing, window))
  Attempt { window, search, allowance: 1000 * (1 + @laps) }
}

// Returns a window that has the cursor in it or beside it, but not always in its middle.
fn Mender.window(edit self, drawing: Drawing, radius: Int) -> Area {
  x = @cursor.x + @rng.between(-radius / 2, radius / 2)
  y = @cursor.y + @rng.between(-radius / 2, radius / 2)
  Area.around(Point { x, y }, radius).within(drawing.canvas())
}

fn Mender.conclude(edit self, drawing: Drawing, edit best: Best) {
  attempt = @attempt.take() else return
  if attempt.search.best is some(changes) {
    best.replace(drawing, attempt.window, changes)
    @failures = 0
  } else if not best.is_still {
    @failures += 1
  }

  if best.is_still { @move_on(drawing.reach(), edit best) }
}

fn cell_at(drawing: Drawing, picture: Picture, window: Area, x: Int, y: Int) -> Cell {
  if window.has(x, y) { drawing.at(x, y) } else if picture.is_live(x, y) { :live } else { :empty }
}
