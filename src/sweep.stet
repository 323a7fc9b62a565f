// A second complete search, for long and narrow drawings such as a line of lettering. Plain
// backtracking tries every way to finish one letter with every way to finish the next. This search
// doesn't, so its time only grows in proportion to the drawing's length.
//
// It lays the drawing along one swath, and decides its rows from the top down. Two things prune it:
// - All that the rest can see of the decided rows is the last two, so what the rest needed is kept
//   in a memo under those two.
// - It solves the last row alone, then the last two, and so on up to the whole drawing. Each of
//   those tails is a floor under the cost of its rows in the next (a "Russian doll" search).
import ./area { Area, Point }
import ./board { Board, Mark, first_word, swath_width }
import ./drawing { Drawing }
import ./memo { Frontier, Memo, Need }
import ./rule { Rule }
import ./score { Score }

// The need of a frontier that no changes can finish.
const hopeless = Score { given_up: i32.max_value() }

// The row that's being decided, and the score of those above it.
data Position { word: Size, above: Score }

type Frame =
  // It's being tried as drawn, and will be tried as changed.
  | choice(Position, cell: u64, mark: Mark)
  // When this is popped, all that's below the position has failed.
  | row(Position, earlier_cutoff: Score)

pub type Progress = running | solved(List<Point>) | impossible

pub type Sweep {
  pub readonly progress: Progress = :running,
  board: Board,
  is_turned: Bool,  // The board's x is the drawing's y. Every rule reads the same either way.
  root: Mark,       // The scores below leave out the changes that were forced by this point.
  open: List<u64>,  // The cells that were unknown at the root.
  // The board only checks those of these cells that are below the tail's top row.
  checked: List<u64>,
  floors: List<Score>,  // For each word, the least score of the tail that starts there.
  memo: Memo = Memo(),
  tail: Size,  // Where the tail that's being solved starts.
  // That tail is known to need at least this score, and is being tried with it.
  limit: Score = Score {},
  position: Position,
  frames: List<Frame> = [],
  // The least bound of a branch that has failed only because of the limit, since the last row
  // began.
  cutoff: Score = hopeless,
  steps: Int = 0,
}

// Only the area's cells have to hold still. Returns none if it doesn't fit in a swath either way
// up.
pub fn Sweep.of(rule: Rule, drawing: Drawing, area: Area) -> Sweep? {
  if min(area.width(), area.height()) + 2 > swath_width { return none }

  is_turned = area.width() > area.height()
  var board = if is_turned {
    turned = Area { left: area.top, top: area.left, right: area.bottom, bottom: area.right }
    Board(rule, turned, (x, y) => drawing.at(y, x), (_, _) => true)
  } else {
    Board.of(rule, drawing, area)
  }

  progress = if board.settle() { Progress.running } else { :impossible }
  tail = board.end_word() - 1
  checked = copy board.checked
  for word in first_word..=tail { board.set_checked(word, 0) }
  Sweep {
    progress,
    is_turned,
    root: board.mark(),
    open: board.unknown,
    checked,
    floors: List.filled(board.live.size, Score {}),
    tail,
    position: Position { word: tail, above: Score {} },
    board,
  }
}

// Completed searches have shown that every solution scores at least this.
pub fn Sweep.floor(self) -> Score { @root.score.plus(@limit) }

pub fn Sweep.rows(self) -> Int { @board.end_word() - first_word }
pub fn Sweep.rows_done(self) -> Int { @board.end_word() - 1 - @tail }

pub fn Sweep.work(self) -> Int { @board.passes + @steps }

pub fn Sweep.advance(edit self, work: Int) {
  start = @work()
  while @progress is :running and @work() - start < work {
    @steps += 1
    Position { word, above } = @position
    unknown = @board.unknown[word]
    bound = @bound()
    if bound > @limit {
      @cutoff = min(@cutoff, bound)
      @backtrack()
    } else if unknown == 0 {
      @enter(Position { word: word + 1, above: above.plus(@score_in(word)) })
    } else {
      cell = u64(1) << unknown.trailing_zeros()
      @frames.push(:choice(@position, cell, @board.mark()))
      if not @board.decide(word, cell, @board.soft[word] & cell != 0) { @backtrack() }
    }
  }
}

inline fn Sweep.score_in(self, word: Int) -> Score {
  (live, soft) = (@board.live[word], @board.soft[word])
  if soft == 0 { return Score { added: (live & @open[word]).count_ones() } }

  changed = (live ^ soft) & @open[word] & ~@board.unknown[word]
  Score { given_up: (changed & soft).count_ones(), added: (changed & live).count_ones() }
}

// Returns a lower bound on the score of any solution below this node.
inline fn Sweep.bound(self) -> Score {
  var bound = @board.score.minus(@root.score), score = @position.above
  for word in @position.word..@position.word + 3 {
    score = score.plus(@score_in(word))
    bound = max(bound, score.plus(@floors[word + 1]))
  }

  bound
}

fn Sweep.frontier_at(self, word: Size) -> Frontier {
  Frontier { word, upper: @board.live[word - 2], lower: @board.live[word - 1] }
}

// Moves on to the next row, unless the memo already says how that ends.
fn Sweep.enter(edit self, position: Position) {
  @position = position
  if position.word == @board.end_word() { return @finish_tail() }
  if position.word < @tail + 2 { return }

  need = @memo.get(@frontier_at(position.word))
  bound = position.above.plus(need.score)
  if bound > @limit {
    @cutoff = min(@cutoff, bound)
    @backtrack()
  } else if need.is_exact and @tail > first_word {
    @finish_tail()  // Only the whole drawing's solution has to be spelled out.
  } else {
    @frames.push(:row(position, replace(edit @cutoff, hopeless)))
  }
}

fn Sweep.backtrack(edit self) {
  while @frames.pop() is some(frame) {
    match frame {
      :choice(position, cell, mark) => {
        @board.undo(mark)
        @position = position
        if @board.decide(position.word, cell, @board.soft[position.word] & cell == 0) { return }
      }
      :row(position, earlier_cutoff) => {
        score = if @cutoff == hopeless { hopeless } else { @next_limit().minus(position.above) }
        @memo.put(@frontier_at(position.word), Need { score, is_exact: false })
        @cutoff = min(@cutoff, earlier_cutoff)
      }
    }
  }

  if @cutoff == hopeless {
    @progress = :impossible
  } else {
    @limit = @next_limit()
    @restart()
  }
}

// Returns a limit below which all that has failed would fail again. More additions are no use if
// every branch has to give up more.
inline fn Sweep.next_limit(self) -> Score {
  if @cutoff.given_up > @limit.given_up { @cutoff } else { @limit.plus(Score { added: 1 }) }
}

// Every lower limit has failed, so this solution is the tail's best, and so is each part of it.
fn Sweep.finish_tail(edit self) {
  if @tail == first_word {
    changes = @board.changes()
    @progress = :solved(changes.map(at => if @is_turned { Point { x: at.y, y: at.x } } else { at }))
    return
  }

  for frame in @frames {
    :row(position, _) = frame else continue
    need = Need { score: @limit.minus(position.above), is_exact: true }
    @memo.put(@frontier_at(position.word), need)
  }

  @floors[@tail] = @limit
  @board.set_checked(@tail, @checked[@tail])
  @tail -= 1
  @restart()
}

fn Sweep.restart(edit self) {
  @board.undo(@root)
  @frames.clear()
  @cutoff = hopeless
  @position = Position { word: @tail, above: Score {} }
}
