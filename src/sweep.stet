// A second complete search, for long and narrow drawings such as a line of lettering. Plain
// backtracking tries every way to finish one letter with every way to finish the next. This search
// doesn't, so its time only grows in proportion to the drawing's length.
//
// It lays the drawing along one strip, and decides its rows from the top down. Two things prune it:
// - All that the rest can see of the decided rows is the last two, so what the rest needed is kept
//   in a memo under those two.
// - It solves the last row alone, then the last two, and so on up to the whole drawing. Each of
//   those tails is a floor under the cost of its rows in the next (a "Russian doll" search).
import ./area { Area, Point }
import ./board { Board, Mark, first_word, strip_width }
import ./drawing { Drawing }
import ./memo { Frontier, Memo, Need }
import ./rule { Rule }

// The need of a frontier that no number of additions can finish.
const hopeless = Int(i32.max_value())

// The row that's being decided, and how many cells were added above it.
data Position { word: Size, added_above: Int }

type Frame =
  // It's being tried as empty, and will be tried as live.
  | choice(Position, cell: u64, mark: Mark)
  | row(Position, cutoffs: Int)  // When this is popped, all that's below the position has failed.

pub type Progress = running | solved(List<Point>) | impossible

pub type Sweep {
  pub readonly progress: Progress = :running,
  board: Board,
  is_turned: Bool,  // The board's x is the drawing's y. Every rule reads the same either way.
  root: Mark,       // The counts of additions below leave out those that were forced by this point.
  open: List<u64>,  // The cells that were unknown at the root.
  // The board only checks those of these cells that are below the tail's top row.
  checked: List<u64>,
  floors: List<Int>,  // For each word, the fewest additions in the tail that starts there.
  memo: Memo = Memo(),
  tail: Size,  // Where the tail that's being solved starts.
  // That tail is known to need at least this many, and is being tried with so many.
  limit: Int = 0,
  position: Position,
  frames: List<Frame> = [],
  cutoffs: Int = 0,  // How many branches have failed only because of the limit.
  steps: Int = 0,
}

// Only the area's cells have to hold still. Returns none if it doesn't fit in a strip either way
// up.
pub fn Sweep.of(rule: Rule, drawing: Drawing, area: Area) -> Sweep? {
  if min(area.width(), area.height()) + 2 > strip_width { return none }

  is_turned = area.width() > area.height()
  var board = if is_turned {
    turned = Area { left: area.top, top: area.left, right: area.bottom, bottom: area.right }
    Board(rule, turned, (x, y) => drawing.at(y, x), (_, _) => true)
  } else {
    Board.of(rule, drawing, area)
  }

  progress = if board.settle() { Progress.running } else { :impossible }
  tail = board.end_word() - 1
  checked = copy board.checked
  for word in first_word..=tail { board.set_checked(word, 0) }
  Sweep {
    progress,
    is_turned,
    root: board.mark(),
    open: board.unknown,
    checked,
    floors: List.filled(board.live.size, 0),
    tail,
    position: Position { word: tail, added_above: 0 },
    board,
  }
}

// Completed searches have shown that every solution adds at least this many cells.
pub fn Sweep.floor(self) -> Int { @root.score.added + @limit }

pub fn Sweep.rows(self) -> Int { @board.end_word() - first_word }
pub fn Sweep.rows_done(self) -> Int { @board.end_word() - 1 - @tail }

pub fn Sweep.work(self) -> Int { @board.passes + @steps }

pub fn Sweep.advance(edit self, work: Int) {
  start = @work()
  while @progress is :running and @work() - start < work {
    @steps += 1
    Position { word, added_above } = @position
    unknown = @board.unknown[word]
    if @bound() > @limit {
      @cutoffs += 1
      @backtrack()
    } else if unknown == 0 {
      @enter(Position { word: word + 1, added_above: added_above + @added_in(word) })
    } else {
      cell = u64(1) << unknown.trailing_zeros()
      @frames.push(:choice(@position, cell, @board.mark()))
      if not @board.decide(word, cell, false) { @backtrack() }
    }
  }
}

inline fn Sweep.added_in(self, word: Int) -> Int { (@board.live[word] & @open[word]).count_ones() }

// Returns a lower bound on the additions of any solution below this node.
inline fn Sweep.bound(self) -> Int {
  var bound = @board.score.added - @root.score.added, added = @position.added_above
  for word in @position.word..@position.word + 3 {
    added += @added_in(word)
    bound = max(bound, added + @floors[word + 1])
  }

  bound
}

fn Sweep.frontier_at(self, word: Size) -> Frontier {
  Frontier { word, upper: @board.live[word - 2], lower: @board.live[word - 1] }
}

// Moves on to the next row, unless the memo already says how that ends.
fn Sweep.enter(edit self, position: Position) {
  @position = position
  if position.word == @board.end_word() { return @finish_tail() }
  if position.word < @tail + 2 { return }

  need = @memo.get(@frontier_at(position.word))
  if position.added_above + need.additions > @limit {
    if need.additions != hopeless { @cutoffs += 1 }
    @backtrack()
  } else if need.is_exact and @tail > first_word {
    @finish_tail()  // Only the whole drawing's solution has to be spelled out.
  } else {
    @frames.push(:row(position, @cutoffs))
  }
}

fn Sweep.backtrack(edit self) {
  while @frames.pop() is some(frame) {
    match frame {
      :choice(position, cell, mark) => {
        @board.undo(mark)
        @position = position
        if @board.decide(position.word, cell, true) { return }
      }
      :row(position, cutoffs) => {
        additions = if @cutoffs == cutoffs { hopeless } else { @limit - position.added_above + 1 }
        @memo.put(@frontier_at(position.word), Need { additions: i32(additions), is_exact: false })
      }
    }
  }

  if @cutoffs == 0 {
    @progress = :impossible
  } else {
    @limit += 1
    @restart()
  }
}

// Every lower limit has failed, so this solution is the tail's best, and so is each part of it.
fn Sweep.finish_tail(edit self) {
  if @tail == first_word {
    additions = @board.changes()
    @progress =
      :solved(additions.map(at => if @is_turned { Point { x: at.y, y: at.x } } else { at }))
    return
  }

  for frame in @frames {
    :row(position, _) = frame else continue
    need = Need { additions: i32(@limit - position.added_above), is_exact: true }
    @memo.put(@frontier_at(position.word), need)
  }

  @floors[@tail] = @limit
  @board.set_checked(@tail, @checked[@tail])
  @tail -= 1
  @restart()
}

fn Sweep.restart(edit self) {
  @board.undo(@root)
  @frames.clear()
  @cutoffs = 0
  @position = Position { word: @tail, added_above: 0 }
}
