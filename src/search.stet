// Backtracking under a shrinking limit on the score.
//
// At each node, suppose that every unknown cell stays as drawn. If that picture holds still, it's
// the best below this node. If not, some cell would change, and only a change within one step of it
// can help, so the search branches there. Open space that's far from trouble costs it nothing.
import cpu/simd512
import ./area { Point }
import ./board { Board, Mark, first_word, rows_at, swath_width }
import ./rule { Rule }
import ./score { Score }
import ./slices { Rows }

pub const no_limit = Score { given_up: Int.max_value(), added: Int.max_value() }

// A cell of the board, as one bit of a word.
data BoardCell { word: Size, cell: u64 }

// A cell that's being tried as changed, and has yet to be tried as drawn.
data Choice { place: BoardCell, mark: Mark }

pub type Search {
  pub readonly board: Board,
  pub readonly limit: Score,  // Only solutions that score at most this are wanted.
  pub readonly best: List<Point>? = none,
  pub readonly is_complete: Bool,  // No solution is within the limit.
  least_given_up: Int,             // It's known that no solution gives up fewer.
  choices: List<Choice> = [],
  surveyed: Int = 0,
  troubled: List<u64>,  // This and the next two are scratch space for `survey`.
  claimed: List<u64>,
  supposed: List<u64>?,  // Without soft cells, the board's live cells serve.
}

pub fn Search.new(take board: Board, limit: Score, least_given_up: Int = 0) -> Search {
  is_complete = not board.settle()
  scratch = List.filled(board.live.size, u64(0))
  supposed = if board.has_soft() { some(scratch) } else { none }
  Search {
    board,
    limit,
    is_complete,
    least_given_up,
    troubled: scratch,
    claimed: scratch,
    supposed,
  }
}

// A count of the work done so far, which is roughly in proportion to its time.
pub fn Search.work(self) -> Int { @board.passes + @surveyed }

// Tells the search that a solution with this score is known, so it only has to beat that.
pub fn Search.must_beat(edit self, score: Score) {
  @limit = min(@limit, Score { ..score, added: score.added - 1 })
}

// Searches until it's complete, or has done about this much more work.
pub fn Search.advance(edit self, work: Int) {
  start = @work()
  while not @is_complete and @work() - start < work {
    survey = if @supposed is none or @suppose_soft_cells() { @survey() } else { :over_limit }
    match survey {
      :branch(place) => {
        @choices.push(Choice { place, mark: @board.mark() })
        if not @board.decide(place.word, place.cell, not @is_soft(place)) { @backtrack() }
      }
      :solved => {
        @best = @board.changes()
        @must_beat(@board.score)
        @backtrack()
      }
      :over_limit => @backtrack()
    }
  }
}

inline fn Search.is_soft(self, place: BoardCell) -> Bool {
  @board.soft[place.word] & place.cell != 0
}

fn Search.backtrack(edit self) {
  while @choices.pop() is some(choice) {
    @board.undo(choice.mark)
    if @board.decide(choice.place.word, choice.place.cell, @is_soft(choice.place)) { return }
  }

  @is_complete = true
}

// Once the limit lets no more be given up, the other soft cells are as good as fixed. Returns false
// at a contradiction.
fn Search.keep_soft_cells(edit self) -> Bool {
  if @limit.minus(@board.score) >= Score { given_up: 1 } { return true }
  for word in first_word..@board.end_word() {
    cells = @board.unknown[word] & @board.soft[word]
    if cells != 0 and not @board.decide(word, cells, true) { return false }
  }

  true
}

// Gets a board with soft cells ready for a survey. Returns false at a contradiction.
fn Search.suppose_soft_cells(edit self) -> Bool {
  if not @keep_soft_cells() { return false }
  if edit @supposed is some(words) {
    for word, edit cells in words {
      cells = @board.live[word] | (@board.unknown[word] & @board.soft[word])
    }
  }

  true
}

type Survey = solved | over_limit | branch(BoardCell)

// Looks at every cell that would change if all were left as drawn. Those that share no unknown
// neighbors each need their own changes, which gives a lower bound. The one with the fewest
// unknown cells around it is where to branch.
simd fn Search.survey(edit self) -> Survey {
  simd512.enable()
  var spare = @limit.minus(@board.score)
  if spare < Score {} { return :over_limit }
  if spare.added < 0 and @limit.given_up == @least_given_up { return :over_limit }

  live: [u64] = if @supposed is some(words) { words } else { @board.live }
  end = @board.end_word()
  @surveyed += 1 + end / 8
  for word in first_word..end {
    changing = slices.changing(@board.masks, rows_at(live, word))
    @troubled[word] = changing & @board.checked[word]
  }

  @claimed.fill(0)
  var survey = Survey.solved, fewest = 10
  for word in first_word..end {
    var remaining = @troubled[word]
    @surveyed += remaining.count_ones() / 2
    while remaining != 0 {
      // The cell's square of nine starts one column to its left.
      left = remaining.trailing_zeros() - 1
      remaining &= remaining - 1
      unknown = square_at(@board.unknown, word, left)
      if unknown.count_ones() < fewest {
        fewest = unknown.count_ones()

        // Giving a cell up soon ends in a solution, where additions may wander far.
        soft = unknown & square_at(live, word, left)
        survey = :branch(first_place(if soft != 0 { soft } else { unknown }, word, left))
      }

      // A mirror could also be claimed in the swath that owns it, so leave those squares out.
      if left + 3 > swath_width or unknown & square_at(@claimed, word, left) != 0 { continue }
      for row in 0..3 {
        @claimed[word - 1 + row] |= ((unknown >> (3 * row)) & 7) << left
      }

      spare = spare.minus(score_needed(@board.rule, square_at(live, word, left), unknown))
      if spare < Score {} { return :over_limit }
    }
  }

  survey
}

// A square is nine cells as nine bits, row by row.
const center: u64 = 1 << 4

inline fn square_at(words: [u64], word: Int, left: Int) -> u64 {
  Rows { above, middle, below } = rows_at(words, word)
  ((above >> left) & 7) | (((middle >> left) & 7) << 3) | (((below >> left) & 7) << 6)
}

inline fn first_place(square: u64, word: Int, left: Int) -> BoardCell {
  first = square.trailing_zeros()
  BoardCell { word: word - 1 + first / 3, cell: u64(1) << (left + first % 3) }
}

// Returns the least that a square's changes can score, if its center is to hold still.
inline fn score_needed(rule: Rule, live: u64, unknown: u64) -> Score {
  (neighbors, open) = ((live & ~center).count_ones(), unknown & ~live)
  for added in 0..=(open & ~center).count_ones() {
    if rule.keeps(live & center != 0, neighbors + added) { return Score { added } }
    if open & center != 0 and rule.keeps(true, neighbors + added) {
      return Score { added: added + 1 }
    }
  }

  if unknown == open {
    panic("a settled board leaves every checked cell a way to hold still")
  }

  Score { given_up: 1 }
}
