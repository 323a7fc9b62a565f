// Backtracking under a shrinking limit on the number of additions.
//
// At each node, suppose that every unknown cell stays empty. If that picture holds still, it's the
// best below this node. If not, some cell would change, and only an addition within one step of it
// can help, so the search branches there. Open space that's far from trouble costs it nothing.
import ./area { Point }
import ./board { Board, Mark, first_word, rows_at, strip_width }
import ./rule { Rule }
import ./slices { Rows }

pub const no_limit = Int.max_value()

// A cell of the board, as one bit of a word.
data Place { word: Size, cell: u64 }

// A cell that's being tried as live, and has yet to be tried as empty.
data Choice { place: Place, mark: Mark }

pub type Search {
  pub readonly board: Board,
  pub readonly limit: Int,  // Only solutions with at most this many additions are wanted.
  pub readonly best: List<Point>? = none,
  pub readonly is_complete: Bool,  // No solution is within the limit.
  choices: List<Choice> = [],
  surveyed: Int = 0,
  troubled: List<u64>,  // This and the next are scratch space for `survey`.
  claimed: List<u64>,
}

pub fn Search.new(take board: Board, limit: Int) -> Search {
  is_complete = not board.settle()
  scratch = List.filled(board.live.size, u64(0))
  Search { board, limit, is_complete, troubled: scratch, claimed: scratch }
}

// A count of the work done so far, which is roughly in proportion to its time.
pub fn Search.work(self) -> Int { @board.passes + @surveyed }

// Tells the search that a solution with this many additions is known, so it only has to beat that.
pub fn Search.must_beat(edit self, additions: Int) { @limit = min(@limit, additions - 1) }

// Searches until it's complete, or has done about this much more work.
pub fn Search.advance(edit self, work: Int) {
  start = @work()
  while not @is_complete and @work() - start < work {
    match @survey() {
      :branch(place) => {
        @choices.push(Choice { place, mark: @board.mark() })
        if not @board.decide(place.word, place.cell, true) { @backtrack() }
      }
      :solved => {
        @best = @board.additions()
        @must_beat(@board.added)
        @backtrack()
      }
      :over_limit => @backtrack()
    }
  }
}

fn Search.backtrack(edit self) {
  while @choices.pop() is some(choice) {
    @board.undo(choice.mark)
    if @board.decide(choice.place.word, choice.place.cell, false) { return }
  }

  @is_complete = true
}

type Survey = solved | over_limit | branch(Place)

// Looks at every cell that would change if nothing more were added. Those that share no unknown
// neighbors each need their own additions, which gives a lower bound. The one with the fewest
// unknown cells around it is where to branch.
simd fn Search.survey(edit self) -> Survey {
  var spare = @limit - @board.added
  if spare < 0 { return :over_limit }

  end = @board.end_word()
  @surveyed += 1 + end / 8
  for word in first_word..end {
    changing = slices.changing(@board.masks, rows_at(@board.live, word))
    @troubled[word] = changing & @board.checked[word]
  }

  @claimed.fill(0)
  var survey = Survey.solved, fewest = 10
  for word in first_word..end {
    var remaining = @troubled[word]
    @surveyed += remaining.count_ones() / 2
    while remaining != 0 {
      // The cell's square of nine starts one column to its left.
      left = remaining.trailing_zeros() - 1
      remaining &= remaining - 1
      unknown = square_at(@board.unknown, word, left)
      if unknown.count_ones() < fewest {
        fewest = unknown.count_ones()
        survey = :branch(first_place(unknown, word, left))
      }

      // A mirror could also be claimed in the strip that owns it, so leave those squares out.
      if left + 3 > strip_width or unknown & square_at(@claimed, word, left) != 0 { continue }
      for row in 0..3 {
        @claimed[word - 1 + row] |= ((unknown >> (3 * row)) & 7) << left
      }

      spare -= additions_needed(@board.rule, square_at(@board.live, word, left), unknown)
      if spare < 0 { return :over_limit }
    }
  }

  survey
}

// A square is nine cells as nine bits, row by row.
const center: u64 = 1 << 4

inline fn square_at(words: [u64], word: Int, left: Int) -> u64 {
  Rows { above, middle, below } = rows_at(words, word)
  ((above >> left) & 7) | (((middle >> left) & 7) << 3) | (((below >> left) & 7) << 6)
}

inline fn first_place(square: u64, word: Int, left: Int) -> Place {
  first = square.trailing_zeros()
  Place { word: word - 1 + first / 3, cell: u64(1) << (left + first % 3) }
}

// Returns how many cells of a square have to be made live, at least, for its center to hold still.
inline fn additions_needed(rule: Rule, live: u64, unknown: u64) -> Int {
  neighbors = (live & ~center).count_ones()
  for count in neighbors..9 {
    if rule.keeps(live & center != 0, count) { return count - neighbors }
    if unknown & center != 0 and rule.keeps(true, count) { return count - neighbors + 1 }
  }

  panic("a settled board leaves every checked cell a way to hold still")
}
