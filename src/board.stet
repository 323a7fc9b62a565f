// A partly decided grid, in row bitmasks. It propagates forced values, and can undo them.
//
// The grid is cut into upright *swaths*, so that a row of a swath is one word and the rows around
// it are the words beside it. A swath owns the columns in its low 62 bits, and its top two bits
// mirror the next swath's first two. So every cell has all of its neighbors in view in one swath.
part proofs/board

import ./area { Area, Point }
import ./bits { each_bit }
import ./drawing { Cell, Drawing }
import ./picture { Picture }
import ./rule { Rule }
import ./score { Score }
import ./slices { Masks, Options, Rows, fits }
import ./terms { drawn_at, is_candidate, live_at }

pub const swath_width = 62
pub const owned_bits: u64 = (1 << swath_width) - 1

// How many rows are examined side by side.
const rows_at_once = 4

// The empty words before the first swath, and after the last, that let a pass overhang the grid.
const padding = rows_at_once

// Some cells of one word that were unknown.
data Change { word: Size, to_live: u64, to_empty: u64 }

// A state to go back to.
pub type Mark { changes: Size, pub readonly score: Score }

pub type Board {
  pub readonly rule: Rule,
  pub readonly masks: Masks,
  pub readonly area: Area,  // The cells that may have to hold still, and a ring of their neighbors.
  pub readonly live: List<u64>,
  pub readonly unknown: List<u64>,
  pub readonly checked: List<u64>,  // The cells that have to hold still.
  pub readonly soft: List<u64>,
  pub readonly score: Score = Score {},  // That of the cells that have been decided.
  pub readonly passes: Int = 0,  // How many passes propagation has made, as a measure of work.
  pub readonly last_conflict: Point? = none,
  trail: List<Change> = [],
  pending: List<Size> = [],  // Words that have changed since the cells around them were examined.
  is_pending: List<Bool>,
}

// Makes a board on which the cells of the area that pass the test have to hold still. Call `settle`
// before deciding anything.
pub fn Board.new(
  rule: Rule,
  inner: Area,
  cell_at: fn(Int, Int) -> Cell,
  is_checked: fn(Int, Int) -> Bool,
) -> Board {
  require inner.left <= inner.right, inner.top <= inner.bottom
  claim result.masks.are_for(rule) and result.area == inner.grown(1)
  claim is_laid_from(0, result, cell_at)

  area = inner.grown(1)
  swaths = area.width().ceil_div(swath_width)
  size = swaths * area.height() + 2 * padding
  zeros = List.filled(size, u64(0))
  var board = Board {
    rule,
    masks: Masks.of(rule),
    area,
    live: zeros,
    unknown: zeros,
    checked: zeros,
    soft: zeros,
    is_pending: List.filled(size, false),
  }

  for word in reverse padding..size - padding {
    invariant is_laid_from(word, board, cell_at)

    start = board.point_of(word, 0)
    var live: u64 = 0, unknown: u64 = 0, checked: u64 = 0, soft: u64 = 0
    for bit in 0..min(64, area.right - start.x) {
      invariant is_laid_to(bit, area, word, (live, unknown, checked), cell_at)

      (x, y, cell) = (start.x + bit, start.y, u64(1) << bit)
      match cell_at(x, y) {
        :live => live |= cell
        :open => unknown |= cell
        :soft => (unknown, soft) = (unknown | cell, soft | cell)
        :empty => {}
      }

      if 1 <= bit <= swath_width and inner.has(x, y) and is_checked(x, y) { checked |= cell }
    }

    (board.live[word], board.unknown[word], board.checked[word]) = (live, unknown, checked)
    board.soft[word] = soft
    board.schedule(word)
  }

  board
}

// Makes a board on which only the cells of this area have to hold still. Any picture that finishes
// the drawing also solves this board, so if the board has no solution then the drawing has none.
pub fn Board.of(rule: Rule, drawing: Drawing, inner: Area) -> Board {
  claim every picture: Picture, truth: List<u64> {
    if spells(result.area, picture, truth) and is_candidate(rule, drawing, inner, picture) {
      result.allows(truth)
    }
  } by {
    allows_picture(result, rule, drawing, inner, picture, truth)
  }

  Board(rule, inner, (x, y) => drawing.at(x, y), (_, _) => true)
}

// The words that hold cells are first_word..end_word. On a board with one swath, they're its rows.
pub const first_word = padding
pub fn Board.end_word(self) -> Int { @live.size - padding }

pub fn Board.has_soft(self) -> Bool { @soft.any(cells => cells != 0) }

pub fn Board.point_of(self, word: Int, bit: Int) -> Point {
  (swath, row) = ((word - padding) / @area.height(), (word - padding) % @area.height())
  Point { x: @area.left + swath * swath_width + bit, y: @area.top + row }
}

pub inline fn rows_at(words: [u64], word: Int) -> Rows {
  Rows { above: words[word - 1], middle: words[word], below: words[word + 1] }
}

// Decides unknown cells of a word, and all that follows. Returns false at a contradiction, after
// which the board is only fit to be undone.
pub fn Board.decide(edit self, word: Size, cell: u64, is_live: Bool) -> Bool {
  claim every truth: List<u64> {
    if (old self).allows(truth)
        and first_word <= word < @end_word()
        and truth[word] & cell == (if is_live { cell } else { 0 }) {
      result and @allows(truth)
    }
  }

  if is_live { @assign(word, cell, 0) } else { @assign(word, 0, cell) }
  @settle()
}

// Decides cells until no checked cell forces anything more. Returns false at a contradiction.
pub simd fn Board.settle(edit self) -> Bool {
  // It never rules out a solution, and only finds a contradiction if there is none.
  claim every truth: List<u64> {
    if (old self).allows(truth) { result and @allows(truth) }
  }

  while @pending.pop() is some(word) {
    invariant every truth: List<u64> {
      if (old self).allows(truth) { @allows(truth) }
    }

    if not @is_pending[word] { continue }
    if not @examine(word) {
      for other in @pending { @is_pending[other] = false }
      @pending.clear()
      return false
    }
  }

  true
}

// Examines several rows at once, from the one above this word, and decides what they force in those
// rows and the two that border them.
inline fn Board.examine(edit self, word: Size) -> Bool {
  claim every truth: List<u64> {
    if (old self).allows(truth) { result and @allows(truth) }
  }

  @passes += 1
  for k in 0..rows_at_once - 2 { @is_pending[word + k] = false }

  top = word - 2
  live = @live[top..top + rows_at_once + 2]
  unknown = @unknown[top..top + rows_at_once + 2]
  checked = @checked[top + 1..top + rows_at_once + 1]

  // For each row: the cells that are forced in it, and those that it forces above and below.
  var own_live = [u64(0); rows_at_once], near_live = [u64(0); rows_at_once]
  var own_empty = [u64(0); rows_at_once], near_empty = [u64(0); rows_at_once]
  var stuck = [u64(0); rows_at_once]
  for k in 0..rows_at_once {
    invariant every truth: List<u64> {
      every j in 0..k {
        if @allows(truth) {
          stuck[j] == 0
            and agrees(truth[top + j], near_live[j], near_empty[j], unknown[j])
            and agrees(truth[top + j + 1], own_live[j], own_empty[j], unknown[j + 1])
            and agrees(truth[top + j + 2], near_live[j], near_empty[j], unknown[j + 2])
        }
      }
    }

    found = slices.options(@masks, rows_at(live, k + 1), rows_at(unknown, k + 1))
    (all_live, all_empty) = (checked[k] & ~found.can_spare, checked[k] & ~found.can_gain)
    stuck[k] = checked[k] & ~(found.can_be_live | found.can_be_empty)
    own_live[k] = beside(all_live) | (checked[k] & ~found.can_be_empty)
    own_empty[k] = beside(all_empty) | (checked[k] & ~found.can_be_live)
    near_live[k] = beside(all_live) | all_live
    near_empty[k] = beside(all_empty) | all_empty
    prove every truth: List<u64> {
      if @allows(truth) {
        stuck[k] == 0
          and agrees(truth[top + k], near_live[k], near_empty[k], unknown[k])
          and agrees(truth[top + k + 1], own_live[k], own_empty[k], unknown[k + 1])
          and agrees(truth[top + k + 2], near_live[k], near_empty[k], unknown[k + 2])
      }
    } by {
      forces_only_truth(found, checked[k], rows_at(unknown, k + 1), rows_in(truth, top + k + 1))
    }
  }

  var to_live = [u64(0); rows_at_once + 2], to_empty = [u64(0); rows_at_once + 2]
  for k in 0..rows_at_once {
    if stuck[k] != 0 { return @conflict(top + 1 + k, stuck[k]) }
    to_live[k] |= near_live[k]
    to_live[k + 1] |= own_live[k]
    to_live[k + 2] |= near_live[k]
    to_empty[k] |= near_empty[k]
    to_empty[k + 1] |= own_empty[k]
    to_empty[k + 2] |= near_empty[k]
  }

  // A cell that's forced both ways is made live. The cell that needed it empty is then examined
  // again, and is the contradiction.
  for k in 0..rows_at_once + 2 {
    invariant every truth: List<u64> {
      if (old self).allows(truth) {
        @allows(truth) and every j in 0..rows_at_once + 2 {
          agrees(truth[top + j], to_live[j], to_empty[j], @unknown[top + j])
        }
      }
    }

    forced = (to_live[k] | to_empty[k]) & @unknown[top + k]
    prove every truth: List<u64> {
      if (old self).allows(truth) and forced != 0 {
        is_right_for(truth, top + k, forced & to_live[k], forced & ~to_live[k])
      }
    } by {
      forced_are_true(truth[top + k], to_live[k], to_empty[k], @unknown[top + k])
    }

    if forced != 0 { @assign(top + k, forced & to_live[k], forced & ~to_live[k]) }
  }

  true
}

inline fn beside(cells: u64) -> u64 { (cells <<% 1) | (cells >> 1) }

fn Board.conflict(edit self, word: Int, cells: u64) -> Bool {
  @last_conflict = @point_of(word, cells.trailing_zeros())
  false
}

// Decides unknown cells of one word, along with their mirrors in the swaths on either side.
inline fn Board.assign(edit self, word: Size, to_live: u64, to_empty: u64) {
  claim every truth: List<u64> {
    if (old self).allows(truth) and is_right_for(truth, word, to_live, to_empty) { @allows(truth) }
  }

  claim knows_more(@unknown, old @unknown)

  prove every truth: List<u64> {
    if @allows(truth) and is_right_for(truth, word, to_live, to_empty) {
      are_mirrors_right(truth, word, @area.bottom - @area.top, to_live, to_empty)
    }
  } by {
    mirrors_agree(truth, word, @area.bottom - @area.top, to_live, to_empty)
  }

  @write(word, to_live, to_empty)

  (cells, height) = (to_live | to_empty, @area.height())
  if word + height < @end_word() and cells >> swath_width != 0 {
    @write(word + height, to_live >> swath_width, to_empty >> swath_width)
  }

  if word - height >= first_word and cells <<% swath_width != 0 {
    @write(word - height, to_live <<% swath_width, to_empty <<% swath_width)
  }
}

inline fn Board.write(edit self, word: Size, to_live: u64, to_empty: u64) {
  claim every truth: List<u64> {
    if (old self).allows(truth) and is_right_for(truth, word, to_live, to_empty) { @allows(truth) }
  }

  claim knows_more(@unknown, old @unknown)

  prove every truth: List<u64> {
    if @allows(truth) and is_right_for(truth, word, to_live, to_empty) {
      fits(@live[word] | to_live, @unknown[word] & ~(to_live | to_empty), truth[word])
    }
  }

  @live[word] |= to_live
  @unknown[word] &= ~(to_live | to_empty)
  @score.added += (to_live & ~@soft[word] & owned_bits).count_ones()
  @score.given_up += (to_empty & @soft[word] & owned_bits).count_ones()
  @trail.push(Change { word, to_live, to_empty })
  @schedule(word)
}

inline fn Board.schedule(edit self, word: Size) {
  if not @is_pending[word] {
    @is_pending[word] = true
    @pending.push(word)
  }
}

// Changes which cells of a word have to hold still. It doesn't examine them.
pub fn Board.set_checked(edit self, word: Size, cells: u64) { @checked[word] = cells }

// Call this on a board that has settled.
pub fn Board.mark(self) -> Mark { Mark { changes: @trail.size, score: @score } }

pub fn Board.undo(edit self, mark: Mark) {
  for change in @trail[mark.changes..] {
    @live[change.word] &= ~change.to_live
    @unknown[change.word] |= change.to_live | change.to_empty
  }

  @trail.truncate(mark.changes)
  @score = mark.score
}

// Returns the open cells that have been made live, and the soft ones that have been made empty.
pub fn Board.changes(self) -> List<Point> {
  var points = List<Point>()
  for change in @trail {
    soft = @soft[change.word]
    changed = (change.to_live & ~soft) | (change.to_empty & soft)
    each_bit(changed & owned_bits, bit => points.push(@point_of(change.word, bit)))
  }

  points
}

// The words are a solution that the board's decided cells still allow.
pub spec fn Board.allows(self, truth: [u64]) -> Bool {
  truth.size == @live.size
    and truth.size == @unknown.size
    and is_solution(@masks, @checked, @area.bottom - @area.top, truth)
    and every word in 0..truth.size {
      fits(@live[word], @unknown[word], truth[word])
        and (padding <= word < truth.size - padding or @unknown[word] == 0)
    }
}

// Every checked cell holds still, and every mirror is the same as its cell.
spec fn is_solution(masks: Masks, checked: [u64], height: Int, truth: [u64]) -> Bool {
  truth.size == checked.size
    and height >= 0
    and (every word in 1..truth.size - 1 { masks.keep_all(rows_in(truth, word), checked[word]) })
    and is_mirrored(truth, height)
}

spec fn is_mirrored(truth: [u64], height: Int) -> Bool {
  opaque
  height >= 0 and every word in padding..truth.size - padding - height {
    truth[word] >> swath_width == truth[word + height] & 3
  }
}

spec fn rows_in(words: [u64], word: Int) -> Rows {
  require 0 < word < words.size - 1

  Rows { above: words[word - 1], middle: words[word], below: words[word + 1] }
}

// The words have the picture's cells, laid out as they are on a board of this area.
pub spec fn spells(area: Area, picture: Picture, truth: [u64]) -> Bool {
  truth.size == words_for(area) and every word in 0..truth.size {
    every bit in 0..64 {
      has_bit(truth[word], bit)
        == (is_cell(area, word, bit) and live_at(picture, x_of(area, word) + bit, y_of(area, word)))
    }
  }
}

spec fn words_for(area: Area) -> Int {
  (area.right - area.left).ceil_div(swath_width) * (area.bottom - area.top) + 2 * padding
}

spec fn is_cell(area: Area, word: Int, bit: Int) -> Bool {
  padding <= word < words_for(area) - padding and x_of(area, word) + bit < area.right
}

spec fn x_of(area: Area, word: Int) -> Int {
  area.left + (word - padding) / max(area.bottom - area.top, 1) * swath_width
}

spec fn y_of(area: Area, word: Int) -> Int {
  area.top + (word - padding) % max(area.bottom - area.top, 1)
}
