// The tables that a search needs to cross one column of a strip's squares.
import parallel
import ./prices { Costs, Prices, Square, barred }
import ./views { lanes }

// The most columns that a search looks ahead.
pub const max_depth = 4

// For each way to fill a square's far seam, the least that the next few squares of its row can
// cost. Each row is taken by itself, so the sum over a column is a lower bound.
pub type Outlook = [u8; lanes]

// A search has n outlooks of different depths, and the first is its guide.
pub data Step<n> {
  guided: List<Square>,  // For each row, a pattern's cost plus the guide's outlook from there.
  outlooks: [List<Outlook>; n],
  top: u8,  // The first two cells of the column that's being decided, which are fixed.
}

// The lane of each pattern's far seam.
type FarSeam = u8 where it < lanes
pub const far_seams: [[FarSeam; lanes]; 8] = list_far_seams()

fn list_far_seams() -> [[FarSeam; lanes]; 8] {
  var seams: [[FarSeam; lanes]; 8] = [[0; lanes]; 8]
  for cells in 0..8 {
    spread = ((cells & 1) << 1) | ((cells & 2) << 2) | ((cells & 4) << 3)
    for lane in 0..lanes { seams[cells][lane] = u8(((lane >> 1) & 0b010101) | spread) }
  }

  seams
}

// The columns are the one to cross, and then those that follow it.
pub simd fn step_of<n>(columns: [Costs], depths: [Int; n], top: u8) -> Step<n> {
  rows = columns[0].squares.size
  var outlooks = [List<Outlook>.filled(rows, [0; lanes]); n]
  for i in 0..n {
    edit sums = outlooks[i]
    for x in reverse 1..min(depths[i] + 1, columns.size) {
      for y, square in columns[x].squares {
        var least = [barred; lanes]
        for cells in 0..8 {
          for k in 0..lanes {
            least[k] = min(least[k], square[cells][k].saturating_add(sums[y][far_seams[cells][k]]))
          }
        }

        sums[y] = least
      }
    }
  }

  var guided = List<Square>.filled(rows, [[0; lanes]; 8])
  for y, edit square in guided { square = with_outlook(columns[0].squares[y], outlooks[0][y]) }
  Step { guided, outlooks, top }
}

pub inline fn with_outlook(square: Square, outlook: Outlook) -> Square {
  var sums = [[u8(0); lanes]; 8]
  for cells in 0..8 {
    for k in 0..lanes {
      sums[cells][k] = square[cells][k].saturating_add(outlook[far_seams[cells][k]])
    }
  }

  sums
}

// How many columns have their tables made at a time, on all cores.
pub const batch = 8

// Goes along a strip, and keeps the costs of just the next few columns.
pub type Feed {
  next: Int,  // The column that the first of `ahead` is for.
  is_backward: Bool,
  ahead: List<Costs> = [],
}

pub fn Feed.forward_from(x: Int) -> Feed { Feed { next: x, is_backward: false } }
pub fn Feed.backward_from(x: Int) -> Feed { Feed { next: x, is_backward: true } }

// Calls `make` for each of the next few columns, with its number, its costs and those that follow,
// and its step's `top`. The last of the results is for the first of the columns.
pub inline fn Feed.take_batch<T: Owned>(
  edit self,
  prices: Prices,
  make: pure fn(Int, [Costs], u8) -> T,
) -> List<T> {
  (first, stride, known) = (@next, if @is_backward { -1 } else { 1 }, @ahead.size)
  remaining = if @is_backward { first + 1 } else { prices.strip.length() - first }
  @ahead.append(parallel.filled_by(min(batch + max_depth, remaining) - known, i => {
    prices.costs(first + stride * (known + i), if stride < 0 { :mirrored } else { :left })
  }))

  (count, ahead) = (min(batch, remaining), @ahead[..])
  made = parallel.filled_by(count, from_end => {
    i = count - 1 - from_end
    x = first + stride * i
    make(x, ahead[i..], prices.strip.top_of(x + 1 + stride))
  })

  @ahead.remove_range(0, count)
  @next += stride * count
  made
}
