// The orders in which a square's 512 patterns are laid out in vectors.
//
// Neighboring squares share six cells, which are their *seam*. A view from one side has a lane for
// each way to fill the seam on that side, and a vector for each way to fill the other three cells.
import ./rule { Count }

// Bit 3 * y + x of a *pattern* is a square's cell (x, y). This is the middle one.
const middle = 1 << 4

pub const lanes = 64
pub type Lane = u16 where it < lanes

// A mirrored view is one from the right, with its cells numbered as they are in one from the left.
pub type Side = left | right | top | bottom | mirrored

// For each pattern of a view: its middle cell, that cell's count, and its lane from each side.
pub data View {
  is_live: [[Bool; lanes]; 8],
  neighbors: [[Count; lanes]; 8],
  left: [[Lane; lanes]; 8],
  right: [[Lane; lanes]; 8],
  top: [[Lane; lanes]; 8],
  bottom: [[Lane; lanes]; 8],
}

// Which of a pattern's bits each bit of a lane's number stands for, and then each of a vector's.
table cells_of(side: Side) -> [Int; 9] {
  :left     => [0, 1, 3, 4, 6, 7, 2, 5, 8]
  :right    => [1, 2, 4, 5, 7, 8, 0, 3, 6]
  :top      => [0, 1, 2, 3, 4, 5, 6, 7, 8]
  :bottom   => [3, 4, 5, 6, 7, 8, 0, 1, 2]
  :mirrored => [2, 1, 5, 4, 8, 7, 0, 3, 6]
}

pub const views: List<View> = Side.all.map(side => view_from(side))

fn view_from(side: Side) -> View {
  blank: [[Lane; lanes]; 8] = [[0; lanes]; 8]
  var view = View {
    is_live: [[false; lanes]; 8],
    neighbors: [[0; lanes]; 8],
    left: blank,
    right: blank,
    top: blank,
    bottom: blank,
  }

  for rest in 0..8 {
    for lane in 0..lanes {
      var pattern = 0
      for bit, cell in cells_of(side) { pattern |= (((rest * lanes + lane) >> bit) & 1) << cell }
      view.is_live[rest][lane] = pattern & middle != 0
      view.neighbors[rest][lane] = (pattern & ~middle).count_ones()
      view.left[rest][lane] = lane_of(pattern, :left)
      view.right[rest][lane] = lane_of(pattern, :right)
      view.top[rest][lane] = lane_of(pattern, :top)
      view.bottom[rest][lane] = lane_of(pattern, :bottom)
    }
  }

  view
}

fn lane_of(pattern: Int, side: Side) -> Lane {
  var lane = 0
  for bit in 0..6 { lane |= ((pattern >> cells_of(side)[bit]) & 1) << bit }
  u16(lane)
}
