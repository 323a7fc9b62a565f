// Places on a grid that has no edge. x runs to the right and y runs down.

pub data Point { x: Int, y: Int }

// A rectangle of cells. It includes its left and top, but not its right and bottom.
pub data Area { left: Int, top: Int, right: Int, bottom: Int }

pub fn Area.width(self) -> Int { @right - @left }
pub fn Area.height(self) -> Int { @bottom - @top }
pub fn Area.has(self, x: Int, y: Int) -> Bool { @left <= x < @right and @top <= y < @bottom }

// Returns the area with a band of this width added on every side.
pub fn Area.grown(self, band: Int) -> Area {
  Area { left: @left - band, top: @top - band, right: @right + band, bottom: @bottom + band }
}

// Returns the square of cells that are within this distance of a point.
pub fn Area.around(point: Point, radius: Int) -> Area {
  Area { left: point.x, top: point.y, right: point.x + 1, bottom: point.y + 1 }.grown(radius)
}

// Returns the cells that are in both areas, which have to overlap.
pub fn Area.within(self, other: Area) -> Area {
  Area {
    left: max(@left, other.left),
    top: max(@top, other.top),
    right: min(@right, other.right),
    bottom: min(@bottom, other.bottom),
  }
}

// Returns the smallest area that covers both.
pub fn Area.joined(self, other: Area) -> Area {
  Area {
    left: min(@left, other.left),
    top: min(@top, other.top),
    right: max(@right, other.right),
    bottom: max(@bottom, other.bottom),
  }
}

pub fn Area.covers(self, other: Area) -> Bool {
  @left <= other.left and @top <= other.top and other.right <= @right and other.bottom <= @bottom
}
