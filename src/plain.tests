// The slow and obvious solver that the tests compare with. It calls none of the program's logic,
// and keeps its own copy of the grid, with two empty rings around the margin.
import ./area { Area, Point }
import ./drawing { Cell, Drawing }
import ./rule { Rule }
import ./score { Score }

type Grid { cells: List<List<Cell>>, offset: Int }

fn Grid.of(drawing: Drawing) -> Grid {
  offset = Int(drawing.margin) + 2
  (width, height) = (drawing.width + 2 * offset, drawing.rows.size + 2 * offset)
  var cells = List.filled(height, List.filled(width, Cell.empty))
  for y in 2..height - 2 {
    for x in 2..width - 2 {
      is_cut_off = drawing.boundary is some(panel)
        and not (panel.left <= x - offset < panel.right and panel.top <= y - offset < panel.bottom)
      if not is_cut_off { cells[y][x] = :open }
    }
  }

  for y, row in drawing.rows {
    for x, cell in row { cells[y + offset][x + offset] = cell }
  }

  Grid { cells, offset }
}

fn Grid.holds(self, rule: Rule, x: Int, y: Int) -> Bool {
  var neighbors = 0
  for row in y - 1..=y + 1 {
    for column in x - 1..=x + 1 {
      if (column != x or row != y) and @cells[row][column] is :live { neighbors += 1 }
    }
  }

  if @cells[y][x] is :live { rule.survivals[neighbors] } else { not rule.births[neighbors] }
}

// Tries both values of every open or soft cell in reading order, and tests a cell once its last
// neighbor has a value. Returns how many are given up, and how many added. With a rate, it counts
// each that's given up as so many additions instead.
fn Grid.fewest_from(edit self, rule: Rule, tested: Area, rate: Int?, at: Int) -> (Int, Int)? {
  (x, y) = (at % @cells[0].size, at / @cells[0].size)
  if y == @cells.size { return (0, 0) }

  drawn = @cells[y][x]
  (own_x, own_y) = (x - 1 - @offset, y - 1 - @offset)
  is_tested = x >= 2
    and y >= 2
    and tested.left <= own_x < tested.right
    and tested.top <= own_y < tested.bottom
  var fewest: (Int, Int)? = none
  for value in [Cell.empty, Cell.live] {
    if drawn is :live | :empty and drawn != value { continue }
    @cells[y][x] = value
    if is_tested and not @holds(rule, x - 1, y - 1) { continue }
    (given_up, added) = @fewest_from(rule, tested, rate, at + 1) else continue
    (lost, gained) =
      (Int(drawn is :soft and value is :empty), Int(drawn is :open and value is :live))
    total = if rate is some(weight) {
      (0, added + gained + weight * lost)
    } else {
      (given_up + lost, added + gained)
    }

    fewest = min(total, fewest else total)
  }

  @cells[y][x] = drawn
  fewest
}

const everywhere = Area { left: -1000, top: -1000, right: 1000, bottom: 1000 }

// Returns the fewest additions that make the tested cells hold still, or none if nothing does.
pub fn fewest_additions(rule: Rule, drawing: Drawing, tested: Area = everywhere) -> Int? {
  best_score(rule, drawing, tested)?.added
}

// The same, after giving up the fewest soft cells.
pub fn best_score(rule: Rule, drawing: Drawing, tested: Area = everywhere) -> Score? {
  var grid = Grid.of(drawing)
  (given_up, added) = try grid.fewest_from(rule, tested, none, 0)
  Score { given_up, added }
}

pub fn least_weight(rule: Rule, drawing: Drawing, rate: Int) -> Int? {
  var grid = Grid.of(drawing)
  (try grid.fewest_from(rule, everywhere, rate, 0)).1
}

// Says whether these are different open or soft cells, and changing them makes it all hold still.
pub fn is_solution(rule: Rule, drawing: Drawing, changes: [Point]) -> Bool {
  var grid = Grid.of(drawing)
  if Set.of(changes).size < changes.size { return false }
  for point in changes {
    edit cell = grid.cells[point.y + grid.offset][point.x + grid.offset]
    if cell is :live | :empty { return false }
    cell = if cell is :open { :live } else { :empty }
  }

  for edit row in grid.cells {
    for edit cell in row {
      if cell is :soft { cell = :live }
    }
  }

  for y in 1..grid.cells.size - 1 {
    for x in 1..grid.cells[0].size - 1 {
      if not grid.holds(rule, x, y) { return false }
    }
  }

  true
}
