import random
import ./drawing { Cell }
import ./helpers { any_drawing, any_rule, moved_right, small_drawing, small_soft_drawing }
import ./plain
import ./rule { life }
import ./search { Search, no_limit }
import ./swept

fn whole_sweep(rule: Rule, drawing: Drawing) -> Sweep? { Sweep.of(rule, drawing, drawing.reach()) }

test "it adds as few cells as the plain solver" (seed: u64) {
  var rng = random.new(seed)
  (rule, drawing) = (any_rule(edit rng), small_drawing(edit rng))
  expect swept.fewest_additions(rule, drawing) == plain.fewest_additions(rule, drawing)
}

test "with soft cells, it scores as the plain solver does" (seed: u64) {
  var rng = random.new(seed)
  (rule, drawing) = (any_rule(edit rng), small_soft_drawing(edit rng))
  expect swept.best_score(rule, drawing) == plain.best_score(rule, drawing)
}

// These are too large for the plain solver, and long enough for the memo and the floors to matter.
test "it agrees with the other search on longer drawings, either way up" (seed: u64) {
  var rng = random.new(seed)
  (width, height) = [(5, 11), (11, 5), (4, 16), (7, 7)][rng.below(4)]
  (rule, drawing) = (any_rule(edit rng), any_drawing(edit rng, width, height, 0.15))
  fewest = swept.fewest_additions(rule, drawing)
  var search = Search(
    Board.of(rule, drawing, drawing.reach()),
    fewest.map(added => Score { added }) else no_limit,
  )
  while not search.is_complete { search.advance(1000) }
  expect search.best?.size == fewest
}

// The empty rows make it higher than it's wide, so it isn't turned.
test "it makes no difference where a drawing is across the broadest swath" (seed: u64) {
  var rng = random.new(seed)
  (rule, drawing) = (any_rule(edit rng), any_drawing(edit rng, 6, 11, 0.15))
  var moved = moved_right(drawing, rng.between(8, 52))
  moved.rows.grow_to(60, List.filled(moved.width, Cell.empty))
  expect swept.fewest_additions(rule, moved) == swept.fewest_additions(rule, drawing)
}

test "its work grows in proportion to the drawing's length" {
  works = [20, 80].map(dots => {
    var sweep = whole_sweep(life, Drawing.parse("#     ".repeat(dots), 1)) else panic("it's narrow")
    sweep.advance(1_000_000)
    expect sweep.progress is :solved(additions) and additions.size == 3 * dots
    sweep.work()
  })

  expect works[1] < 5 * works[0]
}

test "it takes the widest drawing that fits in a swath, and no wider" {
  block = "##".pad_start(58) + "\n"
  expect swept.fewest_additions(life, Drawing.parse("\n".repeat(60) + block + "#".pad_start(58), 0))
    == 1
  expect whole_sweep(life, Drawing.parse(" ".repeat(59) + "\n".repeat(59), 0)) is none
}
