import random
import ./helpers { any_rule, small_drawing }
import ./plain
import ./rule { life }
import ./swept

fn narrowed(rule: Rule, drawing: Drawing) -> Area {
  var trouble = Trouble(:unchecked(drawing.reach()))
  while not trouble.is_settled() { trouble.advance(rule, drawing, 50) }
  trouble.evidence.area()
}

test "the area can't hold still, and could if any side were moved in" (seed: u64) {
  var rng = random.new(seed)
  (rule, drawing) = (any_rule(edit rng), small_drawing(edit rng))
  if plain.fewest_additions(rule, drawing) is not none { return }

  area = narrowed(rule, drawing)
  expect plain.fewest_additions(rule, drawing, area) is none
  for smaller in [
    Area { ..area, left: area.left + 1 },
    Area { ..area, top: area.top + 1 },
    Area { ..area, right: area.right - 1 },
    Area { ..area, bottom: area.bottom - 1 },
  ] {
    expect plain.fewest_additions(rule, drawing, smaller) is not none
  }
}

test "in Life, the trouble with a T is the crowded cell at the top of its stem" {
  drawing = Drawing.parse("#####\n  #\n  #\n  #", 3)
  crowded = Area.around(Point { x: 2, y: 1 }, 0)
  expect narrowed(life, drawing) == crowded
  expect refuted_near(life, drawing, Point { x: 3, y: 2 }) is some(:checked(found))
    and found.area.has(2, 1)
}

test "no area of a drawing that can be finished is refuted" {
  expect refuted_near(life, Drawing.parse("#####", 3), Point { x: 2, y: 0 }) is none
}

test "the sweep judges any part of a drawing as the plain solver does" (seed: u64) {
  var rng = random.new(seed)
  (rule, drawing) = (any_rule(edit rng), small_drawing(edit rng))
  middle = Point { x: rng.below(drawing.width), y: rng.below(drawing.rows.size) }
  area = Area.around(middle, rng.below(3)).within(drawing.reach())
  expect (swept.best_score(rule, drawing, area) is none)
    == (plain.best_score(rule, drawing, area) is none)
}

// With the search alone, this was left as the whole drawing.
test "trouble that takes a sweep to refute is narrowed too" {
  rows = [
    "#  # #              # # ##    ",
    "          #               # # ",
    "       #       ###     #  #   ",
    "  #           #     #         ",
    "  #               #   #       ",
    "     #      #               ##",
    "         ##   #  # #      #   ",
  ]

  expect narrowed(life, Drawing.parse(rows.join("\n"), 0)).width() <= 16
}

test "an area that can't be narrowed is still checked, however its trouble was found" {
  (drawing, crowded) = (Drawing.parse(" #\n###\n #", 1), Area.around(Point { x: 1, y: 1 }, 0))
  var trouble = Trouble(:unchecked(crowded))
  while not trouble.is_settled() { trouble.advance(life, drawing, 50) }
  expect trouble.evidence is :checked(found) and found.area == crowded
}

// That's how an area that's too large for a learner is tried.
test "what only the search refutes is unchecked" {
  drawing = Drawing.parse(each("#", "##\n#?"), 0)
  area = drawing.reach()
  var trial = Trial { area, method: :searching(Search(Board.of(life, drawing, area), no_limit)) }
  finding = trial.advance(10_000)
  if drawing.width == 1 {
    expect finding is :refuted(:unchecked(part)) and part == area
  } else {
    expect finding is :let_off
  }
}
