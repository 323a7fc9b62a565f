import random
import ./helpers { any_rule, small_drawing }
import ./plain
import ./rule { life }

fn narrowed(rule: Rule, drawing: Drawing) -> Area {
  var trouble = Trouble(drawing.reach())
  while not trouble.is_narrowed() { trouble.narrow(rule, drawing) }
  trouble.area
}

test "the area can't hold still, and could if any side were moved in" (seed: u64) {
  var rng = random.new(seed)
  (rule, drawing) = (any_rule(edit rng), small_drawing(edit rng))
  if plain.fewest_additions(rule, drawing) is not none { return }

  area = narrowed(rule, drawing)
  expect plain.fewest_additions(rule, drawing, area) is none
  for smaller in [
    Area { ..area, left: area.left + 1 },
    Area { ..area, top: area.top + 1 },
    Area { ..area, right: area.right - 1 },
    Area { ..area, bottom: area.bottom - 1 },
  ] {
    expect plain.fewest_additions(rule, drawing, smaller) is not none
  }
}

test "in Life, the trouble with a T is the crowded cell at the top of its stem" {
  drawing = Drawing.parse("#####\n  #\n  #\n  #", 3)
  crowded = Area.around(Point { x: 2, y: 1 }, 0)
  expect narrowed(life, drawing) == crowded
  expect refuted_near(life, drawing, Point { x: 3, y: 2 }) is some(area) and area.has(2, 1)
}

test "no area of a drawing that can be finished is refuted" {
  expect refuted_near(life, Drawing.parse("#####", 3), Point { x: 2, y: 0 }) is none
}
