import random
import ./area { Point }
import ./helpers { any_rule, on_panel, small_drawing, small_panel_drawing, small_soft_drawing }
import ./plain
import ./rule { Rule }
import ./score { Score }
import ./solver { Solver }

fn finished_report(rule: Rule, drawing: Drawing) -> Report {
  var solver = Solver(rule, drawing)
  while not solver.is_done() { solver.take_turn() }
  Report.of(solver.outcome(), drawing)
}

test "the printed picture is a minimal solution, and its verdict counts the additions" (seed: u64) {
  var rng = random.new(seed)
  (rule, drawing) = (any_rule(edit rng), small_drawing(edit rng))
  report = finished_report(rule, drawing)
  fewest = plain.fewest_additions(rule, drawing) else {
    expect report.exit_code == 1 and report.verdict.starts_with("impossible")
    return
  }

  var additions = List<Point>()
  expect report.picture.lines().size == drawing.rows.size + 2 * drawing.margin
  for row, line in report.picture.lines() {
    expect line.size == drawing.width + 2 * drawing.margin
    for column, symbol in line.bytes {
      point = Point { x: column - drawing.margin, y: row - drawing.margin }
      expect (symbol == '#') == (drawing.at(point.x, point.y) is :live)
      if symbol == '+' { additions.push(point) }
    }
  }

  expect plain.is_solution(rule, drawing, additions) and additions.size == fewest
  expect report.exit_code == 0
  expect report.verdict.starts_with("minimal: it holds still with {fewest} cell")
}

test "an early stop is worded as one, with or without a picture" {
  drawing = Drawing.parse("#?\n??", 0)
  block = Picture.of(Drawing.parse("##\n##", 0))
  expect Report.of(:stopped_with(block, Score { added: 2 }), drawing) == Report {
    picture: "#+\n++\n",
    verdict: "stopped early: it holds still with 3 cells added, but fewer may do (it takes at least 2)",
    exit_code: 3,
  }

  expect Report.of(:stopped_at(Area { left: 0, top: 0, right: 2, bottom: 1 }), drawing) == Report {
    picture: "....\n.X!.\n....\n....\n",
    verdict: "stopped early: no picture yet, and still working on the marked area (line 1, columns 1 to 2)",
    exit_code: 4,
  }
}

test "only soft cells go, each is shown and counted, and the picture reads back as still" (
  seed: u64,
) {
  var rng = random.new(seed)
  (rule, drawing) = (any_rule(edit rng), small_soft_drawing(edit rng))
  best = plain.best_score(rule, drawing) else return
  report = finished_report(rule, drawing)
  for row, line in report.picture.lines() {
    for column, symbol in line.bytes {
      drawn = drawing.at(column - drawing.margin, row - drawing.margin)
      expect (symbol is 'o' | '-') == (drawn is :soft) and (symbol == '#') == (drawn is :live)
    }
  }

  expect report.picture.count("-") == best.given_up and report.picture.count("+") == best.added
  expect plain.is_solution(rule, Drawing.parse(report.picture, 0), [])
  if drawing.has_soft() {
    expect report.verdict.starts_with("minimal: it holds still with {best.given_up} cell")
    expect report.verdict.contains(" given up and {best.added} cell")
  }
}

test "with soft cells, an early stop says which count may be too high" {
  drawing = Drawing.parse("o?" + "o".repeat(1000) + "\n??", 0)
  var found = Picture.of(drawing)
  for edit row in found.rows { row = List.filled_by(row.size, x => x < 2) }
  (floor, ending) = each((999, "given up"), (1000, "added"))
  report = Report.of(:stopped_with(found, Score { given_up: floor, added: 2 }), drawing)
  expect report.exit_code == 3 and report.picture.starts_with("o+---")
  expect report.verdict
    == "stopped early: it holds still with 1,000 cells given up and 3 cells added, but fewer may be {ending}"
}

test "a panel's picture has every counted cell, and holds still as it's printed" (seed: u64) {
  var rng = random.new(seed)
  (rule, drawing) = (any_rule(edit rng), small_panel_drawing(edit rng))
  report = finished_report(rule, drawing)
  best = plain.best_score(rule, drawing) else {
    (panel, margins) = (drawing.boundary else panic("it has one"), 2 * drawing.margin)
    width = min(drawing.width + margins, panel.width())
    height = min(drawing.rows.size + margins, panel.height())
    expect report.exit_code == 1 and report.picture.lines().size == height + 2
    expect report.picture.lines().all(line => line.size == width + 2)
    return
  }

  expect report.picture.count("-") == best.given_up and report.picture.count("+") == best.added
  expect plain.is_solution(rule, Drawing.parse(report.picture, 0), [])
}

test "a panel with room for the margin only puts dots around the picture" (seed: u64) {
  var rng = random.new(seed)
  (rule, drawing) =
    (any_rule(edit rng), each(small_drawing(edit rng), small_soft_drawing(edit rng)))
  (columns, rows) = (rng.below(6), rng.below(6))
  var expected = finished_report(rule, drawing)
  if expected.exit_code == 0 {
    (left, right) = (".".repeat(columns / 2), ".".repeat(columns.ceil_div(2)))
    lines = expected.picture.lines().map(line => "{left}{line}{right}\n")
    blank = ".".repeat(lines[0].size - 1) + "\n"
    expected.picture = blank.repeat(rows / 2) + lines.join("") + blank.repeat(rows.ceil_div(2))
  }

  margins = 2 * drawing.margin
  expect finished_report(rule, on_panel(drawing, margins + columns, margins + rows)) == expected
}
