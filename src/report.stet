// What the artist sees: a picture, a verdict and an exit code.
import ./area { Area }
import ./drawing { Cell, Drawing }
import ./picture { Picture }
import ./rule { Rule }
import ./score { Score }
import ./solver { Outcome }
import ./terms { additions, has_soft, losses, picture_text, trouble_text }

pub data Report { picture: Text, verdict: Text, exit_code: u8 }

pub fn Report.of(outcome: Outcome, drawing: Drawing) -> Report {
  claim result.tells(outcome, drawing)

  match outcome {
    :minimal(found) => Report {
      picture: draw_picture(found, drawing),
      verdict: "minimal: it holds still with {describe_score(found.score(drawing), drawing)}",
      exit_code: 0,
    }
    :impossible(trouble) => Report {
      picture: draw_trouble(trouble, drawing),
      verdict: "impossible: the marked area can't hold still ({describe(trouble)})"
        + blame_panel(trouble, drawing),
      exit_code: 1,
    }
    :space_fills => Report {
      picture: "",
      verdict: "impossible: under a rule with B0, the empty space outside the margin comes alive",
      exit_code: 1,
    }
    :stopped_with(found, floor) => {
      score = found.score(drawing)
      Report {
        picture: draw_picture(found, drawing),
        verdict: "stopped early: it holds still with {describe_score(score, drawing)}, but fewer may "
          + doubt(score, drawing, floor),
        exit_code: 3,
      }
    }
    :stopped_at(trouble) => Report {
      picture: draw_trouble(trouble, drawing),
      verdict: "stopped early: no picture yet, and still working on the marked area ({describe(trouble)})",
      exit_code: 4,
    }
  }
}

fn describe_score(score: Score, drawing: Drawing) -> Text {
  added = "{score.added.with_noun("cell", "cells")} added"
  if not drawing.has_soft() { return added }
  "{score.given_up.with_noun("cell", "cells")} given up and {added}"
}

fn doubt(score: Score, drawing: Drawing, floor: Score) -> Text {
  if drawing.has_soft() {
    return if score.given_up == floor.given_up { "be added" } else { "be given up" }
  }

  if floor.added > 0 { "do (it takes at least {floor.added.with_commas()})" } else { "do" }
}

fn blame_panel(trouble: Area, drawing: Drawing) -> Text {
  if not drawing.is_at_panel_edge(trouble) { return "" }
  ", but it's at the panel's edge, so a larger size may help"
}

// Places are those of the artist's file, so the margin above and to the left is at 0 and below.
fn describe(area: Area) -> Text {
  "{span("line", area.top + 1, area.bottom)}, {span("column", area.left + 1, area.right)}"
}

fn span(noun: Str, first: Int, last: Int) -> Text {
  if first == last { "{noun} {first}" } else { "{noun}s {first} to {last}" }
}

fn draw_picture(found: Picture, drawing: Drawing) -> Text {
  claim result == picture_text(drawing, found)

  shown = drawing.boundary else found.canvas
  draw(shown, (x, y) => picture_symbol(drawing.at(x, y), found.is_live(x, y)))
}

table picture_symbol(drawn: Cell, is_live: Bool) -> u8 {
  :soft | true  => 'o'
  :soft | false => '-'
  :live | true  => '#'
  _     | true  => '+'
  _     | false => '.'
}

// The trouble may be a birth just outside the canvas, so this draws one more ring of cells.
fn draw_trouble(trouble: Area, drawing: Drawing) -> Text {
  claim result == trouble_text(drawing, trouble)

  draw(drawing.reach(), (x, y) => trouble_symbol(drawing.at(x, y), trouble.has(x, y)))
}

table trouble_symbol(drawn: Cell, is_marked: Bool) -> u8 {
  :live | true  => 'X'
  _     | true  => '!'
  :live | false => '#'
  :soft | false => 'o'
  _     | false => '.'
}

fn draw(area: Area, symbol_at: fn(Int, Int) -> u8) -> Text {
  claim result == terms.grid_text(area, symbol_at)

  var text = ""
  for y in area.top..area.bottom {
    spec above = text
    for x in area.left..area.right {
      invariant text == above + terms.row_text(area.left, x, y, symbol_at)

      text.push(symbol_at(x, y))
    }

    text.push('\n')
  }

  text
}

// The report shows the outcome's own picture or area, and its words and its code agree with that.
pub spec fn Report.tells(self, outcome: Outcome, drawing: Drawing) -> Bool {
  match outcome {
    :minimal(found) => @exit_code == 0
      and @picture == picture_text(drawing, found)
      and @verdict == "minimal: it holds still with " + changes(drawing, found)
    :stopped_with(found, floor) => @exit_code == 3
      and @picture == picture_text(drawing, found)
      and @verdict
        == "stopped early: it holds still with "
          + changes(drawing, found)
          + ", but fewer may "
          + ending(drawing, found, floor)
    :impossible(area) => @exit_code == 1
      and @picture == trouble_text(drawing, area)
      and @verdict
        == "impossible: the marked area can't hold still ("
          + place(area)
          + ")"
          + hint(drawing, area)
    :space_fills => @exit_code == 1 and @picture == "" and @verdict.starts_with("impossible: ")
    :stopped_at(area) => @exit_code == 4
      and @picture == trouble_text(drawing, area)
      and @verdict
        == "stopped early: no picture yet, and still working on the marked area ("
          + place(area)
          + ")"
  }
}

// An "impossible" that doesn't mention the panel is true at every larger size, and with none.
pub proof fn no_size_helps(rule: Rule, drawing: Drawing, outcome: Outcome, report: Report) {
  require outcome.is_true_of(rule, drawing), report.tells(outcome, drawing)
  require report.exit_code == 1, not report.verdict.ends_with(panel_hint())
  claim every roomier: Drawing {
    if terms.is_on_larger_panel(roomier, drawing) { terms.is_impossible(rule, roomier) }
  } by {
    if outcome is :impossible(area) {
      terms.trouble_stays(rule, drawing, area, roomier)
    } else {
      terms.space_comes_alive(rule, roomier)
    }
  }
}

spec fn hint(drawing: Drawing, area: Area) -> [u8] {
  if terms.is_at_panel_edge(drawing, area) { panel_hint() } else { "" }
}

spec fn panel_hint() -> [u8] { ", but it's at the panel's edge, so a larger size may help" }

spec fn changes(drawing: Drawing, found: Picture) -> [u8] {
  if not has_soft(drawing) { return cells(additions(drawing, found)) + " added" }
  cells(losses(drawing, found)) + " given up and " + cells(additions(drawing, found)) + " added"
}

spec fn ending(drawing: Drawing, found: Picture, floor: Score) -> [u8] {
  if has_soft(drawing) and losses(drawing, found) == floor.given_up { return "be added" }
  if has_soft(drawing) { return "be given up" }
  if floor.added <= 0 { return "do" }
  "do (it takes at least " + decimal_with_commas(floor.added) + ")"
}

spec fn cells(count: Int) -> [u8] {
  decimal_with_commas(count) + if count == 1 { " cell" } else { " cells" }
}

spec fn place(area: Area) -> [u8] {
  "line" + numbers(area.top + 1, area.bottom) + ", column" + numbers(area.left + 1, area.right)
}

spec fn numbers(first: Int, last: Int) -> [u8] {
  if first == last { return " " + signed_decimal(first) }
  "s " + signed_decimal(first) + " to " + signed_decimal(last)
}
