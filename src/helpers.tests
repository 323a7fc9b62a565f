// Random problems for the tests.
import random
import ./drawing { Cell, Drawing }
import ./panel { PanelSize }
import ./prices { Prices }
import ./rule { Rule }
import ./strip { Strip, max_breadth }

pub fn rule_of(text: Str) -> Rule { Rule.parse(text) else panic("a rule") }

// Half of the rules are well known. None has a birth with no neighbors.
pub fn any_rule(edit rng: random.Rng) -> Rule {
  if rng.chance(0.5) {
    known = ["B3/S23", "B3/S23", "B36/S23", "B3/S12345", "B3678/S34678", "B36/S125", "B45/S2345"]
    return rule_of(known[rng.below(known.size)])
  }

  var rule = rule_of("B/S")
  for count in 0..9 {
    rule.births[count] = count > 0 and rng.chance(if count < 3 { 0.1 } else { 0.3 })
    rule.survivals[count] = rng.chance(0.5)
  }

  rule
}

// Each cell is fixed with the given chance, and most of those that are fixed are live.
pub fn any_drawing(edit rng: random.Rng, width: Size, height: Size, fixed: F64) -> Drawing {
  rows = List.filled_by(height, _ => {
    List.filled_by(width, _ => {
      if not rng.chance(fixed) { Cell.open } else if rng.chance(0.7) { :live } else { :empty }
    })
  })

  Drawing { rows, width, margin: 0 }
}

// Returns a drawing with few enough open cells for the plain solver.
pub fn small_drawing(edit rng: random.Rng) -> Drawing {
  (width, height, margin) =
    [(4, 4, 0), (3, 6, 0), (7, 3, 0), (5, 4, 0), (2, 2, 1), (3, 2, 1)][rng.below(6)]
  Drawing { ..any_drawing(edit rng, width, height, 0.35), margin: u16(margin) }
}

// Makes some, most or all of the live cells soft.
pub fn softened(edit rng: random.Rng, take drawing: Drawing) -> Drawing {
  share = [0.4, 0.8, 1.0][rng.below(3)]
  for edit row in drawing.rows {
    for edit cell in row {
      if cell is :live and rng.chance(share) { cell = :soft }
    }
  }

  drawing
}

pub fn small_soft_drawing(edit rng: random.Rng) -> Drawing {
  drawing = small_drawing(edit rng)
  softened(edit rng, drawing)
}

// Returns the drawing on a panel that has this many more columns and rows.
pub fn on_panel(take drawing: Drawing, columns: Size, rows: Size) -> Drawing {
  size = PanelSize { width: drawing.width + columns, height: drawing.rows.size + rows }
  drawing.center_on(size) catch _ { panic("it fits") }
  drawing
}

// Returns a drawing for the plain solver, whose panel may be larger than its margin or smaller.
pub fn small_panel_drawing(edit rng: random.Rng) -> Drawing {
  (width, height, margin, most_columns, most_rows) = [
    (4, 4, 0, 3, 3),
    (3, 2, 1, 4, 4),
    (2, 2, 2, 3, 2),
    (1, 3, 2, 6, 1),
    (3, 1, 2, 1, 6),
    (3, 3, 9, 2, 1),
  ][rng.below(6)]
  hard = Drawing { ..any_drawing(edit rng, width, height, 0.5), margin: u16(margin) }
  drawing = if rng.chance(0.5) { softened(edit rng, hard) } else { hard }
  on_panel(drawing, rng.below(most_columns + 1), rng.below(most_rows + 1))
}

// Returns the same problem, after this many columns of empty cells. The drawing can't have a
// margin.
pub fn moved_right(drawing: Drawing, columns: Size) -> Drawing {
  rows = drawing.rows.map(row => List.filled(columns, Cell.empty) + row)
  Drawing { rows, width: drawing.width + columns, margin: 0 }
}

// Returns a drawing that's as high as a line of lettering may be, but only a few cells long. The
// sweep goes down it, so it's quick even where a strip of it is at its broadest.
pub fn broad_drawing(edit rng: random.Rng) -> Drawing {
  (length, breadth) = (rng.between(5, 7), rng.between(13, max_breadth))
  Drawing { ..any_drawing(edit rng, length - 2, breadth - 2, 0.15), margin: 1 }
}

// Each line has a letter, and then its seven rows.
const capitals: Str = embed "../test/capitals.txt"

// Returns the text of a line of capitals, so many cells apart.
pub fn lettering(word: [u8], gap: Size) -> Text {
  shapes = word.map(letter => {
    line = capitals.lines().first_where(line => line[0] == letter) else panic("it's in the font")
    line[1..].words().list()
  })

  rows = List.filled_by(7, y => shapes.map(shape => shape[y]).join(".".repeat(gap)) + "\n")
  rows.join("").replace(".", " ")
}

// Returns a word of this many capitals, chosen from some that Life can keep whole.
pub fn any_word(edit rng: random.Rng, size: Size) -> List<u8> {
  List.filled_by(size, _ => "CLOSUYZ"[rng.below(7)])
}

// Returns a rule that artists use, and two capitals at any height of a canvas from 13 to 28 high.
pub fn any_lettering(edit rng: random.Rng) -> (Rule, Drawing) {
  rule = rule_of(["B3/S23", "B3/S23", "B36/S23", "B3/S12345"][rng.below(4)])
  word = any_word(edit rng, 2)
  (gap, spare) = (rng.between(3, 4), rng.below(max_breadth - 12))
  above = rng.below(spare + 1)
  text = "\n".repeat(above) + lettering(word, gap) + "\n".repeat(spare - above)
  (rule, Drawing.parse(text, 3) catch _ { panic("a drawing") })
}

// Returns these capitals, so close that Life leaves them few pictures or none.
pub fn close_set(word: [u8]) -> Drawing {
  Drawing.parse(lettering(word, 3), 3) catch _ { panic("a drawing") }
}

pub fn crowded_word(edit rng: random.Rng) -> Drawing {
  close_set(List.filled_by(rng.between(3, 5), _ => "COUY"[rng.below(4)]))
}

// Returns a strip that runs from left to right, even if the drawing is higher than it's long.
pub fn level_strip(rule: Rule, drawing: Drawing) -> Strip {
  Strip(rule, drawing.canvas(), false, (x, y) => drawing.at(x, y), (_, _) => true)
}

pub fn settled_prices(rule: Rule, drawing: Drawing, rounds: Int) -> Prices {
  settled(Strip.of(rule, drawing) else panic("it's narrow"), rounds)
}

pub fn settled(take strip: Strip, rounds: Int) -> Prices {
  var prices = Prices(strip, rounds)
  while not prices.is_settled() { _ = prices.improve() }
  prices
}
