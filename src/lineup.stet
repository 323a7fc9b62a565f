// Chooses the strips that a drawing's lines run along, and how hard each line tries.
import ./drawing { Drawing }
import ./line { Effort, Line }
import ./rule { Rule }
import ./strip { Rate, Strip }

// A line's prices take 256 bytes a cell, so a drawing with more cells is left to the other methods.
const max_line_cells = 1 << 21

// A line with more rows than this is slow to audit, so bands go first.
const broad_line = 23

// Its audit seldom succeeds after a setback, so it gives up before it has taken much memory.
const broad_effort = Effort { states: 1 << 18, setbacks: 2 }

// Prices take longer to learn which soft cells have to go.
const soft_rounds = 60

pub fn strip_of(rule: Rule, drawing: Drawing) -> Strip? {
  cells = drawing.canvas().width() * drawing.canvas().height()
  if cells <= max_line_cells { Strip.of(rule, drawing) } else { none }
}

pub fn is_narrow(strip: Strip) -> Bool { strip.rows <= broad_line }

pub fn line_along(strip: Strip, has_bands: Bool) -> Line {
  var effort = if has_bands and not is_narrow(strip) { broad_effort } else { Effort {} }
  if strip.has_soft() { effort.rounds = soft_rounds }
  Line(strip, effort)
}

// Returns the strips to try, from the last to the first, once a triage has shown that so many soft
// cells have to go and has pinned those that needn't.
pub fn strips_after_triage(
  rule: Rule,
  drawing: Drawing,
  pinned: Drawing,
  given_up: Int,
) -> List<Strip> {
  if given_up == 0 { return [strip_of(rule, pinned) else return []] }

  // A line's lightest picture may give up too many cells, or its audit may fail, so others follow.
  // Pins rule out some such pictures at any rate, but they lead a beam into dead ends.
  var strips = at_every_rate(rule, pinned)
  strips.append(at_every_rate(rule, drawing))
  strips
}

fn at_every_rate(rule: Rule, drawing: Drawing) -> List<Strip> {
  var strip = strip_of(rule, drawing) else return []
  var strips = List<Strip>()
  for rate in reverse Rate.all {
    strip.rate = rate
    strips.push(strip)
  }

  strips
}
