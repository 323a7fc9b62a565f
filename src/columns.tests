// Random columns of squares, and the slow and obvious way to add up their costs.
import random
import ./branch { Limits }
import ./helpers { any_lettering, level_strip, settled }
import ./prices { Costs, Square, barred }
import ./starts { Listing, Starts }
import ./step { Step, max_depth }
import ./views { lanes }

// Most patterns are cheap, so that there are many ways to go, and some are barred.
pub fn any_columns(edit rng: random.Rng, rows: Size, dearest: Int) -> List<Costs> {
  List.filled_by(1 + rng.below(5), _ => {
    squares = List.filled_by(rows, _ => {
      var square = [[u8(0); lanes]; 8]
      for edit vector in square {
        for edit cost in vector {
          cost = if rng.chance(0.1) { barred } else { u8(rng.below(dearest)) }
        }
      }

      square
    })

    Costs { squares, base: 0 }
  })
}

// Returns the costs of five columns of real lettering, as the audit meets them.
pub fn real_columns(edit rng: random.Rng) -> List<Costs> {
  (rule, drawing) = any_lettering(edit rng)
  prices = settled(level_strip(rule, drawing), 6)
  first = rng.between(4, prices.strip.length() - 1)
  List.filled_by(5, i => prices.costs(first - i, :mirrored))
}

// Lists the starts in many short stints. Returns none if there are too many halves.
pub fn listed(
  squares: [Square],
  step: Step<max_depth>,
  limits: Limits<max_depth>,
  cost: Int,
  most: Int,
) -> Starts? {
  var listing = Listing(squares, step, limits, cost, most)
  while not listing.is_over() { listing.advance(20) }
  if listing.has_too_many { none } else { listing.starts }
}

// One way to fill a column of squares: the state that it follows, and the cells that it adds.
pub data Way { key: u64, column: Int }

// Returns every way that costs less than the limit, after this state or else after any. It tries
// the cells a row at a time, and gives up if there are more than `most`.
pub fn cheap_ways(squares: [Square], after: u64?, limit: Int, most: Int) -> List<Way>? {
  var ways: List<(Way, Int)> = [(Way { key: 0, column: 0 }, 0)]
  for y in 0..squares.size + 2 {
    var longer = List<(Way, Int)>()
    for (way, cost) in ways {
      for cells in 0..8 {
        pair = u64(cells & 3)
        if after is some(key) and pair != (key >> (2 * y)) & 3 { continue }
        next = Way { key: way.key | (pair << (2 * y)), column: way.column | ((cells >> 2) << y) }
        total = cost + if y < 2 { 0 } else { cost_at(squares, next, y - 2) }
        if total < limit { longer.push((next, total)) }
      }
    }

    if longer.size > most { return none }
    ways = longer
  }

  ways.map(((way, _)) => way)
}

fn cost_at(squares: [Square], way: Way, y: Int) -> Int {
  squares[y][(way.column >> y) & 7][Int((way.key >> (2 * y)) & 63)]
}

pub fn next_key(key: u64, column: Int, rows: Int) -> u64 {
  var next: u64 = 0
  for y in 0..rows + 2 {
    next |= (((key >> (2 * y + 1)) & 1) | u64(((column >> y) & 1) << 1)) << (2 * y)
  }

  next
}

// The least that the squares of one row can cost, after this seam.
fn plain_outlook(columns: [Costs], y: Int, seam: u64) -> Int {
  if columns.is_empty() { return 0 }
  var least = Int(barred)
  for cells in 0..8 {
    cost = columns[0].squares[y][cells][Int(seam)]
    if cost < least {
      least = min(least, cost + plain_outlook(columns[1..], y, next_key(seam, cells, 1)))
    }
  }

  least
}

// Returns the cost of adding a column, with an outlook of this depth.
pub fn plain_cost(columns: [Costs], key: u64, column: Int, depth: Int) -> Int {
  var cost = 0
  for y, square in columns[0].squares {
    (seam, cells) = ((key >> (2 * y)) & 63, (column >> y) & 7)
    cost += square[cells][Int(seam)]
    cost += plain_outlook(columns[1..].first_items(depth), y, next_key(seam, cells, 1))
  }

  cost
}
