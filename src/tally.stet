// What's known of a square of nine cells, as one byte. It's the sum of the known cells' weights.
import ./rule { Rule }

pub inline fn own_weight(is_live: Bool) -> u8 {
  if is_live { 2 } else { 1 }
}

pub inline fn neighbor_weight(is_live: Bool) -> u8 {
  if is_live { 27 } else { 3 }
}

// What the unknown cells have to be, if the middle one is to hold still. Once that's met, it may
// need more.
pub type Demand = nothing | too_much | own_empty | own_live | all_empty | all_live

// Returns the demand of each tally.
pub fn demands_of(rule: Rule) -> [Demand; 256] {
  var demands = [Demand.too_much; 256]
  for live in 0..=8 {
    for empty in 0..=8 - live {
      tally = live * neighbor_weight(true) + empty * neighbor_weight(false)
      demands[tally] = demand_of(rule, none, live, 8 - empty)
      for own in [false, true] {
        demands[tally + own_weight(own)] = demand_of(rule, own, live, 8 - empty)
      }
    }
  }

  demands
}

// The count of live neighbors will be from `least` to `most`.
fn demand_of(rule: Rule, own: Bool?, least: Int, most: Int) -> Demand {
  if not can_hold(rule, own, least, most) { return :too_much }
  if own is none and not can_hold(rule, true, least, most) { return :own_empty }
  if own is none and not can_hold(rule, false, least, most) { return :own_live }
  if least < most and not can_hold(rule, own, least + 1, most) { return :all_empty }
  if least < most and not can_hold(rule, own, least, most - 1) { return :all_live }
  :nothing
}

fn can_hold(rule: Rule, own: Bool?, least: Int, most: Int) -> Bool {
  for count in least..=most {
    if (own != false and rule.keeps(true, count)) or (own != true and rule.keeps(false, count)) {
      return true
    }
  }

  false
}
