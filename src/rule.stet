// A birth-and-survival rule, such as Life's B3/S23.

// How many of a cell's eight neighbors are live.
pub type Count = Int where 0 <= it <= 8

// Both arrays are indexed by the number of live neighbors.
pub data Rule { births: [Bool; 9], survivals: [Bool; 9] }

pub const life = Rule.parse("B3/S23") else panic("Life is a rule")

// Reads a rule such as B36/S23, in either case. A list of counts may be empty, as in B2/S.
pub fn Rule.parse(text: Str) -> Rule? {
  claim every births: List<u8>, survivals: List<u8> {
    if text.lower_ascii() == "b" + births + "/s" + survivals
        and are_counts(births)
        and are_counts(survivals) {
      result is some(rule) and lists(births, rule.births) and lists(survivals, rule.survivals)
    }
  }

  // Nothing else is a rule.
  claim if result is not none {
    any births: List<u8>, survivals: List<u8> {
      text.lower_ascii() == "b" + births + "/s" + survivals
        and are_counts(births)
        and are_counts(survivals)
    }
  }

  lowered = text.lower_ascii()
  (births, survivals) = lowered.cut('/')
  Rule {
    births: try parse_counts(try births.strip_prefix("b")),
    survivals: try parse_counts(try (try survivals).strip_prefix("s")),
  }
}

fn parse_counts(digits: Str) -> [Bool; 9]? {
  claim (result is not none) == are_counts(digits.bytes)
  claim if result is some(is_listed) { lists(digits.bytes, is_listed) }

  var is_listed = [false; 9]
  for digit in digits.bytes { is_listed[try digit.to_digit(9)] = true }

  is_listed
}

// Says whether one step leaves a cell as it is.
pub fn Rule.keeps(self, is_live: Bool, neighbors: Count) -> Bool {
  if is_live { @survivals[neighbors] } else { not @births[neighbors] }
}

pub Rule is Shown {
  fn text(self) -> Text { "B{digits_of(@births)}/S{digits_of(@survivals)}" }
}

pub Rule is FromText {
  misfit = "must be a rule such as B3/S23"
  fn read(text: Str) -> Rule? { Rule.parse(text) }
}

fn digits_of(is_listed: [Bool; 9]) -> Text {
  var digits = ""
  for count in 0..9 {
    if is_listed[count] { digits.add_int(count) }
  }

  digits
}

spec fn are_counts(digits: [u8]) -> Bool {
  every digit in digits { '0' <= digit <= '8' }
}

spec fn lists(digits: [u8], is_listed: [Bool; 9]) -> Bool {
  every count in 0..9 {
    is_listed[count] == any digit in digits { digit - '0' == count }
  }
}
