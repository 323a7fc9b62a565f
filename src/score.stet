// How far a picture is from its drawing. The lower the better.

// Scores are compared in this order, so one cell that's given up outweighs any number of additions.
pub data Score { given_up: Int = 0, added: Int = 0 }

pub Score is Ordered

pub inline fn Score.plus(self, other: Score) -> Score {
  Score { given_up: @given_up + other.given_up, added: @added + other.added }
}

pub inline fn Score.minus(self, other: Score) -> Score {
  Score { given_up: @given_up - other.given_up, added: @added - other.added }
}

expect Score { added: Int.max_value() } < Score { given_up: 1 }
