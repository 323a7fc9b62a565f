// That the referee takes no false argument is proved. These show that it takes true ones.
import ./rule { life }

fn cell(x: Int, y: Int) -> Ground { :cell(Point { x, y }) }
fn live(x: Int, y: Int) -> Fact { Fact { x, y, is_live: true } }
fn empty(x: Int, y: Int) -> Fact { Fact { x, y, is_live: false } }

fn referee_of(text: Str) -> Referee {
  drawing = Drawing.parse(text, 0)
  Referee(life, drawing, drawing.reach())
}

// The live cell needs both open ones, and a third in the row would cause a birth above it.
const row = "?#?"

const both_sides: List<Inference> = [
  Inference { fact: live(0, 0), ground: cell(1, 0) },
  Inference { fact: live(2, 0), ground: cell(1, 0) },
]

test "a sound argument refutes the cells that it rests on" {
  var referee = referee_of(row)
  refutation = referee.conclude(Argument { supposed: [], steps: both_sides, conflict: cell(1, -1) })
  expect refutation?.area == Area { left: 1, top: -1, right: 2, bottom: 1 }
}

test "an argument is refused if a step is missing or doesn't follow, or it supposes something" {
  var referee = referee_of(row)
  (supposed, steps): (List<Fact>, List<Inference>) = each(
    ([], [both_sides[0]]),
    ([], [both_sides[0], Inference { fact: live(2, 0), ground: cell(3, 0) }]),
    ([], [both_sides[0], Inference { fact: live(2, 0), ground: :lemma(7) }]),
    ([live(2, 0)], [both_sides[0]]),
  )

  expect referee.conclude(Argument { supposed, steps, conflict: cell(1, -1) }) is none
}

test "a lemma can be used until it's forgotten, and brings its basis with it" {
  var referee = referee_of(row)
  expect referee.admit(7, Argument { supposed: [empty(2, 0)], steps: [], conflict: cell(1, 0) })
  expect referee.admit(8, Argument { supposed: [empty(0, 0)], steps: [], conflict: cell(1, 0) })
  steps: List<Inference> = [
    Inference { fact: live(2, 0), ground: :lemma(7) },
    Inference { fact: live(0, 0), ground: :lemma(8) },
  ]
  argument = Argument { supposed: [], steps, conflict: cell(1, 1) }
  expect referee.conclude(argument)?.area == Area { left: 1, top: 0, right: 2, bottom: 2 }

  referee.forget(7)
  expect referee.conclude(argument) is none
}

test "what one argument supposed isn't known in the next" {
  var referee = referee_of(row)
  supposed: List<Fact> = [live(0, 0), live(2, 0)]
  expect referee.admit(1, Argument { supposed, steps: [], conflict: cell(1, -1) })
  expect not referee.admit(2, Argument { supposed: [], steps: [], conflict: cell(1, -1) })
}
