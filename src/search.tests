import random
import ./drawing { Drawing }
import ./helpers { any_drawing, any_rule, moved_right, small_drawing, small_soft_drawing }
import ./plain
import ./rule { life }

fn completed(rule: Rule, drawing: Drawing, limit: Score = no_limit, least: Int = 0) -> Search {
  var search = Search(Board.of(rule, drawing, drawing.reach()), limit, least)
  while not search.is_complete { search.advance(7) }
  if search.best is some(additions) { expect plain.is_solution(rule, drawing, additions) }
  search
}

test "it adds as few cells as the plain solver" (seed: u64) {
  var rng = random.new(seed)
  (rule, drawing) = (any_rule(edit rng), small_drawing(edit rng))
  fewest = plain.fewest_additions(rule, drawing)
  expect completed(rule, drawing).best?.size == fewest

  // A bound that's too high would only show at the tightest limit.
  if fewest is some(count) {
    expect completed(rule, drawing, Score { added: count }).best?.size == count
    expect completed(rule, drawing, Score { added: count - 1 }).best is none
  }
}

test "the border between two swaths makes no difference" (seed: u64) {
  var rng = random.new(seed)
  (rule, drawing) = (any_rule(edit rng), any_drawing(edit rng, 6, 5, 0.2))
  fewest = completed(rule, drawing).best?.size
  limit = fewest.map(added => Score { added }) else no_limit
  for columns in 54..63 {
    expect completed(rule, moved_right(drawing, columns), limit).best?.size == fewest
  }
}

fn best_score(rule: Rule, drawing: Drawing, limit: Score = no_limit, least: Int = 0) -> Score? {
  completed(rule, drawing, limit, least).best.map(changes => drawing.score_of(changes))
}

test "with soft cells it scores as the plain solver does, even across a border" (seed: u64) {
  var rng = random.new(seed)
  (rule, drawing) = (any_rule(edit rng), small_soft_drawing(edit rng))
  best = plain.best_score(rule, drawing)
  expect best_score(rule, drawing) == best
  if best is some(score) {
    expect best_score(rule, drawing, score) == score
    expect best_score(rule, drawing, no_limit, score.given_up) == score
    expect best_score(rule, drawing, Score { ..score, added: score.added - 1 }) is none
  }

  if drawing.margin == 0 {
    expect best_score(rule, moved_right(drawing, rng.between(55, 62))) == best
  }
}

test "one cell becomes a block or a tub, and a still life is left alone" {
  expect completed(life, Drawing.parse("#", 2)).best?.size == 3
  expect completed(life, Drawing.parse("##\n##", 2)).best?.size == 0
  expect completed(life, Drawing.parse("#", 0)).best is none
}

test "a search that's cut short isn't complete" {
  drawing = Drawing.parse("#####", 3)
  var search = Search(Board.of(life, drawing, drawing.reach()), no_limit)
  search.advance(10)
  expect not search.is_complete
}
