test "it answers with what was last stored under that very frontier, or with nothing" {
  frontiers = List.filled_by(6000, i => {
    Frontier { word: 1 + i % 3, upper: u64(i / 3 % 40), lower: u64(i / 120) }
  })

  var memo = Memo(), remembered = 0
  for i, frontier in frontiers {
    expect memo.get(frontier) == nothing_known
    memo.put(frontier, Need { score: Score { added: 1 }, is_exact: false })
    memo.put(frontier, Need { score: Score { given_up: i % 7, added: i }, is_exact: true })
  }

  for i, frontier in frontiers {
    if memo.get(frontier) == nothing_known { continue }
    expect memo.get(frontier) == Need { score: Score { given_up: i % 7, added: i }, is_exact: true }
    remembered += 1
  }

  expect remembered > 5000
}
