test "it gives each cell once, the most promoted first" (promoted: List<u8>) {
  var agenda = Agenda(), counts = [0; 16]
  agenda.grow_to(16)
  for cell in 0..32 { agenda.add(cell % 16) }
  for cell in promoted {
    agenda.promote(cell % 16)
    counts[cell % 16] += 1
  }

  var order = List<Int>()
  while agenda.pop() is some(cell) { order.push(cell) }
  expect order.sorted() == List.filled_by(16, cell => cell)
  expect order.map(cell => -counts[cell]).is_sorted()
}

test "a late promotion outweighs early ones, however long it has run" {
  var agenda = Agenda()
  agenda.grow_to(2)
  for cell in 0..2 { agenda.add(cell) }
  for _ in 0..20_000 {
    agenda.promote(0)
    agenda.age()
  }

  for _ in 0..100 { agenda.age() }
  agenda.promote(1)
  expect agenda.pop() == 1
}
