import ./rule { life }

// Says whether the live cells of one text finish the drawing in another.
fn finishes(picture: Str, drawing: Str, rule: Rule = life) -> Bool {
  Picture.of(Drawing.parse(picture, 0)).finishes(Drawing.parse(drawing, 0), rule)
}

test "well-known still lifes are accepted" {
  text = each("", "##\n##", ".##.\n#..#\n.##.", "##.\n#.#\n.#.", "##..\n#.#.\n..#.\n..##")
  expect finishes(text, text)
}

test "a picture in which a cell dies or is born is refused" {
  text = each("#", "###", "##\n#.")
  expect not finishes(text, text)
}

test "a birth just outside the margin is noticed" {
  text = each("###", "#\n#\n#")
  expect finishes(text, text, Rule.parse("B/S12") else panic("a rule"))
  expect not finishes(text, text, Rule.parse("B3/S12") else panic("a rule"))
}

test "a birth far outside the margin is noticed" {
  expect not finishes("#", "#", Rule.parse("B0/S0") else panic("a rule"))
}

test "a picture that holds still is refused if it changes a fixed cell or leaves the margin" {
  expect finishes("##\n##", "#?\n??")
  expect not finishes("##\n##", "#.\n??")
  expect not finishes("..\n..", "#?\n??")
  expect not finishes("##\n##", "#")
}
