test "a size is a width and then a height, from 1 to 10,000" {
  expect PanelSize.parse("64x16") == PanelSize { width: 64, height: 16 }
  expect PanelSize.parse("1x10000") == PanelSize { width: 1, height: 10_000 }
  expect PanelSize.parse("10000x1") == PanelSize { width: 10_000, height: 1 }
  expect PanelSize.parse("064x08") == PanelSize { width: 64, height: 8 }
}

test "a size is read back from its text" (size: PanelSize) {
  expect PanelSize.parse("{size}") == size
}

test "a side has to be plain digits, and in range" {
  side = each(
    "",
    "0",
    "10001",
    "18446744073709551624",
    "+8",
    "-8",
    " 8",
    "8 ",
    "1,000",
    "1_0",
    "8.0",
    "８",
  )
  expect PanelSize.parse("{side}x8") is none and PanelSize.parse("8x{side}") is none
}

test "the sides have to be joined by one small x" {
  expect PanelSize.parse(each("", "12", "8X6", "8×6", "8*6", "8xx6", "8x6x", "8x6x4")) is none
}
