test "each symbol gives its cell" {
  expect Drawing.parse("#+. ?o-", 0).rows == [[:live, :live, :empty, :open, :open, :soft, :empty]]
  expect Drawing.parse("#+. ?o-", 0, is_soft: true).rows
    == [[:soft, :live, :empty, :open, :open, :soft, :empty]]
}

test "short rows and the margin are open, and all beyond is empty" {
  drawing = Drawing.parse("#..\r\n#\r\n", 2)
  expect drawing.canvas() == Area { left: -2, top: -2, right: 5, bottom: 4 }
  expect drawing.at(0, 1) is :live and drawing.at(2, 0) is :empty

  (x, y) = each((1, 1), (-2, -2), (4, 3))
  expect drawing.at(x, y) is :open

  (far_x, far_y) = each((-3, 0), (5, 0), (0, -3), (0, 4), (Int.max_value(), Int.min_value()))
  expect drawing.at(far_x, far_y) is :empty
}

test "an unknown symbol is refused, with its place" {
  expect Drawing.parse("##\n #é", 1) fails UnknownSymbol { line: 2, column: 3 }
  expect Drawing.parse("\t#", 1) fails UnknownSymbol { line: 1, column: 1 }
}

test "the margin ends at the edge of a panel, whose odd column and row come last" {
  var drawing = Drawing.parse("#..\n#\n", 2)
  drawing.center_on(PanelSize { width: 10, height: 3 })
  expect drawing.boundary == Area { left: -3, top: 0, right: 7, bottom: 3 }
  expect drawing.canvas() == Area { left: -2, top: 0, right: 5, bottom: 3 }
  expect drawing.at(0, 2) is :open and drawing.at(-2, 0) is :open

  (x, y) = each((0, -1), (0, 3), (-3, 0), (5, 0))
  expect drawing.at(x, y) is :empty
}

test "a panel has to hold the drawing's rectangle, with its blank lines and trailing spaces" {
  var drawing = Drawing.parse("##\n##   \n\n", 2)
  (width, height) = each((4, 3), (5, 2), (3, 5))
  expect drawing.center_on(PanelSize { width, height }) fails TooLarge { width: 5, height: 3 }
  drawing.center_on(PanelSize { width: 5, height: 3 })
  expect drawing.canvas() == drawing.rectangle()
}

test "the ink is the rectangle around the live and soft cells" {
  expect Drawing.parse(".\n\n  ? o  \n  #\n\n", 3).ink()
    == Area { left: 2, top: 2, right: 5, bottom: 4 }
  expect Drawing.parse(" .\n", 3).ink().width() == 0
}
