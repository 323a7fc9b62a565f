// The size of the panel that a picture is shown on, such as 64x16.

pub type SideLength = Int where 1 <= it <= 10_000

pub data PanelSize { width: SideLength, height: SideLength }

pub fn PanelSize.parse(text: Str) -> PanelSize? {
  claim every width: List<u8>, height: List<u8> {
    if text == width + "x" + height and is_side(width) and is_side(height) { result is not none }
  }

  // Nothing else is a size.
  claim if result is some(size) {
    any width: List<u8>, height: List<u8> {
      text == width + "x" + height and spells(width, size.width) and spells(height, size.height)
    }
  }

  (width, height) = text.cut('x')
  PanelSize { width: try parse_side(width), height: try parse_side(try height) }
}

fn parse_side(digits: Str) -> SideLength? { SideLength.of(try digits.parse_digits(10)) }

pub PanelSize is Shown {
  fn text(self) -> Text { "{@width}x{@height}" }
}

pub PanelSize is FromText {
  misfit = "must be a width and a height from 1 to 10000, such as 64x16"
  fn read(text: Str) -> PanelSize? { PanelSize.parse(text) }
}

spec fn is_side(digits: [u8]) -> Bool {
  are_digits(digits) and 1 <= value_of_digits(digits, 10) <= 10_000
}

spec fn spells(digits: [u8], number: Int) -> Bool {
  is_side(digits) and value_of_digits(digits, 10) == number
}

spec fn are_digits(digits: [u8]) -> Bool {
  digits.size > 0 and every digit in digits { '0' <= digit <= '9' }
}
