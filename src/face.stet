// The robot's three eyebrows, which are written as three characters, such as /^\.

pub table Brow | symbol: Char {
  flat         | '-'
  arched       | '^'
  rising       | '/'
  falling      | '\\'
  wobbly       | '~'
}

pub data Face { left: Brow, middle: Brow, right: Brow }

Face is Shown {
  fn text(self) -> Text { "{@left.symbol}{@middle.symbol}{@right.symbol}" }
}

pub fn Face.parse(word: Str) -> Face? {
  [left, middle, right] = word.char_list() else return none
  Face { left: try parse_brow(left), middle: try parse_brow(middle), right: try parse_brow(right) }
}

fn parse_brow(symbol: Char) -> Brow? { Brow.all.first_where(brow => brow.symbol == symbol) }

pub fn Face.portrait(self) -> Text {
  """
              o
       .------'------.
       |  {@left.symbol}   {@middle.symbol}   {@right.symbol}  |
      (|  O   O   O  |)
       |    [===]    |
       '-------------'
    """
}

expect Face.parse(`/^\`) == Face { left: :rising, middle: :arched, right: :falling }
expect Face.parse(each("", "--", "----", "-o-", "é-")) is none

test "a face can be typed as it's printed" (face: Face) { expect Face.parse("{face}") == face }
