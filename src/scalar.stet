// The simple values. A table's cell holds a number, money or a text, and only a script can give a
// truth or a station.
import printf
import ./pipeline { Pipeline }
import ./ratio { Fraction, Ratio, exact, integer, is_exactly }
import ./route { Place }

pub type Scalar = number(Ratio) | money(Ratio) | text(Text) | truth(Bool) | place(Place)

pub fn Scalar.written(self, pipeline: Pipeline) -> Text {
  match self {
    :number(number) => number.written()
    :money(amount) => amount.written("$", 2)
    :text(text) => printf.replace_control_chars(text)
    :truth(truth) => "{truth}"
    :place(place) => pipeline.station_at(place, :ahead)
  }
}

// The size of a number or an amount.
pub spec fn quantity(scalar: Scalar) -> Ratio? {
  match scalar {
    :number(size) | :money(size) => size
    else => none
  }
}

// Anything that isn't a number or an amount adds nothing.
pub spec fn size_of(scalar: Scalar) -> Fraction {
  if quantity(scalar) is some(size) { exact(size) } else { integer(0) }
}

pub spec fn has_size(scalar: Scalar, value: Fraction) -> Bool {
  quantity(scalar) is some(size) and is_exactly(size, value)
}

// A plain 0 also counts as money, because a sum of no payments can't know that it's about money.
pub fn Scalar.amount(self) -> Ratio? {
  match self {
    :money(amount) => amount
    :number(number) if number.sign() == 0 => number
    else => none
  }
}

// Turns a plain 0 into $0 if the other value is money.
pub fn Scalar.beside(self, other: Scalar) -> Scalar {
  claim quantity(result) == quantity(self)

  if other is :money(_) and @amount() is some(amount) { :money(amount) } else { self }
}

// Two values have the same key just when `==` calls them equal.
pub fn Scalar.group_key(take self) -> Scalar {
  if @amount() is some(amount) { :money(amount) } else { self }
}

// Names the value and its kind, for a message.
pub fn Scalar.described(self) -> Text {
  match self {
    :number(number) => "the number {number.written()}"
    :money(amount) => "the amount {amount.written("$", 2)}"
    :text(text) => "the text \"{text}\""
    :truth(truth) => "{truth}"
    :place(_) => "a station"
  }
}

// Reads $1,250.00 as money and 40% as a number. Anything else is text, even if it's all digits, so
// that parcel 007 isn't taken for parcel 7.
pub fn Scalar.of_cell(cell: Str) -> Scalar {
  if read_money(cell) is some(amount) { return :money(amount) }
  if cell.ends_with("%") and read_number(cell) is some(share) { return :number(share) }
  :text(cell)
}

// Writes a cell's value so that `of_cell` reads it back unchanged.
pub fn Scalar.to_cell(self, pipeline: Pipeline) -> Text {
  match self {
    :text(text) => text
    :number(share) => share.times(Ratio.whole(100)).written().replace(",", "") + "%"
    else => @written(pipeline)
  }
}

// Reads a number such as 12, -1,250.5 or 40%.
pub fn read_number(text: Str) -> Ratio? {
  digits = text.trim_prefix("-")
  size = if digits.strip_suffix("%") is some(percent) {
    (try read_grouped(percent)).times(Ratio.hundredth())
  } else {
    read_grouped(digits)
  }

  if text.starts_with("-") { (try size).negated() } else { size }
}

pub fn read_money(text: Str) -> Ratio? {
  if text.strip_prefix("-$") is some(digits) { return (try read_grouped(digits)).negated() }
  read_grouped(try text.strip_prefix("$"))
}

// Commas have to set off thousands. Otherwise $12,50 would be read as $1,250, and $0,125 as $125.
fn read_grouped(text: Str) -> Ratio? {
  plain = text.replace(",", "")
  number = try Ratio.read(plain)
  if plain != text and (text.starts_with("0") or plain.with_commas() != text) { return none }
  number
}

test "a cell is money or a percentage only if it's plainly one" {
  expect Scalar.of_cell("$1,250.00") == :money(Ratio.whole(1250))
  expect Scalar.of_cell("-$3") == :money(Ratio.whole(-3))
  expect Scalar.of_cell("200%") == :number(Ratio.whole(2))

  text = each("007", "12.5", "$12,50", "$5 at closing", "slope 5%", "$", "%", "--5%")
  expect Scalar.of_cell(text) == :text(text)
}

test "a decimal comma isn't taken for one that sets off thousands" {
  text = each("$0,125", "0,500%")
  expect Scalar.of_cell(text) == :text(text)
}

test "a number with commas is read just when that's how it's written" (first: u8, rest: u16) {
  for lead in ["{first}", "0{first}", "0"] {
    for group in ["{rest}", (rest % 1000).zero_pad(3)] {
      text = "{lead},{group}"
      whole = (lead + group).to_int() else panic("they're digits")
      expect read_number(text)
        == if whole.with_commas() == text { Ratio.whole(whole) } else { none }
    }
  }
}
