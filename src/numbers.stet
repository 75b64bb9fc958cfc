// Which digits in a statement become an embedded number.

pub const max_digits = 5

pub data Number { value: u16, size: Size }

// Finds the number that the text starts with, if it's one to embed: a whole number up to 65535
// with no leading zero. Digits stay as they are if a point follows, or their own value as in
// `10{=20}`.
pub inline fn leading_number(text: [u8]) -> Number? {
  claim if result is some(number) { 1 <= number.size <= min(text.size, max_digits) }
  claim (result?.size else 0) == number_size(text)
  claim if result is some(number) { number.value == value_of_digits(text[..number.size], 10) }

  var value = u32(0)
  var size: Size = 0
  while size < text.size and text[size].is_digit() {
    invariant size <= min(digit_count(text), max_digits) and value <= 0xFFFF
    invariant value == value_of_digits(text[..size], 10)

    value = value * 10 + (text[size] - '0')
    size += 1
    if size > max_digits or value > 0xFFFF { return none }
  }

  if size == 0 or (size > 1 and text[0] == '0') { return none }
  if text[size..] is ['.', ..] or starts_with_value(text[size..]) { return none }
  Number { value: u16(value), size }
}

fn starts_with_value(text: [u8]) -> Bool { text is ['{', '=', digit, ..] and digit.is_digit() }

// How many of the text's first characters become an embedded number, or 0 if none do.
pub spec fn number_size(text: [u8]) -> Int {
  opaque

  claim 0 <= result <= min(text.size, max_digits)

  size = digit_count(text)
  after = text[size..]
  is_embedded = 1 <= size <= max_digits
    and (size == 1 or text[0] != '0')
    and value_of_digits(text[..size], 10) <= 0xFFFF
    and after is not (['.', ..] | ['{', '=', '0'..='9', ..])
  if is_embedded { size } else { 0 }
}

spec fn digit_count(text: [u8]) -> Int { text.find_where(c => not c.is_digit()) else text.size }

// Digits with nothing after them are embedded whole or not at all.
pub proof fn whole_number(digits: [u8]) {
  require every c in digits { c.is_digit() }
  claim if number_size(digits) > 0 {
    number_size(digits) == digits.size and digits == decimal(value_of_digits(digits, 10))
  }
}

pub proof fn short_decimal(value: u16) {
  claim 1 <= decimal(value).size <= max_digits
  claim every c in decimal(value) { c.is_digit() }
}

test leading_number {
  "0"        => Number { value: 0, size: 1 }
  "65535,"   => Number { value: 65535, size: 5 }
  "1\{=}"    => Number { value: 1, size: 1 }
  "65536"    => none
  "100000"   => none
  "007"      => none
  "3.14"     => none
  "10\{=20}" => none
  "A1"       => none
  ""         => none
}
