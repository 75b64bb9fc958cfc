// Which digits in a statement become an embedded number.

pub const max_digits = 5

pub data Number { value: u16, size: Size }

// Finds the number that the text starts with, if it's one to embed: a whole number up to 65535
// with no leading zero. Digits stay as they are if a point follows, or their own value as in
// `10{=20}`.
pub inline fn leading_number(text: [u8]) -> Number? {
  claim if result is some(number) { 1 <= number.size <= min(text.size, max_digits) }

  var value = u32(0)
  var size: Size = 0
  while size < text.size and text[size].is_digit() {
    value = value * 10 + (text[size] - '0')
    size += 1
    if size > max_digits or value > 0xFFFF { return none }
  }

  if size == 0 or (size > 1 and text[0] == '0') { return none }
  if text[size..] is ['.', ..] or starts_with_value(text[size..]) { return none }
  Number { value: u16(value), size }
}

fn starts_with_value(text: [u8]) -> Bool { text is ['{', '=', digit, ..] and digit.is_digit() }

test leading_number {
  "0"        => Number { value: 0, size: 1 }
  "65535,"   => Number { value: 65535, size: 5 }
  "1\{=}"    => Number { value: 1, size: 1 }
  "65536"    => none
  "100000"   => none
  "007"      => none
  "3.14"     => none
  "10\{=20}" => none
  "A1"       => none
  ""         => none
}
