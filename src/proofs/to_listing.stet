// Lemmas that say how each kind of line that `list` writes is read.
part of to_listing

proof fn reads_dialect(name: [u8]) {
  require 1 <= name.size <= 8, every c in name { 'a' <= c <= 'z' }

  spec line = ".dialect ".bytes + name
  claim read_line(:start, line) == dialect_named(name)
}

spec fn no_signature_line(dialect: Dialect) -> [u8] {
  ".dialect ".bytes + dialect.name.bytes + " no-signature".bytes
}

proof fn reads_no_signature(dialect: Dialect) {
  spec step = Step { stage: :lines(dialect), bytes: [] }
  claim read_line(:start, no_signature_line(dialect)) == step by { cases dialect }
}

proof fn trims(before: [u8], middle: [u8], after: [u8]) {
  require every c in before { c == ' ' }, every c in after { c == ' ' }
  require middle.size > 0, middle[0] > ' ', middle[middle.size - 1] > ' '
  claim (before + middle + after).trim() == middle
}

// A whole line's bytes in a file.
spec fn stored(number: u16, body: [u8]) -> [u8] {
  require body.size <= max_body_size

  [u8(number / 256), u8(number % 256), u8(body.size)] + body
}

proof fn reads_program_line(dialect: Dialect, number: u16, text: [u8], body: [u8]) {
  require number != end_marker,
    body.size <= max_body_size,
    is_printable(text),
    text.size <= max_text_size
  require bytes_of(Tables.of(dialect), :code, text) == body

  spec line = numbered(number, text)
  claim read_line(:lines(dialect), line)
    == Step { stage: :lines(dialect), bytes: stored(number, body) }

  digits = decimal(number)
  number_reads_back(number, 0)
  prove line.find_or_end(' ') == digits.size and line[..digits.size] == digits
}

// The text starts with each byte as a space and two hex digits.
spec fn has_hex(text: [u8], row: [u8]) -> Bool {
  3 * row.size <= text.size and every at in 0..row.size {
    text[3 * at] == ' '
      and text[3 * at + 1] == hex_digit(row[at] >> 4)
      and text[3 * at + 2] == hex_digit(row[at] & 15)
  }
}

proof fn reads_hex(text: [u8], row: [u8]) {
  require has_hex(text, row), text.size == 3 * row.size
  decreases row.size
  claim hex_values(text.word_list()) == row
  claim row.size == 0 or text[1..].word_list() == text.word_list()

  if row.size > 0 { reads_hex(text[3..], row[1..]) }
}

proof fn reads_row(word: [u8], row: [u8], hex: [u8], shown: [u8]) {
  require word == ".bytes" or word == ".damaged"
  require 1 <= row.size <= bytes_per_row, hex.size == 3 * bytes_per_row, shown.size == row.size
  require has_hex(hex, row), every i in 3 * row.size..hex.size { hex[i] == ' ' }
  require every c in hex { c is ' ' | '0'..='9' | 'A'..='F' }, is_printable(shown)

  spec line = word + hex + "  ; |".bytes + shown + ['|']
  claim every stage: Stage {
    if is_row_word(word, stage) { read_line(stage, line) == Step { stage, bytes: row } }
  }

  size = 3 * row.size
  prove hex[0] == ' '
    and hex[1] == hex_digit(row[0] >> 4)
    and hex[size - 1] == hex_digit(row[row.size - 1] & 15)
  prove line.find(';') == word.size + 50

  trims([' '], hex[1..size], hex[size..] + "  ".bytes)
  reads_hex(hex[..size], row)
}
