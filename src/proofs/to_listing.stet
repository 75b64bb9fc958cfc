// Lemmas that say how each kind of line that `list` writes is read.
part of to_listing

// A directive with no comment, whose name takes `name_size` characters.
proof fn reads_directive(stage: file_syntax.Stage, line: [u8], name_size: Int) {
  require is_tidy(line), line is ['.', ..], every c in line { c != ';' }
  require 0 <= name_size <= line.size, every i in 0..name_size { line[i] != ' ' }
  require name_size == line.size or line[name_size] == ' '
  claim read_line(stage, line) == directive(stage, line)
  claim (line.find_where(c => c.is_space()) else line.size) == name_size

  unfold read_line(stage, line)
}

proof fn reads_dialect(name: [u8]) {
  require 1 <= name.size <= 8, every c in name { 'a' <= c <= 'z' }

  spec line = ".dialect ".bytes + name
  claim read_line(:start, line) == dialect_named(name)

  reads_directive(:start, line, 8)
  prove line[..8] == ".dialect" and line[8..] == [' '] + name
  trims([' '], name, [])
  unfold directive(:start, line)
}

proof fn reads_ending(dialect: Dialect) {
  claim read_line(:lines(dialect), ".end") == Step { stage: :raw_bytes, bytes: [0xFF, 0xFF] }
  claim read_line(:lines(dialect), ".cut") == Step { stage: :raw_bytes, bytes: [] }

  reads_directive(:lines(dialect), ".end", 4)
  reads_directive(:lines(dialect), ".cut", 4)
  unfold directive(:lines(dialect), ".end")
  unfold directive(:lines(dialect), ".cut")
}

proof fn trims(before: [u8], middle: [u8], after: [u8]) {
  require every c in before { c == ' ' }, every c in after { c == ' ' }
  require middle.size > 0, middle[0] > ' ', middle[middle.size - 1] > ' '
  claim (before + middle + after).trim() == middle

  text = before + middle + after
  prove text[before.size] == middle[0]
    and text[before.size + middle.size - 1] == middle[middle.size - 1]
}

proof fn reads_program_line(dialect: Dialect, number: u16, text: [u8], body: [u8]) {
  require number != end_marker,
    body.size <= max_body_size,
    is_printable(text),
    text.size <= max_text_size
  require bytes_of(Tables.of(dialect), :code, text) == body

  spec line = numbered(number, text)
  claim read_line(:lines(dialect), line) == Step {
    stage: :lines(dialect),
    bytes: [u8(number / 256), u8(number % 256), u8(body.size)] + body,
  }

  digits = decimal(number)
  short_decimal(number)
  number_reads_back(number, 0)
  prove line.find_or_end(' ') == digits.size and line[..digits.size] == digits
  prove line[min(digits.size + 1, line.size)..] == text
  prove is_tidy(line) and line[0] == digits[0]
  unfold program_line(:lines(dialect), line)
  unfold read_line(:lines(dialect), line)
}

// The text starts with each byte as a space and two hex digits.
spec fn has_hex(text: [u8], row: [u8]) -> Bool {
  3 * row.size <= text.size and every at in 0..row.size {
    text[3 * at] == ' '
      and text[3 * at + 1] == hex_digit(row[at] >> 4)
      and text[3 * at + 2] == hex_digit(row[at] & 15)
  }
}

proof fn reads_hex(text: [u8], row: [u8]) {
  require has_hex(text, row), text.size == 3 * row.size
  decreases row.size
  claim hex_values(text.word_list()) == row
  claim row.size == 0 or text[1..].word_list() == text.word_list()

  if row.size > 0 {
    prove text[0] == ' ' and text[1] == hex_digit(row[0] >> 4) and text[2] == hex_digit(row[0] & 15)
    prove every at in 0..row.size - 1 {
      text[3..][3 * at] == text[3 * (at + 1)]
        and text[3..][3 * at + 1] == text[3 * (at + 1) + 1]
        and text[3..][3 * at + 2] == text[3 * (at + 1) + 2]
        and row[1..][at] == row[at + 1]
    }

    reads_hex(text[3..], row[1..])
    prove row.size == 1 or text[3] == ' '
    prove text.word_list() == [text[1..3]] + text[3..].word_list()
    prove text[1..].word_list() == [text[1..3]] + text[3..].word_list()
    prove hex_value(text[1..3]) == row[0]
  }
}

proof fn reads_row(row: [u8], hex: [u8], shown: [u8]) {
  require 1 <= row.size <= bytes_per_row, hex.size == 3 * bytes_per_row, shown.size == row.size
  require has_hex(hex, row), every i in 3 * row.size..hex.size { hex[i] == ' ' }
  require every c in hex { c is ' ' | '0'..='9' | 'A'..='F' }, is_printable(shown)

  spec line = ".bytes".bytes + hex + "  ; |".bytes + shown + ['|']
  claim read_line(:raw_bytes, line) == Step { stage: :raw_bytes, bytes: row }

  size = 3 * row.size
  statement = ".bytes".bytes + hex + "  ".bytes
  prove hex[0] == ' '
    and hex[1] == hex_digit(row[0] >> 4)
    and hex[size - 1] == hex_digit(row[row.size - 1] & 15)
  prove line[56] == ';' and line[..56] == statement
  prove line.find(';') == 56
  prove is_tidy(line)
  prove read_line(:raw_bytes, line) == directive(:raw_bytes, statement) by {
    unfold read_line(:raw_bytes, line)
  }

  reads_directive(:raw_bytes, statement, 6)
  prove statement[..6] == ".bytes"
  prove statement[6..] == [' '] + hex[1..size] + (hex[size..] + "  ".bytes)
  trims([' '], hex[1..size], hex[size..] + "  ".bytes)
  reads_hex(hex[..size], row)
  prove hex[..size][1..] == hex[1..size]
  unfold directive(:raw_bytes, statement)
}
