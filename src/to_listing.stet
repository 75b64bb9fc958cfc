// Turns a program file into a listing. No input is refused: what isn't a line is listed in hex.
import ./dialects { Dialect, signature_size }
import ./layout { end_marker, line_header_size, max_body_size }
import ./lister { Lister, hex_digit }
import ./modes { Tables }
import ./streaming { Converter }
import ./tricks

const bytes_per_row = 16

type Stage = signature | lines(Dialect) | just_ended | raw_bytes

pub type ToListing { stage: Stage = :signature, lister: Lister, last_number: u16? }

pub fn ToListing.new() -> ToListing { ToListing { lister: Lister(), last_number: none } }

pub ToListing is Converter {
  fn feed(edit self, input: [u8], edit out: List<u8>) -> Size {
    // Less than one line is ever held over.
    claim 0 <= input.size - result < line_header_size + max_body_size

    var used: Size = 0
    if @stage == :signature and input.size >= signature_size {
      used = @list_signature(input, edit out)
    }

    if @stage is :lines(dialect) { used += @list_lines(dialect, input[used..], edit out) }
    if @stage == :just_ended and used < input.size {
      out.extend("; note: there are bytes after the end of the program\n")
      @stage = :raw_bytes
    }

    while @stage == :raw_bytes and input.size - used >= bytes_per_row {
      list_row(input[used..used + bytes_per_row], edit out)
      used += bytes_per_row
    }

    used
  }

  fn finish(edit self, rest: [u8], edit out: List<u8>) {
    match @stage {
      :signature => @list_unknown_dialect(edit out)
      :lines(dialect) => @list_cut(dialect, rest, edit out)
      :just_ended | :raw_bytes => {}
    }

    for row in rest.chunks(bytes_per_row) { list_row(row, edit out) }
  }
}

fn ToListing.list_signature(edit self, input: [u8], edit out: List<u8>) -> Size {
  dialect = Dialect.of_signature(input) else {
    @list_unknown_dialect(edit out)
    return 0
  }

  out.extend(".dialect {dialect.name}\n")
  @stage = :lines(dialect)
  signature_size
}

fn ToListing.list_unknown_dialect(edit self, edit out: List<u8>) {
  out.extend(".dialect none\n; note: the file doesn't start with any dialect's signature\n")
  @stage = :raw_bytes
}

// Lists the whole lines at the start of the input, and returns their size.
fn ToListing.list_lines(edit self, dialect: Dialect, input: [u8], edit out: List<u8>) -> Size {
  tables = Tables.of(dialect)
  var used: Size = 0
  while input.be16(used) is some(number) {
    if number == end_marker {
      out.extend(".end\n")
      @stage = :just_ended
      return used + 2
    }

    length = input.get(used + 2) else break
    end = used + line_header_size + length
    if end > input.size { break }
    body = input[used + line_header_size..end]
    @list_line(tables, number, body, edit out)
    tricks.write_notes(tables, @lister, number, body, edit out)
    if @last_number is some(last) and number <= last {
      tricks.write_note(number, "its number isn't above that of the line before", edit out)
    }

    @last_number = number
    used = end
  }

  used
}

fn ToListing.list_line(edit self, tables: Tables, number: u16, body: [u8], edit out: List<u8>) {
  require body.size <= max_body_size

  @lister.list(tables, body)
  out.extend_number(number, 10)
  if not body.is_empty() { out.push(' ') }
  out.extend(@lister.line_text())
  out.push('\n')
}

// What's left of a last line is kept in hex, and shown in a comment for the reader.
fn ToListing.list_cut(edit self, dialect: Dialect, rest: [u8], edit out: List<u8>) {
  if rest.size > line_header_size + max_body_size { panic("feed lists every whole line") }

  out.extend(".cut\n")
  if rest.size > line_header_size {
    out.extend("; note: the file stops in this line: ")
    @list_line(Tables.of(dialect), rest.load_be16(0), rest[line_header_size..], edit out)
  } else {
    out.extend("; note: the file stops before its end marker\n")
  }
}

fn list_row(row: [u8], edit out: List<u8>) {
  require row.size <= bytes_per_row

  var hex = [u8(' '); 3 * bytes_per_row], shown = [u8('.'); bytes_per_row]
  for at, byte in row {
    hex[3 * at + 1] = hex_digit(byte >> 4)
    hex[3 * at + 2] = hex_digit(byte & 15)
    if byte is ' '..='~' { shown[at] = byte }
  }

  out.extend(".bytes")
  out.extend(hex)
  out.extend("  ; |")
  out.extend(shown[..row.size])
  out.extend("|\n")
}
