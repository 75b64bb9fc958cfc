// Turns a program file into a listing. No input is refused: what isn't a line is listed in hex.
part proofs/to_listing

import ./dialects { Dialect, signature_size }
import ./file_syntax { Step, adds_comments, adds_lines, dialect_named, directive, hex_values }
import ./file_syntax {
  is_ascii_lines, is_tidy, more_lines, next_lines, one_comment, one_line, program_line, read_line,
}
import ./layout { end_marker, is_cut_short, line_header_size, max_body_size }
import ./lister { Lister, are_possible, hex_digit, max_text_size }
import ./modes { Tables }
import ./numbers { short_decimal }
import ./streaming { Converter }
import ./syntax { bytes_of, hex_value, is_printable }
import ./tricks

const bytes_per_row = 16

type Stage = signature | lines(Dialect) | just_ended | raw_bytes

pub type ToListing { stage: Stage = :signature, lister: Lister, last_number: u16? }

pub fn ToListing.new() -> ToListing { ToListing { lister: Lister(), last_number: none } }

// How far the listing that's been written has got.
pub spec fn ToListing.listing_stage(self) -> file_syntax.Stage {
  match @stage {
    :signature => :start
    :lines(dialect) => :lines(dialect)
    :just_ended | :raw_bytes => :raw_bytes
  }
}

pub ToListing is Converter {
  fn feed(edit self, input: [u8], edit out: List<u8>) -> Size {
    // Less than one line is ever held over.
    claim 0 <= input.size - result < line_header_size + max_body_size
    claim if @listing_stage() is :lines(_) { is_cut_short(input[result..]) }

    // It writes whole lines, which stand for just the bytes that it used.
    spec from = (old self).listing_stage()
    claim adds_lines(old out, out, from, @listing_stage(), input[..result])
    claim is_ascii_lines(out[old out.size..])

    var used: Size = 0
    if @stage == :signature and input.size >= signature_size {
      used = @list_signature(input, edit out)
    }

    if @stage is :lines(dialect) {
      spec (before, at) = (out, used)
      used += @list_lines(dialect, input[used..], edit out)
      proof next_lines(
        old out,
        before,
        out,
        from,
        :lines(dialect),
        @listing_stage(),
        input,
        at,
        used,
      )
    }

    if @stage is :just_ended | :raw_bytes {
      spec (before, at) = (out, used)
      used += @list_full_rows(input[used..], edit out)
      proof next_lines(old out, before, out, from, :raw_bytes, :raw_bytes, input, at, used)
    }

    used
  }

  fn finish(edit self, rest: [u8], edit out: List<u8>) {
    spec from = (old self).listing_stage()
    claim adds_lines(old out, out, from, :raw_bytes, rest)
    claim is_ascii_lines(out[old out.size..])

    match @stage {
      :signature => @list_unknown_dialect(edit out)
      :lines(dialect) => @list_cut(dialect, rest, edit out)
      :just_ended | :raw_bytes => {}
    }

    spec before = out
    list_rows(rest, edit out)
    proof more_lines(old out, before, out, from, :raw_bytes, :raw_bytes, [], rest)
  }
}

fn ToListing.list_signature(edit self, input: [u8], edit out: List<u8>) -> Size {
  claim result <= input.size and @stage is :lines(_) | :raw_bytes
  claim adds_lines(old out, out, :start, @listing_stage(), input[..result])

  dialect = Dialect.of_signature(input) else {
    @list_unknown_dialect(edit out)
    return 0
  }

  proof reads_dialect(dialect.name)
  proof one_line(
    out,
    ".dialect ".bytes + dialect.name.bytes,
    :start,
    :lines(dialect),
    input[..signature_size],
  )
  out.extend(".dialect {dialect.name}\n")
  @stage = :lines(dialect)
  signature_size
}

fn ToListing.list_unknown_dialect(edit self, edit out: List<u8>) {
  claim adds_lines(old out, out, :start, :raw_bytes, []) and @stage == :raw_bytes

  out.extend(".dialect none\n")
  prove adds_lines(old out, out, :start, :raw_bytes, [])
  write_note("the file doesn't start with any dialect's signature", edit out)
  @stage = :raw_bytes
}

// Lists the whole lines at the start of the input, and returns their size.
fn ToListing.list_lines(edit self, dialect: Dialect, input: [u8], edit out: List<u8>) -> Size {
  proved require @stage == :lines(dialect)
  claim result <= input.size
  claim @stage == :just_ended or (@stage == :lines(dialect) and is_cut_short(input[result..]))
  claim adds_lines(old out, out, :lines(dialect), @listing_stage(), input[..result])

  spec stage = @listing_stage()
  tables = Tables.of(dialect)
  var used: Size = 0
  while input.be16(used) is some(number) {
    // What's been written stands for the input that's been used.
    invariant adds_lines(old out, out, stage, stage, input[..used])

    spec before = out
    if number == end_marker {
      out.extend(".end\n")
      proof {
        reads_ending(dialect)
        one_line(before, ".end", stage, :raw_bytes, input[used..used + 2])
        next_lines(old out, before, out, stage, stage, :raw_bytes, input, used, used + 2)
      }

      @stage = :just_ended
      return used + 2
    }

    length = input.get(used + 2) else break
    end = used + line_header_size + length
    if end > input.size { break }
    body = input[used + line_header_size..end]
    @list_line(tables, number, body, edit out)
    proof {
      reads_program_line(dialect, number, @lister.line_text(), body)
      next_lines(old out, before, out, stage, stage, stage, input, used, end)
    }

    @write_line_notes(tables, number, body, edit out, is_cut: false)
    @last_number = number
    used = end
  }

  used
}

spec fn numbered(number: u16, text: [u8]) -> [u8] {
  if text.size == 0 { decimal(number) } else { decimal(number) + [' '] + text }
}

fn ToListing.list_line(edit self, tables: Tables, number: u16, body: [u8], edit out: List<u8>) {
  require body.size <= max_body_size
  claim out == old out + numbered(number, @lister.line_text()) + ['\n']
  claim bytes_of(tables, :code, @lister.line_text()) == body and is_printable(@lister.line_text())
  claim are_possible(@lister.modes[..body.size]) and @lister.final_mode.depth() <= body.size

  @lister.list(tables, body)
  out.extend_number(number, 10)
  if not body.is_empty() { out.push(' ') }
  out.extend(@lister.line_text())
  out.push('\n')
}

// The notes on the line that `list_line` has just listed.
fn ToListing.write_line_notes(
  self,
  tables: Tables,
  number: u16,
  body: [u8],
  edit out: List<u8>,
  is_cut: Bool,
) {
  proved require body.size <= max_body_size and are_possible(@lister.modes[..body.size])
  proved require @lister.final_mode.depth() <= body.size
  claim adds_comments(old out, out)

  tricks.write_notes(tables, @lister, number, body, edit out, is_cut)
  if @last_number is some(last) and number <= last {
    tricks.write_note(number, "its number isn't above that of the line before", edit out)
  }
}

// What's left of a last line is kept in hex, and shown in a comment for the reader.
fn ToListing.list_cut(edit self, dialect: Dialect, rest: [u8], edit out: List<u8>) {
  claim adds_lines(old out, out, :lines(dialect), :raw_bytes, [])

  if not is_cut_short(rest) { panic("feed lists every whole line") }

  out.extend(".cut\n")
  prove adds_lines(old out, out, :lines(dialect), :raw_bytes, [])
  spec before = out
  if rest.size > line_header_size {
    number = rest.load_be16(0)
    body = rest[line_header_size..]
    out.extend("; note: the file stops in this line: ")
    @list_line(Tables.of(dialect), number, body, edit out)
    proof {
      short_decimal(number)
      shown = numbered(number, @lister.line_text())
      one_comment(before, "; note: the file stops in this line: ".bytes + shown)
    }

    @write_line_notes(Tables.of(dialect), number, body, edit out, is_cut: true)
  } else {
    write_note("the file stops before its end marker", edit out)
  }
}

// A note about the file, and not about one of its lines.
fn write_note(note: Str, edit out: List<u8>) {
  proved require is_printable(note) and note.size <= tricks.max_note_size
  claim adds_comments(old out, out)

  out.extend("; note: {note}\n")
}

// Lists the bytes that aren't in a line, apart from a last row that isn't full, and returns how
// many.
fn ToListing.list_full_rows(edit self, input: [u8], edit out: List<u8>) -> Size {
  proved require @stage is :just_ended | :raw_bytes
  claim 0 <= input.size - result < bytes_per_row and @stage is :just_ended | :raw_bytes
  claim adds_lines(old out, out, :raw_bytes, :raw_bytes, input[..result])

  if @stage == :just_ended and not input.is_empty() {
    write_note("there are bytes after the end of the program", edit out)
    @stage = :raw_bytes
  }

  size = input.size - input.size % bytes_per_row
  list_rows(input[..size], edit out)
  size
}

fn list_rows(bytes: [u8], edit out: List<u8>) {
  claim adds_lines(old out, out, :raw_bytes, :raw_bytes, bytes)

  var used: Size = 0
  while used < bytes.size {
    end = min(used + bytes_per_row, bytes.size)
    spec before = out
    list_row(bytes[used..end], edit out)
    proof next_lines(old out, before, out, :raw_bytes, :raw_bytes, :raw_bytes, bytes, used, end)
    used = end
  }
}

fn list_row(row: [u8], edit out: List<u8>) {
  require 1 <= row.size <= bytes_per_row
  claim adds_lines(old out, out, :raw_bytes, :raw_bytes, row)

  var hex = [u8(' '); 3 * bytes_per_row], shown = [u8('.'); bytes_per_row]
  for at, byte in row {
    hex[3 * at + 1] = hex_digit(byte >> 4)
    hex[3 * at + 2] = hex_digit(byte & 15)
    if byte is ' '..='~' { shown[at] = byte }
  }

  proof reads_row(row, hex, shown[..row.size])
  out.extend(".bytes")
  out.extend(hex)
  out.extend("  ; |")
  out.extend(shown[..row.size])
  out.extend("|\n")
}
