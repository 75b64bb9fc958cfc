// Turns a program file into a listing. No input is refused: what isn't a line is listed in hex.
part proofs/to_listing

import ./dialects { Dialect, signature_size }
import ./file_syntax { Stage, Step, adds_comments, adds_lines, dialect_named, hex_values }
import ./file_syntax {
  is_ascii_lines, is_tidy, more_lines, next_lines, one_comment, one_line, program_line, read_line,
}
import ./layout { Line, end_marker, end_marker_size, first_line, is_cut_short, max_body_size }
import ./layout { max_stored_line_size, starts_with_end_marker }
import ./lister { Lister, are_possible, hex_digit, max_text_size }
import ./modes { Tables }
import ./numbers { short_decimal }
import ./salvage { ends_damage, starts_damage }
import ./streaming { Converter }
import ./syntax { bytes_of, hex_value, is_printable }
import ./tricks

const bytes_per_row = 16

// The section of the file that the next byte is in.
type Section = signature | lines(Dialect) | just_ended | raw_bytes

// A row of damage can't be listed until it's known whether the damage ends inside it.
const salvage_window = bytes_per_row - 1 + salvage.lookahead

// With `as_dialect`, a file is salvaged in that dialect whatever it starts with.
pub type Salvage = off | on | as_dialect(Dialect)

// After a lost signature there's damage, but it gets no note until it's known to have a byte.
type Damage = absent | unnoted | noted

pub type ToListing {
  salvage: Salvage,
  section: Section = :signature,
  lister: Lister,
  last_number: u16?,
  damage: Damage = :absent,

  // How many of the file's bytes came before this turn's input.
  pub readonly offset: Int = 0,
}

pub fn ToListing.new(salvage: Salvage = :off) -> ToListing {
  ToListing { salvage, lister: Lister(), last_number: none }
}

// How far the listing that's been written has got.
pub spec fn ToListing.listing_stage(self) -> Stage {
  match @section {
    :signature => :start
    :lines(dialect) => :lines(dialect)
    :just_ended | :raw_bytes => :raw_bytes
  }
}

pub ToListing is Converter {
  fn feed(edit self, input: [u8], edit out: List<u8>) -> Size {
    // Less than one line is ever held over, or with salvage, less than it has to look at.
    claim 0 <= input.size - result < salvage_window
    claim if @salvage == :off { input.size - result < max_stored_line_size }
    claim if @salvage == :off and @listing_stage() is :lines(_) { is_cut_short(input[result..]) }
    claim @offset == old @offset + result

    // It writes whole lines, which stand for just the bytes that it used.
    spec from = (old self).listing_stage()
    claim adds_lines(old out, out, from, @listing_stage(), input[..result])
    claim is_ascii_lines(out[old out.size..])

    used = @list_input(input, edit out, is_last: false)
    @offset = offset_after(@offset, used)
    used
  }

  fn finish(edit self, rest: [u8], edit out: List<u8>) {
    spec from = (old self).listing_stage()
    claim adds_lines(old out, out, from, :raw_bytes, rest)
    claim is_ascii_lines(out[old out.size..])

    used = @list_input(rest, edit out, is_last: true)
    spec (listed, stage) = (out, @listing_stage())
    if @section is :lines(dialect) { @list_cut(dialect, rest[used..], edit out) }
    proof next_lines(old out, listed, out, from, stage, :raw_bytes, rest, used, used)
    spec before = out
    list_rows(rest[used..], edit out)
    proof next_lines(old out, before, out, from, :raw_bytes, :raw_bytes, rest, used, rest.size)
  }
}

// Lists what it can from the start of the input, and returns its size. If `is_last`, the file ends
// where the input does.
fn ToListing.list_input(edit self, input: [u8], edit out: List<u8>, is_last: Bool) -> Size {
  claim 0 <= input.size - result < salvage_window
  claim if is_last { @section != :signature }
  claim if @salvage == :off or is_last {
    input.size - result < max_stored_line_size
      and (@section is not :lines(_) or is_cut_short(input[result..]))
  }

  spec from = (old self).listing_stage()
  claim adds_lines(old out, out, from, @listing_stage(), input[..result])

  var used: Size = 0
  if @section == :signature and (is_last or input.size >= signature_size) {
    used = @list_signature(input, edit out)
  }

  if @section is :lines(dialect) {
    spec (before, at) = (out, used)
    used += @list_lines(dialect, input[used..], offset_after(@offset, used), edit out, is_last)
    proof next_lines(old out, before, out, from, :lines(dialect), @listing_stage(), input, at, used)
  }

  if @section is :just_ended | :raw_bytes {
    spec (before, at) = (out, used)
    used += @list_full_rows(input[used..], edit out)
    proof next_lines(old out, before, out, from, :raw_bytes, :raw_bytes, input, at, used)
  }

  used
}

fn offset_after(offset: Int, size: Size) -> Int {
  offset.checked_add(size) else panic("a file has fewer than 2^63 bytes")
}

fn ToListing.list_signature(edit self, input: [u8], edit out: List<u8>) -> Size {
  claim result <= input.size and @section is :lines(_) | :raw_bytes
  claim adds_lines(old out, out, :start, @listing_stage(), input[..result])

  if @salvage is :as_dialect(chosen) and not input.starts_with(chosen.signature) {
    @list_lost_signature(chosen, edit out)
    return 0
  }

  dialect = Dialect.of_signature(input) else {
    @list_unknown_dialect(edit out)
    return 0
  }

  proof reads_dialect(dialect.name)
  out.extend(".dialect {dialect.name}\n")
  @section = :lines(dialect)
  signature_size
}

fn ToListing.list_lost_signature(edit self, dialect: Dialect, edit out: List<u8>) {
  claim adds_lines(old out, out, :start, :lines(dialect), []) and @section == :lines(dialect)

  proof {
    reads_no_signature(dialect)
    one_line(out, no_signature_line(dialect), :start, :lines(dialect), [])
  }

  out.extend(".dialect {dialect.name} no-signature\n")
  prove out == old out + no_signature_line(dialect) + ['\n']
  write_file_note("the file doesn't start with {dialect.name}'s signature", edit out)
  @section = :lines(dialect)
  @damage = :unnoted
}

fn ToListing.list_unknown_dialect(edit self, edit out: List<u8>) {
  claim adds_lines(old out, out, :start, :raw_bytes, []) and @section == :raw_bytes

  out.extend(".dialect none\n")
  prove adds_lines(old out, out, :start, :raw_bytes, [])
  write_file_note("the file doesn't start with any dialect's signature", edit out)
  @section = :raw_bytes
}

// Lists the whole lines and the damage at the start of the input, and returns their size. The input
// starts at `offset` in the file.
fn ToListing.list_lines(
  edit self,
  dialect: Dialect,
  input: [u8],
  offset: Int,
  edit out: List<u8>,
  is_last: Bool,
) -> Size {
  proved require @section == :lines(dialect)
  claim result <= input.size and (@section == :just_ended or @section == :lines(dialect))
  claim if @section != :just_ended {
    input.size - result < salvage_window
      and (is_cut_short(input[result..]) or (@salvage != :off and not is_last))
  }

  claim adds_lines(old out, out, :lines(dialect), @listing_stage(), input[..result])

  spec stage = @listing_stage()
  var used: Size = 0
  while used < input.size and @section != :just_ended {
    // What's been written stands for the input that's been used.
    invariant adds_lines(old out, out, stage, @listing_stage(), input[..used])

    if not is_last and @needs_more_to_guess(input[used..]) { break }
    spec before = out
    size = @list_next(dialect, input[used..], offset_after(offset, used), edit out) else break
    proof next_lines(old out, before, out, stage, stage, @listing_stage(), input, used, used + size)
    used += size
  }

  used
}

fn ToListing.needs_more_to_guess(self, input: [u8]) -> Bool {
  @salvage != :off and input.size < salvage_window
}

// Lists the row of damage, the end marker or the line that the input starts with, and returns its
// size, or none if the input stops partway through. This and the steps for a line are inline, for
// the speed of files with short lines.
inline fn ToListing.list_next(
  edit self,
  dialect: Dialect,
  input: [u8],
  offset: Int,
  edit out: List<u8>,
) -> Size? {
  proved require @section == :lines(dialect) and not input.is_empty()
  claim if result is some(size) {
    1 <= size <= input.size
      and (@section == :just_ended or @section == :lines(dialect))
      and adds_lines(old out, out, :lines(dialect), @listing_stage(), input[..size])
  } else {
    is_cut_short(input) and out == old out and @section == :lines(dialect)
  }

  if @salvage != :off and @list_damage(dialect, input, offset, edit out) is some(size) {
    return size
  }

  if starts_with_end_marker(input) {
    @list_end(dialect, edit out)
    return end_marker_size
  }

  line = try first_line(input)
  if line.is_cut { return none }
  @list_whole_line(dialect, line, edit out)
  line.size()
}

fn ToListing.list_end(edit self, dialect: Dialect, edit out: List<u8>) {
  claim adds_lines(old out, out, :lines(dialect), :raw_bytes, [0xFF, 0xFF])
    and @section == :just_ended

  out.extend(".end\n")
  @section = :just_ended
}

inline fn ToListing.list_whole_line(edit self, dialect: Dialect, line: Line, edit out: List<u8>) {
  proved require line.number != end_marker
  claim adds_lines(old out, out, :lines(dialect), :lines(dialect), stored(line.number, line.body))

  tables = Tables.of(dialect)
  @write_line(tables, line, edit out)
  proof {
    reads_program_line(dialect, line.number, @lister.line_text(), line.body)
    prove adds_lines(old out, out, :lines(dialect), :lines(dialect), stored(line.number, line.body))
  }

  tricks.write_notes(tables, @lister, line, @last_number, edit out)
  @last_number = line.number
}

// If the input starts with damage, lists one row of it and returns the row's size.
fn ToListing.list_damage(
  edit self,
  dialect: Dialect,
  input: [u8],
  offset: Int,
  edit out: List<u8>,
) -> Size? {
  require not input.is_empty()
  claim if result is some(size) {
    1 <= size <= input.size
      and adds_lines(old out, out, :lines(dialect), :lines(dialect), input[..size])
  } else {
    out == old out
  }

  is_damaged = if @damage == :absent {
    starts_damage(input, @last_number)
  } else {
    not ends_damage(input)
  }

  if not is_damaged {
    @damage = :absent
    return none
  }

  if @damage != :noted {
    write_file_note("damage starts at offset {offset}", edit out)
  }

  @damage = :noted

  var size: Size = 1
  while size < min(bytes_per_row, input.size) and not ends_damage(input[size..]) { size += 1 }
  list_row(".damaged", input[..size], edit out)
  size
}

spec fn numbered(number: u16, text: [u8]) -> [u8] {
  if text.size == 0 { decimal(number) } else { decimal(number) + [' '] + text }
}

// Writes the line's number and text, and leaves in the lister what its notes need.
inline fn ToListing.write_line(edit self, tables: Tables, line: Line, edit out: List<u8>) {
  claim out == old out + numbered(line.number, @lister.line_text()) + ['\n']
  claim bytes_of(tables, :code, @lister.line_text()) == line.body
  claim is_printable(@lister.line_text())
  claim are_possible(@lister.modes[..line.body.size])
    and @lister.final_mode.depth() <= line.body.size

  @lister.list(tables, line.body)
  out.extend_number(line.number, 10)
  if not line.body.is_empty() { out.push(' ') }
  out.extend(@lister.line_text())
  out.push('\n')
}

// What's left of a last line is kept in hex, and shown in a comment for the reader.
fn ToListing.list_cut(edit self, dialect: Dialect, rest: [u8], edit out: List<u8>) {
  proved require is_cut_short(rest)
  claim adds_lines(old out, out, :lines(dialect), :raw_bytes, [])

  out.extend(".cut\n")
  prove adds_lines(old out, out, :lines(dialect), :raw_bytes, [])
  spec before = out
  if first_line(rest) is some(line) and not line.body.is_empty() {
    out.extend("; note: the file stops in this line: ")
    @write_line(Tables.of(dialect), line, edit out)
    proof {
      short_decimal(line.number)
      shown = numbered(line.number, @lister.line_text())
      one_comment(before, "; note: the file stops in this line: ".bytes + shown)
    }

    tricks.write_notes(Tables.of(dialect), @lister, line, @last_number, edit out)
  } else {
    write_file_note("the file stops before its end marker", edit out)
  }
}

fn write_file_note(note: Str, edit out: List<u8>) {
  proved require is_printable(note) and note.size <= tricks.max_note_size
  claim adds_comments(old out, out)

  out.extend("; note: {note}\n")
}

// Lists the bytes that aren't in a line, apart from a last row that isn't full, and returns how
// many.
fn ToListing.list_full_rows(edit self, input: [u8], edit out: List<u8>) -> Size {
  proved require @section is :just_ended | :raw_bytes
  claim 0 <= input.size - result < bytes_per_row and @section is :just_ended | :raw_bytes
  claim adds_lines(old out, out, :raw_bytes, :raw_bytes, input[..result])

  if @section == :just_ended and not input.is_empty() {
    write_file_note("there are bytes after the end of the program", edit out)
    @section = :raw_bytes
  }

  size = input.size - input.size % bytes_per_row
  list_rows(input[..size], edit out)
  size
}

fn list_rows(bytes: [u8], edit out: List<u8>) {
  claim adds_lines(old out, out, :raw_bytes, :raw_bytes, bytes)

  var used: Size = 0
  while used < bytes.size {
    end = min(used + bytes_per_row, bytes.size)
    spec before = out
    list_row(".bytes", bytes[used..end], edit out)
    proof next_lines(old out, before, out, :raw_bytes, :raw_bytes, :raw_bytes, bytes, used, end)
    used = end
  }
}

// Whether a row of hex can start with this word at this stage of a listing.
spec fn is_row_word(word: [u8], stage: Stage) -> Bool {
  (word == ".bytes" and stage == :raw_bytes) or (word == ".damaged" and stage is :lines(_))
}

// Inlining this makes a file of full rows list four times as fast.
inline fn list_row(word: Str, row: [u8], edit out: List<u8>) {
  require 1 <= row.size <= bytes_per_row
  proved require word == ".bytes" or word == ".damaged"
  claim every stage: Stage {
    if is_row_word(word, stage) { adds_lines(old out, out, stage, stage, row) }
  }

  var hex = [u8(' '); 3 * bytes_per_row], shown = [u8('.'); bytes_per_row]
  for at, byte in row {
    hex[3 * at + 1] = hex_digit(byte >> 4)
    hex[3 * at + 2] = hex_digit(byte & 15)
    if byte is ' '..='~' { shown[at] = byte }
  }

  proof reads_row(word, row, hex, shown[..row.size])
  out.extend(word)
  out.extend(hex)
  out.extend("  ; |")
  out.extend(shown[..row.size])
  out.extend("|\n")
}
