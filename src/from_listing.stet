// Turns a listing into the program file that it stands for.
import ./dialects { Dialect }
import ./file_syntax { max_line_size }
import ./layout { end_marker }
import ./mistakes { BadListing, Mistake, Problem }
import ./modes { Tables }
import ./streaming { Converter }
import ./tokenizer { BodyBuffer, tokenize }

const byte_order_mark: [u8] = [0xEF, 0xBB, 0xBF]

type Stage = start | lines(Dialect) | raw_bytes

pub type FromListing {
  stage: Stage = :start,
  line_number: Int = 1,
  is_in_long_comment: Bool = false,
  body: BodyBuffer,
}

pub fn FromListing.new() -> FromListing { FromListing { body: [0; layout.max_body_size + 8] } }

pub FromListing is Converter {
  fn feed(edit self, input: [u8], edit out: List<u8>) -> Size fails BadListing {
    // At most one line is ever held over.
    claim if succeeds { 0 <= input.size - result <= max_line_size }

    var used: Size = 0
    while input[used..].find('\n') is some(size) {
      @read_line(input[used..used + size], edit out)
      @is_in_long_comment = false
      @line_number += 1
      used += size + 1
    }

    if input.size - used <= max_line_size { return used }

    // Only a comment can be this long, so there's no need to wait for its end.
    @read_line(input[used..], edit out)
    @is_in_long_comment = true
    input.size
  }

  fn finish(edit self, rest: [u8], edit out: List<u8>) fails BadListing {
    @read_line(rest, edit out)
    if @stage != :raw_bytes {
      problem: Problem = if @stage == :start { :no_dialect } else { :no_end }
      fail BadListing { line: @line_number, column: rest.size + 1, problem }
    }
  }
}

fn FromListing.read_line(edit self, raw_line: [u8], edit out: List<u8>) fails BadListing {
  unmarked = if @line_number == 1 { without_byte_order_mark(raw_line) } else { raw_line }
  if @is_in_long_comment or unmarked is [';', ..] { return }
  if raw_line.size > max_line_size {
    fail BadListing { line: @line_number, column: max_line_size + 1, problem: :line_too_long }
  }

  line = unmarked.strip_suffix("\r") else unmarked
  @read_statement(line, edit out) catch mistake {
    fail BadListing { line: @line_number, column: mistake.offset + 1, problem: mistake.problem }
  }
}

fn without_byte_order_mark(line: [u8]) -> [u8] { line.strip_prefix(byte_order_mark) else line }

fn FromListing.read_statement(edit self, line: [u8], edit out: List<u8>) fails Mistake {
  match line {
    ['0'..='9', ..] => @read_program_line(line, edit out)
    ['.', ..] => @read_directive(line.cut(';').0, edit out) catch problem {
      fail Mistake { offset: 0, problem }
    }
    else => if not line.trim().is_empty() { fail Mistake { offset: 0, problem: :unknown_line } }
  }
}

fn FromListing.read_program_line(edit self, line: [u8], edit out: List<u8>) fails Mistake {
  :lines(dialect) = @stage else fail Mistake { offset: 0, problem: @misplaced() }
  digits = line[..line.find_or_end(' ')]
  number = digits.parse_digits_max(10, end_marker - 1)
    else fail Mistake { offset: 0, problem: :bad_line_number }

  text_at = min(digits.size + 1, line.size)
  size = tokenize(Tables.of(dialect), line[text_at..], edit @body) catch mistake {
    fail Mistake { ..mistake, offset: text_at + mistake.offset }
  }

  out.put_be16(u16(number))
  out.push(u8(size))
  out.extend(@body[..size])
}

fn FromListing.read_directive(edit self, line: [u8], edit out: List<u8>) fails Problem {
  name_size = line.find_where(c => c.is_space()) else line.size
  operands = line[name_size..].trim()
  match line[..name_size] {
    ".dialect" => {
      if @stage != :start { fail Problem.second_dialect }
      @read_dialect(operands, edit out)
    }
    ".end" if operands.is_empty() => {
      @end_lines()
      out.put_be16(end_marker)
    }
    ".cut" if operands.is_empty() => @end_lines()
    ".bytes" => {
      if @stage != :raw_bytes { fail @misplaced() }
      for word in operands.words() { out.push(tokenizer.hex_byte(word) else fail Problem.bad_hex) }
    }
    else => fail Problem.unknown_line
  }
}

fn FromListing.read_dialect(edit self, name: [u8], edit out: List<u8>) fails Problem {
  if name == "none" {
    @stage = :raw_bytes
    return
  }

  dialect = Dialect.from_name(name.utf8_lossy()) else fail Problem.unknown_dialect
  out.extend(dialect.signature)
  @stage = :lines(dialect)
}

fn FromListing.end_lines(edit self) fails Problem {
  if @stage is not :lines(_) { fail @misplaced() }
  @stage = :raw_bytes
}

// What's wrong with a line that belongs to another stage than this one.
fn FromListing.misplaced(self) -> Problem {
  match @stage {
    :start => :no_dialect
    :lines(_) => :bytes_before_end
    :raw_bytes => :line_after_end
  }
}
