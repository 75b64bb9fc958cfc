// Turns a listing into the program file that it stands for.
import ./dialects { Dialect }
import ./file_syntax { Stage, Step, after_bytes, crs_end_lines, max_listing_line_size, read_lines }
import ./file_syntax { starts_last_line }
import ./layout { end_marker }
import ./line_ends { Cursor }
import ./mistakes { BadListing, Mistake, Problem }
import ./modes { Tables }
import ./streaming { Converter }
import ./tokenizer { BodyBuffer, blank_body, tokenize }

pub type FromListing {
  pub readonly stage: Stage = :start,
  pub readonly cursor: Cursor,
  body: BodyBuffer,
}

pub fn FromListing.new() -> FromListing { FromListing { cursor: Cursor(), body: blank_body } }

pub FromListing is Converter {
  fn feed(edit self, input: [u8], edit out: List<u8>) -> Size fails BadListing {
    // At most one line is ever held over.
    claim if succeeds { 0 <= input.size - result <= max_listing_line_size }

    // Each line takes a byte, which is what keeps their count from overflowing.
    claim if succeeds { @cursor.line_number <= old @cursor.line_number + result }

    // It never passes a CR until it has seen a line feed after it.
    claim if succeeds {
      crs_end_lines(input, result) and input[..result].last() != '\r'
    }

    // It uses every whole line, and none of an unfinished one that starts with a dot.
    claim every at in 0..=input.size {
      if succeeds
          and starts_last_line(input, at)
          and (at > 0 or not old @cursor.is_in_long_comment)
          and (at == input.size or input[at] == '.') {
        result == at and not @cursor.is_in_long_comment
      }
    }

    // It gives the bytes that the input's whole lines stand for.
    spec whole = read_lines(old @stage, input)
    spec is_covered = whole is not none and not old @cursor.is_in_long_comment
    claim if is_covered and whole is some(progress) {
      succeeds
        and out == old out + progress.bytes
        and input[result..] == progress.rest
        and @stage == progress.stage
        and not @cursor.is_in_long_comment
    }

    var used: Size = 0
    while input[used..].find('\n') is some(size) {
      invariant if is_covered {
        not @cursor.is_in_long_comment
          and whole == after_bytes(out[old out.size..], read_lines(@stage, input[used..]))
      }

      _ = @read_line(input[used..used + size], edit out)
      @cursor.next_line()
      used += size + 1
    }

    used + @cursor.skip_unended(input[used..])
  }

  fn finish(edit self, rest: [u8], edit out: List<u8>) fails BadListing {
    claim if rest.size == 0 and old @stage == :raw_bytes { succeeds and out == old out }
    claim if succeeds { crs_end_lines(rest, rest.size) }
    claim if not old @cursor.is_in_long_comment
        and rest.starts_with(".bytes")
        and rest.last() != '\r' {
      fails
    }

    if @read_line(rest, edit out) == :bytes_row { @cursor.check_last_row(rest) }
    if @stage != :raw_bytes {
      fail @cursor.mistake_at(rest.size, if @stage == :start { :no_dialect } else { :no_end })
    }
  }
}

spec fn takes(step: Step, stage: Stage, before: [u8], after: [u8]) -> Bool {
  stage == step.stage and after == before + step.bytes
}

// A `.bytes` row is the only line that needs a line end.
type LineKind = bytes_row | other

// This and the steps for a program line are inline, for the speed of listings with short lines.
inline fn FromListing.read_line(edit self, raw_line: [u8], edit out: List<u8>) -> LineKind
    fails BadListing {
  claim (old out).is_prefix_of(out)
  claim if raw_line.size == 0 { succeeds and out == old out and @stage == old @stage }
  claim if not old @cursor.is_in_long_comment
      and file_syntax.read_line(old @stage, raw_line) is some(step) {
    succeeds and takes(step, @stage, old out, out)
  }

  line = @cursor.statement(raw_line)
  match line {
    ['0'..='9', ..] => @read_program_line(line, edit out) catch mistake {
      fail @cursor.mistake_at(mistake.offset, mistake.problem)
    }
    ['.', ..] => return @read_directive(line.cut(';').0, edit out) catch problem {
      fail @cursor.mistake_at(0, problem)
    }
    else => if not line.trim().is_empty() { fail @cursor.mistake_at(0, :unknown_line) }
  }

  :other
}

inline fn FromListing.read_program_line(edit self, line: [u8], edit out: List<u8>) fails Mistake {
  claim (old out).is_prefix_of(out)
  claim if fails mistake { 0 <= mistake.offset <= line.size }
  claim if file_syntax.program_line(old @stage, line) is some(bytes) {
    succeeds and out == old out + bytes
  }

  :lines(dialect) = @stage else fail Mistake { offset: 0, problem: @misplaced() }
  digits = line[..line.find_or_end(' ')]
  number = digits.parse_digits_max(10, end_marker - 1)
    else fail Mistake { offset: 0, problem: :bad_line_number }

  text_at = min(digits.size + 1, line.size)
  size = tokenize(Tables.of(dialect), line[text_at..], edit @body) catch mistake {
    fail Mistake { ..mistake, offset: text_at + mistake.offset }
  }

  out.put_be16(u16(number))
  out.push(u8(size))
  out.extend(@body[..size])
}

fn FromListing.read_directive(edit self, line: [u8], edit out: List<u8>) -> LineKind fails Problem {
  claim (old out).is_prefix_of(out)
  claim if file_syntax.directive(old @stage, line) is some(step) {
    succeeds and takes(step, @stage, old out, out)
  }

  (name, operands) = cut_word(line)
  match name {
    ".dialect" => {
      if @stage != :start { fail Problem.second_dialect }
      @read_dialect(operands, edit out)
    }
    ".end" if operands.is_empty() => {
      @end_lines()
      out.put_be16(end_marker)
    }
    ".cut" if operands.is_empty() => @end_lines()
    ".bytes" => {
      if @stage != :raw_bytes { fail @misplaced() }
      read_hex(operands, edit out)
      return :bytes_row
    }
    ".damaged" => {
      if @stage is not :lines(_) { fail @misplaced() }
      read_hex(operands, edit out)
    }
    else => fail Problem.unknown_line
  }

  :other
}

// The first word, and the rest without the spaces around it.
fn cut_word(text: [u8]) -> ([u8], [u8]) {
  size = text.find_where(c => c.is_space()) else text.size
  (text[..size], text[size..].trim())
}

fn read_hex(operands: [u8], edit out: List<u8>) fails Problem {
  spec whole = file_syntax.hex_values(operands.word_list())
  claim (old out).is_prefix_of(out)
  claim if whole is some(bytes) { succeeds and out == old out + bytes }

  for word in operands.words() {
    invariant if whole is some(bytes) {
      file_syntax.hex_values(_rest.remaining()) is some(left) and out + left == old out + bytes
    }

    out.push(tokenizer.hex_byte(word) else fail Problem.bad_hex)
  }
}

fn FromListing.read_dialect(edit self, operands: [u8], edit out: List<u8>) fails Problem {
  claim (old out).is_prefix_of(out)
  claim if file_syntax.dialect_named(operands) is some(step) {
    succeeds and takes(step, @stage, old out, out)
  }

  (name, option) = cut_word(operands)
  has_signature = option.is_empty()
  if not has_signature and option != "no-signature" { fail Problem.unknown_dialect }
  if name == "none" {
    if not has_signature { fail Problem.no_signature_for_none }
    @stage = :raw_bytes
    return
  }

  dialect = Dialect.from_name(name.utf8_lossy()) else fail Problem.unknown_dialect
  if has_signature { out.extend(dialect.signature) }
  @stage = :lines(dialect)
}

fn FromListing.end_lines(edit self) fails Problem {
  if @stage is not :lines(_) { fail @misplaced() }
  @stage = :raw_bytes
}

// What's wrong with a line that belongs to another stage than this one.
fn FromListing.misplaced(self) -> Problem {
  match @stage {
    :start => :no_dialect
    :lines(_) => :bytes_before_end
    :raw_bytes => :line_after_end
  }
}
