// What a whole listing stands for, as README.md gives it. The spec functions leave out what only an
// editor would add: blank lines, tabs, CR LF, a byte-order mark, and long or non-ASCII comments.
part proofs/file_syntax

import ./dialects { Dialect }
import ./layout { max_body_size }
import ./modes { Tables }
import ./syntax { bytes_of, hex_value, is_printable }

// This is well above the longest line that can be tokenized. Only a comment can be longer.
pub const max_listing_line_size = 4096

// How far a listing has got.
pub type Stage = start | lines(Dialect) | raw_bytes

// The stage after some lines, and the bytes that they stand for.
pub spec data Step { stage: Stage, bytes: List<u8> }

// The same, with the start of a line whose end hasn't come yet.
pub spec data Progress { stage: Stage, bytes: List<u8>, rest: List<u8> }

pub spec fn read_lines(stage: Stage, text: [u8]) -> Progress? {
  decreases text.size

  size = text.find('\n') else {
    return if text.size <= max_listing_line_size {
      Progress { stage, bytes: [], rest: text }
    } else {
      none
    }
  }

  step = try read_line(stage, text[..size])
  after_bytes(step.bytes, read_lines(step.stage, text[size + 1..]))
}

pub spec fn after_bytes(bytes: [u8], later: Progress?) -> Progress? {
  progress = try later
  Progress { ..progress, bytes: bytes + progress.bytes }
}

pub spec fn read_line(stage: Stage, line: [u8]) -> Step? {
  opaque

  claim if result is not none { is_tidy(line) }

  if not is_tidy(line) { return none }
  match line {
    [';', ..] => Step { stage, bytes: [] }
    ['0'..='9', ..] => Step { stage, bytes: try program_line(stage, line) }
    ['.', ..] => directive(stage, line.cut(';').0)
    else => none
  }
}

pub spec fn program_line(stage: Stage, line: [u8]) -> [u8]? {
  opaque

  :lines(dialect) = stage else return none
  digits = line[..line.find_or_end(' ')]
  number = try digits.parse_digits(10)
  body = try bytes_of(Tables.of(dialect), :code, line[min(digits.size + 1, line.size)..])
  if not (0 <= number < 0xFFFF) or body.size > max_body_size { return none }
  [u8(number / 256), u8(number % 256), u8(body.size)] + body
}

pub spec fn directive(stage: Stage, line: [u8]) -> Step? {
  opaque

  name_size = line.find_where(c => c.is_space()) else line.size
  name = line[..name_size]
  operands = line[name_size..].trim()
  match stage {
    :start => if name == ".dialect" { dialect_named(operands) } else { none }
    :lines(_) => if name == ".end" and operands.size == 0 {
      Step { stage: :raw_bytes, bytes: [0xFF, 0xFF] }
    } else if name == ".cut" and operands.size == 0 {
      Step { stage: :raw_bytes, bytes: [] }
    } else if name == ".damaged" {
      Step { stage, bytes: try hex_values(operands.word_list()) }
    } else {
      none
    }
    :raw_bytes => if name == ".bytes" {
      Step { stage, bytes: try hex_values(operands.word_list()) }
    } else {
      none
    }
  }
}

pub spec fn dialect_named(name: [u8]) -> Step? {
  if name == "wren" {
    return Step { stage: :lines(:wren), bytes: [0xB1, 0x2D, 'W'] }
  }

  if name == "heron" {
    return Step { stage: :lines(:heron), bytes: [0xB1, 0x2D, 'H'] }
  }

  if name == "magpie" {
    return Step { stage: :lines(:magpie), bytes: [0xB1, 0x2D, 'M'] }
  }

  if name == "wren no-signature" { return Step { stage: :lines(:wren), bytes: [] } }
  if name == "heron no-signature" { return Step { stage: :lines(:heron), bytes: [] } }
  if name == "magpie no-signature" { return Step { stage: :lines(:magpie), bytes: [] } }
  if name == "none" { Step { stage: :raw_bytes, bytes: [] } } else { none }
}

pub spec fn hex_values(words: [List<u8>]) -> [u8]? {
  first = words.first() else return []
  [try hex_value(first)] + try hex_values(words[1..])
}

// The text is whole lines, which lead from one stage to another and stand for these bytes.
pub spec fn stands_for(text: [u8], from: Stage, to: Stage, bytes: [u8]) -> Bool {
  read_lines(from, text) == Progress { stage: to, bytes, rest: [] }
}

// The same, of what was added to the text `before`.
pub spec fn adds_lines(before: [u8], after: [u8], from: Stage, to: Stage, bytes: [u8]) -> Bool {
  opaque

  claim if before == after and from == to and bytes.size == 0 { result }
  claim if result {
    before.size <= after.size and is_ascii_lines(after[before.size..])
  } by {
    lines_are_ascii(after[before.size..], from)
  }

  before.is_prefix_of(after) and stands_for(after[before.size..], from, to, bytes)
}

// Whole lines that are all comments, and that can't act on a terminal.
pub spec fn are_comments(text: [u8]) -> Bool {
  decreases text.size

  size = text.find('\n') else return text.size == 0
  text[0] == ';' and is_tidy(text[..size]) and are_comments(text[size + 1..])
}

// Each CR before `end` comes right before a line feed, or is the text's last byte.
pub spec fn crs_end_lines(text: [u8], end: Int) -> Bool {
  every at in 0..min(end, text.size - 1) {
    if text[at] == '\r' { text[at + 1] == '\n' }
  }
}

// Whether a line starts at `at`, and is the text's last, with no line feed to end it.
pub spec fn starts_last_line(text: [u8], at: Int) -> Bool {
  0 <= at <= text.size and (at == 0 or text[at - 1] == '\n') and not text[at..].has('\n')
}

// Whether the text stops inside a `.bytes` row, of which more may have been lost.
pub spec fn stops_in_row(text: [u8]) -> Bool {
  text.last() != '\r' and any at in 0..text.size {
    starts_last_line(text, at) and text[at..].starts_with(".bytes")
  }
}

pub spec fn is_tidy(line: [u8]) -> Bool {
  line.size <= max_listing_line_size and is_printable(line)
}

pub spec fn is_ascii_lines(text: [u8]) -> Bool {
  every c in text { ' ' <= c <= '~' or c == '\n' }
}

pub spec fn adds_comments(before: [u8], after: [u8]) -> Bool {
  opaque

  claim if before == after { result }

  before.is_prefix_of(after) and are_comments(after[before.size..])
}
