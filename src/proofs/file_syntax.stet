// Lemmas for putting a listing together from its lines, and taking it apart.
part of file_syntax

pub proof fn first_line(line: [u8], rest: [u8]) {
  require is_printable(line)

  spec text = line + ['\n'] + rest
  claim text.find('\n') == line.size and text[..line.size] == line and text[line.size + 1..] == rest
}

pub proof fn one_comment(before: [u8], line: [u8]) {
  require line is [';', ..] and is_tidy(line)
  claim adds_comments(before, before + line + ['\n'])
}

proof fn comments_join(first: [u8], second: [u8]) {
  require are_comments(first), are_comments(second)
  decreases first.size
  claim are_comments(first + second)

  if first.find('\n') is some(size) { comments_join(first[size + 1..], second) }
}

pub proof fn more_comments(a: [u8], b: [u8], c: [u8]) {
  about adds_comments(a, b), adds_comments(b, c)
  claim if adds_comments(a, b) and adds_comments(b, c) { adds_comments(a, c) }

  if adds_comments(a, b) and adds_comments(b, c) { comments_join(b[a.size..], c[b.size..]) }
}

// It makes no difference where the text is cut into pieces.
pub proof fn read_in_two(stage: Stage, first: [u8], second: [u8]) {
  decreases first.size
  claim if read_lines(stage, first) is some(progress) {
    read_lines(stage, first + second)
      == after_bytes(progress.bytes, read_lines(progress.stage, progress.rest + second))
  } else {
    read_lines(stage, first + second) is none
  }

  text = first + second
  if first.find('\n') is some(size) {
    prove text[size] == '\n' and text.find('\n') == size
    if read_line(stage, first[..size]) is some(step) {
      read_in_two(step.stage, first[size + 1..], second)
    }
  }
}

pub proof fn one_line(before: [u8], line: [u8], from: Stage, to: Stage, bytes: [u8]) {
  require read_line(from, line) == Step { stage: to, bytes }

  spec after = before + line + ['\n']
  claim adds_lines(before, after, from, to, bytes)
}

pub proof fn more_lines(
  a: [u8],
  b: [u8],
  c: [u8],
  from: Stage,
  middle: Stage,
  to: Stage,
  first: [u8],
  second: [u8],
) {
  require adds_lines(a, b, from, middle, first), adds_lines(b, c, middle, to, second)
  claim adds_lines(a, c, from, to, first + second)

  read_in_two(from, b[a.size..], c[b.size..])
}

// The same, when the lines stand for more and more of one input.
pub proof fn next_lines(
  a: [u8],
  b: [u8],
  c: [u8],
  from: Stage,
  middle: Stage,
  to: Stage,
  input: [u8],
  used: Int,
  end: Int,
) {
  require 0 <= used <= end <= input.size
  require adds_lines(a, b, from, middle, input[..used]),
    adds_lines(b, c, middle, to, input[used..end])
  claim adds_lines(a, c, from, to, input[..end])

  more_lines(a, b, c, from, middle, to, input[..used], input[used..end])
}

// The same, when the new lines were written to an empty buffer.
pub proof fn next_piece(
  listing: [u8],
  piece: [u8],
  middle: Stage,
  to: Stage,
  file: [u8],
  used: Int,
  end: Int,
) {
  require 0 <= used <= end <= file.size
  require adds_lines([], listing, :start, middle, file[..used]),
    adds_lines([], piece, middle, to, file[used..end])
  claim adds_lines([], listing + piece, :start, to, file[..end])
}

proof fn comments_are_skipped(text: [u8], stage: Stage) {
  require are_comments(text)
  decreases text.size
  claim stands_for(text, stage, stage, [])

  if text.find('\n') is some(size) { comments_are_skipped(text[size + 1..], stage) }
}

// Comments after some lines change nothing.
pub proof fn then_comments(a: [u8], b: [u8], c: [u8], from: Stage, to: Stage, bytes: [u8]) {
  about adds_lines(a, b, from, to, bytes), adds_comments(b, c)
  spec is_chain = adds_lines(a, b, from, to, bytes) and adds_comments(b, c)
  claim if is_chain { adds_lines(a, c, from, to, bytes) }

  if is_chain {
    comments_are_skipped(c[b.size..], to)
    more_lines(a, b, c, from, to, to, bytes, [])
  }
}

// Nor does a comment ahead of a whole listing.
pub proof fn comment_first(line: [u8], listing: [u8], file: [u8]) {
  require line is [';', ..] and is_tidy(line), stands_for(listing, :start, :raw_bytes, file)
  claim stands_for(line + ['\n'] + listing, :start, :raw_bytes, file)
}

proof fn lines_are_ascii(text: [u8], stage: Stage) {
  require read_lines(stage, text) is some(progress) and progress.rest.size == 0
  decreases text.size
  claim is_ascii_lines(text)

  if text.find('\n') is some(size) and read_line(stage, text[..size]) is some(step) {
    lines_are_ascii(text[size + 1..], step.stage)
  }
}
