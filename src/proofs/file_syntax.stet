// Lemmas for putting a listing together from its lines, and taking it apart.
part of file_syntax

pub proof fn first_line(line: [u8], rest: [u8]) {
  require is_printable(line)

  spec text = line + ['\n'] + rest
  claim text.find('\n') == line.size and text[..line.size] == line and text[line.size + 1..] == rest

  prove text[line.size] == '\n'
}

pub proof fn one_comment(before: [u8], line: [u8]) {
  require line is [';', ..] and is_tidy(line)
  claim adds_comments(before, before + line + ['\n'])

  first_line(line, [])
  prove (before + line + ['\n'])[before.size..] == line + ['\n'] + []
}

proof fn comments_join(first: [u8], second: [u8]) {
  require are_comments(first), are_comments(second)
  decreases first.size
  claim are_comments(first + second)

  if first.find('\n') is some(size) {
    prove first + second == first[..size] + ['\n'] + (first[size + 1..] + second)
    first_line(first[..size], first[size + 1..] + second)
    comments_join(first[size + 1..], second)
  }
}

pub proof fn more_comments(a: [u8], b: [u8], c: [u8]) {
  about adds_comments(a, b), adds_comments(b, c)
  claim if adds_comments(a, b) and adds_comments(b, c) { adds_comments(a, c) }

  if adds_comments(a, b) and adds_comments(b, c) {
    prove c[a.size..] == b[a.size..] + c[b.size..]
    comments_join(b[a.size..], c[b.size..])
  }
}
