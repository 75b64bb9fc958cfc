// Lemmas that say how each form that the lister writes is read, whatever text follows it.
part of lister

// A character in braces is always read as itself, and a bare one is unless it starts a keyword or a
// number.
proof fn reads_character(tables: Tables, mode: Mode, c: u8, rest: [u8]) {
  spec role = tables.role(mode, c)

  require is_plain(c)

  claim adds_piece(tables, mode, [c], rest, braced([c]) + rest)
  claim if (role != :initial or tables.trie.keyword_size([c] + rest) == 0)
      and (role != :digit or number_size([c] + rest) == 0) {
    adds_piece(tables, mode, [c], rest, [c] + rest)
  }
}

proof fn reads_keyword(tables: Tables, mode: Mode, word: [u8], token: Token, rest: [u8]) {
  require mode is :code | :name, tables.spells(word, token)
  claim adds_piece(tables, mode, token_bytes(token), rest, keyword_text(tables, word, rest) + rest)
}

proof fn reads_number_escape(
  tables: Tables,
  mode: Mode,
  kind: u8,
  value: u16,
  bytes: [u8],
  rest: [u8],
) {
  require (kind == '#'
      and tables.numbers == :packed
      and value <= 0xFF
      and bytes == [byte_marker, u8(value)])
    or (kind == '=' and tables.numbers != :digits and bytes == word_bytes(value))
  claim adds_piece(tables, mode, bytes, rest, braced([kind] + decimal(value)) + rest)
}

proof fn reads_number(tables: Tables, value: u16, rest: [u8]) {
  spec digits = decimal(value)

  require tables.numbers != :digits

  claim value_of_digits(digits, 10) == value
  claim if number_size(digits + rest) == digits.size {
    adds_piece(tables, :code, number_bytes(tables.numbers, digits), rest, digits + rest)
  }
}

// A piece before the text of `body[to..]` makes the text of `body[from..]`.
proof fn extends_line(tables: Tables, body: [u8], from: Int, to: Int, before: [u8], after: [u8]) {
  spec mode = tables.mode_after(:code, body[..from])

  require 0 <= from < to <= body.size
  require bytes_of(tables, tables.mode_after(:code, body[..to]), before) == body[to..]
  require adds_piece(tables, mode, body[from..to], before, after)

  claim bytes_of(tables, mode, after) == body[from..]
  claim if is_printable(before) { is_printable(after) }

  modes.modes_join(tables, :code, body[..from], body[from..to])
}

// The text of `body[from..]` expands none of the bytes that are in a string, a remark or DATA.
spec fn leaves_text_alone(tables: Tables, body: [u8], from: Int, text: [u8]) -> Bool {
  require 0 <= from <= body.size

  every at in from..body.size {
    if tables.mode_after(:code, body[..at]).is_text() {
      is_unexpanded(
        body[at],
        text_for(tables, tables.mode_after(:code, body[..from]), text, at - from),
      )
    }
  }
}

// The prover can do without this lemma, but only by a long search.
proof fn extends_text(tables: Tables, body: [u8], from: Int, to: Int, before: [u8], after: [u8]) {
  require 0 <= from < to <= body.size

  spec mode = tables.mode_after(:code, body[..from])

  require leaves_text_alone(tables, body, to, before)
  require adds_piece(tables, mode, body[from..to], before, after)
  require every at in from..to {
    if tables.mode_after(:code, body[..at]).is_text() {
      is_unexpanded(body[at], after[..after.size - before.size])
    }
  }

  claim leaves_text_alone(tables, body, from, after)

  modes.modes_join(tables, :code, body[..from], body[from..to])
}
