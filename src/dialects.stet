// The three dialects. They store lines in the same way, and differ in their keywords, their
// numbers and what starts a remark or DATA.

// A keyword as it's stored. One that takes two bytes has the page byte in its high half.
pub type Token = u16

pub const max_keyword_size = 8
pub type Spelling = Text where 2 <= it.size <= max_keyword_size
pub data Keyword { spelling: Spelling, token: Token }

// The first byte of every two-byte keyword.
pub const page_byte: u8 = 0xFF

// These bytes come before an embedded number of one byte, and one of two with its low byte first.
pub const byte_marker: u8 = 0x0F
pub const word_marker: u8 = 0x0E

// How a whole number in a statement is stored.
pub type NumberStyle =
  | digits    // as it was typed
  | packed    // as an embedded number, of one byte if it fits
  | shadowed  // as it was typed, and then as an embedded number of two bytes, which is what counts

pub const signature_size = 3

pub table Dialect | signature: [u8; signature_size] | numbers: NumberStyle | remark_keyword: Str {
  wren            | [0xB1, 0x2D, 'W']               | :digits              | "REM"
  heron           | [0xB1, 0x2D, 'H']               | :packed              | "REM"
  magpie          | [0xB1, 0x2D, 'M']               | :shadowed            | "NOTE"
}

pub fn Dialect.of_signature(bytes: [u8]) -> Dialect? {
  for dialect in Dialect.all {
    if bytes.starts_with(dialect.signature) { return dialect }
  }

  none
}

pub fn Dialect.has_apostrophe_remarks(self) -> Bool { self == :heron }

// A keyword's position in these lists is its token, so new ones go at the end.
pub fn Dialect.keywords(self) -> List<Keyword> {
  match self {
    :wren => numbered(0x80, [
      "END", "FOR", "NEXT", "DATA", "INPUT", "DIM", "READ", "LET",
      "GOTO", "RUN", "IF", "RESTORE", "GOSUB", "RETURN", "REM", "STOP",
      "ON", "WAIT", "LOAD", "SAVE", "POKE", "PRINT", "LIST", "CLS",
      "CALL", "GET", "NEW", "TAB", "TO", "GO", "THEN", "NOT",
      "STEP", "AND", "OR", "SGN", "INT", "ABS", "SQR", "RND",
      "PEEK", "LEN", "STR$", "VAL", "ASC", "CHR$", "LEFT$", "RIGHT$",
      "MID$",
    ])
    :heron => numbered(0x80, [
      "PRINT", "INPUT", "LET", "IF", "THEN", "ELSE", "FOR", "TO",
      "STEP", "NEXT", "WHILE", "WEND", "GOTO", "GOSUB", "RETURN", "ON",
      "END", "STOP", "REM", "DATA", "READ", "RESTORE", "DIM", "DEF",
      "DEFINT", "FN", "CLS", "LOCATE", "COLOR", "PLOT", "LINE", "SOUND",
      "POKE", "OUT", "RUN", "AND", "OR", "XOR", "NOT", "MOD",
      "<=", ">=", "<>",
    ])
      + numbered(0xFF80, [
        "ABS", "SGN", "INT", "SQR", "RND", "SIN", "COS", "PEEK",
        "INP", "LOC", "LEN", "VAL", "ASC", "CHR$", "STR$", "LEFT$",
        "RIGHT$", "MID$", "INKEY$", "INPUT$",
      ])
    :magpie => numbered(0xC0, [
      "NOTE", "SAY", "ASK", "SET", "IF", "THEN", "ELSE", "FOR",
      "TO", "BY", "NEXT", "REPEAT", "UNTIL", "GO TO", "GO SUB", "RETURN",
      "HALT", "DATA", "READ", "DIM", "WIPE", "INK", "PAPER", "AT",
      "DOT", "DRAW", "CHIRP", "PAUSE", "POKE", "AND", "OR", "NOT",
      "<=", ">=", "<>",
    ])
      + numbered(0xFF01, [
        "ABS", "INT", "ROOT", "DICE", "PEEK", "SIZE", "CODE", "CHAR$",
        "TEXT$", "INKEY$", "ATTR", "SCREEN$", "SHUFFLE", "CONTINUE",
      ])
  }
}

// The keyword that starts items which are stored as they were typed. Magpie's DATA holds ordinary
// expressions.
pub fn Dialect.data_keyword(self) -> Str? {
  if self == :magpie { none } else { "DATA" }
}

// This runs as the program is built, so a keyword that doesn't fit stops the build.
fn numbered(first: Token, spellings: [Str]) -> List<Keyword> {
  List.filled_by(spellings.size, i => Keyword {
    spelling: Spelling.of(spellings[i]) else panic("a keyword is too short or too long"),
    token: Token.of(first + i) else panic("there are too many keywords"),
  })
}
