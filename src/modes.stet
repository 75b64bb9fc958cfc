// The mode tables, which say what each byte of a line means where it stands.
//
// The mode depends only on the bytes before it in the line. Both directions step through the same
// table, so they agree on the mode however those bytes were spelled in the listing.
import ./dialects { Dialect, Keyword, NumberStyle, Token, max_keyword_size }
import ./dialects { byte_marker, page_byte, word_marker }
import ./trie { Match, Trie }

pub type Mode =
  | code  // where each line starts
  | name  // code after a letter, a digit or a point, where a digit doesn't start a number
  | string
  | remark       // lasts to the end of the line
  | items        // after DATA, up to a colon
  | item_string  // a string among those items
  | page         // the second byte of a two-byte keyword
  | byte_value   // the value of a one-byte number
  | word_low     // the two halves of a two-byte number
  | word_high

const mode_count = 10

pub fn Mode.is_text(self) -> Bool { self is :string | :remark | :items | :item_string }

fn Mode.is_string(self) -> Bool { self is :string | :item_string }

// How many bytes of a keyword or a number have already gone by.
pub fn Mode.depth(self) -> Size {
  match self {
    :page | :byte_value | :word_low => 1
    :word_high => 2
    else => 0
  }
}

// What a byte is. A keyword or a number of several bytes is known by its last one.
pub type Role =
  | character  // stands for itself, whatever follows it
  | initial    // a character that a keyword starts with
  | digit      // a character that an embedded number could start with
  | keyword
  | page_keyword
  | byte_number
  | word_number
  | opaque  // has no spelling by itself

// A keyword's letters are at the end of the array, since a listing is written from right to left.
pub data Letters { padded: [u8; max_keyword_size], size: LetterCount }
type LetterCount = u8 where it <= max_keyword_size

pub fn Letters.text(self) -> [u8] { @padded[max_keyword_size - @size..] }

type NextModes = [[Mode; 256]; mode_count]
type Roles = [[Role; 256]; mode_count]
type Spellings = [[Letters; 256]; 2]

// All that's needed to convert one dialect, in either direction.
pub type Tables {
  pub readonly numbers: NumberStyle,
  pub readonly trie: Trie,
  next_modes: NextModes,
  roles: Roles,
  letters: Spellings,  // by a keyword's last byte, with two-byte keywords second
}
  claim every mode: Mode {
    is_sound_row(mode, @roles[Int(mode)], @next_modes[Int(mode)])
  }
  claim are_fair(@numbers, @trie, @next_modes, @roles, @letters)

spec fn is_sound_row(mode: Mode, roles: [Role; 256], next_modes: [Mode; 256]) -> Bool {
  every byte: u8 { is_sound(mode, byte, roles[byte], next_modes[byte]) }
}

// What the lister relies on, of each entry in the tables.
spec fn is_sound(mode: Mode, byte: u8, role: Role, next: Mode) -> Bool {
  (if mode.is_text() {
    role == if is_plain(byte) { :character } else { :opaque }
  })
    and (if role is :page_keyword | :byte_number { mode.depth() == 1 })
    and (if role == :word_number { mode.depth() == 2 })
    and next.depth() <= mode.depth() + 1
}

// What the round trip and the rule about strings rely on. It depends on a dialect's keywords, so
// it's tested on each entry as the program is built.
fn are_fair(
  numbers: NumberStyle,
  trie: Trie,
  next_modes: NextModes,
  roles: Roles,
  letters: Spellings,
) -> Bool {
  every row in 0..mode_count {
    every byte in 0..256 {
      is_fair_step(numbers, Mode.all[row], u8(byte), next_modes[row][byte])
        and follows_quotes(Mode.all[row], u8(byte), next_modes[row][byte])
        and is_fair_role(numbers, trie, roles, letters, Mode.all[row], u8(byte))
    }
  }
}

// A keyword or a number of several bytes starts only in code, and only with its marker.
fn is_fair_step(numbers: NumberStyle, mode: Mode, byte: u8, next: Mode) -> Bool {
  is_code = mode is :code | :name
  match next {
    :page => is_code and byte == page_byte
    :byte_value => is_code and byte == byte_marker and numbers == :packed
    :word_low => is_code and byte == word_marker and numbers != :digits
    :word_high => mode == :word_low
    else => true
  }
}

// A quote opens or closes a string and nothing else does, except in a remark, which never ends, and
// in a keyword or a number.
fn follows_quotes(mode: Mode, byte: u8, next: Mode) -> Bool {
  if mode == :remark { return next == :remark }
  if mode.depth() > 0 { return not next.is_text() }
  next.is_string() == (mode.is_string() != (byte == '"'))
}

fn is_fair_role(
  numbers: NumberStyle,
  trie: Trie,
  roles: Roles,
  letters: Spellings,
  mode: Mode,
  byte: u8,
) -> Bool {
  role = roles[Int(mode)][byte]
  if mode == :code and byte.is_digit() and numbers != :digits { return role == :digit }
  match role {
    :character | :initial | :digit => is_plain(byte)
    :keyword => mode is :code | :name and is_spelling(trie, roles, letters[0][byte].text(), byte)
    :page_keyword =>
      mode == :page and is_spelling(trie, roles, letters[1][byte].text(), page_token(byte))
    :byte_number => mode == :byte_value
    :word_number => mode == :word_high
    :opaque => true
  }
}

// Whether the word is read as this token, both in code and between braces.
fn is_spelling(trie: Trie, roles: Roles, word: [u8], token: Token) -> Bool {
  word.size >= 2
    and word.all(c => is_plain(c) and c != '}')
    and word[0] is not ('$' | '#' | '=')
    and roles[Int(Mode.code)][word[0]] == :initial
    and roles[Int(Mode.name)][word[0]] == :initial
    and trie.longest_match(word) == Match { token, size: word.size }
}

const wren_tables = build_tables(:wren)
const heron_tables = build_tables(:heron)
const magpie_tables = build_tables(:magpie)

pub fn Tables.of(dialect: Dialect) -> read Tables {
  match dialect {
    :wren => wren_tables
    :heron => heron_tables
    :magpie => magpie_tables
  }
}

pub fn Tables.next_mode(self, mode: Mode, byte: u8) -> Mode { @next_modes[Int(mode)][byte] }

// The mode after some bytes that start in `mode`.
pub spec fn Tables.mode_after(self, mode: Mode, bytes: [u8]) -> Mode {
  last = bytes.last() else return mode
  @next_mode(@mode_after(mode, bytes[..bytes.size - 1]), last)
}

pub fn Tables.role(self, mode: Mode, byte: u8) -> Role { @roles[Int(mode)][byte] }

pub fn Tables.letters_of(self, is_paged: Bool, last_byte: u8) -> read Letters {
  @letters[Int(is_paged)][last_byte]
}

// Whether a byte can be written as itself. An opening brace can't, since it starts an escape.
pub fn is_plain(byte: u8) -> Bool { byte is ' '..='~' and byte != '{' }

// This runs as the program is built, so a dialect that doesn't pass its tests stops the build.
fn build_tables(dialect: Dialect) -> Tables {
  keywords = dialect.keywords()
  var next_modes = [[Mode.code; 256]; mode_count], roles = [[Role.opaque; 256]; mode_count]
  for row in 0..mode_count {
    invariant every done in 0..row { is_sound_row(Mode.all[done], roles[done], next_modes[done]) }

    (roles[row], next_modes[row]) = build_row(dialect, keywords, Mode.all[row])
  }

  var letters = [[Letters { padded: [0; max_keyword_size], size: 0 }; 256]; 2]
  for keyword in keywords {
    edit entry = letters[Int(keyword.token > 0xFF)][u8.wrap(keyword.token)]
    entry.size = u8(keyword.spelling.size)
    entry.padded[max_keyword_size - keyword.spelling.size..].copy_from(keyword.spelling)
  }

  numbers = dialect.numbers
  trie = Trie(keywords)
  if not are_fair(numbers, trie, next_modes, roles, letters) {
    panic("with these keywords, a listing could be read back as other bytes")
  }

  Tables { numbers, trie, next_modes, roles, letters }
}

fn build_row(dialect: Dialect, keywords: [Keyword], mode: Mode) -> ([Role; 256], [Mode; 256]) {
  claim is_sound_row(mode, result.0, result.1)

  var roles = [Role.opaque; 256], next_modes = [Mode.code; 256]
  for byte in 0..256 {
    roles[byte] = role_of(dialect, keywords, mode, u8(byte))
    next_modes[byte] = next_mode_of(dialect, keywords, mode, u8(byte))
  }

  (roles, next_modes)
}

fn next_mode_of(dialect: Dialect, keywords: [Keyword], mode: Mode, byte: u8) -> Mode {
  match mode {
    :code | :name => next_mode_in_code(dialect, keywords, byte)
    :string => if byte == '"' { :code } else { :string }
    :remark => :remark
    :items => if byte == '"' { :item_string } else if byte == ':' { :code } else { :items }
    :item_string => if byte == '"' { :items } else { :item_string }
    :word_low => :word_high
    :page | :byte_value | :word_high => :code
  }
}

fn next_mode_in_code(dialect: Dialect, keywords: [Keyword], byte: u8) -> Mode {
  if keywords.first_where(keyword => keyword.token == byte) is some(keyword) {
    if keyword.spelling == dialect.remark_keyword { return :remark }
    return if dialect.data_keyword() == keyword.spelling[..] { :items } else { :code }
  }

  match byte {
    '"' => :string
    '\'' if dialect.has_apostrophe_remarks() => :remark
    'A'..='Z' | 'a'..='z' | '0'..='9' | '.' => :name
    dialects.page_byte if keywords.any(keyword => keyword.token > 0xFF) => :page
    dialects.byte_marker if dialect.numbers == :packed => :byte_value
    dialects.word_marker if dialect.numbers != :digits => :word_low
    else => :code
  }
}

fn role_of(dialect: Dialect, keywords: [Keyword], mode: Mode, byte: u8) -> Role {
  match mode {
    :code | :name => if has_token(keywords, byte) {
      :keyword
    } else if not is_plain(byte) {
      :opaque
    } else if keywords.any(keyword => keyword.spelling.bytes.first() == byte) {
      :initial
    } else if mode == :code and byte.is_digit() and dialect.numbers != :digits {
      :digit
    } else {
      :character
    }
    :string | :remark | :items | :item_string => if is_plain(byte) { :character } else { :opaque }
    :page => if has_token(keywords, page_token(byte)) { :page_keyword } else { :opaque }
    :byte_value => :byte_number
    :word_low => :opaque
    :word_high => :word_number
  }
}

fn page_token(second_byte: u8) -> Token { (Token(page_byte) << 8) | second_byte }

fn has_token(keywords: [Keyword], token: Token) -> Bool {
  keywords.any(keyword => keyword.token == token)
}

// Whether the word is read as this token, both in code and between braces.
pub spec fn Tables.spells(self, word: [u8], token: Token) -> Bool {
  2 <= word.size <= max_keyword_size
    and (every c in word { is_plain(c) and c != '}' })
    and word[0] is not ('$' | '#' | '=')
    and @role(:code, word[0]) == :initial
    and @role(:name, word[0]) == :initial
    and @trie.keyword_size(word) == word.size
    and @trie.token_of(word) == token
}

pub proof fn entry_is_fair(tables: Tables, mode: Mode, byte: u8) {
  spec role = tables.role(mode, byte)
  claim if role is :character | :initial | :digit { is_plain(byte) }
  claim if role == :keyword {
    mode is :code | :name and tables.spells(tables.letters_of(false, byte).text(), byte)
  }

  claim if role == :page_keyword {
    mode == :page and tables.spells(tables.letters_of(true, byte).text(), page_token(byte))
  }

  claim if role == :byte_number { mode == :byte_value }
  claim if role == :word_number { mode == :word_high }
  claim if mode == :code and byte.is_digit() and tables.numbers != :digits { role == :digit }
  claim is_fair_step(tables.numbers, mode, byte, tables.next_mode(mode, byte))
  claim follows_quotes(mode, byte, tables.next_mode(mode, byte))
}

pub proof fn modes_join(tables: Tables, mode: Mode, first: [u8], second: [u8]) {
  claim tables.mode_after(mode, first + second)
    == tables.mode_after(tables.mode_after(mode, first), second)
}

// How many quotes a line's first bytes have. One that's part of a number or a keyword isn't a
// quote.
pub spec fn Tables.quote_count(self, bytes: [u8]) -> Int {
  claim result >= 0

  last = bytes.last() else return 0
  before = bytes[..bytes.size - 1]
  @quote_count(before) + if last == '"' and @mode_after(:code, before).depth() == 0 { 1 } else { 0 }
}

// A byte is only taken for part of a number or a keyword if it's right after a marker.
pub proof fn only_markers_hide_quotes(tables: Tables, bytes: [u8]) {
  claim if tables.mode_after(:code, bytes).depth() > 0 {
    bytes is [.., 0x0E | 0x0F | 0xFF] | [.., 0x0E, _]
  }
}

// Outside a remark, a byte is in a string just if an odd number of quotes come before it.
pub proof fn strings_are_between_quotes(tables: Tables, bytes: [u8]) {
  spec mode = tables.mode_after(:code, bytes)
  claim mode == :remark or mode.is_string() == (tables.quote_count(bytes) % 2 == 1)

  if bytes.last() is some(last) {
    before = bytes[..bytes.size - 1]
    strings_are_between_quotes(tables, before)
  }
}
