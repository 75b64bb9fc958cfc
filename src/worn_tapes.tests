// Salvages generated files, and compares their listings with a slow model of README.md's guess. The
// model sees the whole file, and gets the text and notes of its lines from `list` with no option.
import random
import ./dialects { Dialect }
import ./files { end_bytes, line_bytes }
import ./pieces { byte_by_byte, file_of, listing_of }

data WholeLine { number: Int, end: Int }

fn whole_line(file: [u8], at: Int) -> WholeLine? {
  [high, low, length, ..] = file[at..] else return none
  line = WholeLine { number: 256 * Int(high) + low, end: at + 3 + length }
  if line.number != 0xFFFF and line.end <= file.size { line } else { none }
}

fn is_run(file: [u8], start: Int) -> Bool {
  var numbers = List<Int>(), at = start
  while numbers.size < 8 and whole_line(file, at) is some(line) {
    if numbers.any(earlier => earlier >= line.number) { return false }
    numbers.push(line.number)
    at = line.end
  }

  match numbers.size {
    8 => true
    0 => file[at..] == end_bytes
    else => file[at..].starts_with(end_bytes)
  }
}

fn hides(file: [u8], start: Int) -> Bool {
  for at in start + 1..(whole_line(file, start)?.end else file.size) {
    if is_run(file, at) { return true }
  }

  false
}

fn is_damage(file: [u8], at: Int, last_number: Int) -> Bool {
  if file[at..].starts_with(end_bytes) or is_run(file, at) { return false }
  hides(file, at) or (whole_line(file, at) is some(line) and line.number <= last_number)
}

fn end_of_damage(file: [u8], start: Int) -> Int {
  for at in start..file.size {
    if is_run(file, at) and (file[at..] == end_bytes or not hides(file, at)) { return at }
  }

  file.size
}

fn damage_text(file: [u8], start: Int, stop: Int) -> Text {
  var text = if start < stop { "; note: damage starts at offset {start}\n" } else { "" }
  for row in file[start..stop].chunks(16) {
    hex = row.map(byte => Int(byte).hex(2).upper_ascii()).join(" ")
    shown = row.map(byte => if byte is ' '..='~' { byte } else { u8('.') }).utf8_lossy()
    text.add(".damaged {hex.pad_end(47)}  ; |{shown}|\n")
  }

  text
}

// What `list` writes for these bytes of a file, if the last line that it listed was `previous`.
fn listing_after(dialect: Dialect, previous: [u8], bytes: [u8]) -> Text {
  head = concat([dialect.signature, previous])
  listing_of(head + bytes)[listing_of(head + end_bytes).size - ".end\n".size..]
}

fn expected_listing(dialect: Dialect, file: [u8]) -> Text {
  var text = ".dialect {dialect.name}\n", at = 3, previous = List<u8>()
  if not file.starts_with(dialect.signature) {
    at = end_of_damage(file, 0)
    text = ".dialect {dialect.name} no-signature\n"
      + "; note: the file doesn't start with {dialect.name}'s signature\n"
      + damage_text(file, 0, at)
  }

  loop {
    if is_damage(file, at, whole_line(previous, 0)?.number else -1) {
      stop = end_of_damage(file, at)
      text.add(damage_text(file, at, stop))
      at = stop
    }

    line = whole_line(file, at) else return text + listing_after(dialect, previous, file[at..])
    text.add(listing_after(dialect, previous, file[at..line.end] + end_bytes).trim_suffix(".end\n"))
    previous = file[at..line.end]
    at = line.end
  }
}

// Most bytes are small or FF, so that chance makes lines and runs of them.
fn odd_bytes(edit rng: random.Rng, count: Int) -> List<u8> {
  List.filled_by(count, _ => if rng.below(8) == 0 {
    0xFF
  } else {
    u8(rng.below(rng.below(40) + 1))
  })
}

// Whole lines with rising numbers. In some programs they're all nearly full, so that a run is as
// long as it can be.
fn sound_lines(edit rng: random.Rng) -> List<u8> {
  (shortest, longest) = [(0, 3), (0, 30), (0, 255), (254, 255)][rng.below(4)]
  var lines = List<u8>(), number = rng.below(2) * rng.below(60_000)
  for _ in 0..rng.below(if longest < 255 { 300 } else { 30 }) {
    size = shortest + rng.below(longest - shortest + 1)
    lines.append(line_bytes(number, odd_bytes(edit rng, size)))
    number += 1 + rng.below(10)
  }

  lines
}

fn worn_file(edit rng: random.Rng, dialect: Dialect) -> List<u8> {
  var file = concat([dialect.signature, sound_lines(edit rng), end_bytes])
  for _ in 0..rng.below(5) {
    at = if rng.below(6) == 0 { min(rng.below(4), file.size) } else { rng.below(file.size + 1) }
    next = min(at + 1, file.size)
    file = match rng.below(6) {
      0 => file[..at] + file[next..]
      1 => file[..at] + odd_bytes(edit rng, 1) + file[next..]
      2 => file[..at] + odd_bytes(edit rng, rng.below(50)) + file[at..]
      3 => file[..at] + sound_lines(edit rng) + file[at..]
      4 => file + odd_bytes(edit rng, rng.below(5))
      else => copy file[..at]
    }
  }

  file
}

fn expect_listed_as_modeled(dialect: Dialect, file: [u8], sizes: [Int]) {
  text = listing_of(file, :as_dialect(dialect))
  expect text == expected_listing(dialect, file)
  expect listing_of(file, :as_dialect(dialect), sizes) == text
  expect file_of(text) == file
  expect file_of(text.replace("\n", "\r\n")) == file

  alone = match Dialect.of_signature(file) {
    some(own) => if own == dialect { text } else { expected_listing(own, file) }
    none => listing_of(file)
  }

  expect listing_of(file, :on, sizes) == alone
  expect file_of(alone) == file
}

test "a worn file is listed as the model says, however it arrives, and comes back" {
  seed = each(0..200)
  var rng = random.new(u64(seed))
  dialect = Dialect.all[seed % 3]
  file = worn_file(edit rng, dialect)
  expect_listed_as_modeled(dialect, file, List.filled(file.size, [1, 17, 1000][rng.below(3)]))
}

test "any bytes are salvaged as the model says, and come back" (
  dialect: Dialect,
  is_signed: Bool,
  bytes: List<u8>,
) {
  file = if is_signed { concat([dialect.signature, bytes]) } else { bytes }
  expect_listed_as_modeled(dialect, file, byte_by_byte(file))
}

test "every file of up to seven bytes that are 00, 01 or FF is salvaged as the model says" {
  size = each(0..=7)
  for choice in 0..3.pow(size) {
    bytes = List.filled_by(size, at => [u8(0), 1, 0xFF][choice / 3.pow(at) % 3])
    expect_listed_as_modeled(:wren, bytes, [1, 1, 1])
    expect_listed_as_modeled(:wren, concat([Dialect.wren.signature, bytes]), [1, 1, 1])
  }
}

// The first line of one run hides, at its last byte, another that's as long as a run can be.
test "salvage waits for its whole lookahead at each byte of a row of damage" {
  decoy = line_bytes(1, List.filled(254, u8(0xFF)), missing: 1)
  var hidden = List.filled_by(9, at => line_bytes(2 + at, "X".repeat(255))).flatten()

  // These are the short run's second line too.
  hidden[1..7].copy_from([2, 255, 1, 'X', 0xFF, 0xFF])
  file = concat(["?".repeat(each(0..=32)), decoy, hidden])
  start = file.size - hidden.size - decoy.size
  for at in 0..=decoy.size {
    expect is_run(file, start + at) == (at == 0 or at == decoy.size)
  }

  expect_listed_as_modeled(:wren, file, byte_by_byte(file))
}

test "salvage never touches a sound file" (seed: u64, dialect: Dialect, after: List<u8>) {
  var rng = random.new(seed)
  file = concat([dialect.signature, sound_lines(edit rng), end_bytes, after])
  sizes = List.filled(file.size, 1 + rng.below(300))
  expect listing_of(file, :on, sizes) == listing_of(file)
  expect listing_of(file, :as_dialect(dialect), sizes) == listing_of(file)
}
