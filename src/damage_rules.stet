// README.md's rules for finding the lines of a damaged file. This is only for claims: salvage.stet
// is proved to follow it. Each function takes all of the file from some place on.

spec fn number_of(line: [u8]) -> Int {
  if line.size < 2 { 0 } else { 256 * line[0] + line[1] }
}

spec fn size_of(line: [u8]) -> Int {
  if line.size < 3 { 3 } else { 3 + line[2] }
}

spec fn is_end(bytes: [u8]) -> Bool { bytes is [0xFF, 0xFF, ..] }
spec fn is_whole_line(bytes: [u8]) -> Bool { not is_end(bytes) and size_of(bytes) <= bytes.size }

pub spec fn is_run(bytes: [u8]) -> Bool {
  if is_end(bytes) { bytes.size == 2 } else { completes_run(bytes, -1, 8) }
}

// There are `count` whole lines that rise from `last`, or else fewer and then the end marker.
pub spec fn completes_run(bytes: [u8], last: Int, count: Int) -> Bool {
  decreases count

  if count <= 0 or is_end(bytes) { return true }
  is_whole_line(bytes)
    and number_of(bytes) > last
    and completes_run(bytes[size_of(bytes)..], number_of(bytes), count - 1)
}

pub spec fn hides(bytes: [u8]) -> Bool {
  not is_end(bytes) and any at in 1..min(size_of(bytes), bytes.size) { is_run(bytes[at..]) }
}

// `last` is the number of the last line that was listed, or -1.
pub spec fn is_damage(bytes: [u8], last: Int) -> Bool {
  if is_end(bytes) or is_run(bytes) { return false }
  hides(bytes) or (is_whole_line(bytes) and number_of(bytes) <= last)
}

pub spec fn is_end_of_damage(bytes: [u8]) -> Bool { is_run(bytes) and not hides(bytes) }

// Whole lines that rise from `last`, and then the end marker, and then anything.
spec fn is_sound(bytes: [u8], last: Int) -> Bool {
  decreases bytes.size

  if is_end(bytes) { return true }
  is_whole_line(bytes)
    and number_of(bytes) > last
    and is_sound(bytes[size_of(bytes)..], number_of(bytes))
}

// Whether damage starts at any of the places where a line should, up to the end marker.
spec fn has_damage(bytes: [u8], last: Int) -> Bool {
  decreases bytes.size

  is_damage(bytes, last)
    or (is_whole_line(bytes) and has_damage(bytes[size_of(bytes)..], number_of(bytes)))
}

// The rules find no damage in a sound file, whatever its lines hold and whatever follows its end.
pub proof fn sound_file_has_no_damage(bytes: [u8], last: Int) {
  require is_sound(bytes, last)
  decreases bytes.size
  claim not has_damage(bytes, last)

  if not is_end(bytes) {
    // Each line is a run's first, so rule 1 lists it before any other is tried.
    sound_lines_complete_run(bytes, -1, 8)
    sound_file_has_no_damage(bytes[size_of(bytes)..], number_of(bytes))
  }
}

proof fn sound_lines_complete_run(bytes: [u8], last: Int, count: Int) {
  require is_sound(bytes, last)
  decreases bytes.size
  claim completes_run(bytes, last, count)

  if not is_end(bytes) {
    sound_lines_complete_run(bytes[size_of(bytes)..], number_of(bytes), count - 1)
  }
}

pub proof fn run_ignores_more(seen: [u8], more: [u8], last: Int, count: Int) {
  require seen.size >= 258 * count
  decreases seen.size
  claim completes_run(seen + more, last, count) == completes_run(seen, last, count)

  if count > 0 and not is_end(seen) {
    run_ignores_more(seen[size_of(seen)..], more, number_of(seen), count - 1)
  }
}
