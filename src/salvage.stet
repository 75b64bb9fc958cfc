// Guesses where damage starts and ends, as README.md gives it. Each function takes the file from
// some place on: either all the rest of it, or at least `lookahead` bytes.
import ./damage_rules as rules
import ./layout {
  end_marker_size, first_line, header_at, max_stored_line_size, starts_with_end_marker,
}

const lines_per_run = 8

// The furthest that a guess looks is to the end of a run that starts at a line's last byte.
pub const lookahead = max_stored_line_size - 1 + lines_per_run * max_stored_line_size

// Whether damage starts here, where a line should.
pub fn starts_damage(bytes: [u8], last_number: u16?) -> Bool {
  claim result == rules.is_damage(bytes, if last_number is some(last) { Int(last) } else { -1 })

  if starts_run(bytes) { return false }
  line = first_line(bytes) else return false
  hides_run(bytes) or (not line.is_cut and line.is_out_of_order(last_number))
}

// Whether damage that has reached this place ends before it.
pub fn ends_damage(bytes: [u8]) -> Bool {
  claim result == rules.is_end_of_damage(bytes)

  starts_run(bytes) and not hides_run(bytes)
}

fn starts_run(bytes: [u8]) -> Bool {
  claim result == rules.is_run(bytes)

  var at: Size = 0, last = -1
  for count in 0..lines_per_run {
    invariant at <= bytes.size
      and if count == 0 {
        at == 0 and last == -1
      } else {
        rules.is_run(bytes) == rules.completes_run(bytes[at..], last, lines_per_run - count)
      }

    header = header_at(bytes, at)
      else return starts_with_end_marker(bytes[at..])
        and (count > 0 or bytes.size == end_marker_size)
    if header.number <= last { return false }
    at += header.line_size()
    if at > bytes.size { return false }
    last = header.number
  }

  true
}

// Whether a run starts inside the line that the bytes start with, whole or cut short.
fn hides_run(bytes: [u8]) -> Bool {
  claim result == rules.hides(bytes)

  // With no length there's no room for a run, and the end marker isn't a line.
  line = first_line(bytes) else return false
  for at in 1..line.size() {
    if starts_run(bytes[at..]) { return true }
  }

  false
}

// What comes after the lookahead can't change a guess, so it doesn't matter whether it has arrived.
pub proof fn lookahead_is_enough(seen: [u8], more: [u8], last: Int) {
  require seen.size >= lookahead
  claim rules.is_damage(seen + more, last) == rules.is_damage(seen, last)
  claim rules.is_end_of_damage(seen + more) == rules.is_end_of_damage(seen)

  prove every at in 0..max_stored_line_size {
    rules.is_run((seen + more)[at..]) == rules.is_run(seen[at..])
  } by {
    // From any byte of the first line, there's room for eight full lines.
    rules.run_ignores_more(seen[at..], more, -1, lines_per_run)
  }
}
