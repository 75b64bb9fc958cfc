// Runs a conversion a piece at a time, so that memory doesn't grow with the input.
import io
import ./file_syntax { max_listing_line_size }

// The most input that a converter may leave for its next turn. `tokenize` needs the most, since it
// holds a line of a listing until its end arrives.
const max_held_over = max_listing_line_size

pub trait Converter {
  type Failure

  // Converts what it can from the start of the input, and returns how many bytes that was. The
  // caller passes the rest again, with more after it.
  feed(edit self, input: [u8], edit out: List<u8>) -> Size fails Self.Failure
    // Neither the output nor the input piles up from one turn to the next.
    proved require out.is_empty()
    claim if succeeds { 0 <= input.size - result <= max_held_over }

  // Converts what the last `feed` left, once there's no more input.
  finish(edit self, rest: [u8], edit out: List<u8>) fails Self.Failure
}

// Writes the heading, and then the converted input. A Plain converter has a fixed size, so it can't
// collect anything as the input goes by.
pub fn convert<C: Converter + Plain>(
  edit converter: C,
  edit reader: io.Reader,
  heading: [u8],
  write: fn([u8]) fails io.Error,
) {
  // It never waits for more input than one line can need.
  claim before io.Reader.fill(_, wanted) { wanted <= max_held_over + 1 }

  // A folder opens like a file, and only fails when it's read. It mustn't get a heading.
  _ = reader.fill(1)
  write(heading)

  var out = List<u8>(), left = 0
  while reader.fill(left + 1) > left {
    used = converter.feed(reader.buffered(), edit out)
    reader.skip(used)
    left = reader.buffered().size
    write(out)
    out.clear()
  }

  converter.finish(reader.buffered(), edit out)
  write(out)
}
