// Runs a conversion a piece at a time, so that memory doesn't grow with the input.
import io

pub trait Converter {
  type Failure

  // Converts what it can from the start of the input, and returns how many bytes that was. The
  // caller passes the rest again, with more after it.
  feed(edit self, input: [u8], edit out: List<u8>) -> Size fails Self.Failure

  // Converts what the last `feed` left, once there's no more input.
  finish(edit self, rest: [u8], edit out: List<u8>) fails Self.Failure
}

pub fn convert<C: Converter>(
  edit converter: C,
  edit reader: io.Reader,
  write: fn([u8]) fails io.Error,
) {
  var out = List<u8>(), left = 0
  while reader.fill(left + 1) > left {
    used = converter.feed(reader.buffered(), edit out)
    reader.skip(used)
    left = reader.buffered().size
    write(out)
    out.clear()
  }

  converter.finish(reader.buffered(), edit out)
  write(out)
}
