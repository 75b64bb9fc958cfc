// Helpers that run the two conversions, on input that arrives in pieces.
import ./from_listing { FromListing }
import ./mistakes { Problem }
import ./streaming { Converter }
import ./to_listing { Salvage, ToListing }

// Generated sizes are small, so that an input has many pieces.
pub type SmallSize = Int where 0 <= it <= 255
pub type Sizes = List<SmallSize>

pub fn byte_by_byte(input: [u8]) -> List<Int> { List.filled(input.size, 1) }

// Converts the input as if it arrived in pieces of these sizes, and then the rest at once.
fn convert_in_pieces<C: Converter>(take converter: C, input: [u8], sizes: [Int]) -> List<u8> {
  var whole = List<u8>(), used = 0, arrived = 0
  for size in sizes + [input.size] {
    arrived = min(arrived + size, input.size)
    var out = List<u8>()
    used += converter.feed(input[used..arrived], edit out)
    whole.append(out)
  }

  converter.finish(input[used..], edit whole)
  whole
}

pub fn listing_of(file: [u8], salvage: Salvage = :off, sizes: [Int] = []) -> Text {
  convert_in_pieces(ToListing(salvage), file, sizes).into_text() else panic("a listing isn't text")
}

pub fn file_of(listing: [u8], sizes: [Int] = []) -> List<u8> {
  convert_in_pieces(FromListing(), listing, sizes)
}

// Reads the listing whole and then in small pieces, which has to make no difference.
pub fn restored(listing: [u8]) -> List<u8> {
  file = file_of(listing)
  expect file_of(listing, byte_by_byte(listing)) == file
  file
}

pub type Outcome = file(List<u8>) | mistake(line: Int, column: Int, problem: Problem)

pub fn outcome_of(listing: [u8], sizes: [Int] = []) -> Outcome {
  :file(file_of(listing, sizes) catch bad { return :mistake(bad.line, bad.column, bad.problem) })
}
