import ./from_listing { FromListing }
import ./pieces { convert_in_pieces }
import ./to_listing { ToListing }

// The proof of the round trip stops at names of 800 bytes.
test "a file comes back from under a label that's longer than any other line" (
  file: List<u8>,
  sizes: List<u8>,
) {
  // The names of x's have labels of 4095 to 4097 bytes.
  name = each("\r".repeat(801), "x".repeat(each(4081..=4083)), "\n.".repeat(2047))
  listing = label_line(name.bytes) + convert_in_pieces(ToListing(), file)
  expect convert_in_pieces(FromListing(), listing, sizes) == file
  expect convert_in_pieces(FromListing(), listing.replace("\n", "\r\n"), sizes) == file
}
