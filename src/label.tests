import ./pieces { Sizes, file_of, listing_of }

// The proof of the round trip stops at names of 800 bytes.
test "a file comes back from under a label that's longer than any other line" (
  file: List<u8>,
  sizes: Sizes,
) {
  // The names of x's have labels of 4095 to 4097 bytes.
  name = each("\r".repeat(801), "x".repeat(each(4081..=4083)), "\n.".repeat(2047))
  listing = concat([label_line(name.bytes), listing_of(file)])
  expect file_of(listing, sizes) == file
  expect file_of(listing.replace("\n", "\r\n"), sizes) == file
}
