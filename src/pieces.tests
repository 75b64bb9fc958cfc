import ./streaming { Converter }

// Converts the input as if it arrived in pieces of these sizes, and then the rest at once.
pub fn convert_in_pieces<C: Converter>(
  take converter: C,
  input: [u8],
  sizes: [u8] = [],
) -> List<u8> {
  convert_in_large_pieces(converter, input, sizes.map(size => Int(size)))
}

pub fn convert_in_large_pieces<C: Converter>(
  take converter: C,
  input: [u8],
  sizes: [Int],
) -> List<u8> {
  var whole = List<u8>(), used = 0, arrived = 0
  for size in sizes + [input.size] {
    arrived = min(arrived + size, input.size)
    var out = List<u8>()
    used += converter.feed(input[used..arrived], edit out)
    whole.append(out)
  }

  converter.finish(input[used..], edit whole)
  whole
}
