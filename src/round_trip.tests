// Whole files, through both conversions.
import ./dialects { Dialect }
import ./files { end_bytes, line_bytes }
import ./model { Parts }
import ./pieces { Sizes, file_of, listing_of }

fn expect_round_trip(file: [u8], sizes: [Int] = []) {
  listing = listing_of(file, sizes: sizes)
  expect listing == listing_of(file)
  expect listing.bytes.all(c => c is ' '..='~' | '\n')
  expect file_of(listing, sizes) == file
  expect file_of(listing.replace("\n", "\r\n"), sizes) == file
}

fn program(dialect: Dialect, lines: [(u16, Parts)]) -> List<u8> {
  stored = lines.flat_map(((number, parts)) => line_bytes(number, model.body_of(dialect, parts)))
  concat([dialect.signature, stored, end_bytes])
}

test "any bytes come back" (dialect: Dialect?, bytes: List<u8>, sizes: Sizes) {
  signature = if dialect is some(known) { concat([known.signature]) } else { List<u8>() }
  expect_round_trip(signature + bytes, sizes)
}

test "an odd program comes back, with bytes added or cut off" (
  dialect: Dialect,
  lines: List<(u16, Parts)>,
  added: List<u8>,
  cut: u8,
  sizes: Sizes,
) {
  file = program(dialect, lines)
  expect_round_trip(file + added, sizes)
  expect_round_trip(file.first_items(max(file.size - cut, 0)), sizes)
}

test "a full line of any one byte comes back, even if it's cut short" {
  dialect = each(Dialect.all)
  for byte in 0..256 {
    file = concat([dialect.signature, line_bytes(0xFFFE, List.filled(255, u8(byte)))])
    expect_round_trip(file)
    expect_round_trip(file[..file.size - 1])
  }
}

type Tail = List<u8> where it.size <= 40

test "a listing that's cut anywhere is refused, or has only lost whole rows" (
  dialect: Dialect?,
  tail: Tail,
  has_crs: Bool,
  sizes: Sizes,
) {
  head = if dialect is some(known) { program(known, []) } else { List<u8>() }
  file = concat([head, "?", tail])
  whole = listing_of(file).replace("\n", if has_crs { "\r\n" } else { "\n" })
  for size in 0..=whole.size {
    listing = whole[..size]
    back = file_of(listing, sizes) catch _ { continue }
    rows = listing.split('\n').filter(line => line.starts_with(".bytes"))
    expect rows.all(row => whole.split('\n').has(row))
    expect back == file.first_items(head.size + 16 * rows.size)
  }
}

const cave: [u8] = embed "../samples/cave.lst"

test "README.md's sample is listed as it shows" {
  file = file_of(cave)
  expect listing_of(file).bytes == cave
  expect_round_trip(file)
}
