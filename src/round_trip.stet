// The round trip, as functions that run both directions and are proved always to return true. The
// command doesn't call them.
import ./file_syntax { Progress, adds_lines, after_bytes, crs_end_lines, read_lines, stands_for }
import ./from_listing { FromListing }
import ./label { label_line }
import ./to_listing { Salvage, ToListing }

// The file and then its listing arrive in pieces of any sizes, as they might from a pipe.
pub fn file_comes_back(
  file: [u8],
  salvage: Salvage,
  file_pieces: [Size],
  listing_pieces: [Size],
) -> Bool {
  claim result
  claim terminates
  claim never panics

  listing = listed(file, salvage, file_pieces)
  (restored(listing, listing_pieces) catch _ { return false }) == file
}

// The listing's syntax leaves out comments of over 4096 bytes, which a longer name's label can be.
pub fn labeled_file_comes_back(
  name: [u8]?,
  file: [u8],
  salvage: Salvage,
  file_pieces: [Size],
  listing_pieces: [Size],
) -> Bool {
  require (name?.size else 0) <= 800
  claim result
  claim terminates
  claim never panics

  label = label_line(name)
  listing = listed(file, salvage, file_pieces)
  proof file_syntax.comment_first(label[..label.size - 1], listing, file)
  (restored(label + listing, listing_pieces) catch _ { return false }) == file
}

// This and `restored` make the calls that `streaming.convert` does. The last piece is all the rest.
fn listed(file: [u8], salvage: Salvage, pieces: [Size]) -> List<u8> {
  claim stands_for(result, :start, :raw_bytes, file)

  var converter = ToListing(salvage), listing = List<u8>(), used = 0, arrived = 0
  for turn in 0..pieces.size + 1 {
    invariant 0 <= used <= arrived <= file.size
    invariant adds_lines([], listing, :start, converter.listing_stage(), file[..used])
    invariant converter.offset == used  // So the offset can't overflow.

    arrived = min(arrived + (pieces.get(turn) else file.size), file.size)
    var out = List<u8>()
    spec (stage, at) = (converter.listing_stage(), used)
    used += converter.feed(file[used..arrived], edit out)
    proof file_syntax.next_piece(listing, out, stage, converter.listing_stage(), file, at, used)
    listing.append(out)
  }

  var out = List<u8>()
  spec stage = converter.listing_stage()
  converter.finish(file[used..], edit out)
  proof file_syntax.next_piece(listing, out, stage, :raw_bytes, file, used, file.size)
  proof unfold adds_lines([], listing + out, :start, :raw_bytes, file[..file.size])
  listing + out
}

fn restored(listing: [u8], pieces: [Size]) -> List<u8> {
  spec whole = read_lines(:start, listing)
  spec is_complete =
    whole is some(progress) and progress.stage == :raw_bytes and progress.rest.size == 0
  claim if is_complete {
    succeeds and whole is some(progress) and result == progress.bytes
  }

  // Whatever the listing is, it's refused if a CR has more of its line after it.
  claim if succeeds { crs_end_lines(listing, listing.size) }

  // It's also refused if it stops inside a row.
  claim if file_syntax.stops_in_row(listing) { fails }

  var converter = FromListing(), file = List<u8>(), used = 0, arrived = 0
  for turn in 0..pieces.size + 1 {
    invariant 0 <= used <= arrived <= listing.size and crs_end_lines(listing, used)
    invariant converter.cursor.line_number <= used + 1  // So the count of lines can't overflow.

    // A last line that starts with a dot is held over whole.
    invariant every at in 0..listing.size {
      if file_syntax.starts_last_line(listing, at) and listing[at] == '.' {
        (used < at and turn <= pieces.size)
          or (used == at and not converter.cursor.is_in_long_comment)
      }
    }

    invariant if is_complete {
      not converter.cursor.is_in_long_comment
        and whole == after_bytes(file, read_lines(converter.stage, listing[used..]))
        and (turn <= pieces.size or (used == listing.size and converter.stage == :raw_bytes))
    }

    arrived = min(arrived + (pieces.get(turn) else listing.size), listing.size)
    proof file_syntax.read_in_two(converter.stage, listing[used..arrived], listing[arrived..])
    var out = List<u8>()
    used += converter.feed(listing[used..arrived], edit out)
    file.append(out)
  }

  converter.finish(listing[used..], edit file)
  file
}
