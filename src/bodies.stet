// Reads what follows a request's first line, and refuses a body that's over its limit.
import cores
import server/listener { Connection }
import /share/entries { Entry, Piece }
import /share/planner
import /share/wire
import ./listing { footprint_of, Listing, max_footprint }
import ./rejection { Rejection }

pub fn read_listing(edit connection: Connection, entry_count: Size) -> Listing {
  // Every line that was read is in the listing.
  claim before Listing.new(given) {
    given.size == entry_count
      and every wire.parse_entry(_) returned parsed { parsed is some(entry) and given.has(entry) }
  }

  var listed = List<Entry>(), room = max_footprint
  for number in 1..=entry_count {
    entry = wire.parse_entry(connection.read_line(wire.max_entry_line_size))
      else fail Rejection.bad_entry(number)
    room -= footprint_of(entry)
    if room < 0 { fail Rejection.too_large }
    listed.push(entry)
  }

  cores.compute(() => Listing(listed)) else fail Rejection.busy
}

// Reads the pieces of a CHECK or a REPAIR, which may be as many as a parcel holds.
pub fn read_pieces(edit connection: Connection, count: Size) -> List<Piece> {
  var pieces = List<Piece>(), room = planner.max_parcel_weight
  for number in 1..=count {
    line = connection.read_line(wire.max_line_size)
    piece = wire.parse_piece(line.utf8() else fail Rejection.bad_entry(number))
      else fail Rejection.bad_entry(number)
    room -= planner.weight(piece)
    if room < 0 { fail Rejection.too_large }
    pieces.push(piece)
  }

  pieces
}

// Reads the bytes of a PUT or a REPAIR.
pub fn read_bytes(edit connection: Connection, length: Size) -> List<u8> {
  if length > planner.max_parcel_weight { fail Rejection.too_large }
  connection.read_exact(length)
}
