// The requests that change a submission. Each returns only once its change is on disk.
import cores
import server/listener { Connection }
import server/rules
import server/store
import /share/entries { Entry, Fault, Piece }
import /share/ids { Span, SubmissionId }
import /share/planner
import /share/wire { Outcome }
import ./access { Caller, may_change }
import ./listing { footprint_of, Listing, max_footprint }
import ./packs { Packs }
import ./recording { record_pack }
import ./rejection { Rejection }
import ./state { database, State }
import ./turns
import ./verification { extract, passes_check }

pub fn submit(
  edit connection: Connection,
  caller: Caller,
  entry_count: Size,
  quota: Size,
) -> SubmissionId {
  turns.one_at_a_time(caller, () => {
    listed = read_listing(edit connection, entry_count)
    team = caller.own_team()
    database.change(rules.no_caller(), (state, tx) => state.submit(team, listed, quota, tx.now))
  })
}

fn read_listing(edit connection: Connection, entry_count: Size) -> Listing {
  // Every line that was read is in the listing.
  claim before Listing.new(given) {
    given.size == entry_count
      and every wire.parse_entry(_) returned parsed { parsed is some(entry) and given.has(entry) }
  }

  var listed = List<Entry>(), room = max_footprint
  for number in 1..=entry_count {
    entry = wire.parse_entry(connection.read_line(wire.max_entry_line_size))
      else fail Rejection.bad_entry(number)
    room -= footprint_of(entry)
    if room < 0 { fail Rejection.too_large }
    listed.push(entry)
  }

  cores.compute(() => Listing(listed)) else fail Rejection.busy
}

// Reads the pieces of a CHECK or a REPAIR, which may be as many as a parcel holds.
pub fn read_pieces(edit connection: Connection, count: Size) -> List<Piece> {
  var pieces = List<Piece>(), room = planner.max_parcel_weight
  for number in 1..=count {
    line = connection.read_line(wire.max_line_size)
    piece = wire.parse_piece(line.utf8() else fail Rejection.bad_entry(number))
      else fail Rejection.bad_entry(number)
    room -= planner.weight(piece)
    if room < 0 { fail Rejection.too_large }
    pieces.push(piece)
  }

  pieces
}

pub fn read_parcel(edit connection: Connection, length: Size) -> List<u8> {
  if length > planner.max_parcel_weight { fail Rejection.too_large }
  connection.read_exact(length)
}

// The bytes have been checked against the pieces of this very parcel, with this verdict.
pub spec fn was_checked(id: SubmissionId, span: Span, bytes: [u8], verdict: Bool) -> Bool {
  any State.contents(_, read_id, read_span) returned pieces {
    read_id == id and read_span == span and passes_check(pieces, bytes) returned verdict
  }
}

pub fn put(caller: Caller, id: SubmissionId, span: Span, bytes: [u8], packs: Packs) -> Outcome {
  claim before Packs.save(_, _) { was_checked(id, span, bytes, true) }
  claim before record_pack(recorded, _, _) { last Packs.save returned name and name == recorded }
  claim before State.store_parcel(_, for_id, for_span, _, _, _) {
    for_id == id and for_span == span and may_change(caller, id.team)
  }

  // Bytes that pass are never held against a parcel.
  claim before record_failure(_, for_id, for_span, _) {
    for_id == id and for_span == span and was_checked(id, span, bytes, false)
  }

  caller.check_may_change(id)
  pieces = store.read_state(database.state(), state => state.contents(id, span))
  if not passes_check(pieces, bytes) { return record_failure(caller, id, span, :changed) }

  // Each further round has fewer new pieces, since a parcel that was sent beside it stored some.
  loop {
    new_pieces = store.read_state(database.state(), state => state.new_pieces(id.team, pieces))
    packed = entries.one_of_each_block(new_pieces)
    pack = packs.save(extract(packed, pieces, bytes))
    pack_use =
      record_pack(pack, packs, (state, now) => state.store_parcel(id, span, pack, packed, now))
    if pack_use is not :outdated { return :stored }
  }
}

pub fn record_failure(caller: Caller, id: SubmissionId, span: Span, fault: Fault) -> Outcome {
  claim before State.record_failure(id: used) { may_change(caller, used.team) }

  caller.check_may_change(id)
  database.change(rules.no_caller(), (state, _) => state.record_failure(id, span, fault))
}
