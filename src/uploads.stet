// The requests that change a submission. Each returns only once its change is on disk.
import server/listener { Connection }
import server/rules
import server/store
import /share/entries { Fault }
import /share/ids { Span, SubmissionId }
import /share/wire { Outcome }
import ./access { Caller, may_change }
import ./bodies
import ./packs { Packs }
import ./recording { record_pack }
import ./state { database, State }
import ./turns
import ./verification { extract, passes_check }

pub fn submit(
  edit connection: Connection,
  caller: Caller,
  entry_count: Size,
  quota: Size,
) -> SubmissionId {
  turns.one_at_a_time(caller, () => {
    listed = bodies.read_listing(edit connection, entry_count)
    team = caller.own_team()
    database.change(rules.no_caller(), (state, tx) => state.submit(team, listed, quota, tx.now))
  })
}

// The bytes have been checked against the pieces of this very parcel, with this verdict.
pub spec fn was_checked(id: SubmissionId, span: Span, bytes: [u8], verdict: Bool) -> Bool {
  any State.contents(_, read_id, read_span) returned pieces {
    read_id == id and read_span == span and passes_check(pieces, bytes) returned verdict
  }
}

pub fn put(caller: Caller, id: SubmissionId, span: Span, bytes: [u8], packs: Packs) -> Outcome {
  claim before Packs.save(_, _) { was_checked(id, span, bytes, true) }
  claim before record_pack(recorded, _, _) { last Packs.save returned name and name == recorded }
  claim before State.store_parcel(_, for_id, for_span, _, _, _) {
    for_id == id and for_span == span and may_change(caller, id.team)
  }

  // Bytes that pass are never held against a parcel.
  claim before record_failure(_, for_id, for_span, _) {
    for_id == id and for_span == span and was_checked(id, span, bytes, false)
  }

  caller.check_may_change(id)
  pieces = store.read_state(database.state(), state => state.contents(id, span))
  if not passes_check(pieces, bytes) { return record_failure(caller, id, span, :changed) }

  // Each further round has fewer new pieces, since a parcel that was sent beside it stored some.
  loop {
    new_pieces = store.read_state(database.state(), state => state.new_pieces(id.team, pieces))
    packed = entries.one_of_each_block(new_pieces)
    pack = packs.save(extract(packed, pieces, bytes))
    pack_use =
      record_pack(pack, packs, (state, now) => state.store_parcel(id, span, pack, packed, now))
    if pack_use is not :outdated { return :stored }
  }
}

pub fn record_failure(caller: Caller, id: SubmissionId, span: Span, fault: Fault) -> Outcome {
  claim before State.record_failure(id: used) { may_change(caller, used.team) }
  claim before State.submission(id: used) { may_change(caller, used.team) }

  caller.check_may_change(id)
  database.change(rules.no_caller(), (state, _) => state.record_failure(id, span, fault))
}
