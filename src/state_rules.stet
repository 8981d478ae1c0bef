// The rules that are checked after every change to the store. If one is broken, nothing is saved.
part of state

fn guard_rules(before: State, after: State, edit tx: saved_state.Tx) {
  tx.guard_rule("a listing is never changed or removed", listings_are_fixed(before, after))
  tx.guard_rule("every listed piece is in exactly one parcel", parcels_tile(before, after))

  stay_stored = after.parcels.all_old_rows(before.parcels, parcel => parcel.progress is not :stored)
  tx.guard_rule("a stored parcel stays stored", stay_stored)

  stay_complete =
    after.submissions.all_old_rows(before.submissions, row => row.completed_at is none)
  tx.guard_rule("a complete submission stays complete", stay_complete)

  are_verified = after.submissions.all_changes(before.submissions, (at, _, row) => {
    row?.completed_at is none or is_all_verified(after, at)
  })

  tx.guard_rule("a submission is complete only when all of it is verified", are_verified)
}

// This goes by the rows themselves, and not by the counts that decide when to mark a submission.
fn is_all_verified(state: State, at: (Text, Int)) -> Bool {
  state.omissions.count_under(at) == 0
    and state.parcels.all().under(at).values().all(parcel => parcel.progress is :stored)
}

fn listings_are_fixed(before: State, after: State) -> Bool {
  after.pages.all_old_rows(before.pages, _ => false)
    and after.omissions.all_old_rows(before.omissions, _ => false)
}

// If a submission has a first parcel, and each parcel that's written meets both of its neighbors,
// then there's never a gap or an overlap.
fn parcels_tile(before: State, after: State) -> Bool {
  have_begun = after.submissions.all_changes(before.submissions, ((team, number), _, row) => {
    row is some(submission)
      and (submission.piece_count == 0 or after.parcels.has((team, number, 0)))
  })

  have_begun and after.parcels.all_changes(before.parcels, (at, _, row) => {
    row is some(parcel) and meets_neighbors(after, at, parcel)
  })
}

fn meets_neighbors(state: State, at: PartKey, parcel: Parcel) -> Bool {
  (team, number, position) = at
  submission = state.submissions.get((team, number)) else return false
  previous = state.parcels.all().under((team, number)).before(at).reversed().limit(1).values()
  next = state.parcels.all().under((team, number)).after(at).limit(1).values()
  parcel.span.first == position
    and parcel.span.first == (previous.first()?.span.end else 0)
    and parcel.span.end == (next.first()?.span.first else submission.piece_count)
}
