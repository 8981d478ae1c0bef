// What's true of the store between any two requests. A new store is valid, and `State.rules` has
// every change prove that it keeps it so. None of this runs.
part of state

pub spec fn State.is_valid(self) -> Bool {
  opaque
  every id: SubmissionId { @is_sound(id) }
}

pub proof fn new_state_is_valid() { claim State {}.is_valid() }

pub spec fn State.is_sound(self, id: SubmissionId) -> Bool {
  @has_whole_listing(id) and @is_tiled(id, @piece_count(id))
}

// ## Rows

pub spec fn State.row(self, id: SubmissionId) -> Submission? {
  @submissions.row((id.team, id.number))
}

spec fn State.page_at(self, id: SubmissionId, number: Int) -> Page? {
  @pages.row((id.team, id.number, number))
}

pub spec fn State.omission_at(self, id: SubmissionId, number: Int) -> Omission? {
  @omissions.row((id.team, id.number, number))
}

pub spec fn State.parcel_at(self, id: SubmissionId, first: Int) -> Parcel? {
  @parcels.row((id.team, id.number, first))
}

pub spec fn State.piece_count(self, id: SubmissionId) -> Int { @row(id)?.piece_count else 0 }
pub spec fn State.omission_count(self, id: SubmissionId) -> Int { @row(id)?.omission_count else 0 }

pub spec fn State.piece_at(self, id: SubmissionId, index: Int) -> Piece? {
  (try @page_at(id, index / page_size)).pieces.get(index % page_size)
}

// ## Listings

// These are the submission's pieces from `first` up to `end`.
pub spec fn State.lists(self, id: SubmissionId, first: Int, end: Int, pieces: [Piece]) -> Bool {
  pieces.size == end - first and every i, piece in pieces { @piece_at(id, first + i) == piece }
}

// It has as many pieces and omissions as it says, and every page but the last is full.
spec fn State.has_whole_listing(self, id: SubmissionId) -> Bool {
  every number: Int {
    left = @piece_count(id) - number * page_size
    (@page_at(id, number)?.pieces.size
        == if number >= 0 and left > 0 { min(left, page_size) } else { none })
      and (@omission_at(id, number) is not none) == (0 <= number < @omission_count(id))
  }
}

pub spec fn State.has_same_listing(self, other: State, id: SubmissionId) -> Bool {
  @piece_count(id) == other.piece_count(id)
    and @omission_count(id) == other.omission_count(id)
    and @row(id)?.fingerprint == other.row(id)?.fingerprint
    and every number: Int {
      @page_at(id, number) == other.page_at(id, number)
        and @omission_at(id, number) == other.omission_at(id, number)
    }
}

// The submission's saved listing is exactly this one.
spec fn State.has_listing(self, id: SubmissionId, listing: Listing) -> Bool {
  @piece_count(id) == listing.pieces.size
    and @omission_count(id) == listing.omissions.size
    and (every i, piece in listing.pieces { @piece_at(id, i) == piece })
    and every i, omission in listing.omissions { @omission_at(id, i) == omission }
}

// ## Parcels

// From 0 to `end`, each parcel begins where the one before it ends, and there are no others.
spec fn State.is_tiled(self, id: SubmissionId, end: Int) -> Bool {
  (end == 0 or @parcel_at(id, 0) is not none) and every first: Int {
    if @parcel_at(id, first) is some(Parcel { span, .. }) {
      span.first == first
        and span.end <= end
        and (span.end == end or @parcel_at(id, span.end) is not none)
        and every inside in first + 1..span.end { @parcel_at(id, inside) is none }
    }
  }
}

// The last parcel that begins at or before this piece.
pub spec fn State.holder(self, id: SubmissionId, index: Int) -> Parcel? {
  decreases index + 1

  if index < 0 or index >= @piece_count(id) { return none }
  @parcel_at(id, index) else @holder(id, index - 1)
}

// Every listed piece is in a parcel, and in no other. No parcel has a piece that wasn't listed.
pub proof fn is_in_one_parcel(state: State, id: SubmissionId, index: Size) {
  require state.is_valid()
  claim if index < state.piece_count(id) {
    state.holder(id, index) is some(parcel)
      and parcel.span.first <= index < parcel.span.end
      and state.parcel_at(id, parcel.span.first) == parcel
  }

  claim every first: Int {
    if state.parcel_at(id, first) is some(parcel) and parcel.span.first <= index < parcel.span.end {
      index < state.piece_count(id) and state.holder(id, index) == parcel
    }
  }

  if index > 0 { is_in_one_parcel(state, id, index - 1) }
}

spec fn State.has_same_parcels(self, other: State, id: SubmissionId) -> Bool {
  every first: Int { @parcel_at(id, first) == other.parcel_at(id, first) }
}

// ## Changes

// The table is `was` with these rows added to a submission, at positions that count from 0.
spec fn has_added<V: store.DiskRow + Equal + Copy + Owned>(
  table: Table<PartKey, V, OnDisk>,
  was: Table<PartKey, V, OnDisk>,
  id: SubmissionId,
  rows: [V],
) -> Bool {
  every at: PartKey {
    is_added = at.0 == id.team and at.1 == id.number and 0 <= at.2 < rows.size
    identical(table.row(at), if is_added { some(rows[at.2]) } else { was.row(at) })
  }
}

// Since `earlier`, no listing has been changed or removed, and nor has a stored parcel.
pub spec fn State.follows(self, earlier: State) -> Bool {
  opaque
  every id: SubmissionId {
    (earlier.row(id) is none or @has_same_listing(earlier, id)) and every first: Int {
      if earlier.parcel_at(id, first)?.progress == :stored {
        @parcel_at(id, first) == earlier.parcel_at(id, first)
      }
    }
  }
}
