// What's true of the store between any two requests. A new store is valid, and `State.rules` has
// every change prove that it keeps it so. None of this runs.
part of state

pub spec fn State.is_valid(self) -> Bool {
  opaque
  every id: SubmissionId { @is_sound(id) }
}

pub proof fn new_state_is_valid() { claim State {}.is_valid() }

pub spec fn State.is_sound(self, id: SubmissionId) -> Bool {
  @has_whole_listing(id)
    and @is_in_order(id)
    and @is_tiled(id, @piece_count(id))
    and @is_counted(id)
    and @has_blocks(id)
}

// ## Rows

type Parcels = Table<PartKey, Parcel, OnDisk>

pub spec fn State.row(self, id: SubmissionId) -> Submission? {
  @submissions.row((id.team, id.number))
}

spec fn State.page_at(self, id: SubmissionId, number: Int) -> Page? {
  @pages.row((id.team, id.number, number))
}

pub spec fn State.omission_at(self, id: SubmissionId, number: Int) -> Omission? {
  @omissions.row((id.team, id.number, number))
}

pub spec fn State.parcel_at(self, id: SubmissionId, first: Int) -> Parcel? {
  @parcels.row((id.team, id.number, first))
}

pub spec fn State.piece_count(self, id: SubmissionId) -> Size { @row(id)?.piece_count else 0 }
pub spec fn State.omission_count(self, id: SubmissionId) -> Int { @row(id)?.omission_count else 0 }

pub spec fn State.piece_at(self, id: SubmissionId, index: Int) -> Piece? {
  (try @page_at(id, index / page_size)).pieces.get(index % page_size)
}

// ## Listings

// These are the submission's pieces from `first` up to `end`.
pub spec fn State.lists(self, id: SubmissionId, first: Int, end: Int, pieces: [Piece]) -> Bool {
  pieces.size == end - first and every i, piece in pieces { @piece_at(id, first + i) == piece }
}

// It has as many pieces and omissions as it says, and every page but the last is full.
spec fn State.has_whole_listing(self, id: SubmissionId) -> Bool {
  every number: Int {
    left = @piece_count(id) - number * page_size
    (@page_at(id, number)?.pieces.size
        == if number >= 0 and left > 0 { min(left, page_size) } else { none })
      and (@omission_at(id, number) is not none) == (0 <= number < @omission_count(id))
  }
}

// Its pieces are in tree order, which the search for a folder relies on.
spec fn State.is_in_order(self, id: SubmissionId) -> Bool {
  opaque
  every j in 0..@piece_count(id) {
    every i in 0..j {
      @piece_at(id, i) is some(a) and @piece_at(id, j) is some(b) and precedes(a, b)
    }
  }
}

pub spec fn State.has_folder_at(self, id: SubmissionId, index: Int, path: Str) -> Bool {
  0 <= index < @piece_count(id)
    and @piece_at(id, index) is some(piece)
    and piece.kind is :folder
    and piece.path == path
}

pub spec fn State.has_same_listing(self, other: State, id: SubmissionId) -> Bool {
  @piece_count(id) == other.piece_count(id)
    and @omission_count(id) == other.omission_count(id)
    and @row(id)?.fingerprint == other.row(id)?.fingerprint
    and every number: Int {
      @page_at(id, number) == other.page_at(id, number)
        and @omission_at(id, number) == other.omission_at(id, number)
    }
}

spec fn State.sorts_before(self, id: SubmissionId, index: Int, path: Str) -> Bool {
  @piece_at(id, index) is some(piece) and sort_key(piece.path.bytes) < sort_key(path.bytes)
}

pub spec fn State.has_inside(self, id: SubmissionId, index: Int, folder: Str) -> Bool {
  @piece_at(id, index) is some(piece) and is_inside(folder, piece.path)
}

proof fn ordered_pair(state: State, id: SubmissionId, i: Int, j: Int) {
  require state.is_valid(), 0 <= i < j < state.piece_count(id)
  claim state.piece_at(id, i) is some(a) and state.piece_at(id, j) is some(b) and precedes(a, b)
}

// A folder's piece can only be the first that doesn't sort before its path.
proof fn folder_is_found(state: State, id: SubmissionId, path: EntryPath, at: Size, index: Int) {
  require state.is_valid(), at <= state.piece_count(id)
  require at == 0 or state.sorts_before(id, at - 1, path)
  require at == state.piece_count(id) or not state.sorts_before(id, at, path)
  claim if state.has_folder_at(id, index, path) { index == at }

  if at < index < state.piece_count(id) { ordered_pair(state, id, at, index) }
}

// What's inside the folder at `at` runs from there to the first piece that isn't.
proof fn inside_is_a_run(
  state: State,
  id: SubmissionId,
  path: EntryPath,
  at: Size,
  end: Size,
  index: Size,
) {
  require state.is_valid(), state.has_folder_at(id, at, path)
  require at < end <= state.piece_count(id), index < state.piece_count(id)
  require end == at + 1 or state.has_inside(id, end - 1, path)
  require end == state.piece_count(id) or not state.has_inside(id, end, path)
  claim state.has_inside(id, index, path) == (at < index < end)

  if index < at {
    ordered_pair(state, id, index, at)
  } else if at < index < end - 1 {
    // The run's last piece is inside, so this earlier one is too.
    inside_reaches(state, id, path, at, index, end - 1)
  } else if index > end {
    inside_reaches(state, id, path, at, end, index)
  }
}

// If a later piece is inside the folder, so is each one between them.
proof fn inside_reaches(
  state: State,
  id: SubmissionId,
  path: EntryPath,
  at: Size,
  i: Size,
  j: Size,
) {
  require state.is_valid(), state.has_folder_at(id, at, path), at < i < j < state.piece_count(id)
  claim if state.has_inside(id, j, path) { state.has_inside(id, i, path) }

  ordered_pair(state, id, at, i)
  ordered_pair(state, id, i, j)
  if (state.piece_at(id, i), state.piece_at(id, j)) is (some(a), some(b))
      and is_inside(path, b.path) {
    between_is_inside(path, a.path, b.path)
  }
}

proof fn same_order(a: State, b: State, id: SubmissionId) {
  claim if a.has_same_listing(b, id) and b.is_in_order(id) { a.is_in_order(id) }
}

// The submission's saved listing is exactly this one.
spec fn State.has_listing(self, id: SubmissionId, listing: Listing) -> Bool {
  @piece_count(id) == listing.pieces.size
    and @omission_count(id) == listing.omissions.size
    and (every i, piece in listing.pieces { @piece_at(id, i) == piece })
    and every i, omission in listing.omissions { @omission_at(id, i) == omission }
}

// ## The quota

// The team has a 10,000th submission. This doesn't use `max_submissions`, so that a slip in that
// constant can't change the claims too.
spec fn State.has_most_submissions(self, team: Str) -> Bool {
  any number: Int {
    number >= 10_000 and @submissions.row((team, number)) is not none
  }
}

// What the team would have used, once this listing's description was saved.
spec fn State.used_with_description(self, team: Str, listing: Listing) -> Int {
  (@usage.row(team)?.bytes else 0) + submission_overhead + listing.footprint
}

spec fn State.has_room_for_all(self, team: Str, listing: Listing, quota: Size) -> Bool {
  @used_with_description(team, listing) + listing.pieces.sum(piece => piece.length) <= quota
}

spec fn State.unstored_length(self, team: Str, pieces: [Piece]) -> Int {
  claim 0 <= result <= pieces.sum(piece => piece.length)

  pieces.sum(piece => if @block_for(team, piece) is none { piece.length } else { 0 })
}

proof fn unstored_at_most(state: State, team: Str, listed: [Entry]) {
  claim listed.sum(entry => state.unstored_length(team, entry.pieces()))
    <= listed.sum(entry => entry.size())

  if listed.size > 0 { unstored_at_most(state, team, listed[..listed.size - 1]) }
}

// What the team would have used with this listing's unstored bytes, and without its description.
spec fn State.used_with_unstored_bytes(self, team: Str, listing: Listing) -> Int {
  (@usage.row(team)?.bytes else 0)
    + listing.entries.sum(entry => @unstored_length(team, entry.pieces()))
}

// The team's newest submission has a file that's set aside.
spec fn State.is_out_of_room(self, team: Str) -> Bool {
  any id: SubmissionId {
    id.team == team
      and @row(id) is not none
      and @is_newest(id)
      and any number: Int { @omission_at(id, number)?.fault == :no_room }
  }
}

spec fn State.may_overdraw_for(self, team: Str, listing: Listing, quota: Size) -> Bool {
  @is_out_of_room(team)
    and @used_with_unstored_bytes(team, listing) <= quota
    and listing.pieces.sum(piece => piece.length) <= quota
}

spec fn State.can_afford(self, team: Str, listing: Listing, quota: Size) -> Bool {
  description = if @is_out_of_room(team) { 0 } else { submission_overhead + listing.footprint }
  @used_with_unstored_bytes(team, listing) + description <= quota
}

// ## Parcels

// From 0 to `end`, each parcel begins where the one before it ends, and there are no others.
spec fn State.is_tiled(self, id: SubmissionId, end: Int) -> Bool {
  (end == 0 or @parcel_at(id, 0) is not none) and every first: Int {
    if @parcel_at(id, first) is some(Parcel { span, .. }) {
      span.first == first
        and span.end <= end
        and (span.end == end or @parcel_at(id, span.end) is not none)
        and every inside in first + 1..span.end { @parcel_at(id, inside) is none }
    }
  }
}

// The last parcel that begins at or before this piece.
pub spec fn State.holder(self, id: SubmissionId, index: Int) -> Parcel? {
  decreases index + 1

  if index < 0 or index >= @piece_count(id) { return none }
  @parcel_at(id, index) else @holder(id, index - 1)
}

// Every listed piece is in a parcel, and in no other. No parcel has a piece that wasn't listed.
pub proof fn is_in_one_parcel(state: State, id: SubmissionId, index: Size) {
  require state.is_valid()
  claim if index < state.piece_count(id) {
    state.holder(id, index) is some(parcel)
      and parcel.span.first <= index < parcel.span.end
      and state.parcel_at(id, parcel.span.first) == parcel
  }

  claim every first: Int {
    if state.parcel_at(id, first) is some(parcel) and parcel.span.first <= index < parcel.span.end {
      index < state.piece_count(id) and state.holder(id, index) == parcel
    }
  }

  if index > 0 { is_in_one_parcel(state, id, index - 1) }
}

spec fn State.is_newest(self, id: SubmissionId) -> Bool {
  every number: Int {
    number <= id.number or @submissions.row((id.team, number)) is none
  }
}

// It's an active parcel of the team's newest submission.
spec fn State.takes_parcel(self, id: SubmissionId, span: Span) -> Bool {
  @parcel_at(id, span.first)?.span == span and @is_newest(id)
}

spec fn State.has_same_parcels(self, other: State, id: SubmissionId) -> Bool {
  every first: Int { @parcel_at(id, first) == other.parcel_at(id, first) }
}

// ## Completion

pub spec fn State.is_complete(self, id: SubmissionId) -> Bool { @row(id)?.completed_at is not none }

spec fn unstored_pieces_in(parcel: Parcel?) -> Int {
  if parcel is some(Parcel { span, progress }) and progress is not :stored {
    span.end - span.first
  } else {
    0
  }
}

// How many pieces are in the unstored parcels that begin before `end`.
spec fn unstored_piece_count(parcels: Parcels, id: SubmissionId, end: Size) -> Int {
  claim result >= 0

  if end == 0 { return 0 }
  unstored_piece_count(parcels, id, end - 1)
    + unstored_pieces_in(parcels.row((id.team, id.number, end - 1)))
}

// The count of verified pieces is right, and the mark goes by it.
spec fn State.is_counted(self, id: SubmissionId) -> Bool {
  if @row(id) is some(Submission { piece_count, omission_count, verified_count, .. }) {
    verified_count + unstored_piece_count(@parcels, id, piece_count) == piece_count
      and @is_complete(id) == (verified_count == piece_count and omission_count == 0)
  }
}

// A submission is complete exactly when it has no omission, and all of its parcels are stored.
pub proof fn is_complete_when_verified(state: State, id: SubmissionId) {
  require state.is_valid(), state.row(id) is not none
  claim state.is_complete(id)
    == ((every number: Int { state.omission_at(id, number) is none })
      and every first: Int { state.parcel_at(id, first)?.progress is none | some(:stored) })

  no_unstored_pieces(state.parcels, id, state.piece_count(id))
}

proof fn no_unstored_pieces(parcels: Parcels, id: SubmissionId, end: Size) {
  claim (unstored_piece_count(parcels, id, end) == 0) == every first in 0..end {
    unstored_pieces_in(parcels.row((id.team, id.number, first))) == 0
  }

  if end > 0 { no_unstored_pieces(parcels, id, end - 1) }
}

proof fn same_unstored_pieces(a: Parcels, b: Parcels, id: SubmissionId, end: Size) {
  claim if every first: Int {
    a.row((id.team, id.number, first)) == b.row((id.team, id.number, first))
  } {
    unstored_piece_count(a, id, end) == unstored_piece_count(b, id, end)
  }

  if end > 0 { same_unstored_pieces(a, b, id, end - 1) }
}

// ## Bytes

pub spec fn State.block_for(self, team: Str, piece: Piece) -> Location? {
  @blocks.row((team, piece.digest, piece.length))
}

// The team has sent bytes with this piece's digest and length.
pub spec fn State.has_bytes(self, id: SubmissionId, index: Int) -> Bool {
  @piece_at(id, index) is some(piece) and @block_for(id.team, piece) is not none
}

spec fn State.has_blocks(self, id: SubmissionId) -> Bool {
  every first: Int {
    if @parcel_at(id, first) is some(Parcel { span, progress: :stored }) {
      every index in span.first..span.end { @has_bytes(id, index) }
    }
  }
}

// It's an active parcel that isn't stored yet, though the team has sent all of its bytes.
spec fn State.is_ready(self, id: SubmissionId, span: Span) -> Bool {
  @parcel_at(id, span.first) is some(parcel)
    and parcel.span == span
    and not @is_stored_or_needed(id, parcel)
}

// Each parcel that isn't stored has a piece whose bytes the team hasn't sent.
spec fn State.asks_only_for_new_bytes(self, id: SubmissionId) -> Bool {
  every first: Int {
    if @parcel_at(id, first) is some(parcel) { @is_stored_or_needed(id, parcel) }
  }
}

spec fn State.is_stored_or_needed(self, id: SubmissionId, parcel: Parcel) -> Bool {
  parcel.progress is :stored
    or any index in parcel.span.first..parcel.span.end { not @has_bytes(id, index) }
}

// Organizers are never told that a tree is complete while any piece of it has no bytes to fetch.
pub proof fn complete_has_all_bytes(state: State, id: SubmissionId, index: Size) {
  require state.is_valid(), state.is_complete(id), index < state.piece_count(id)
  claim state.has_bytes(id, index)

  is_in_one_parcel(state, id, index)
  is_complete_when_verified(state, id)
}

// No block has been removed since `earlier`, and only this team's have changed.
spec fn State.keeps_blocks(self, earlier: State, team: Str) -> Bool {
  every at: BlockKey {
    if at.0 == team {
      earlier.blocks.row(at) is none or @blocks.row(at) is not none
    } else {
      @blocks.row(at) == earlier.blocks.row(at)
    }
  }
}

// Each block that `earlier` had is still read from the same place, so no later pack can spoil it.
spec fn State.has_blocks_in_place(self, earlier: State) -> Bool {
  every at: BlockKey {
    earlier.blocks.row(at) is none or @blocks.row(at) == earlier.blocks.row(at)
  }
}

// Blocks may have moved since `earlier`, but none is new, and no other table has changed.
spec fn State.is_repair_of(self, earlier: State) -> Bool {
  identical(self, State { ..earlier, blocks: @blocks }) and every at: BlockKey {
    (@blocks.row(at) is none) == (earlier.blocks.row(at) is none)
  }
}

spec fn State.writes_only(self, earlier: State, team: Str, pieces: [Piece]) -> Bool {
  every at: BlockKey {
    @blocks.row(at) == earlier.blocks.row(at) or pieces.any(piece => at == block_key(team, piece))
  }
}

// Each block that has been written since `earlier` is in `pack`. If that holds `bytes`, then those
// at the block's offset have its length and its digest.
spec fn State.points_into(self, earlier: State, pack: PackName, bytes: [u8]) -> Bool {
  every at: BlockKey {
    @blocks.row(at) == earlier.blocks.row(at)
      or (@blocks.row(at) is some(location)
        and location.pack == pack
        and 0 <= at.2 <= bytes.size - location.offset
        and sha256.sha256(bytes[location.offset..location.offset + at.2]) == at.1)
  }
}

// ## Changes

// The table is `was` with these rows added to a submission, at positions that count from 0.
spec fn has_added<V: store.DiskRow + Equal + Copy + Owned>(
  table: Table<PartKey, V, OnDisk>,
  was: Table<PartKey, V, OnDisk>,
  id: SubmissionId,
  rows: [V],
) -> Bool {
  every at: PartKey {
    is_added = at.0 == id.team and at.1 == id.number and 0 <= at.2 < rows.size
    identical(table.row(at), if is_added { some(rows[at.2]) } else { was.row(at) })
  }
}

// Since `earlier`, no listing has been changed or removed, and nor has a stored parcel or a
// complete submission. No block has been removed.
pub spec fn State.follows(self, earlier: State) -> Bool {
  opaque
  (every id: SubmissionId { @keeps(earlier, id) }) and every at: BlockKey {
    earlier.blocks.row(at) is none or @blocks.row(at) is not none
  }
}

spec fn State.keeps(self, earlier: State, id: SubmissionId) -> Bool {
  (earlier.row(id) is none or @has_same_listing(earlier, id))
    and (not earlier.is_complete(id) or @row(id) == earlier.row(id))
    and every first: Int {
      was = earlier.parcel_at(id, first)
      was?.progress != :stored or @parcel_at(id, first) == was
    }
}

pub spec fn State.agrees_on(self, other: State, id: SubmissionId) -> Bool {
  @row(id) == other.row(id) and @has_same_listing(other, id) and @has_same_parcels(other, id)
}

// All of the team's rows are the same in both, in every table.
pub spec fn State.agrees_for(self, other: State, team: Str) -> Bool {
  @usage.row(team) == other.usage.row(team)
    and (every id: SubmissionId { id.team != team or @agrees_on(other, id) })
    and every at: BlockKey { at.0 != team or @blocks.row(at) == other.blocks.row(at) }
}

spec fn State.leaves_other_teams(self, earlier: State, team: Str) -> Bool {
  every other: Text { other == team or @agrees_for(earlier, other) }
}

pub spec fn State.changes_only(self, earlier: State, id: SubmissionId) -> Bool {
  @keeps_blocks(earlier, id.team)
    and every other: SubmissionId { other == id or @agrees_on(earlier, other) }
}

// A change to one submission only has to answer for that one.
proof fn stays_valid(state: State, earlier: State, id: SubmissionId) {
  require state.changes_only(earlier, id)
  require if earlier.is_sound(id) { state.is_sound(id) and state.keeps(earlier, id) }
  claim if earlier.is_valid() { state.is_valid() and state.follows(earlier) }

  prove every other: SubmissionId {
    if other != id and earlier.is_sound(other) { state.is_sound(other) }
  } by {
    same_order(state, earlier, other)
    same_unstored_pieces(state.parcels, earlier.parcels, other, state.piece_count(other))
  }
}
