// The stored tables, and the only ways to change them. Each edit runs on a draft, which is
// discarded if the edit fails. The change that takes a listing is in state_submit.stet.
part state_submit, state_rules, proofs/state

import sha256
import server/saved_state
import server/store { OnDisk, Table }
import /share/entries {
  Digest, Entry, EntryPath, Fault, is_inside, one_of_each_block, path_inside, Piece, tree_order_key,
}
import /share/ids { Span, SubmissionId }
import /share/planner
import /share/wire { Outcome }
import ./access { Caller, may_see }
import ./listing {
  between_is_inside, count_set_aside, is_reduction, Listing, Omission, precedes, sort_key,
}
import ./packs { Location, PackName }
import ./parcels { Parcel }
import ./rejection { Rejection }
import ./room { submission_overhead }
import ./verification { passes_check }

// A listing's pieces are saved in pages, so that a large listing is a few rows and a small parcel
// is a small read.
const page_size = 128

pub data Page { pieces: List<Piece> }

pub data Submission {
  fingerprint: Digest,
  piece_count: Size,
  omission_count: Size,
  verified_count: Size = 0,  // the pieces in stored parcels
  completed_at: Moment? = none,
}

// What a team has stored, in listings and packs.
pub data Usage { bytes: Size }

// A team, the number of its submission, and a position in that submission.
pub type PartKey = (Text, Int, Int)

// A team, and the digest and length of a piece. A listing may give any length beside a known
// digest, so the digest alone doesn't show that a piece is verified.
pub type BlockKey = (Text, Digest, Int)

// The tables are private. Each public method has a rule in main.stet that says who may call it.
pub type State {
  submissions: Table<(Text, Int), Submission, OnDisk> = Table(),
  pages: Table<PartKey, Page, OnDisk> = Table(),
  omissions: Table<PartKey, Omission, OnDisk> = Table(),

  // The active parcels, each at the position of its first piece.
  parcels: Table<PartKey, Parcel, OnDisk> = Table(),

  // The verified bytes that each team has sent. Teams don't share them, or one
  // could submit another's file by knowing only its digests.
  blocks: Table<BlockKey, Location, OnDisk> = Table(),
  usage: Table<Text, Usage> = Table(),
}

pub State is store.Tables

pub const database = saved_state.Database<State>.new()

pub State is saved_state.Stored {
  fn rules(before: State, after: State, edit tx: saved_state.Tx) {
    guard_rules(before, after, edit tx)

    // A test that breaks a rule on purpose skips its proof. The server never does.
    if not tx.skips_proof {
      proved require if before.is_valid() { after.is_valid() and after.follows(before) }
      proved require after.has_blocks_in_place(before) or after.is_repair_of(before)
    }
  }
}

fn key(id: SubmissionId) -> (Text, Int) { (id.team, id.number) }
fn part_key(id: SubmissionId, position: Int) -> PartKey { (id.team, id.number, position) }
fn block_key(team: Str, piece: Piece) -> BlockKey { (team, piece.digest, piece.length) }

// ## Reading

pub fn State.visible_to(self, caller: Caller) -> List<((Text, Int), Submission)> {
  // A team gets all of its own submissions and no others, and an organizer gets them all.
  claim every (at, row) in result { @submissions.row(at) == row and may_see(caller, at.0) }
  claim every at: (Text, Int) {
    if @submissions.row(at) is some(row) and may_see(caller, at.0) { result.has((at, row)) }
  }

  claim every i in 1..result.size { result[i - 1].0 < result[i].0 }

  match caller {
    :team(name) => @submissions.all().under(name).to_list()
    :organizer(_) => @submissions.all().to_list()
  }
}

pub fn State.submission(self, id: SubmissionId) -> Submission {
  @submissions.get(key(id)) else fail Rejection.no_submission
}

pub fn State.plan(self, id: SubmissionId) -> List<Parcel> {
  claim succeeds == (@row(id) is not none)
  claim if succeeds and @is_valid() {
    (every parcel in result { @parcel_at(id, parcel.span.first) == parcel })
      and (every first: Int {
        if @parcel_at(id, first) is some(parcel) { result.has(parcel) }
      })
      and every i in 1..result.size { result[i - 1].span.first < result[i].span.first }
  }

  claim if succeeds and @is_valid() { result.all_distinct(parcel => parcel.span.first) }

  _ = @submission(id)
  rows = @parcels.all().under(key(id)).to_list()
  prove every (at, parcel) in rows { at == part_key(id, at.2) and @parcel_at(id, at.2) == parcel }
  prove every i in 1..rows.size { rows[i - 1].0.2 < rows[i].0.2 }
  prove if @is_valid() {
    every (at, parcel) in rows { parcel.span.first == at.2 }
  }

  rows.map(row => row.1)
}

fn State.parcel(self, id: SubmissionId, span: Span) -> Parcel {
  _ = @submission(id)
  parcel = @parcels.get(part_key(id, span.first)) else fail Rejection.no_parcel
  if parcel.span != span { fail Rejection.no_parcel }
  parcel
}

pub fn State.contents(self, id: SubmissionId, span: Span) -> List<Piece> {
  claim if succeeds { @lists(id, span.first, span.end, result) }

  _ = @parcel(id, span)
  @pieces_between(id, span.first, span.end)
}

pub fn State.all_pieces(self, id: SubmissionId) -> List<Piece> {
  claim succeeds == (@row(id) is not none)
  claim if succeeds { @lists(id, 0, @piece_count(id), result) }

  @pieces_between(id, 0, @submission(id).piece_count)
}

fn State.pieces_between(self, id: SubmissionId, first: Size, end: Size) -> List<Piece> {
  require first <= end
  claim @lists(id, first, end, result)

  var pieces = List<Piece>()
  for number in first / page_size..end.ceil_div(page_size) {
    invariant @lists(id, first, max(first, min(end, number * page_size)), pieces)

    start = number * page_size
    page = @pages.get(part_key(id, number)) else panic("a listing has all of its pages")
    pieces.extend(page.pieces[max(first - start, 0)..min(end - start, page_size)])
  }

  pieces
}

pub fn State.omissions_of(self, id: SubmissionId) -> List<Omission> {
  claim if @is_valid() {
    result.size == @omission_count(id)
      and every i, omission in result { @omission_at(id, i) == omission }
  }

  rows = @omissions.all().under(key(id)).to_list()
  prove every (at, omission) in rows {
    at == part_key(id, at.2) and @omission_at(id, at.2) == omission
  }

  proof if @is_valid() {
    numbers = rows.map(row => row.0.2)
    prove every i in 1..numbers.size { numbers[i - 1] < numbers[i] }
    prove every number in 0..@omission_count(id) {
      @omission_at(id, number) is some(omission)
        and rows.has((part_key(id, number), omission))
        and numbers.has(number)
    }

    prove every number in numbers {
      0 <= number < @omission_count(id) and range_list(0, @omission_count(id))[number] == number
    }

    same_members_sorted(numbers, range_list(0, @omission_count(id)), (x, y) => x < y)
  }

  rows.map(row => row.1)
}

// Returns the positions at which the pieces to fetch begin and end: those inside the folder, or
// else all of them. It searches, since a short request mustn't have a whole listing read outside a
// turn.
pub fn State.bounds_of(self, id: SubmissionId, folder: EntryPath?) -> (Size, Size) {
  claim if folder is none { succeeds == @is_complete(id) }
  claim if succeeds and folder is none { result == (0, @piece_count(id)) }

  // Whether the folder is there matters only once the submission is found to be complete.
  claim if @row(id) is none {
    fails Rejection.no_submission
  } else if not @is_complete(id) {
    fails Rejection.incomplete
  } else {
    succeeds or fails Rejection.no_folder
  }

  // A folder is found exactly if it's listed, and the bounds begin after its own piece.
  claim if @is_valid() and @is_complete(id) and folder is some(path) {
    every index: Int {
      @has_folder_at(id, index, path) == (succeeds and result.0 == index + 1)
    }
  }

  // They hold every piece that's listed inside the folder, and no other.
  claim if succeeds and @is_valid() and folder is some(path) {
    (first, end) = result
    first <= end <= @piece_count(id)
      and every i in 0..@piece_count(id) { @has_inside(id, i, path) == (first <= i < end) }
  }

  count = @complete_submission(id).piece_count
  path = folder else return (0, count)

  // The pieces are in tree order, so the folder's own is followed by all that's inside it.
  at = @find_folder(id, path, count) else fail Rejection.no_folder
  (at + 1, @end_of_folder(id, path, at, count))
}

fn State.find_folder(self, id: SubmissionId, path: EntryPath, count: Size) -> Size? {
  proved require count == @piece_count(id)
  claim if result is some(at) { @has_folder_at(id, at, path) }
  claim if @is_valid() {
    every index: Int { result == index or not @has_folder_at(id, index, path) }
  }

  at = count.partition_point(i => tree_order_key(@piece(id, i).path) < tree_order_key(path))
  prove at == 0 or @sorts_before(id, at - 1, path)
  prove at == count or not @sorts_before(id, at, path)
  proof if @is_valid() {
    prove every index: Int { index == at or not @has_folder_at(id, index, path) } by {
      folder_is_found(self, id, path, at, index)
    }
  }

  if at < count and @piece(id, at).is_folder_at(path) { at } else { none }
}

fn State.end_of_folder(self, id: SubmissionId, path: EntryPath, at: Size, count: Size) -> Size {
  proved require count == @piece_count(id) and @has_folder_at(id, at, path)
  claim at < result <= count
  claim if @is_valid() {
    every i in 0..count { @has_inside(id, i, path) == (at < i < result) }
  }

  end = count.partition_point(i => i <= at or @is_piece_inside(id, i, path))
  prove at < end
  prove end == at + 1 or @has_inside(id, end - 1, path)
  proof if @is_valid() {
    prove every i in 0..count { @has_inside(id, i, path) == (at < i < end) } by {
      inside_is_a_run(self, id, path, at, end, i)
    }
  }

  end
}

fn State.is_piece_inside(self, id: SubmissionId, index: Size, folder: Str) -> Bool {
  claim result == @has_inside(id, index, folder)

  path_inside(folder, @piece(id, index).path) is not none
}

fn State.piece(self, id: SubmissionId, index: Size) -> Piece {
  claim @piece_at(id, index) == result

  @pieces_between(id, index, index + 1)[0]
}

// Returns a complete submission's pieces from `first`, and where each is. It stops at `end`, or at
// the end of a page if that comes sooner.
pub fn State.located_page(
  self,
  id: SubmissionId,
  first: Size,
  end: Size,
) -> List<(Piece, Location)> {
  require first < end
  claim succeeds == @is_complete(id)
  claim if succeeds { 1 <= result.size <= min(end - first, page_size) }
  claim if succeeds {
    @lists(id, first, first + result.size, result.map(pair => pair.0))
      and every (piece, location) in result { @block_for(id.team, piece) == location }
  }

  _ = @complete_submission(id)
  pieces = @pieces_between(id, first, min(end, (first + 1).round_up(page_size)))
  pieces.map(piece => {
    (piece, @blocks.get(block_key(id.team, piece)) else panic("a stored piece has a block"))
  })
}

fn State.complete_submission(self, id: SubmissionId) -> Submission {
  submission = @submission(id)
  if submission.completed_at is none { fail Rejection.incomplete }
  submission
}

// Returns those of the pieces whose blocks the team hasn't stored yet.
pub fn State.new_pieces(self, team: Str, pieces: [Piece]) -> List<Piece> {
  claim result == pieces.filter(piece => @block_for(team, piece) is none)

  pieces.filter(piece => not @blocks.has(block_key(team, piece)))
}

// Returns the others, each with where its block is.
pub fn State.locate(self, team: Str, pieces: [Piece]) -> List<(Piece, Location)> {
  claim result == pieces.filter_map(piece => (piece, try @block_for(team, piece)))

  pieces.filter_map(piece => (copy piece, try @blocks.get(block_key(team, piece))))
}

// ## What the changes share

// Its number is 0 if the team has no submission.
fn State.newest_id(self, team: Str) -> SubmissionId {
  claim result.team == team
    and @is_newest(result)
    and (result.number == 0 or @row(result) is not none)

  last = @submissions.all().under(team).reversed().limit(1).keys()
  SubmissionId { team, number: if last is [(_, number)] { number } else { 0 } }
}

// Only a team's newest submission takes parcels. So room that there was when it was listed is still
// there for its last parcel.
fn State.check_is_newest(self, id: SubmissionId) {
  claim if @row(id) is not none { succeeds == @is_newest(id) }

  if id.number < @newest_id(id.team).number { fail Rejection.superseded }
}

fn State.used_bytes(self, team: Str) -> Size { @usage.get(team)?.bytes else 0 }

fn State.charge(edit self, team: Str, bytes: Size) {
  @usage.put(team, Usage { bytes: @used_bytes(team) + bytes })
}

fn State.put_parcel(edit self, id: SubmissionId, parcel: Parcel) {
  claim @parcels.differs_only_at(old @parcels, part_key(id, parcel.span.first))
  claim @parcel_at(id, parcel.span.first) == parcel
  claim if parcel.span.first < @piece_count(id) {
    unstored_piece_count(@parcels, id, @piece_count(id))
        - unstored_piece_count(old @parcels, id, @piece_count(id))
      == unstored_pieces_in(parcel)
        - unstored_pieces_in((old self).parcel_at(id, parcel.span.first))
  }

  @parcels.put(part_key(id, parcel.span.first), parcel)
}

// ## Storing

// What the store made of a pack that it was offered.
pub type PackUse =
  | used
  | unneeded  // The parcel is stored without it.
  | outdated  // Another pack has since stored one of its blocks, so it has to be made again.

// Records that a parcel has passed its check. `pack` has the bytes of `packed`, which is a piece
// for each of the parcel's blocks that was new when the pack was made.
pub fn State.store_parcel(
  edit self,
  id: SubmissionId,
  span: Span,
  pack: PackName,
  packed: [Piece],
  now: Moment,
) -> PackUse {
  claim if succeeds and (old self).is_valid() { @is_valid() and @follows(old self) }
  claim if succeeds { @leaves_other_teams(old self, id.team) }
  claim if succeeds { @has_blocks_in_place(old self) }

  // Nothing that has happened to the other parcels can get this one refused.
  claim if (old self).is_valid() { succeeds == (old self).takes_parcel(id, span) }

  claim if succeeds and (old self).is_valid() and result is not :outdated {
    @parcel_at(id, span.first) == Parcel { span, progress: :stored }
  }

  // A pack that has just the parcel's new blocks is always taken.
  claim every pieces: List<Piece> {
    if succeeds and result is :outdated and @lists(id, span.first, span.end, pieces) {
      packed != one_of_each_block(pieces.filter(piece => @block_for(id.team, piece) is none))
    }
  }

  claim if succeeds and result is :outdated { identical(self, old self) }
  claim if succeeds and result is not :used { identical(@blocks, old @blocks) }

  // If the pack's bytes are those of `packed`, each block that's written finds its own there.
  claim every bytes: List<u8> {
    if succeeds and passes_check(packed, bytes) { @points_into(old self, pack, bytes) }
  }

  @check_is_newest(id)
  if @parcel(id, span).progress is :stored { return :unneeded }

  contents = @pieces_between(id, span.first, span.end)
  if packed != one_of_each_block(@new_pieces(id.team, contents)) { return :outdated }

  length = @add_blocks(id.team, packed, pack)
  prove every index in span.first..span.end { @has_bytes(id, index) } by {
    prove @piece_at(id, index) == contents[index - span.first]
  }

  @charge(id.team, length)
  prove if (old self).is_sound(id) { @is_sound(id) and @is_ready(id, span) }
  @set_stored(id, span, now)
  prove if (old self).is_sound(id) { @keeps(old self, id) }
  proof stays_valid(self, old self, id)
  if packed.is_empty() { :unneeded } else { :used }
}

// Returns the length of the pack.
fn State.add_blocks(edit self, team: Str, pieces: [Piece], pack: PackName) -> Size {
  claim @keeps_blocks(old self, team)
  claim if pieces.is_empty() { identical(@blocks, old @blocks) }
  claim every piece in pieces { @block_for(team, piece)?.pack == pack }
  claim @writes_only(old self, team, pieces)
  claim every bytes: List<u8> {
    if passes_check(pieces, bytes) { @points_into(old self, pack, bytes) }
  }

  var offset: Size = 0
  for at, piece in pieces {
    invariant offset == pieces[..at].sum(earlier => earlier.length)
    invariant @keeps_blocks(old self, team)

    @blocks.put(block_key(team, piece), Location { pack, offset })
    offset += piece.length
  }

  offset
}

fn State.set_stored(edit self, id: SubmissionId, span: Span, now: Moment) {
  claim succeeds == ((old self).row(id) is not none) and succeeds == (@row(id) is not none)
  claim identical(self, State { ..old self, parcels: @parcels, submissions: @submissions })
  claim @has_same_listing(old self, id) and @changes_only(old self, id)
  claim @parcels.differs_only_at(old @parcels, part_key(id, span.first))
  claim @parcel_at(id, span.first) == Parcel { span, progress: :stored }
  claim if (old self).is_sound(id) and (old self).is_ready(id, span) {
    @is_sound(id) and @keeps(old self, id)
  }

  @put_parcel(id, Parcel { span, progress: :stored })
  @count_verified(id, span.size(), now)
  proof if (old self).is_sound(id) and (old self).is_ready(id, span) {
    same_order(self, old self, id)
    prove @has_whole_listing(id)
    prove @is_tiled(id, @piece_count(id))
    prove @is_counted(id)
    prove @has_blocks(id)
  }
}

fn State.count_verified(edit self, id: SubmissionId, count: Size, now: Moment) {
  var submission = @submission(id)
  submission.verified_count += count
  if submission.verified_count == submission.piece_count and submission.omission_count == 0 {
    submission.completed_at = now
  }

  @submissions.put(key(id), submission)
}

// ## Repairing

// Has the blocks of `packed`, which the team has stored before, read from `pack` from now on.
pub fn State.restore_blocks(edit self, team: Str, pack: PackName, packed: [Piece]) {
  claim if (old self).is_valid() { @is_valid() and @follows(old self) }
  claim @leaves_other_teams(old self, team)
  claim @is_repair_of(old self)

  // Each of those blocks is now in the pack, and no other has moved.
  claim every piece in packed { @block_for(team, piece)?.pack == pack }
  claim @writes_only(old self, team, packed)

  // If the pack's bytes are those of `packed`, each block that's written finds its own there.
  claim every bytes: List<u8> {
    if passes_check(packed, bytes) { @points_into(old self, pack, bytes) }
  }

  if not @new_pieces(team, packed).is_empty() { panic("a lost block was stored before") }
  _ = @add_blocks(team, packed, pack)
}

// ## Failing

pub fn State.record_failure(edit self, id: SubmissionId, span: Span, fault: Fault) -> Outcome {
  claim if succeeds and (old self).is_valid() { @is_valid() and @follows(old self) }
  claim if succeeds { @leaves_other_teams(old self, id.team) }
  claim if (old self).is_valid() { succeeds == (old self).takes_parcel(id, span) }

  // The parcel becomes just what `after_failure` says, and the others are left alone.
  claim every pieces: List<Piece> {
    if succeeds and @lists(id, span.first, span.end, pieces) {
      (old self).parcel_at(id, span.first) is some(failed)
        and failed.span == span
        and every parcel in failed.after_failure(pieces, fault) {
          @parcel_at(id, parcel.span.first) == parcel
        }
    }
  }

  claim if succeeds { @changes_only(old self, id) }
  claim every first: Int {
    span.first <= first < span.end or @parcel_at(id, first) == (old self).parcel_at(id, first)
  }

  claim identical(@blocks, old @blocks)

  @check_is_newest(id)
  successors = @parcel(id, span).after_failure(@pieces_between(id, span.first, span.end), fault)
  @put_parcel(id, successors[0])
  if successors is [_, right] { @put_parcel(id, right) }
  proof stays_valid(self, old self, id)

  if successors is [left, right] { return :divided(left.span, right.span) }
  match successors[0].progress {
    :waiting | :retry => :retry
    :blocked(_) => :blocked
    :stored => :stored
  }
}
