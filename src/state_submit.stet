// The change that takes a team's listing, and begins or resumes a submission with it.
part of state

const max_submissions = 10_000  // for each team

// A listing that's the same as the team's newest resumes that submission, unless more of it would
// now fit. Any other begins a new one. Either way, a parcel counts as stored if the team has
// already sent all of its bytes.
pub fn State.submit(
  edit self,
  team: Str,
  listing: Listing,
  quota: Size,
  now: Moment,
) -> SubmissionId {
  // Like every change, it keeps the store valid and keeps to its own team. It stores no bytes.
  claim if succeeds and (old self).is_valid() { @is_valid() and @follows(old self) }
  claim if succeeds { @leaves_other_teams(old self, team) }
  claim before State.submission(id: used) { used.team == team }
  claim identical(@blocks, old @blocks)

  // It's refused only if the team has all its submissions, or no room even for the description.
  claim if fails {
    (old self).has_most_submissions(team) or (old self).used_with_description(team, listing) > quota
  }

  // Whether it's new or resumed, the submission is the team's own and of this listing, and the team
  // is asked for no parcel whose bytes it has all sent.
  claim if succeeds {
    result.team == team and @row(result)?.fingerprint == listing.fingerprint
  }

  claim if succeeds and (old self).is_valid() { @asks_only_for_new_bytes(result) }

  // A new submission has each entry of the listing, whole or else named as having no room.
  claim if succeeds and (old self).row(result) is none {
    any kept: Listing {
      is_reduction(kept.entries, listing.entries) and @has_listing(result, kept)
    }
  }

  // Nothing is set aside if there's room for the description and all of the bytes.
  claim if succeeds and (old self).row(result) is none {
    if (old self).has_room_for_all(team, listing, quota) { @has_listing(result, listing) }
  }

  // Nor is it under the allowance: a team whose files were set aside can go on with a listing whose
  // new bytes fit, unless it has all its submissions.
  claim if (old self).is_valid() and (old self).may_overdraw_for(team, listing, quota) {
    if succeeds {
      (old self).row(result) is not none or @has_listing(result, listing)
    } else {
      (old self).has_most_submissions(team)
    }
  }

  // A new submission keeps to three limits. First, its unstored bytes fit in what the team has
  // left, and so does its description, except under the allowance.
  claim if succeeds and (old self).is_valid() and (old self).row(result) is none {
    any kept: Listing {
      @has_listing(result, kept) and (old self).can_afford(team, kept, quota)
    }
  }

  // Second, the tree that organizers get is no larger than the quota.
  claim if succeeds and (old self).row(result) is none {
    every pieces: List<Piece> {
      if @lists(result, 0, @piece_count(result), pieces) {
        pieces.sum(piece => piece.length) <= quota
      }
    }
  }

  // Third, no team gets more than 10,000.
  claim if succeeds and (old self).row(result) is none { result.number <= 10_000 }

  newest = @newest_id(team)
  if @resumes(newest, listing, quota) {
    @resume(newest, now)
    return newest
  }

  if newest.number >= max_submissions { fail Rejection.over_quota }

  fitted = @fit(team, listing, quota) else fail Rejection.over_quota
  id = SubmissionId { team, number: newest.number + 1 }
  @begin(id, fitted, now)
  id
}

// ## The quota

// Puts the team's own counts to the rule in room.stet.
fn State.fit(self, team: Str, listing: Listing, quota: Size) -> Listing? {
  claim if result is some(fitted) {
    is_reduction(fitted.entries, listing.entries)
      and fitted.fingerprint == listing.fingerprint
      and fitted.pieces.sum(piece => piece.length) <= quota
  }

  claim if @has_room_for_all(team, listing, quota) { result == listing }
  claim if result is none { @used_with_description(team, listing) > quota }
  claim if @is_valid() and @may_overdraw_for(team, listing, quota) { result == listing }
  claim if @is_valid() and result is some(fitted) { @can_afford(team, fitted, quota) }

  proof unstored_at_most(self, team, listing.entries)
  fitted = try room.fit(
    listing,
    quota,
    quota - @used_bytes(team),
    count_unstored_bytes: () => @unstored_bytes_of_each(team, listing.entries),
    has_files_set_aside: () => @set_aside_count(team) > 0,
  )

  proof {
    listed_counts = listing.entries.map(entry => Size(@unstored_length(team, entry.pieces())))
    kept_counts = fitted.entries.map(entry => Size(@unstored_length(team, entry.pieces())))
    prove room.stay_unstored(kept_counts, listed_counts, fitted.entries)
    prove kept_counts.sum() == fitted.entries.sum(entry => @unstored_length(team, entry.pieces()))
  }

  fitted
}

// How many files the team's newest submission has set aside.
fn State.set_aside_count(self, team: Str) -> Size {
  claim if @is_valid() { (result > 0) == @is_out_of_room(team) }

  newest = @newest_id(team)
  prove every id: SubmissionId {
    if id.team == team and @row(id) is not none and @is_newest(id) { id == newest }
  }

  prove if @is_valid() { @has_whole_listing(newest) }
  count_set_aside(@omissions_of(newest))
}

fn State.unstored_bytes_of_each(self, team: Str, listed: [Entry]) -> List<Size> {
  claim result == listed.map(entry => Size(@unstored_length(team, entry.pieces())))
  claim result.sum() == listed.sum(entry => @unstored_length(team, entry.pieces()))

  listed.map(entry => @unstored_bytes(team, entry.pieces()))
}

// A block counts as often as it's listed.
fn State.unstored_bytes(self, team: Str, pieces: [Piece]) -> Size {
  claim result <= pieces.sum(piece => piece.length) and result == @unstored_length(team, pieces)

  pieces.sum(piece => if @blocks.has(block_key(team, piece)) { 0 } else { piece.length })
}

// ## Beginning

fn State.begin(edit self, id: SubmissionId, listing: Listing, now: Moment) {
  claim succeeds and (old self).row(id) is none
  claim if (old self).is_valid() { @is_valid() and @follows(old self) }
  claim @leaves_other_teams(old self, id.team)
  claim identical(@blocks, old @blocks)
  claim @row(id)?.fingerprint == listing.fingerprint and @has_listing(id, listing)
  claim if (old self).is_valid() { @asks_only_for_new_bytes(id) }

  @add_listing(id, listing)
  verified_count = @add_parcels(id, listing.pieces)
  @count_verified(id, verified_count, now)

  // Only this submission has changed.
  prove every other: SubmissionId { other == id or @has_same_listing(old self, other) }
  prove every other: SubmissionId { other == id or @has_same_parcels(old self, other) }
  proof stays_valid(self, old self, id)
}

fn State.add_listing(edit self, id: SubmissionId, listing: Listing) {
  claim (old self).row(id) is none
  claim @usage.differs_only_at(old @usage, id.team)
    and @usage.row(id.team)?.bytes
      == (old @usage.row(id.team)?.bytes else 0) + submission_overhead + listing.footprint
  claim @submissions.differs_only_at(old @submissions, key(id))
  claim @row(id) is some(added)
    and added.fingerprint == listing.fingerprint
    and added.verified_count == 0
    and added.completed_at is none
  claim @has_listing(id, listing)
  claim if (old self).has_whole_listing(id) { @has_whole_listing(id) }
  claim every other: SubmissionId { other == id or @has_same_listing(old self, other) }

  @submissions.insert(key(id), Submission {
    fingerprint: listing.fingerprint,
    piece_count: listing.pieces.size,
    omission_count: listing.omissions.size,
  })

  insert_parts(edit @pages, id, into_pages(listing.pieces))
  insert_parts(edit @omissions, id, listing.omissions)
  @charge(id.team, room.description_cost(listing))
}

fn into_pages(pieces: [Piece]) -> List<Page> {
  claim result.size == pieces.size.ceil_div(page_size)
  claim every number, page in result {
    page.pieces.size == min(pieces.size - number * page_size, page_size)
  }

  claim every i, piece in pieces { result[i / page_size].pieces.get(i % page_size) == piece }

  List.filled_by(pieces.size.ceil_div(page_size), number => {
    Page { pieces: copy pieces[number * page_size..].first_items(page_size) }
  })
}

// Plans a new submission. Returns how many pieces are stored already.
fn State.add_parcels(edit self, id: SubmissionId, listed: [Piece]) -> Size {
  proved require @piece_count(id) == listed.size and @lists(id, 0, listed.size, listed)
  claim if (old self).is_tiled(id, 0) { @has_blocks(id) and @asks_only_for_new_bytes(id) }
  claim if (old self).is_tiled(id, 0) {
    @is_tiled(id, listed.size)
      and result + unstored_piece_count(@parcels, id, listed.size) == listed.size
  }

  claim every other: SubmissionId { other == id or @has_same_parcels(old self, other) }

  var verified_count: Size = 0
  spans = planner.plan(listed)
  proof no_unstored_pieces(@parcels, id, listed.size)
  for at, span in spans {
    invariant if (old self).is_tiled(id, 0) {
      end = spans.get(at - 1)?.end else 0
      @is_tiled(id, end)
        and @has_blocks(id)
        and @asks_only_for_new_bytes(id)
        and verified_count + unstored_piece_count(@parcels, id, listed.size) == end
    }

    if @has_all_bytes(id, span, listed) {
      @put_parcel(id, Parcel { span, progress: :stored })
      verified_count += span.size()
    } else {
      @put_parcel(id, Parcel { span })
    }
  }

  verified_count
}

fn insert_parts<V: store.DiskRow + Equal + Copy + Owned>(
  edit table: Table<PartKey, V, OnDisk>,
  id: SubmissionId,
  take rows: List<V>,
) {
  claim has_added(table, old table, id, old rows)

  for number, row in take rows { table.insert(part_key(id, number), row) }
}

// ## Resuming

// The same listing begins a new submission only if that would have fewer files set aside.
fn State.resumes(self, newest: SubmissionId, listing: Listing, quota: Size) -> Bool {
  claim if result { @row(newest)?.fingerprint == listing.fingerprint }

  if @submissions.get(key(newest))?.fingerprint != listing.fingerprint { return false }
  aside_count = @set_aside_count(newest.team)
  if aside_count == 0 { return true }

  fitted = @fit(newest.team, listing, quota) else return true
  count_set_aside(fitted.omissions) >= aside_count
}

// Parcels may share blocks, so those that were sent may have stored all of another's.
fn State.resume(edit self, id: SubmissionId, now: Moment) {
  proved require @row(id) is not none
  claim succeeds and @has_same_listing(old self, id) and @row(id) is not none
  claim if (old self).is_valid() { @is_valid() and @follows(old self) }
  claim @leaves_other_teams(old self, id.team)
  claim identical(@blocks, old @blocks)
  claim if (old self).is_valid() { @asks_only_for_new_bytes(id) }

  plan = @plan(id)
  if plan.all(parcel => parcel.progress is :stored) { return }

  listed = @all_pieces(id)
  for at, parcel in plan {
    invariant @row(id) is not none and @has_same_listing(old self, id)
    invariant identical(@blocks, old @blocks)
    invariant @changes_only(old self, id)
    invariant if (old self).is_sound(id) and (old self).is_valid() {
      @is_sound(id) and @keeps(old self, id)
    }

    invariant if (old self).is_valid() {
      every i in at..plan.size { @parcel_at(id, plan[i].span.first) == plan[i] }
    }

    invariant if (old self).is_valid() {
      every first: Int {
        if @parcel_at(id, first) is some(left) {
          @is_stored_or_needed(id, left) or any i in at..plan.size { plan[i] == left }
        }
      }
    }

    if parcel.progress is not :stored and @has_all_bytes(id, parcel.span, listed) {
      @set_stored(id, parcel.span, now)
    }
  }

  proof if (old self).is_valid() { stays_valid(self, old self, id) }
}

// `listed` are the pieces of the whole submission.
fn State.has_all_bytes(self, id: SubmissionId, span: Span, listed: [Piece]) -> Bool {
  proved require @lists(id, 0, listed.size, listed)
  claim result == every index in span.first..span.end { @has_bytes(id, index) }

  listed[span.first..span.end].all(piece => @blocks.has(block_key(id.team, piece)))
}
