// Proves that what a team reads doesn't depend on any other team's rows. It covers each of State's
// public reads, and their refusals. Nothing calls this code.
//
// main.stet proves that a team's requests reach only its own submissions, and each of State's
// changes claims to leave the other teams' rows as they were.
import /share/entries { EntryPath, Piece }
import /share/ids { Span, SubmissionId }
import ./rejection { Rejection }
import ./state { State }

type Answer<T> = given(T) | refused(Rejection)

fn answer<T>(ask: fn() -> T fails Rejection) -> Answer<T> {
  :given(ask() catch reason { return :refused(reason) })
}

// The two stores may differ in anything but this team's rows.
spec fn look_alike(a: State, b: State, team: Str) -> Bool {
  a.is_valid() and b.is_valid() and a.agrees_for(b, team)
}

pub fn list_is_private(a: State, b: State, team: Text) -> Bool fails nothing {
  claim if look_alike(a, b, team) { result }

  (from_a, from_b) = (a.visible_to(:team(team)), b.visible_to(:team(team)))
  proof if look_alike(a, b, team) {
    prove every (at, _) in from_a + from_b {
      a.agrees_on(b, SubmissionId { team: at.0, number: at.1 })
    }

    same_members_sorted(from_a, from_b, (x, y) => x.0 < y.0)
  }

  from_a == from_b
}

pub fn plan_is_private(a: State, b: State, id: SubmissionId) -> Bool fails nothing {
  claim if look_alike(a, b, id.team) { result }

  (from_a, from_b) = (answer(() => a.plan(id)), answer(() => b.plan(id)))
  proof if look_alike(a, b, id.team) and (from_a, from_b) is (:given(plan_a), :given(plan_b)) {
    same_members_sorted(plan_a, plan_b, (x, y) => x.span.first < y.span.first)
  }

  from_a == from_b
}

pub fn contents_are_private(a: State, b: State, id: SubmissionId, span: Span) -> Bool
    fails nothing {
  claim if look_alike(a, b, id.team) { result }

  answer(() => a.contents(id, span)) == answer(() => b.contents(id, span))
}

// With the plan, these are all that a status is made from.
pub fn status_is_private(a: State, b: State, id: SubmissionId) -> Bool fails nothing {
  claim if look_alike(a, b, id.team) { result }

  answer(() => a.submission(id)) == answer(() => b.submission(id))
    and answer(() => a.all_pieces(id)) == answer(() => b.all_pieces(id))
    and a.omissions_of(id) == b.omissions_of(id)
}

pub fn bounds_are_private(a: State, b: State, id: SubmissionId, folder: EntryPath?) -> Bool
    fails nothing {
  claim if look_alike(a, b, id.team) { result }

  (from_a, from_b) = (answer(() => a.bounds_of(id, folder)), answer(() => b.bounds_of(id, folder)))
  proof if look_alike(a, b, id.team) and folder is some(path) {
    if (from_a, from_b) is (:given((first_a, end_a)), :given((first_b, end_b))) {
      // If one ended sooner, they'd disagree about the piece at which it did.
      prove a.has_inside(id, min(end_a, end_b), path) == b.has_inside(id, min(end_a, end_b), path)
    }
  }

  from_a == from_b
}

pub fn pages_are_private(a: State, b: State, id: SubmissionId, first: Size, end: Size) -> Bool
    fails nothing {
  require first < end
  claim if look_alike(a, b, id.team) { result }

  answer(() => a.located_page(id, first, end)) == answer(() => b.located_page(id, first, end))
}

pub fn blocks_are_private(a: State, b: State, team: Text, pieces: [Piece]) -> Bool fails nothing {
  claim if look_alike(a, b, team) { result }

  prove if look_alike(a, b, team) {
    every piece in pieces { a.block_for(team, piece) == b.block_for(team, piece) }
  }

  a.new_pieces(team, pieces) == b.new_pieces(team, pieces)
    and a.locate(team, pieces) == b.locate(team, pieces)
}
