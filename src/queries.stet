// The requests that only read. Each is answered with OK, a line for each row, and END.
import server/listener { Connection }
import server/store
import /share/entries { EntryPath, Piece }
import /share/ids { Span, SubmissionId }
import /share/wire
import ./access { Caller }
import ./obstacles
import ./packs { Lost, Packs }
import ./parcels { Parcel, stage_of }
import ./rejection { Rejection }
import ./repairs
import ./reply { Reply }
import ./state { database, Submission }
import ./turns

pub fn list(edit connection: Connection, caller: Caller) {
  turns.one_at_a_time(caller, () => {
    rows = store.read_state(database.state(), state => state.visible_to(caller))
    send_rows(edit connection, "OK", rows, (((team, number), submission)) => {
      "{SubmissionId { team, number }} {summary(submission)}"
    })
  })
}

fn summary(submission: Submission) -> Text {
  if submission.completed_at is some(time) { return "complete {time}" }
  "incomplete {submission.verified_count}/{submission.piece_count + submission.omission_count}"
}

pub fn plan(edit connection: Connection, caller: Caller, id: SubmissionId) {
  caller.check_may_see(id)
  turns.one_at_a_time(caller, () => {
    parcels = store.read_state(database.state(), state => state.plan(id))
    send_rows(edit connection, "OK", parcels, parcel_line)
  })
}

fn parcel_line(parcel: Parcel) -> Text { "{parcel.span} {stage_of(parcel.progress).name}" }

pub fn contents(edit connection: Connection, caller: Caller, id: SubmissionId, span: Span) {
  caller.check_may_see(id)
  pieces = store.read_state(database.state(), state => state.contents(id, span))
  send_rows(edit connection, "OK", pieces, wire.piece_line)
}

pub fn status(edit connection: Connection, caller: Caller, id: SubmissionId) {
  caller.check_may_see(id)
  turns.one_at_a_time(caller, () => {
    (submission, found) =
      store.read_state(database.state(), state => (state.submission(id), obstacles.find(state, id)))
    send_rows(edit connection, "OK {summary(submission)}", found, obstacle_line)
  })
}

fn obstacle_line(obstacle: obstacles.Obstacle) -> Text {
  reason = obstacle.fault?.name else "waiting"
  "{reason} {wire.path_word(obstacle.path)} {obstacle.offset} {obstacle.length}"
}

// A complete submission never changes, so each page can be read from the latest state.
pub fn fetch(
  edit connection: Connection,
  caller: Caller,
  id: SubmissionId,
  folder: EntryPath?,
  packs: Packs,
) {
  caller.check_may_see(id)
  (first, end) = store.read_state(database.state(), state => state.bounds_of(id, folder))
  var reply = Reply("OK"), next = first
  while next < end {
    page = store.read_state(database.state(), state => state.located_page(id, next, end))
    for (piece, location) in page {
      bytes = packs.read(piece, location) catch Lost(lost) {
        Log.line("can't fetch {id}: {lost.cause}")
        fail Rejection.lost(piece.path)
      }

      reply.add_row(edit connection, wire.piece_line(piece), bytes)
    }

    next += page.size
  }

  reply.end(edit connection)
}

// A short request has a parcel's worth of bytes read and hashed, so it takes a turn.
pub fn check(edit connection: Connection, caller: Caller, pieces: [Piece], packs: Packs) {
  team = caller.own_team()
  turns.one_at_a_time(caller, () => {
    send_rows(edit connection, "OK", repairs.find_lost(team, pieces, packs), wire.piece_line)
  })
}

fn send_rows<T>(edit connection: Connection, head: Str, rows: [T], line: fn(T) -> Text) {
  var reply = Reply(head)
  for row in rows { reply.add_row(edit connection, line(row)) }
  reply.end(edit connection)
}
