// The requests that only read. Each is answered with OK, a line for each row, and END.
import server/listener { Connection }
import server/store
import /share/ids { Span, SubmissionId }
import /share/wire
import ./access { Caller }
import ./parcels { progress_word }
import ./state { database, Submission }

pub fn list(edit connection: Connection, caller: Caller) {
  rows = store.read_state(database.state(), state => match caller {
    :team(name) => state.submissions.all().under(name).to_list()
    :organizer(_) => state.submissions.all().to_list()
  })

  send_rows(edit connection, rows, (((team, number), submission)) => {
    "{SubmissionId { team, number }} {summary(submission)}"
  })
}

fn summary(submission: Submission) -> Text {
  if submission.completed_at is some(time) { return "complete {time}" }
  "incomplete {submission.verified_count}/{submission.piece_count + submission.omission_count}"
}

pub fn plan(edit connection: Connection, caller: Caller, id: SubmissionId) {
  caller.check_may_see(id)
  parcels = store.read_state(database.state(), state => state.plan(id))
  send_rows(edit connection, parcels, parcel => "{parcel.span} {progress_word(parcel.progress)}")
}

pub fn contents(edit connection: Connection, caller: Caller, id: SubmissionId, span: Span) {
  caller.check_may_see(id)
  pieces = store.read_state(database.state(), state => state.contents(id, span))
  send_rows(edit connection, pieces, wire.piece_line)
}

fn send_rows<T>(edit connection: Connection, rows: [T], line: fn(T) -> Text) {
  var unsent: Text = "OK\n"
  for row in rows {
    unsent.add("{line(row)}\n")
    if unsent.size >= 64 << 10 { connection.send(replace(edit unsent, "")) }
  }

  connection.send("{unsent}END\n")
}
