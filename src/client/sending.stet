// Sends a folder, in the parcels that the server asks for.
import tasks
import /share/ids { Span, SubmissionId }
import /share/wire { Outcome, Stage }
import ./session { Server, ServerError, Session }
import ./source { Source }

const connection_count = 4

// Returns once every parcel is stored or blocked.
pub fn send(server: Server, folder: Source) -> SubmissionId {
  id = submit(server, folder)

  // What an earlier run left blocked gets one more try. There's a second round only if another
  // client has been dividing the same parcels.
  var spans = spans_to_send(server, id, [:waiting, :retry, :blocked])
  while not spans.is_empty() {
    send_in_parallel(server, folder, id, spans)
    spans = spans_to_send(server, id, [:waiting, :retry])
  }

  id
}

fn submit(server: Server, folder: Source) -> SubmissionId {
  var session = server.connect()
  lines = folder.listing.map(entry => "{wire.entry_line(entry)}\n")
  reply = session.ask("SUBMIT {lines.size}", lines.join(""))
  SubmissionId.read(reply) else fail ServerError.unexpected(reply)
}

fn spans_to_send(server: Server, id: SubmissionId, wanted: [Stage]) -> List<Span> {
  var session = server.connect(), spans = List<Span>()
  _ = session.ask("PLAN {id}")
  while session.next_row() is some(row) {
    [span_word, stage_word] = row.split(' ').list() else fail ServerError.unexpected(row)
    span = Span.read(span_word) else fail ServerError.unexpected(row)
    if Stage.from_name(stage_word) is some(stage) and wanted.has(stage) { spans.push(span) }
  }

  spans
}

// The parcels are evenly sized, so they're simply dealt out in turn.
fn send_in_parallel(server: Server, folder: Source, id: SubmissionId, spans: [Span]) {
  _ = tasks.map_index(min(connection_count, spans.size), first => {
    var session = server.connect()
    for i in first..spans.size by connection_count { deliver(edit session, folder, id, spans[i]) }
  })
}

// Sends a parcel, and all the parts that the server divides it into.
fn deliver(edit session: Session, folder: Source, id: SubmissionId, whole: Span) {
  var pending: List<Span> = [whole]
  while pending.pop() is some(span) {
    outcome = attempt(edit session, folder, id, span) catch ServerError(:refused("no_parcel")) {
      continue
    }

    match outcome {
      :stored | :blocked => {}
      :retry => pending.push(span)
      :divided(left, right) => pending.extend([right, left])
    }
  }
}

fn attempt(edit session: Session, folder: Source, id: SubmissionId, span: Span) -> Outcome {
  pieces = session.ask_for_pieces("PARCEL {id} {span}")
  bytes = folder.read_parcel(pieces) catch fault {
    return outcome_of(session.ask("FAIL {id} {span} {fault.name}"))
  }

  outcome_of(session.ask("PUT {id} {span} {bytes.size}", bytes))
}

fn outcome_of(reply: Str) -> Outcome {
  wire.parse_outcome(reply) else fail ServerError.unexpected(reply)
}
