// The first line of a request. PROTOCOL.md describes each.
import /share/ids { parse_size, Span, SubmissionId }

pub type Request =
  | submit(entry_count: Size)
  | put(SubmissionId, Span, length: Size)
  | unreadable(SubmissionId, Span)
  | plan(SubmissionId)
  | contents(SubmissionId, Span)
  | status(SubmissionId)
  | fetch(SubmissionId)
  | list

pub fn parse(line: [u8]) -> Request? {
  match (try line.utf8()).split(' ').list()[..] {
    ["SUBMIT", count] => :submit(try parse_size(count))
    ["PUT", id, span, length] =>
      :put(try SubmissionId.read(id), try Span.read(span), try parse_size(length))
    ["UNREADABLE", id, span] => :unreadable(try SubmissionId.read(id), try Span.read(span))
    ["PLAN", id] => :plan(try SubmissionId.read(id))
    ["PARCEL", id, span] => :contents(try SubmissionId.read(id), try Span.read(span))
    ["STATUS", id] => :status(try SubmissionId.read(id))
    ["FETCH", id] => :fetch(try SubmissionId.read(id))
    ["LIST"] => :list
    else => none
  }
}
