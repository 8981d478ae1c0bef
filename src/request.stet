// The first line of a request. PROTOCOL.md describes each.
import /share/entries { EntryPath, Fault }
import /share/ids { parse_size, Span, SubmissionId }
import /share/wire { parse_fault }

pub type Request =
  | submit(entry_count: Size)
  | put(SubmissionId, Span, length: Size)
  | cannot_send(SubmissionId, Span, Fault)
  | check(piece_count: Size)
  | repair(piece_count: Size)
  | plan(SubmissionId)
  | contents(SubmissionId, Span)
  | status(SubmissionId)
  | fetch(SubmissionId, folder: EntryPath?)
  | list

pub fn parse(line: [u8]) -> Request? {
  claim result is not some(:cannot_send(_, _, :no_room | :unsafe_link))

  match (try line.utf8()).split(' ').list()[..] {
    ["SUBMIT", count] => :submit(try parse_size(count))
    ["PUT", id, span, length] =>
      :put(try SubmissionId.read(id), try Span.read(span), try parse_size(length))
    ["FAIL", id, span, fault] =>
      :cannot_send(try SubmissionId.read(id), try Span.read(span), try parse_fault(fault))
    ["CHECK", count] => :check(try parse_size(count))
    ["REPAIR", count] => :repair(try parse_size(count))
    ["PLAN", id] => :plan(try SubmissionId.read(id))
    ["PARCEL", id, span] => :contents(try SubmissionId.read(id), try Span.read(span))
    ["STATUS", id] => :status(try SubmissionId.read(id))
    ["FETCH", id] => :fetch(try SubmissionId.read(id), none)
    ["FETCH", id, path] =>
      :fetch(try SubmissionId.read(id), some(try EntryPath.of(try path.percent_decode())))
    ["LIST"] => :list
    else => none
  }
}
