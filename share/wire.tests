import ./ids { Span, SubmissionId }

test "an entry reads back as it was written" (
  path: EntryPath,
  size: u32,
  digest: Digest,
  is_executable: Bool,
  fault: Fault,
) {
  file_size = Int(size) % (4 * entries.block_size)
  digests = List.filled(entries.block_count(file_size), digest)
  file = Content.file(file_size, digests, is_executable)
  for content in [Content.folder, file, Content.omitted(fault)] {
    entry = Entry { path, content }
    expect not entry_line(entry).contains("\n")
    is_for_server = content is :omitted(:no_room)
    expect parse_entry(entry_line(entry)) == if is_for_server { none } else { some(entry) }
  }
}

test "only an entry that's left out may have a path that's too long to store" {
  path = "a".repeat(each(entries.max_path_size + 1, entries.max_listed_path_size))
  expect parse_entry("unsupported {path}") == Entry { path, content: :omitted(:unsupported) }
  expect parse_entry("folder {path}") is none
  expect parse_entry("file {path} 0") is none
  expect parse_entry("executable {path} 0") is none
  expect parse_entry("unsupported {"a".repeat(entries.max_listed_path_size + 1)}") is none
}

test "a piece reads back as it was written" (piece: Piece) {
  expect parse_piece(piece_line(piece)) == piece
}

test "ids read back as they were written" (span: Span, team: Text, number: Size) {
  id = SubmissionId { team, number }
  expect Span.read("{span}") == span
  expect SubmissionId.read("{id}") == id
}

test "a malformed entry is refused" {
  digest = "ab".repeat(32)
  line: Text = each(
    "",
    "folder",
    "folder a b",
    "folder %2E%2E/a",
    "folder %FF",
    "link a",
    "file a",
    "file a -1",
    "file a 1",
    "executable a",
    "executable a 1",
    "file a 0 {digest}",
    "file a 1 abcd",
    "file a 262145 {digest}",
    "file a 99999999999999999999 {digest}",
  )
  expect parse_entry(line) is none
}

test "an outcome reads back as it was written" (outcome: Outcome) {
  expect parse_outcome(outcome_words(outcome)) == outcome
}
