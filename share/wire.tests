import ./ids { Span, SubmissionId }

test "an entry reads back as it was written" (
  path: EntryPath,
  size: u32,
  digest: Digest,
  is_executable: Bool,
  target: LinkTarget,
  fault: Fault,
) {
  file_size = Int(size) % (4 * entries.block_size)
  digests = List.filled(entries.block_count(file_size), digest)
  file = Content.file(file_size, digests, is_executable)
  for content in [Content.folder, file, Content.link(target), Content.omitted(fault)] {
    entry = Entry { path, content }
    expect not entry_line(entry).contains("\n")
    is_for_server = content is :omitted(:no_room | :unsafe_link)
    expect parse_entry(entry_line(entry)) == if is_for_server { none } else { some(entry) }
  }
}

test "only an entry that's left out may have a path that's too long to store" {
  path = "a".repeat(each(entries.max_path_size + 1, entries.max_listed_path_size))
  expect parse_entry("unsupported {path}") == Entry { path, content: :omitted(:unsupported) }
  expect parse_entry("folder {path}") is none
  expect parse_entry("file {path} 0") is none
  expect parse_entry("executable {path} 0") is none
  expect parse_entry("link {path} a") is none
  expect parse_entry("unsupported {"a".repeat(entries.max_listed_path_size + 1)}") is none
}

test "a piece reads back as it was written" (drawn: Piece) {
  // A link's piece is made only from its entry, and only if it's safe.
  pieces: List<Piece> = if drawn.kind is :link(target) {
    Entry { path: drawn.path, content: :link(target) }.pieces()
  } else {
    [drawn]
  }

  for piece in pieces { expect parse_piece(piece_line(piece)) == piece }
}

test "a link's row is its entry's line, and the longest one fits" {
  entry = Entry { path: " ".repeat(4_096), content: :link("%".repeat(4_095)) }
  line = entry_line(entry)
  expect entry.pieces().map(piece_line) == [line]
  expect line.size <= max_line_size and parse_entry(line) == entry
}

test "an unsafe link isn't a piece, and nor is a link that has bytes" {
  expect parse_piece(each("link a ../x", "link a /x", "link a 0 1 {"ab".repeat(32)}")) is none
}

test "ids read back as they were written" (span: Span, team: Text, number: Size) {
  id = SubmissionId { team, number }
  expect Span.read("{span}") == span
  expect SubmissionId.read("{id}") == id
}

test "a malformed entry is refused" {
  digest = "ab".repeat(32)
  line: Text = each(
    "",
    "folder",
    "folder a b",
    "folder %2E%2E/a",
    "folder %FF",
    "link a",
    "link a ",
    "link a b c",
    "link a b%00",
    "link a %FF",
    "link a {"b".repeat(4_096)}",
    "file a",
    "file a -1",
    "file a 1",
    "executable a",
    "executable a 1",
    "file a 0 {digest}",
    "file a 1 abcd",
    "file a 262145 {digest}",
    "file a 99999999999999999999 {digest}",
  )
  expect parse_entry(line) is none
}

test "an outcome reads back as it was written" (outcome: Outcome) {
  expect parse_outcome(outcome_words(outcome)) == outcome
}
