// The parcel starts at piece 10, and has a piece for each letter, which is its file's name.
fn after_second_failure(names: Str) -> List<Text> {
  pieces = names.char_list()
    .map(name => Piece { kind: :file, path: "{name}", offset: 0, length: 1, digest: [0; 32] })
  parcel = Parcel { span: Span { first: 10, end: 10 + pieces.size }, progress: :retry }
  parcel.after_failure(pieces, :changed).map(part => "{part.span} {stage_of(part.progress).name}")
}

expect after_second_failure("abcd") == ["10-12 waiting", "12-14 waiting"]

test "a division never cuts through a file" {
  expect after_second_failure("aaaaab") == ["10-15 waiting", "15-16 waiting"]
  expect after_second_failure("aaaaa") == ["10-15 blocked"]
}
