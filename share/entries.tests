test "a path can't leave the folder, or be spelled two ways" {
  expect EntryPath.of(each("", "/a", "a/", "a//b", ".", "./a", "..", "a/../b", "a\u{0}b")) is none
  expect EntryPath.of("a".repeat(max_path_size + 1)) is none
}

test "odd names are still names" {
  expect EntryPath.of(each("a b", "...", ".git/HEAD", "Icon\r", "é/100%")) is not none
}

test "a file is cut into blocks" {
  (size, lengths): (Int, List<Int>) = each(
    (0, [0]),
    (1, [1]),
    (block_size, [block_size]),
    (2 * block_size + 1, [block_size, block_size, 1]),
  )
  digests = List.filled(block_count(size), empty_digest)
  expect Entry { path: "a", content: :file(size, digests, is_executable: false) }.pieces()
      .map(piece => Int(piece.length))
    == lengths
}
