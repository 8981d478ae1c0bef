import ./samples { file, folder }

test "a folder's contents stay together, whatever order they were listed in" {
  listing =
    Listing([file("a/z", "1"), file("a.txt", "2"), file("a/b/c", ""), folder("a"), folder("a/b")])
  expect listing.pieces.map(piece => piece.path[..]) == ["a", "a/b", "a/b/c", "a/z", "a.txt"]
}

test "a listing has to be a tree" {
  expect Listing([file("a", "1"), folder("b"), folder("a")]) fails :duplicate("a")
  expect Listing([file("a/b", "1")]) fails :orphan("a/b")
  expect Listing([file("a", ""), file("a/b", "1")]) fails :orphan("a/b")
}

test "an entry that couldn't be described is kept apart from the pieces" {
  listing = Listing([Entry { path: "pipe", content: :omitted(:unsupported) }, file("a", "1")])
  expect listing.pieces.size == 1
  expect listing.omissions == [Omission { path: "pipe", fault: :unsupported }]
}
