// Why comparing neighbors in a sorted listing finds any path that's there twice, and why what's
// inside a folder comes right after it.
part of listing

pub spec fn sort_key(path: [u8]) -> [u8] { path.replace("/", "\u{0}") }

spec fn is_in_order(listed: [Entry]) -> Bool {
  every j in 0..listed.size {
    every i in 0..j {
      sort_key(listed[i].path.bytes) <= sort_key(listed[j].path.bytes)
    }
  }
}

// No path has a NUL of its own, so no two paths have the same key.
proof fn keys_differ(a: ListedPath, b: ListedPath) {
  claim if sort_key(a.bytes) == sort_key(b.bytes) { a == b }
}

proof fn neighbors_suffice(sorted: [Entry]) {
  require is_in_order(sorted), every i in 1..sorted.size { sorted[i].path != sorted[i - 1].path }
  claim sorted.all_distinct(entry => entry.path)

  prove every j in 0..sorted.size {
    every i in 0..j { sorted[i].path != sorted[j].path }
  } by {
    if j > 0 { keys_differ(sorted[j - 1].path, sorted[j].path) }
  }
}

// A file's pieces share a path, but no piece shares a folder's.
pub spec fn precedes(a: Piece, b: Piece) -> Bool {
  sort_key(a.path.bytes) <= sort_key(b.path.bytes)
    and (a.path != b.path or (a.kind is not :folder and b.kind is not :folder))
}

pub spec fn are_in_order(pieces: [Piece]) -> Bool {
  every j in 0..pieces.size {
    every i in 0..j { precedes(pieces[i], pieces[j]) }
  }
}

proof fn pieces_keep_order(sorted: [Entry]) {
  require is_in_order(sorted), sorted.all_distinct(entry => entry.path)
  claim are_in_order(sorted.flat_map(entry => entry.pieces()))
}

// Nothing else comes between a folder and what's inside it.
pub proof fn between_is_inside(folder: EntryPath, between: EntryPath, path: EntryPath) {
  require is_inside(folder, path), between != folder
  require sort_key(folder.bytes) <= sort_key(between.bytes) <= sort_key(path.bytes)
  claim is_inside(folder, between)

  (low, middle, high) = (sort_key(folder.bytes), sort_key(between.bytes), sort_key(path.bytes))
  key_bytes(folder.bytes)
  key_bytes(between.bytes)
  shares_prefix(low, middle, high, folder.size)
}

proof fn key_bytes(path: [u8]) {
  claim sort_key(path).size == path.size
  claim every i, byte in path {
    sort_key(path)[i] == if byte == '/' { 0 } else { byte }
  }
}

proof fn shares_prefix(low: [u8], middle: [u8], high: [u8], size: Size) {
  require low <= middle <= high, size <= min(low.size, high.size), low[..size] == high[..size]
  claim size <= middle.size and middle[..size] == low[..size]

  if size == 0 { return }
  shares_prefix(low, middle, high, size - 1)
  less_past(low, middle, size - 1)
}
