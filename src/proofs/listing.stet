// Why comparing neighbors in a sorted listing finds any path that's there twice.
part of listing

spec fn sort_key(path: [u8]) -> [u8] { path.replace("/", "\u{0}") }

spec fn is_in_order(listed: [Entry]) -> Bool {
  every j in 0..listed.size {
    every i in 0..j {
      sort_key(listed[i].path.bytes) <= sort_key(listed[j].path.bytes)
    }
  }
}

// No path has a NUL of its own, so no two paths have the same key.
proof fn keys_differ(a: ListedPath, b: ListedPath) {
  claim if sort_key(a.bytes) == sort_key(b.bytes) { a == b }
}

proof fn neighbors_suffice(sorted: [Entry]) {
  require is_in_order(sorted), every i in 1..sorted.size { sorted[i].path != sorted[i - 1].path }
  claim sorted.all_distinct(entry => entry.path)

  prove every j in 0..sorted.size {
    every i in 0..j { sorted[i].path != sorted[j].path }
  } by {
    if j > 0 { keys_differ(sorted[j - 1].path, sorted[j].path) }
  }
}
