// Symbolic links, and which of them may be in a tree.
part proofs/links

pub const max_target_size = 4_095

pub type LinkTarget = Text where 1 <= it.size <= max_target_size and not it.bytes.has(0)

// Whether a link at `path` stays inside its tree, whatever the tree's other links are. An ordinary
// name may be a link to anywhere in the tree, so there's no telling where `..` leads after one.
pub fn is_safe(path: Str, target: Str) -> Bool {
  claim result
    == (not target.starts_with("/")
      and not target.contains("/./")
      and climbs_safely(names_of(target), names_of(path).size - 1))

  if target.starts_with("/") or target.contains("/./") { return false }

  var depth = path.split('/').count() - 1, has_descended = false
  for at, name in target.split('/') {
    invariant climbs_safely(names_of(target)[..at], names_of(path).size - 1)
    invariant depth == names_of(path).size - 1 - names_of(target)[..at].count(done => done == "..")
    invariant has_descended == names_of(target)[..at].any(done => is_ordinary(done))

    match name {
      "" | "." => {}
      ".." if has_descended or depth == 0 => return false
      ".." => depth -= 1
      else => has_descended = true
    }
  }

  true
}
