// Why safe links can't lead out of their tree, even by way of one another. None of this runs.
part of links

spec fn names_of(text: Str) -> [List<u8>] { text.bytes.parts('/') }

spec fn is_ordinary(name: [u8]) -> Bool { name != "" and name != "." and name != ".." }

// No `..` comes after an ordinary name, and there are no more of them than `depth`.
spec fn climbs_safely(names: [List<u8>], depth: Int) -> Bool {
  names.count(name => name == "..") <= depth and every j in 0..names.size {
    every i in 0..j { not (is_ordinary(names[i]) and names[j] == "..") }
  }
}

pub data Link { path: Text, target: Text }

// Whether a file system ever leaves the tree as it looks up `names`, in its first `steps` steps.
// `folder` has the names of the real folders from the top down to where it begins.
spec fn leads_out(tree: [Link], folder: [List<u8>], names: [List<u8>], steps: Size) -> Bool {
  decreases steps

  if steps == 0 or names.size == 0 { return false }
  (name, rest) = (names[0], names[1..])
  if name == ".." {
    return folder.size == 0 or leads_out(tree, folder[..folder.size - 1], rest, steps - 1)
  }

  if not is_ordinary(name) { return leads_out(tree, folder, rest, steps - 1) }
  match tree.find_where(link => names_of(link.path) == folder + [name]) {
    some(at) => tree[at].target.starts_with("/")
      or leads_out(tree, folder, names_of(tree[at].target) + rest, steps - 1)
    none => leads_out(tree, folder + [name], rest, steps - 1)
  }
}

// No path down from the top leads out of a tree of safe links, however many of them it meets.
pub proof fn never_leads_out(tree: [Link], path: [List<u8>], steps: Size) {
  require every link in tree { is_safe(link.path, link.target) }, not path.has("..")
  claim not leads_out(tree, [], path, steps)

  stays_inside(tree, [], path, steps)
}

proof fn stays_inside(tree: [Link], folder: [List<u8>], names: [List<u8>], steps: Size) {
  require every link in tree { is_safe(link.path, link.target) }, climbs_safely(names, folder.size)
  claim not leads_out(tree, folder, names, steps)
  decreases steps

  if steps == 0 or names.size == 0 { return }
  (name, rest) = (names[0], names[1..])
  if name == ".." {
    stays_inside(tree, folder[..folder.size - 1], rest, steps - 1)
  } else if not is_ordinary(name) {
    stays_inside(tree, folder, rest, steps - 1)
  } else if tree.find_where(link => names_of(link.path) == folder + [name]) is some(at) {
    stays_inside(tree, folder, names_of(tree[at].target) + rest, steps - 1)
  } else {
    stays_inside(tree, folder + [name], rest, steps - 1)
  }
}
