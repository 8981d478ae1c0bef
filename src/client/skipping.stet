// The patterns that say what to leave out of a folder.

// `names` are for the whole path if it's anchored. Otherwise there's one, for the path's last name.
pub type Pattern { names: List<Text>, is_anchored: Bool }

pub type BadPattern =
  | double_star  // Elsewhere it reaches across folders, so here it would skip less than was meant.
  | improper_name  // It has a name that no path can.

pub fn Pattern.parse(text: Str) -> Pattern {
  if text.contains("**") { fail BadPattern.double_star }

  trimmed = text.trim_suffix("/")
  names = trimmed.trim_prefix("./").split('/').map(name => copy name)
  if names.any(name => name is "" | "." | "..") { fail BadPattern.improper_name }
  Pattern { names, is_anchored: trimmed.has('/') }
}

// This is about the entry itself, and not the folders that it's in.
pub fn Pattern.matches(self, path: Str) -> Bool {
  if not @is_anchored {
    return matches_name(@names[0], path.cut_last('/').1 else path)
  }

  var rest = path.split('/')
  @names.all(wanted => rest.next() is some(name) and matches_name(wanted, name))
    and rest.next() is none
}

// Each part between two stars is taken where it first fits, which leaves the most for the others.
fn matches_name(pattern: Str, name: Str) -> Bool {
  (start, after_star) = pattern.cut('*')
  var wanted = after_star else return name == pattern
  var rest = name.strip_prefix(start) else return false
  while wanted.cut('*') is (part, some(later)) {
    rest = rest.cut_text(part).1 else return false
    wanted = later
  }

  rest.ends_with(wanted)
}
