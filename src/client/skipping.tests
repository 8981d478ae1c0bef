fn matches(pattern: Str, path: Str) -> Bool { Pattern.parse(pattern).matches(path) }

test "a pattern can't have an empty name, . or .." {
  expect Pattern.parse(
    each("", "/", ".", "./", "..", "../x", "/build", "a//b", "a//")
  ) fails :improper_name
  expect Pattern.parse(each("a/./b", "a/..", "a/.", "././a", ".//a", "./..")) fails :improper_name
}

test "a pattern with no slash, but for one at its end, matches a name at any depth" {
  pattern = each("build", "build/")
  expect matches(pattern, each("build", "src/build", "a/b/build"))
  expect not matches(pattern, each("builds", "rebuild", "Build", "src/builds"))
}

test "any other pattern matches a whole path from the top" {
  expect matches(each("./build", "./build/"), "build") and not matches("./build", "src/build")
  expect matches(each("src/build", "./src/build/", "*/build", "s*/*"), "src/build")
  expect not matches("src/build", each("src", "build", "a/src/build", "src/builds"))
}

test "a star stays within one name, and may match nothing or a leading dot" {
  expect matches("*.log", each("dev.log", ".log", ".a.log", "logs/a.log.log"))
  expect matches("*", each(".env", "a/b")) and matches("a*b", "ab")
  expect not matches(each("a*b", "./a*b", "./*", "a/*/b"), "a/b")
  expect not matches("ab*ba", "aba")
}

test "every other character stands for itself" {
  pattern = each("?", "[a]", "\{a,b}", "\\a", "!b", " a", "é")
  expect matches(pattern, pattern) and not matches(pattern, "a")
}

test "many stars don't take long" {
  expect not matches("*a".repeat(100) + "*b*", "a".repeat(255))
}

// Tries each length for each star.
fn slowly_matches(pattern: [u8], name: [u8]) -> Bool {
  first = pattern.first() else return name.is_empty()
  if first != '*' {
    return name.first() == first and slowly_matches(pattern[1..], name[1..])
  }

  slowly_matches(pattern[1..], name) or (not name.is_empty() and slowly_matches(pattern, name[1..]))
}

// Every text of up to six of these characters.
fn words_of(letters: Str) -> List<Text> {
  var longest: List<Text> = [""], words: List<Text> = [""]
  for _ in 0..6 {
    longest = longest.flat_map(word => letters.char_list().map(letter => "{word}{letter}"))
    words.extend(longest)
  }

  words
}

test "each short pattern matches the names that a plain model does" {
  names = words_of("aé")
  for pattern in words_of("aé*") {
    for name in names {
      expect matches_name(pattern, name) == slowly_matches(pattern, name)
    }
  }
}

fn is_accepted(text: Str) -> Bool {
  _ = Pattern.parse(text) catch _ { return false }
  true
}

// Elsewhere, two stars reach across folders. Here they can't, so they'd skip less than was meant.
test "a short pattern is accepted exactly if its names are proper, and no star follows another" {
  for text in words_of("a.*/") {
    var names = text.split('/').list()
    if names is [_, .., ""] { _ = names.pop() }
    if names is [".", _, ..] { _ = names.remove(0) }
    expect is_accepted(text)
      == names.all(name => name is not "" | "." | ".." and not name.contains("**"))
  }
}
