// Fetching from a server that can't be trusted.
import codec
import file_details
import sha256
import server/scenarios { host }
import ./helpers/folders { contents_on, make_link, mode_on, names_in }
import ./helpers/programs { client, with_server, with_stand_in }
import ./helpers/stand_in { StandIn }

with scenarios

fn empty_row(kind: Str, path: Str, offset: Int = 0) -> Text {
  "{kind} {path} {offset} 0 {codec.hex(sha256.sha256(""))}"
}

// Runs `scene` with the exit code of a fetch from a server that sends these rows.
fn after_fetch_of(rows: [Text], options: Str = "", scene: fn(Int)) {
  replies: Map<Text, Text> = Map.of_pairs([
    ("HELLO", "OK organizer ann\n"),
    ("STATUS", "OK complete 2027-01-01T00:00:00Z\nEND\n"),
    ("FETCH", "OK\n{rows.map(row => "{row}\n").join("")}END\n"),
  ])

  with_stand_in(StandIn { replies }, () => {
    scene(client("ann", "fetch red/1 --into inbox {options}").exit_code)
  })
}

test "a fetch refuses an unsafe link" {
  after_fetch_of(["link a {each("../x", "/etc", "b/..", "b/./c")}"], exit_code => {
    expect exit_code == 3
    expect contents_on("ann", "inbox") == [("red-1.partial", :folder)]
  })
}

test "a fetch refuses an entry that's below a link, or in its place" {
  last: Text = each(
    empty_row("file", "a/b"),
    empty_row("executable", "a/b"),
    empty_row("folder", "a/b"),
    "link a/b ..",
    empty_row("folder", "a"),
    empty_row("file", "a"),
  )
  after_fetch_of([empty_row("folder", "d"), "link a d", last], exit_code => {
    expect exit_code == 3
    expect contents_on("ann", "inbox").map(pair => pair.0[..])
      == ["red-1.partial", "red-1.partial/a", "red-1.partial/d"]
  })
}

test "a fetch of one folder refuses an entry that isn't inside it" {
  stray: Text = each(
    empty_row("file", "web2/x"),
    empty_row("file", "webx"),
    empty_row("file", "x"),
    empty_row("file", "apps/web/x"),
    empty_row("folder", "web"),
  )
  after_fetch_of(each([stray], [empty_row("file", "web/a"), stray]), "--only web", exit_code => {
    expect exit_code == 3
    expect names_in("inbox") == ["web@red-1.partial"]
  })
}

test "a fetch doesn't write a file's later block through a link" {
  path = each("a", "top/f")
  rows = [empty_row("file", "f"), "link a f", "link top .", empty_row("file", path, offset: 1)]
  after_fetch_of(rows, exit_code => { expect exit_code == 3 })
}

// There are few names, so links often lead to one another.
table Place | path: Str {
  a         | "a"
  b         | "b"
  a_a       | "a/a"
  a_b       | "a/b"
  a_b_a     | "a/b/a"
}

table Move | word: Str {
  up       | ".."
  stay     | "."
  into_a   | "a"
  into_b   | "b"
}

type Moves = List<Move> where 1 <= it.size <= 3
type Links = List<(Place, Moves)> where it.size <= 3

// This goes by the file system, and not by the rule for links.
fn leads_out(tree: Path, path: Str) -> Bool {
  host("ann").run_function(() => {
    _ = file_details.resolve_inside(tree, path, :follow) catch e { return e.reason is :denied }
    false
  })
}

fn check_links_stay_inside(links: [(Place, Moves)]) {
  rows =
    links.map(((place, moves)) => { "link {place.path} {moves.map(move => move.word).join("/")}" })

  after_fetch_of([empty_row("folder", "a")] + rows, exit_code => {
    is_finished = mode_on("ann", "inbox/red-1") is not none
    expect exit_code == if is_finished { 0 } else { 3 }
    tree: Path = if is_finished { "inbox/red-1" } else { "inbox/red-1.partial" }
    for place in Place.all { expect not leads_out(tree, place.path) }
  })
}

test "whatever links a server sends, none that's made leads out of the tree" (links: Links) {
  check_links_stay_inside(links)
}

test "two links that each stay inside can't be joined to lead out" {
  links: Links = [(:a_a, [:up]), (:b, [:into_a, :into_a, :up])]
  check_links_stay_inside(each(links, links.reversed()))
}

test "those two links would lead out if they were made" {
  with_server(() => {
    make_link("tree/a/a", "..", machine: "ann")
    make_link("tree/b", "a/a/..", machine: "ann")
    expect leads_out("tree", "b") and not leads_out("tree", "a/a")
  })
}

test "the stand-in's links are fetched if they're safe" {
  after_fetch_of([empty_row("folder", "a"), "link a/a ..", "link b a/a"], exit_code => {
    expect exit_code == 0
    expect contents_on("ann", "inbox/red-1")
      == [("a", :folder), ("a/a", :link(copy "..".bytes)), ("b", :link(copy "a/a".bytes))]
  })
}
