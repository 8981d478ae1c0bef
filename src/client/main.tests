// These tests run the real client against the real server, on simulated machines. They cover plain
// sends and fetches, and scenes/ has a file for each other subject.
import codec
import file_details
import io
import sha256
import tasks
import server/scenarios { CommandResult, host, main_host }
import ./scenes/helpers/folders {
  contents_on, make_link, mib, mode_on, names_in, set_mode, write_random,
}
import ./scenes/helpers/programs {
  client, expect_fetch_to_name, expect_fetched_as, fetch_only, send_and_change, with_project,
  with_server, with_stand_in,
}
import ./scenes/helpers/server_disk { is_on_server, packs, remove_every_pack, remove_pack }
import ./scenes/helpers/stand_in { StandIn }
import ./scenes/helpers/tunnel { Tunnel }

with scenarios

test "a folder is sent, and sending it again changes nothing" {
  with_project(() => {
    first = client("red", "send app")
    expect first.exit_code == 0 and first.stdout.starts_with("red/1 complete ")
    expect client("red", "send app").stdout == first.stdout
    expect client("ann", "list").stdout == first.stdout
  })
}

test "a file that changes after it's listed is named, and all the others are stored" {
  with_project(() => {
    sent = send_and_change("send app", () => {
      host("red").write_file("app/src/5.txt", each("FILE 5", "file", "file 5 and more"))
    })

    expect sent.exit_code == 1
    expect sent.stdout == "red/1 incomplete 8/9\n  changed: src/5.txt (bytes 0 to 5)\n"
    expect client("ann", "status red/1").stdout == sent.stdout
    expect client("red", "send app").stdout.starts_with("red/2 complete ")
  })
}

test "of a large file that changes, only the part in the spoiled parcel is missing" {
  with_project(() => {
    video = "v".repeat(5 << 20)
    host("red").write_file("app/src/3.mp4", video)
    sent = send_and_change("send app", () => {
      host("red").write_file("app/src/3.mp4", "{video[1..]}!")
    })

    // Its last nine blocks began in one parcel with the five files that follow it.
    expect sent.stdout
      == "red/1 incomplete 20/29\n  changed: src/3.mp4 (bytes 2883584 to 5242879)\n"
  })
}

test "an unreadable file is named, and all the others are stored" {
  with_project(() => {
    host("red").edit_disk(disk => { disk.denied = ["app/src/2.txt"] })
    sent = client("red", "send app")
    expect sent.exit_code == 1
    expect sent.stdout == "red/1 incomplete 8/9\n  unreadable: src/2.txt\n"
  })
}

test "a file whose path is too long is named, and the others in its folder are stored" {
  with_project(() => {
    deep = "{"d".repeat(199)}/".repeat(20)
    too_long = deep + "x".repeat(4_097 - deep.size)
    for path in [too_long, "{deep}good"] { host("red").write_file("app/{path}", "text") }
    expect client("red", "send app").stdout == "red/1 incomplete 30/31\n  unsupported: {too_long}\n"
  })
}

test "a refusal or a missing folder is an error, and not an incomplete submission" {
  with_project(() => {
    refused = client("red", "status blue/1")
    expect refused.exit_code == 3 and refused.stderr.contains("the server refused: denied")
    expect client("red", "send nowhere").exit_code == 3
    expect client("ann", "list").stdout == ""
  })
}

test "a missing token is a bad option, and only a team's token can send" {
  with_project(() => {
    unset = host("red").run_command("--server server:8090 send app", program: "client")
    expect unset.exit_code == 2 and unset.stderr == "client: TOKEN isn't set\n"

    for name in ["stranger", "ann"] {
      host(name).write_file("app/a", "text")
      refused = client(name, "send app")
      expect refused.exit_code == 3 and refused.stderr == "client: the server refused: denied\n"
    }

    listed = client("ann", "list")
    expect listed.exit_code == 0 and listed.stdout == ""
  })
}

fn has_project(folder: Str) -> Bool {
  List.filled_by(8, i => i).all(i => host("ann").read_file("{folder}/src/{i}.txt") == "file {i}")
}

test "an organizer fetches the tree, but never over one that's there" {
  with_project(() => {
    expect client("red", "send app").exit_code == 0
    host("ann").write_file("inbox/red-1.partial/stale", "from a fetch that was killed")
    expect client("ann", "fetch red/1 --into inbox").stdout.ends_with("saved as inbox/red-1\n")
    expect has_project("inbox/red-1")
    expect host("ann").read_file("inbox/red-1/stale") is none
    expect client("ann", "fetch red/1 --into inbox").exit_code == 3
  })
}

test "two folders aren't fetched as one onto a disk that ignores case" {
  with_project(() => {
    host("red").write_file("app/Src/extra.txt", "extra")
    expect client("red", "send app").exit_code == 0
    host("ann").edit_disk(disk => { disk.ignores_case = true })
    expect client("ann", "fetch red/1 --into inbox").exit_code == 3
    expect host("ann").read_file("inbox/red-1/src/0.txt") is none
  })
}

type Item = empty_folder | empty_file | full_file

fn tree_on(machine: Str, folder: Path) -> List<(Text, Bool)> {
  walked = host(machine).run_function(() => io.Folder.open_to_read(folder).walk(enter: _ => true))
  walked.map(entry => (copy entry.name, entry.stat.kind is :folder)).sorted()
}

test "a fetch saves each entry that was sent, or fails if the disk takes two names for one" {
  names = each(("ab", "Ab"), ("\u{e9}", "e\u{301}"), ("Ab", "\u{e9}"))
  are_alike = names != ("Ab", "\u{e9}")
  with_project(() => {
    for name in [names.0, names.1] {
      match each(Item.all) {
        :empty_folder => host("red").edit_disk(disk => { disk.folders["app/src/{name}"] = true })
        :empty_file => host("red").write_file("app/src/{name}", "")
        :full_file => host("red").write_file("app/src/{name}", name)
      }
    }

    expect client("red", "send app").exit_code == 0
    host("ann").edit_disk(disk => { disk.ignores_case = true })
    exit_code = client("ann", "fetch red/1 --into inbox").exit_code
    expect exit_code == if are_alike { 3 } else { 0 }
    if exit_code == 0 {
      expect tree_on("ann", "inbox/red-1") == tree_on("red", "app")
    }
  })
}

test "a fetch that the server can't finish isn't taken for the tree" {
  with_project(() => {
    expect client("red", "send app").exit_code == 0
    packs = main_host().edit_disk(disk => disk.files.keys().filter(path => path.contains("packs/")))
    for path in packs { main_host().write_file(path, "file 0") }
    expect client("ann", "fetch red/1 --into inbox").exit_code == 3
    expect host("ann").read_file("inbox/red-1/src/0.txt") is none
  })
}

test "an organizer who fetches an incomplete tree gets the list of what's missing" {
  with_project(() => {
    host("red").edit_disk(disk => { disk.denied = ["app/src/2.txt"] })
    sent = client("red", "send app")
    fetched = client("ann", "fetch red/1 --into inbox")
    expect fetched.exit_code == 1 and fetched.stdout == sent.stdout
    expect host("ann").read_file("inbox/red-1/src/0.txt") is none
  })
}

fn expect_sending_again_to_finish() {
  // If red's disk failed while an entry was being listed, the second listing is a new one.
  status = client("ann", "status red/1").stdout
  had_omission =
    status.lines().any(row => row.contains("unreadable: ") and not row.contains("(bytes "))
  number = if had_omission { 2 } else { 1 }
  expect client("red", "send app").stdout.starts_with("red/{number} complete ")
  expect client("ann", "fetch red/{number} --into inbox").exit_code == 0
  expect has_project("inbox/red-{number}")
}

test "whatever interrupts an upload, sending again finishes it" {
  with_project(() => {
    _ = simulate(() => client("red", "send app"))
    expect_sending_again_to_finish()
  })
}

test "sending again finishes an upload that left a file out, and was then cut off" {
  with_project(() => {
    _ = simulate(
      replay: "error(Fs.stat_path, 1, failed(other)), cut_short(port_8090_reply, 2)",
      () => client("red", "send app"),
    )
    expect_sending_again_to_finish()
    expect client("ann", "list").stdout.contains("red/2 complete ")
  })
}

// ## Leaving things out

test "what's skipped is named, doesn't reach the server, and may change as it likes" {
  with_server(() => {
    for path in ["app.js", "logs/keep.txt", "src/build/x"] {
      for folder in ["app", "rest"] { host("red").write_file("{folder}/{path}", "public") }
    }

    for path in [".env", ".git/HEAD", "build/y", "src/.env", "logs/dev.log"] {
      host("red").write_file("app/{path}", "secret")
    }

    command = "send app --skip .env --skip .git/ --skip '*.log' --skip ./build --skip nothing"
    sent = send_and_change(command, () => {
      host("red").write_file("app/logs/dev.log", "secret, and growing")
    })

    expect sent.exit_code == 0 and sent.stdout.starts_with("red/1 complete ")
    skipped = [".env", ".git", "build", "logs/dev.log", "src/.env"]
    expect sent.stdout.cut('\n').1 == skipped.map(path => "  skipped: {path}\n").join("")
    expect_fetched_as(1, "rest")

    host("red").write_file("app/.env", "another secret")
    expect client("red", command).stdout == sent.stdout
    expect is_on_server("keep.txt") and is_on_server("public")
    for text in ["secret", ".env", ".git", "HEAD", "dev.log"] { expect not is_on_server(text) }
  })
}

test "a bad pattern is a bad option, and nothing is sent" {
  with_project(() => {
    sent = client("red", "send app --skip good --skip {each("../x", "/build", "''")}")
    expect sent.exit_code == 2 and sent.stdout == "" and sent.stderr.contains("--skip")
    expect client("ann", "list").stdout == ""
  })
}

test "a pattern with ** is a bad option, and the message says what to write" {
  with_server(() => {
    for path in [".env", "web/.env", "apps/api/.env"] {
      host("red").write_file("app/{path}", "key")
    }

    sent = client("red", "send app --skip '{each("**/.env", "web/**", "a**b")}'")
    expect sent.exit_code == 2 and sent.stderr.contains("a name alone matches at any depth")
    expect client("ann", "list").stdout == ""

    expect client("red", "send app --skip .env").stdout.lines()[1..]
      == ["  skipped: .env", "  skipped: apps/api/.env", "  skipped: web/.env"]
    expect client("red", "send app --skip '*/*/.env'").stdout.lines()[1..]
      == ["  skipped: apps/api/.env"]
  })
}

test "skipped entries come after what's missing, in the listing's order, and a link to one is sent" {
  with_server(() => {
    for path in ["a/-x", "a.b/-x", "a-x\u{1b}", "bad"] { host("red").write_file("app/{path}", "") }
    make_link("app/link", "a/-x")
    host("red").edit_disk(disk => { disk.denied = ["app/bad"] })
    sent = client("red", "send app --skip -x --skip 'a-*' --skip a/-x")
    expect sent.exit_code == 1
      and sent.stdout.lines() == [
        "red/1 incomplete 3/4",
        "  unreadable: bad",
        "  skipped: a/-x",
        "  skipped: a-x\u{fffd}",
        "  skipped: a.b/-x",
      ]
  })
}

test "a repair leaves out what's skipped" {
  with_project(() => {
    expect client("red", "send app").exit_code == 0
    remove_every_pack()
    expect client("red", "send app --repair --skip 5.txt").stdout.starts_with("red/2 complete ")
    expect packs().values() == [7 * "file 0".size]
    expect_fetch_to_name(1, "src/5.txt")
  })
}

// ## One folder

// Sends red/1, which has names that begin as its web folder's does. Ann has an empty folder, `in`.
fn with_web_project(scene: fn()) {
  with_server(() => {
    for path in ["README", "web.txt", "web2/x", "web/index.html"] {
      host("red").write_file("app/{path}", path)
    }

    write_random("app/web/js/app.js", 300 << 10, 1)
    host("red").edit_disk(disk => { disk.folders["app/web/empty"] = true })
    expect client("red", "send app").exit_code == 0
    host("ann").edit_disk(disk => { disk.folders["in"] = true })
    scene()
  })
}

test "one folder is fetched as a tree of its own, but never over one that's there" {
  with_web_project(() => {
    host("ann").write_file("in/web@red-1.partial/stale", "from a fetch that was killed")
    fetched = fetch_only("web")
    expect fetched.exit_code == 0
    expect fetched.stdout == client("ann", "status red/1").stdout + "saved as in/web@red-1\n"
    web = contents_on("ann", "in/web@red-1")
    expect web.map(pair => pair.0[..]) == ["empty", "index.html", "js", "js/app.js"]
    expect web == contents_on("red", "app/web")

    expect fetch_only("./web/").exit_code == 3
    expect contents_on("ann", "in/web@red-1") == web

    expect fetch_only(each("web/js", "./web/js", "web/js/")).exit_code == 0
    expect contents_on("ann", "in/js@red-1") == contents_on("red", "app/web/js")
    expect fetch_only("web/empty").exit_code == 0
    expect names_in("in/empty@red-1").is_empty()

    expect client("ann", "fetch red/1 --into in").exit_code == 0
    expect contents_on("ann", "in/red-1") == contents_on("red", "app")
    expect names_in("in") == ["empty@red-1", "js@red-1", "red-1", "web@red-1"]
  })
}

test "of two folders with the same last name, the second needs another destination" {
  with_server(() => {
    for path in ["a/web/x", "b/web/y"] { host("red").write_file("app/{path}", path) }
    expect client("red", "send app").exit_code == 0
    expect fetch_only("a/web").stdout.ends_with("saved as in/web@red-1\n")
    expect names_in("in/web@red-1") == ["x"]

    before = contents_on("ann", "in")
    expect fetch_only("b/web").exit_code == 3
    expect contents_on("ann", "in") == before

    fetched = client("ann", "fetch red/1 --only b/web --into other")
    expect fetched.stdout.ends_with("saved as other/web@red-1\n")
    expect names_in("other/web@red-1") == ["y"]
  })
}

test "a path that isn't a folder's is named, and nothing is saved" {
  with_web_project(() => {
    for path in ["README", "js", "w*"] {
      fetched = fetch_only("'{path}'")
      expect fetched.exit_code == 3
      expect fetched.stderr == "client: {path} isn't a folder of that submission\n"
      expect names_in("in").is_empty()
    }
  })
}

test "a folder with an empty name, . or .. is a bad option" {
  with_web_project(() => {
    for path in ["../x", "/web", ".", "", "./", "/", "web//", "././web", "web/.", "web//js"] {
      fetched = fetch_only("'{path}'")
      expect fetched.exit_code == 2 and fetched.stdout == "" and fetched.stderr.contains("--only")
    }
  })
}

test "a folder's name may be odd, and can't control the organizer's terminal" {
  with_server(() => {
    host("red").write_file("app/-a b/100% \u{1b}[2J/x", "text")
    expect client("red", "send app").exit_code == 0
    expect fetch_only("'-a b/100% \u{1b}[2J'").stdout.ends_with("as in/100% \u{fffd}[2J@red-1\n")
    expect host("ann").read_file("in/100% \u{1b}[2J@red-1/x") == "text"
  })
}

test "a folder of an incomplete submission isn't fetched, even if all of it is stored" {
  with_project(() => {
    make_link("app/abs", "/etc")
    sent = client("red", "send app")
    fetched = fetch_only(each("src", "nothing"))
    expect fetched.exit_code == 1 and fetched.stdout == sent.stdout
    expect mode_on("ann", "in") is none
  })
}

test "only damage inside a folder stops its fetch, which names the file as it was listed" {
  with_server(() => {
    host("red").write_file("app/src/a", "hello")
    expect client("red", "send app").exit_code == 0
    earlier = packs()
    write_random("app/demo.mp4", mib, 1)
    write_random("app/talk.mp4", mib, 2)
    expect client("red", "send app").stdout.starts_with("red/2 complete ")

    scenarios.send_sigterm()
    for path, _ in packs() {
      if not earlier.has(path) { remove_pack(path) }
    }

    scenarios.start([])
    expect_fetch_to_name(2, "demo.mp4")
    expect fetch_only("src", number: 2).exit_code == 0
    expect contents_on("ann", "in/src@red-2") == contents_on("red", "app/src")

    remove_every_pack()
    fetched = fetch_only("src")
    expect fetched.exit_code == 3
    expect fetched.stderr.starts_with("client: src/a is damaged or missing on the server. ")
    expect mode_on("ann", "in/src@red-1") is none
  })
}

test "a folder's links and executable files arrive" {
  with_server(() => {
    host("red").write_file("app/tools/cli/run.sh", "#!/bin/sh\necho hi\n")
    set_mode("app/tools/cli/run.sh", 0o755)
    make_link("app/tools/bin/run", "../cli/run.sh")
    make_link("app/tools/bin/top", "..")
    make_link("app/up", "tools")
    expect client("red", "send app").exit_code == 0
    expect fetch_only("tools").exit_code == 0
    expect contents_on("ann", "in/tools@red-1") == contents_on("red", "app/tools")
    expect mode_on("ann", "in/tools@red-1/cli/run.sh") == 0o755
  })
}

test "a link that climbs out of the folder is named, and is fetched only with one further up" {
  (path, target) = each(("a", "../x"), ("a", ".."), ("a", "../web/b"), ("js/a", "../../x"))
  with_server(() => {
    make_link("app/apps/web/{path}", target)
    expect client("red", "send app").exit_code == 0
    fetched = fetch_only("apps/web")
    expect fetched.exit_code == 3
    expect fetched.stderr.starts_with("client: apps/web/{path} is a link that climbs out of ")
    expect names_in("in") == ["web@red-1.partial"]
    expect contents_on("ann", "in").all(pair => pair.1 is :folder)

    expect fetch_only("apps").exit_code == 0
    expect contents_on("ann", "in/apps@red-1") == contents_on("red", "app/apps")
  })
}

test "of several fetches at once, each tree is saved whole by just one" {
  with_web_project(() => {
    folders = ["web", "./web", "web/js"]
    codes = simulate(only: [], () => tasks.map(folders, folder => fetch_only(folder).exit_code))
    expect codes[..2].sorted() == [0, 3] and codes[2] == 0
    expect names_in("in") == ["js@red-1", "web@red-1"]
    expect contents_on("ann", "in/web@red-1") == contents_on("red", "app/web")
    expect contents_on("ann", "in/js@red-1") == contents_on("red", "app/web/js")
  })
}

// ## A slow line

fn send_through_tunnel(options: Str = "") -> CommandResult {
  arguments = "TOKEN=red-0123456789abcdef --server tunnel:8090 send app {options}"
  host("red").run_command(arguments, program: "client")
}

test "a slow upload through a tunnel completes" {
  with_server(tunnel: Tunnel { rate: each(40_000, 60_000), buffer: 2 * mib }, () => {
    write_random("app/video", 30 * mib, 1)
    sent = send_through_tunnel()
    expect sent.exit_code == 0 and sent.stdout.starts_with("red/1 complete ")
    expect_fetched_as(1, "app")
  })
}

// The requests that have more than a line.
type Load = full_parcels | long_listing | full_repair

test "at 30 KB/s any request is waited for, however much of it a tunnel holds" {
  set_time_limit(120s)
  load = each(Load.all)
  with_server(tunnel: Tunnel { rate: 30_000, buffer: each(64 << 10, 2 * mib, 8 * mib) }, () => {
    match load {
      :full_parcels => write_random("app/video", 63 * (256 << 10), 1)
      :long_listing => for i in 0..1_200 {
        // Each % takes three bytes on the wire, so this is 4.6 MB.
        host("red").write_file("app/{"{"%".repeat(255)}/".repeat(5)}{i}", "")
      }
      :full_repair => {
        write_random("app/video", 15 * (256 << 10), 1)
        expect client("red", "send app").exit_code == 0
        remove_every_pack()
      }
    }

    sent = send_through_tunnel(if load is :full_repair { "--repair" } else { "" })
    expect sent.exit_code == 0 and sent.stdout.starts_with("red/1 complete ")
    expect client("ann", "fetch red/1 --into inbox").exit_code == 0
  })
}

test "a server that goes silent is given up on after the time that NOTES.md gives" {
  (last, limit) = each(("HELLO", 2m), ("SUBMIT", 12m), ("PLAN", 2m), ("PARCEL", 2m), ("PUT", 12m))
  replies: Map<Text, Text> = Map.of_pairs([
    ("HELLO", "OK team red\n"),
    ("SUBMIT", "OK red/1\n"),
    ("PLAN", "OK\n0-1 waiting\nEND\n"),
    ("PARCEL", "OK\nfile a 0 1 {codec.hex(sha256.sha256("a"))}\nEND\n"),
  ])

  with_stand_in(StandIn { replies, falls_silent_at: last }, () => {
    host("red").write_file("app/a", "a")
    start = Clock.monotonic()
    sent = client("red", "send app")
    expect sent.exit_code == 3 and sent.stderr.contains("idle for too long")
    expect limit <= Clock.monotonic() - start <= limit + 5s
  })
}

// ## A server that can't be trusted

fn empty_row(kind: Str, path: Str, offset: Int = 0) -> Text {
  "{kind} {path} {offset} 0 {codec.hex(sha256.sha256(""))}"
}

// Runs `scene` with the exit code of a fetch from a server that sends these rows.
fn after_fetch_of(rows: [Text], options: Str = "", scene: fn(Int)) {
  replies: Map<Text, Text> = Map.of_pairs([
    ("HELLO", "OK organizer ann\n"),
    ("STATUS", "OK complete 2027-01-01T00:00:00Z\nEND\n"),
    ("FETCH", "OK\n{rows.map(row => "{row}\n").join("")}END\n"),
  ])

  with_stand_in(StandIn { replies }, () => {
    scene(client("ann", "fetch red/1 --into inbox {options}").exit_code)
  })
}

test "a fetch refuses an unsafe link" {
  after_fetch_of(["link a {each("../x", "/etc", "b/..", "b/./c")}"], exit_code => {
    expect exit_code == 3
    expect contents_on("ann", "inbox") == [("red-1.partial", :folder)]
  })
}

test "a fetch refuses an entry that's below a link, or in its place" {
  last: Text = each(
    empty_row("file", "a/b"),
    empty_row("executable", "a/b"),
    empty_row("folder", "a/b"),
    "link a/b ..",
    empty_row("folder", "a"),
    empty_row("file", "a"),
  )
  after_fetch_of([empty_row("folder", "d"), "link a d", last], exit_code => {
    expect exit_code == 3
    expect contents_on("ann", "inbox").map(pair => pair.0[..])
      == ["red-1.partial", "red-1.partial/a", "red-1.partial/d"]
  })
}

test "a fetch of one folder refuses an entry that isn't inside it" {
  stray: Text = each(
    empty_row("file", "web2/x"),
    empty_row("file", "webx"),
    empty_row("file", "x"),
    empty_row("file", "apps/web/x"),
    empty_row("folder", "web"),
  )
  after_fetch_of(each([stray], [empty_row("file", "web/a"), stray]), "--only web", exit_code => {
    expect exit_code == 3
    expect names_in("inbox") == ["web@red-1.partial"]
  })
}

test "a fetch doesn't write a file's later block through a link" {
  path = each("a", "top/f")
  rows = [empty_row("file", "f"), "link a f", "link top .", empty_row("file", path, offset: 1)]
  after_fetch_of(rows, exit_code => { expect exit_code == 3 })
}

// There are few names, so links often lead to one another.
table Place | path: Str {
  a         | "a"
  b         | "b"
  a_a       | "a/a"
  a_b       | "a/b"
  a_b_a     | "a/b/a"
}

table Move | word: Str {
  up       | ".."
  stay     | "."
  into_a   | "a"
  into_b   | "b"
}

type Moves = List<Move> where 1 <= it.size <= 3
type Links = List<(Place, Moves)> where it.size <= 3

// This goes by the file system, and not by the rule for links.
fn leads_out(tree: Path, path: Str) -> Bool {
  host("ann").run_function(() => {
    _ = file_details.resolve_inside(tree, path, :follow) catch e { return e.reason is :denied }
    false
  })
}

fn check_links_stay_inside(links: [(Place, Moves)]) {
  rows =
    links.map(((place, moves)) => { "link {place.path} {moves.map(move => move.word).join("/")}" })

  after_fetch_of([empty_row("folder", "a")] + rows, exit_code => {
    is_finished = mode_on("ann", "inbox/red-1") is not none
    expect exit_code == if is_finished { 0 } else { 3 }
    tree: Path = if is_finished { "inbox/red-1" } else { "inbox/red-1.partial" }
    for place in Place.all { expect not leads_out(tree, place.path) }
  })
}

test "whatever links a server sends, none that's made leads out of the tree" (links: Links) {
  check_links_stay_inside(links)
}

test "two links that each stay inside can't be joined to lead out" {
  links: Links = [(:a_a, [:up]), (:b, [:into_a, :into_a, :up])]
  check_links_stay_inside(each(links, links.reversed()))
}

test "those two links would lead out if they were made" {
  with_server(() => {
    make_link("tree/a/a", "..", machine: "ann")
    make_link("tree/b", "a/a/..", machine: "ann")
    expect leads_out("tree", "b") and not leads_out("tree", "a/a")
  })
}

test "the stand-in's links are fetched if they're safe" {
  after_fetch_of([empty_row("folder", "a"), "link a/a ..", "link b a/a"], exit_code => {
    expect exit_code == 0
    expect contents_on("ann", "inbox/red-1")
      == [("a", :folder), ("a/a", :link(copy "..".bytes)), ("b", :link(copy "a/a".bytes))]
  })
}
