// These tests run the real client against the real server, on simulated machines. They cover plain
// sends and fetches, and scenes/ has a file for each other subject.
import io
import server/scenarios { host, main_host }
import ./scenes/helpers/programs { client, send_and_change, with_project }

with scenarios

test "a folder is sent, and sending it again changes nothing" {
  with_project(() => {
    first = client("red", "send app")
    expect first.exit_code == 0 and first.stdout.starts_with("red/1 complete ")
    expect client("red", "send app").stdout == first.stdout
    expect client("ann", "list").stdout == first.stdout
  })
}

test "a file that changes after it's listed is named, and all the others are stored" {
  with_project(() => {
    sent = send_and_change("send app", () => {
      host("red").write_file("app/src/5.txt", each("FILE 5", "file", "file 5 and more"))
    })

    expect sent.exit_code == 1
    expect sent.stdout == "red/1 incomplete 8/9\n  changed: src/5.txt (bytes 0 to 5)\n"
    expect client("ann", "status red/1").stdout == sent.stdout
    expect client("red", "send app").stdout.starts_with("red/2 complete ")
  })
}

test "of a large file that changes, only the part in the spoiled parcel is missing" {
  with_project(() => {
    video = "v".repeat(5 << 20)
    host("red").write_file("app/src/3.mp4", video)
    sent = send_and_change("send app", () => {
      host("red").write_file("app/src/3.mp4", "{video[1..]}!")
    })

    // Its last nine blocks began in one parcel with the five files that follow it.
    expect sent.stdout
      == "red/1 incomplete 20/29\n  changed: src/3.mp4 (bytes 2883584 to 5242879)\n"
  })
}

test "an unreadable file is named, and all the others are stored" {
  with_project(() => {
    host("red").edit_disk(disk => { disk.denied = ["app/src/2.txt"] })
    sent = client("red", "send app")
    expect sent.exit_code == 1
    expect sent.stdout == "red/1 incomplete 8/9\n  unreadable: src/2.txt\n"
  })
}

test "a file whose path is too long is named, and the others in its folder are stored" {
  with_project(() => {
    deep = "{"d".repeat(199)}/".repeat(20)
    too_long = deep + "x".repeat(4_097 - deep.size)
    for path in [too_long, "{deep}good"] { host("red").write_file("app/{path}", "text") }
    expect client("red", "send app").stdout == "red/1 incomplete 30/31\n  unsupported: {too_long}\n"
  })
}

test "a refusal or a missing folder is an error, and not an incomplete submission" {
  with_project(() => {
    refused = client("red", "status blue/1")
    expect refused.exit_code == 3 and refused.stderr.contains("the server refused: denied")
    expect client("red", "send nowhere").exit_code == 3
    expect client("ann", "list").stdout == ""
  })
}

test "a missing token is a bad option, and only a team's token can send" {
  with_project(() => {
    unset = host("red").run_command("--server server:8090 send app", program: "client")
    expect unset.exit_code == 2 and unset.stderr == "client: TOKEN isn't set\n"

    for name in ["stranger", "ann"] {
      host(name).write_file("app/a", "text")
      refused = client(name, "send app")
      expect refused.exit_code == 3 and refused.stderr == "client: the server refused: denied\n"
    }

    listed = client("ann", "list")
    expect listed.exit_code == 0 and listed.stdout == ""
  })
}

fn has_project(folder: Str) -> Bool {
  List.filled_by(8, i => i).all(i => host("ann").read_file("{folder}/src/{i}.txt") == "file {i}")
}

test "an organizer fetches the tree, but never over one that's there" {
  with_project(() => {
    expect client("red", "send app").exit_code == 0
    host("ann").write_file("inbox/red-1.partial/stale", "from a fetch that was killed")
    expect client("ann", "fetch red/1 --into inbox").stdout.ends_with("saved as inbox/red-1\n")
    expect has_project("inbox/red-1")
    expect host("ann").read_file("inbox/red-1/stale") is none
    expect client("ann", "fetch red/1 --into inbox").exit_code == 3
  })
}

test "two folders aren't fetched as one onto a disk that ignores case" {
  with_project(() => {
    host("red").write_file("app/Src/extra.txt", "extra")
    expect client("red", "send app").exit_code == 0
    host("ann").edit_disk(disk => { disk.ignores_case = true })
    expect client("ann", "fetch red/1 --into inbox").exit_code == 3
    expect host("ann").read_file("inbox/red-1/src/0.txt") is none
  })
}

type Item = empty_folder | empty_file | full_file

fn tree_on(machine: Str, folder: Path) -> List<(Text, Bool)> {
  walked = host(machine).run_function(() => io.Folder.open_to_read(folder).walk(enter: _ => true))
  walked.map(entry => (copy entry.name, entry.stat.kind is :folder)).sorted()
}

test "a fetch saves each entry that was sent, or fails if the disk takes two names for one" {
  names = each(("ab", "Ab"), ("\u{e9}", "e\u{301}"), ("Ab", "\u{e9}"))
  are_alike = names != ("Ab", "\u{e9}")
  with_project(() => {
    for name in [names.0, names.1] {
      match each(Item.all) {
        :empty_folder => host("red").edit_disk(disk => { disk.folders["app/src/{name}"] = true })
        :empty_file => host("red").write_file("app/src/{name}", "")
        :full_file => host("red").write_file("app/src/{name}", name)
      }
    }

    expect client("red", "send app").exit_code == 0
    host("ann").edit_disk(disk => { disk.ignores_case = true })
    exit_code = client("ann", "fetch red/1 --into inbox").exit_code
    expect exit_code == if are_alike { 3 } else { 0 }
    if exit_code == 0 {
      expect tree_on("ann", "inbox/red-1") == tree_on("red", "app")
    }
  })
}

test "a fetch that the server can't finish isn't taken for the tree" {
  with_project(() => {
    expect client("red", "send app").exit_code == 0
    packs = main_host().edit_disk(disk => disk.files.keys().filter(path => path.contains("packs/")))
    for path in packs { main_host().write_file(path, "file 0") }
    expect client("ann", "fetch red/1 --into inbox").exit_code == 3
    expect host("ann").read_file("inbox/red-1/src/0.txt") is none
  })
}

test "an organizer who fetches an incomplete tree gets the list of what's missing" {
  with_project(() => {
    host("red").edit_disk(disk => { disk.denied = ["app/src/2.txt"] })
    sent = client("red", "send app")
    fetched = client("ann", "fetch red/1 --into inbox")
    expect fetched.exit_code == 1 and fetched.stdout == sent.stdout
    expect host("ann").read_file("inbox/red-1/src/0.txt") is none
  })
}

fn expect_sending_again_to_finish() {
  // If red's disk failed while an entry was being listed, the second listing is a new one.
  status = client("ann", "status red/1").stdout
  had_omission =
    status.lines().any(row => row.contains("unreadable: ") and not row.contains("(bytes "))
  number = if had_omission { 2 } else { 1 }
  expect client("red", "send app").stdout.starts_with("red/{number} complete ")
  expect client("ann", "fetch red/{number} --into inbox").exit_code == 0
  expect has_project("inbox/red-{number}")
}

test "whatever interrupts an upload, sending again finishes it" {
  with_project(() => {
    _ = simulate(() => client("red", "send app"))
    expect_sending_again_to_finish()
  })
}

test "sending again finishes an upload that left a file out, and was then cut off" {
  with_project(() => {
    _ = simulate(
      replay: "error(Fs.stat_path, 1, failed(other)), cut_short(port_8090_reply, 2)",
      () => client("red", "send app"),
    )
    expect_sending_again_to_finish()
    expect client("ann", "list").stdout.contains("red/2 complete ")
  })
}
