// A folder that changes while it's being listed.
import io
import sim
import server/scenarios { CommandResult, host }
import ./helpers/folders { make_link, mib, names_in }
import ./helpers/programs { client, expect_fetched_as, with_server }
import ./helpers/server_disk { is_on_server }

with scenarios

// Runs `send`, and makes a change just before the file operation with this number. Returns none if
// the client has fewer.
fn send_during(operation: Int, command: Str, change: concurrent fn()) -> CommandResult? {
  (sent, changed) =
    sim.pause_at_file_operation(operation, 1m, () => client("red", command), _ => change())
  if changed is none { none } else { sent }
}

// The video has so many blocks that this is a read of one, whichever folder is listed first.
const during_video = 60

fn write_notes_and_video(notes_folder: Str, video_folder: Str) {
  host("red").write_file("app/{notes_folder}/notes.txt", "notes")
  host("red").write_file("app/{video_folder}/demo.mp4", "v".repeat(20 * mib))
  for folder in ["a", "z"] { host("red").write_file("app/{folder}/keep", folder) }
}

fn move(from: Str, to: Str) {
  host("red").run_function(() => {
    app = io.Folder.open_to_edit("app")
    if to.cut_last('/') is (parent, some(_)) { app.make_folders(parent) }
    app.rename(from, to)
  })
}

test "a file that's moved while a video is being read is named, and the next send has it" {
  (from, other) = each(("a", "z"), ("z", "a"))
  to: Text = each("{other}/notes.txt", "notes.txt")
  with_server(() => {
    write_notes_and_video(from, other)
    sent = send_during(during_video, "send app", () => move("{from}/notes.txt", to))
      else panic("the video is read")
    expect sent.exit_code == 1
    named = sent.stdout.lines()[1..]
    expect named.has("  changed: {to}") and named.all(row => row.contains("notes.txt"))

    expect client("red", "send app").stdout.starts_with("red/2 complete ")
    expect_fetched_as(2, "app")
  })
}

test "a skipped file that appears while a video is being read doesn't reach the server" {
  with_server(() => {
    write_notes_and_video("a", "z")
    sent = send_during(during_video, "send app --skip '*.log'", () => {
      host("red").write_file("app/z/dev.log", "secret")
    }) else panic("the video is read")

    expect sent.exit_code == 0 and sent.stdout.lines()[1..] == ["  skipped: z/dev.log"]
    expect is_on_server("demo.mp4") and not is_on_server("dev.log")
  })
}

test "empty folders that appear while a video is being read arrive" {
  with_server(() => {
    host("red").write_file("app/z/demo.mp4", "v".repeat(20 * mib))
    sent = send_during(during_video, "send app", () => {
      host("red").run_function(() => io.make_folders("app/z/new/deeper"))
    }) else panic("the video is read")

    expect sent.exit_code == 0 and sent.stdout.starts_with("red/1 complete ")
    expect_fetched_as(1, "app")
    expect names_in("inbox/red-1/z/new") == ["deeper"]
  })
}

test "an entry that appears while a video is being read has changed, even if its path is too long" {
  deep = "z/" + "{"d".repeat(199)}/".repeat(20)
  too_long = deep + "x".repeat(4_097 - deep.size)
  with_server(() => {
    host("red").write_file("app/{deep}demo.mp4", "v".repeat(20 * mib))
    sent = send_during(during_video + 40, "send app", () => {
      host("red").write_file("app/{too_long}", "text")
    }) else panic("the video is read")

    expect sent.stdout == "red/1 incomplete 101/102\n  changed: {too_long}\n"
  })
}

test "a folder that can't be looked at again is named, and its neighbors are stored" {
  with_server(() => {
    write_notes_and_video("z", "a")
    sent = send_during(during_video, "send app", () => {
      host("red").edit_disk(disk => { disk.denied = ["app/z"] })
    }) else panic("the video is read")

    expect sent.stdout == "red/1 incomplete 82/83\n  unreadable: z\n"
  })
}

// Each moves m/in/notes.txt once. Whichever way the folders are listed, one of a and z is before m.
table Relocation | from: Str        | to: Str          | lands_at: Str {
  to_earlier     | "m/in/notes.txt" | "a/notes.txt"    | "a/notes.txt"
  to_later       | "m/in/notes.txt" | "z/notes.txt"    | "z/notes.txt"
  to_the_top     | "m/in/notes.txt" | "notes.txt"      | "notes.txt"
  renamed        | "m/in/notes.txt" | "m/in/todo.txt"  | "m/in/todo.txt"
  to_new_folders | "m/in/notes.txt" | "z/b/c/todo.txt" | "z/b/c/todo.txt"
  with_folder    | "m/in"           | "z/in"           | "z/in/notes.txt"
  below_old_link | "m/in/notes.txt" | "z/old/todo.txt" | "z/old/todo.txt"
}

fn is_at_or_above(path: Str, other: Str) -> Bool { "{other}/".starts_with("{path}/") }

test "whenever and wherever a file is moved, it's sent or named, and no other is blamed" {
  (relocation, operation) = (each(Relocation.all), each(1..=100))
  with_server(() => {
    for path in ["a/keep", "m/keep", "z/keep", "m/in/notes.txt"] {
      host("red").write_file("app/{path}", path)
    }

    // With all of the bytes stored, no parcel is read, so only the listing can tell.
    make_link("app/z/old", "keep")
    expect client("red", "send app").exit_code == 0
    sent = send_during(operation, "send app", () => {
      if relocation is :below_old_link { host("red").run_function(() => io.remove("app/z/old")) }
      move(relocation.from, relocation.to)
    }) else return

    expect operation < 100  // So no operation was left out.
    places = ["m/in/notes.txt", relocation.lands_at]
    named = sent.stdout.lines()[1..].map(row => copy row.trim_prefix("  changed: "))
    expect named.all(path => places.any(place => is_at_or_above(path, place)))
    expect not named.any(path => path is "a" | "m" | "z")
    expect sent.exit_code == if named.is_empty() { 0 } else { 1 }
    if not named.is_empty() { return }

    id = sent.stdout.cut(' ').0
    expect client("ann", "fetch {id} --into in").exit_code == 0
    tree = "in/{id.replace("/", "-")}"
    expect places.any(place => host("ann").read_file("{tree}/{place}") == "m/in/notes.txt")
  })
}
