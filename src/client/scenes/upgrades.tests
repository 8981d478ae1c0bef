// Data folders that earlier versions wrote.
import server/scenarios { host }
import ./helpers/folders { make_link, mode_on, names_in, write_project }
import ./helpers/programs { client, expect_fetched_as, fetch_only, with_server }
import ./helpers/server_disk { packs }

with scenarios

// The servers of commits e3e169a and c0ff13d wrote these folders. Only the two files with which the
// store reserves disk space are left out. Never write them again with a later server, which would
// hide a change.
const old_data = embed "../old_data/"
const data_before_links = embed "../data_before_links/"

// Each of the old folders has an interrupted submission of these files.
fn write_interrupted(team: Str, folder: Str) {
  for (name, text) in [("a", "alpha"), ("b", "beta"), ("c", "gamma")] {
    host(team).write_file("{folder}/{name}.txt", text)
  }
}

test "what an earlier version stored can be fetched, and what it began can be finished" {
  with_server(data: old_data, () => {
    expect client("ann", "list").stdout
      == "red/1 complete 2027-01-08T16:05:59.821Z\nred/2 incomplete 2/3\n"

    write_project()
    host("red").write_file("app/empty", "")
    host("red").write_file("app/my video.mp4", "v".repeat(256 << 10) + "end")
    host("red").edit_disk(disk => { disk.folders["app/logs"] = true })
    expect_fetched_as(1, "app")

    write_interrupted("red", "next")
    expect client("red", "send next").stdout.starts_with("red/2 complete ")
    expect_fetched_as(2, "next")
  })
}

test "what was sent before links and executable files could be is fetched and finished" {
  with_server(data: data_before_links, () => {
    expect client("ann", "list").stdout
      == "blue/1 incomplete 2/3\ngreen/1 incomplete 1/2\nred/1 complete 2027-01-08T17:19:32.252Z\n"

    // The team could run run.sh, but that wasn't listed.
    for (path, text) in [("src/main.txt", "main"), ("empty", ""), ("run.sh", "echo hi\n")] {
      host("red").write_file("app/{path}", text)
    }

    host("red").edit_disk(disk => { disk.folders["app/logs"] = true })
    expect_fetched_as(1, "app")
    expect mode_on("ann", "inbox/red-1/run.sh") == 0o644

    write_interrupted("blue", "app")
    expect client("blue", "send app").stdout.starts_with("blue/1 complete ")
    expect_fetched_as(1, "app", team: "blue")
  })
}

test "a folder that an earlier version couldn't finish for its link needs no bytes sent again" {
  with_server(data: data_before_links, () => {
    host("green").write_file("app/notes.txt", "notes")
    make_link("app/latest", "notes.txt", machine: "green")
    size = packs().values().sum()
    expect client("green", "send app").stdout.starts_with("green/2 complete ")
    expect packs().values().sum() == size
    expect_fetched_as(2, "app", team: "green")
  })
}

test "a folder is found in what an earlier version stored" {
  (data, paths): ([(Str, [u8])], List<Text>) =
    each((old_data[..], List.filled_by(8, i => "{i}.txt")), (data_before_links[..], ["main.txt"]))
  with_server(data: data, () => {
    expect fetch_only("src").exit_code == 0
    expect names_in("in/src@red-1") == paths
  })
}
