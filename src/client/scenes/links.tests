// Symbolic links, from a team's disk to an organizer's.
import file_details
import io
import system
import server/scenarios { host }
import ./helpers/folders { contents_on, make_link, mode_on, set_mode }
import ./helpers/programs {
  client, expect_fetched_as, expect_incomplete, send_and_change, with_project, with_server,
}

with scenarios

test "a project's links arrive, and lead to what they did" {
  with_server(() => {
    host("red").write_file("app/README", "read me")
    host("red").write_file("app/node_modules/vite/cli.js", "#!/bin/sh\necho hi\n")
    set_mode("app/node_modules/vite/cli.js", 0o755)
    make_link("app/node_modules/.bin/vite", "../vite/cli.js")
    make_link("app/lib", "node_modules/")
    expect client("red", "send app").stdout.starts_with("red/1 complete ")

    expect_fetched_as(1, "app")
    expect mode_on("ann", "inbox/red-1/README") == 0o644
    vite = host("ann")
      .run_function(() => file_details.metadata("inbox/red-1/lib/.bin/vite", follow: true))
    expect vite?.mode == 0o755
  })
}

test "a link keeps its exact target, and another target makes a new submission" {
  with_server(() => {
    for folder in ["first", "second"] {
      make_link("{folder}/d/up", "..")
      make_link("{folder}/d/self", ".")
      make_link("{folder}/d/x", "./../no such/")
      make_link("{folder}/d/latin", [0xe9, '/', '/', '%', '\n'])
    }

    make_link("first/loop", "loop")
    make_link("second/loop", "d")
    expect client("red", "send first").stdout.starts_with("red/1 complete ")
    expect client("red", "send second").stdout.starts_with("red/2 complete ")
    expect client("red", "send second --repair").stdout.starts_with("red/2 complete ")
    expect_fetched_as(1, "first")
    expect_fetched_as(2, "second")
  })
}

test "a target or an executable bit that changes after it's listed arrives as it was listed" {
  with_server(() => {
    for folder in ["app", "listed"] {
      host("red").write_file("{folder}/run.sh", "echo hi\n")
      make_link("{folder}/latest", "run.sh")
    }

    set_mode("app/run.sh", 0o755)
    sent = send_and_change("send app", () => {
      set_mode("app/run.sh", 0o644)
      make_link("app/latest", "other")
    })

    expect sent.stdout.starts_with("red/1 complete ")
    expect_fetched_as(1, "listed")
    expect mode_on("ann", "inbox/red-1/run.sh") == 0o755

    expect client("red", "send app").stdout.starts_with("red/2 complete ")
    expect_fetched_as(2, "app")
    expect mode_on("ann", "inbox/red-2/run.sh") == 0o644
  })
}

test "each unsafe link is named, and keeps the submission incomplete until it's skipped" {
  with_server(() => {
    host("red").write_file("app/a.txt", "alpha")
    make_link("app/abs", "/etc/passwd")
    make_link("app/d/out", "../../x")
    make_link("app/d/top", "..")
    make_link("app/sly", "d/top/..")
    for _ in 0..2 {
      expect_incomplete(
        "red/1 incomplete 3/6\n  unsafe_link: abs\n  unsafe_link: d/out\n  unsafe_link: sly\n"
      )
    }

    sent = client("red", "send app --skip abs --skip 'd/o*' --skip sly")
    expect sent.exit_code == 0 and sent.stdout.starts_with("red/2 complete ")
    host("red").write_file("rest/a.txt", "alpha")
    make_link("rest/d/top", "..")
    expect_fetched_as(2, "rest")
  })
}

test "a target that's too long once its bytes are escaped is named, and the longest one arrives" {
  with_server(() => {
    make_link("app/a", List.filled(1_024, u8(0xe9)))
    expect_incomplete("red/1 incomplete 0/1\n  unsupported: a\n")

    make_link("app/a", "x".repeat(4_095))
    expect client("red", "send app").exit_code == 0
    expect_fetched_as(2, "app")
  })
}

test "a fetch doesn't write through a link that's in or in place of a leftover draft" {
  with_project(() => {
    expect client("red", "send app").exit_code == 0
    host("ann").write_file("elsewhere/0.txt", "mine")
    before = contents_on("ann", "elsewhere")
    leftover: Text = each("inbox/red-1.partial/src", "inbox/red-1.partial")
    make_link(leftover, "/here/elsewhere", machine: "ann")
    expect host("ann").run_function(() => io.read_text("{system.any_path(leftover)}/0.txt"))
      == "mine"

    expect_fetched_as(1, "app")
    expect contents_on("ann", "elsewhere") == before
  })
}

test "a fetch doesn't take a link for a folder on a disk that ignores case" {
  with_server(() => {
    make_link("app/D", ".")
    make_link("app/d/up", "..")
    expect client("red", "send app").exit_code == 0
    host("ann").edit_disk(disk => { disk.ignores_case = true })
    expect client("ann", "fetch red/1 --into inbox").exit_code == 3
    expect contents_on("ann", "inbox").map(pair => pair.0[..])
      == ["red-1.partial", "red-1.partial/D"]
  })
}
