// Folders that don't fit in a team's quota.
import server/scenarios { host }
import ./helpers/folders { contents_on, make_link, mib, names_in, write_random }
import ./helpers/programs {
  client, expect_fetched_as, expect_incomplete, restart_server, with_server,
}
import ./helpers/server_disk { packs }

with scenarios

test "small edits don't use up the quota" {
  with_server(quota_mib: 10, () => {
    write_random("app/a", 3 * mib, 1)
    for number in 1..=20 {
      host("red").write_file("app/note", [u8(number)])
      expect client("red", "send app").stdout.starts_with("red/{number} complete ")
    }

    for number in 1..=20 {
      host("red").write_file("app/note", [u8(number)])
      expect_fetched_as(number, "app")
    }

    expect packs().values().sum() == 3 * mib + 20
  })
}

test "a file that doesn't fit is named, and the others are stored" {
  with_server(quota_mib: 10, () => {
    for i in 0..200 { write_random("app/src/{i}", 1_000, u64(i)) }
    write_random("app/demo.mp4", 12 * mib, 200)
    for _ in 0..2 {
      expect_incomplete("red/1 incomplete 201/202\n  no_room: demo.mp4\n")
    }

    expect client("ann", "fetch red/1 --into inbox").exit_code == 1

    restart_server(quota_mib: 20)
    expect client("red", "send app").stdout.starts_with("red/2 complete ")
    expect_fetched_as(2, "app")
  })
}

test "of two files that are as large, the later one is set aside" {
  with_server(quota_mib: 10, () => {
    write_random("app/a", 6 * mib, 1)
    write_random("app/b", 6 * mib, 2)
    write_random("app/c", 3 * mib, 3)
    write_random("app/note", 5, 4)
    expect_incomplete("red/1 incomplete 37/38\n  no_room: b\n")
  })
}

test "a stored file isn't set aside for a new one, and a copy of it counts toward the tree" {
  with_server(quota_mib: 10, () => {
    write_random("app/clip", 6 * mib, 1)
    expect client("red", "send app").stdout.starts_with("red/1 complete ")
    write_random("app/data", 5 * mib, 2)
    expect_incomplete("red/2 incomplete 24/25\n  no_room: data\n")

    host("red").edit_disk(disk => { _ = disk.files.swap_remove("app/data") })
    write_random("app/clip2", 6 * mib, 1)
    expect_incomplete("red/3 incomplete 24/25\n  no_room: clip2\n")
  })
}

// Fills a quota of 1 MiB but for 8,042 bytes, which is too few for the description of src.
fn with_quota_filled(scene: fn()) {
  with_server(quota_mib: 1, () => {
    for i in 0..300 { write_random("app/src/{i.zero_pad(3)}", 100, u64(i)) }
    for i in 0..200 {
      write_random("app/dataset/{i.zero_pad(3)}", 10_000, u64(300 + i))
    }

    aside = List.filled_by(103, i => "  no_room: dataset/{(97 + i).zero_pad(3)}\n")
    for _ in 0..2 {
      expect_incomplete("red/1 incomplete 399/502\n{aside.join("")}")
    }

    scene()
  })
}

test "a team whose files were set aside can finish without them, once" {
  with_quota_filled(() => {
    if each(false, true) { write_random("app/src/000", 100, 500) }
    sent = client("red", "send app --skip dataset")
    expect sent.exit_code == 0 and sent.stdout.starts_with("red/2 complete ")
    expect client("ann", "fetch red/2 --into inbox").exit_code == 0
    expect names_in("inbox/red-2") == ["src"]
    expect contents_on("ann", "inbox/red-2/src") == contents_on("red", "app/src")

    expect client("red", "send app --skip dataset").stdout == sent.stdout
    expect_over_quota("send app --skip dataset --skip 001")
  })
}

test "a file's bytes can't take such a team over its quota" {
  with_quota_filled(() => {
    write_random("app/src/big", 20_000, 500)
    expect_over_quota("send app --skip dataset")
    expect client("ann", "list").stdout == "red/1 incomplete 399/502\n"
  })
}

test "a team that spends its allowance on a listing that can't complete needs a larger quota" {
  with_quota_filled(() => {
    make_link("app/abs", "/etc")
    sent = client("red", "send app --skip dataset")
    expect sent.exit_code == 1
    expect sent.stdout == "red/2 incomplete 301/302\n  unsafe_link: abs\n  skipped: dataset\n"

    mended = "send app --skip dataset --skip abs"
    expect_over_quota(mended)
    restart_server(quota_mib: 2)
    expect client("red", mended).stdout.starts_with("red/3 complete ")
  })
}

fn expect_over_quota(command: Str) {
  refused = client("red", command)
  expect refused.exit_code == 3 and refused.stderr.contains("the server refused: over_quota")
}
