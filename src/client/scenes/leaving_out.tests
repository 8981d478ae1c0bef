// Leaving things out of a folder, with --skip.
import server/scenarios { host }
import ./helpers/folders { make_link }
import ./helpers/programs {
  client, expect_fetch_to_name, expect_fetched_as, send_and_change, with_project, with_server,
}
import ./helpers/server_disk { is_on_server, packs, remove_every_pack }

with scenarios

test "what's skipped is named, doesn't reach the server, and may change as it likes" {
  with_server(() => {
    for path in ["app.js", "logs/keep.txt", "src/build/x"] {
      for folder in ["app", "rest"] { host("red").write_file("{folder}/{path}", "public") }
    }

    for path in [".env", ".git/HEAD", "build/y", "src/.env", "logs/dev.log"] {
      host("red").write_file("app/{path}", "secret")
    }

    command = "send app --skip .env --skip .git/ --skip '*.log' --skip ./build --skip nothing"
    sent = send_and_change(command, () => {
      host("red").write_file("app/logs/dev.log", "secret, and growing")
    })

    expect sent.exit_code == 0 and sent.stdout.starts_with("red/1 complete ")
    skipped = [".env", ".git", "build", "logs/dev.log", "src/.env"]
    expect sent.stdout.cut('\n').1 == skipped.map(path => "  skipped: {path}\n").join("")
    expect_fetched_as(1, "rest")

    host("red").write_file("app/.env", "another secret")
    expect client("red", command).stdout == sent.stdout
    expect is_on_server("keep.txt") and is_on_server("public")
    for text in ["secret", ".env", ".git", "HEAD", "dev.log"] { expect not is_on_server(text) }
  })
}

test "a bad pattern is a bad option, and nothing is sent" {
  with_project(() => {
    sent = client("red", "send app --skip good --skip {each("../x", "/build", "''")}")
    expect sent.exit_code == 2 and sent.stdout == "" and sent.stderr.contains("--skip")
    expect client("ann", "list").stdout == ""
  })
}

test "a pattern with ** is a bad option, and the message says what to write" {
  with_server(() => {
    for path in [".env", "web/.env", "apps/api/.env"] {
      host("red").write_file("app/{path}", "key")
    }

    sent = client("red", "send app --skip '{each("**/.env", "web/**", "a**b")}'")
    expect sent.exit_code == 2 and sent.stderr.contains("a name alone matches at any depth")
    expect client("ann", "list").stdout == ""

    expect client("red", "send app --skip .env").stdout.lines()[1..]
      == ["  skipped: .env", "  skipped: apps/api/.env", "  skipped: web/.env"]
    expect client("red", "send app --skip '*/*/.env'").stdout.lines()[1..]
      == ["  skipped: apps/api/.env"]
  })
}

test "skipped entries come after what's missing, in the listing's order, and a link to one is sent" {
  with_server(() => {
    for path in ["a/-x", "a.b/-x", "a-x\u{1b}", "bad"] { host("red").write_file("app/{path}", "") }
    make_link("app/link", "a/-x")
    host("red").edit_disk(disk => { disk.denied = ["app/bad"] })
    sent = client("red", "send app --skip -x --skip 'a-*' --skip a/-x")
    expect sent.exit_code == 1
      and sent.stdout.lines() == [
        "red/1 incomplete 3/4",
        "  unreadable: bad",
        "  skipped: a/-x",
        "  skipped: a-x\u{fffd}",
        "  skipped: a.b/-x",
      ]
  })
}

test "a repair leaves out what's skipped" {
  with_project(() => {
    expect client("red", "send app").exit_code == 0
    remove_every_pack()
    expect client("red", "send app --repair --skip 5.txt").stdout.starts_with("red/2 complete ")
    expect packs().values() == [7 * "file 0".size]
    expect_fetch_to_name(1, "src/5.txt")
  })
}
