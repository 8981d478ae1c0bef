// Fetching one folder of a submission, with --only.
import tasks
import server/scenarios { host }
import ./helpers/folders { contents_on, make_link, mib, mode_on, names_in, set_mode, write_random }
import ./helpers/programs { client, expect_fetch_to_name, fetch_only, with_project, with_server }
import ./helpers/server_disk { packs, remove_every_pack, remove_pack }

with scenarios

// Sends red/1, which has names that begin as its web folder's does. Ann has an empty folder, `in`.
fn with_web_project(scene: fn()) {
  with_server(() => {
    for path in ["README", "web.txt", "web2/x", "web/index.html"] {
      host("red").write_file("app/{path}", path)
    }

    write_random("app/web/js/app.js", 300 << 10, 1)
    host("red").edit_disk(disk => { disk.folders["app/web/empty"] = true })
    expect client("red", "send app").exit_code == 0
    host("ann").edit_disk(disk => { disk.folders["in"] = true })
    scene()
  })
}

test "one folder is fetched as a tree of its own, but never over one that's there" {
  with_web_project(() => {
    host("ann").write_file("in/web@red-1.partial/stale", "from a fetch that was killed")
    fetched = fetch_only("web")
    expect fetched.exit_code == 0
    expect fetched.stdout == client("ann", "status red/1").stdout + "saved as in/web@red-1\n"
    web = contents_on("ann", "in/web@red-1")
    expect web.map(pair => pair.0[..]) == ["empty", "index.html", "js", "js/app.js"]
    expect web == contents_on("red", "app/web")

    expect fetch_only("./web/").exit_code == 3
    expect contents_on("ann", "in/web@red-1") == web

    expect fetch_only(each("web/js", "./web/js", "web/js/")).exit_code == 0
    expect contents_on("ann", "in/js@red-1") == contents_on("red", "app/web/js")
    expect fetch_only("web/empty").exit_code == 0
    expect names_in("in/empty@red-1").is_empty()

    expect client("ann", "fetch red/1 --into in").exit_code == 0
    expect contents_on("ann", "in/red-1") == contents_on("red", "app")
    expect names_in("in") == ["empty@red-1", "js@red-1", "red-1", "web@red-1"]
  })
}

test "of two folders with the same last name, the second needs another destination" {
  with_server(() => {
    for path in ["a/web/x", "b/web/y"] { host("red").write_file("app/{path}", path) }
    expect client("red", "send app").exit_code == 0
    expect fetch_only("a/web").stdout.ends_with("saved as in/web@red-1\n")
    expect names_in("in/web@red-1") == ["x"]

    before = contents_on("ann", "in")
    expect fetch_only("b/web").exit_code == 3
    expect contents_on("ann", "in") == before

    fetched = client("ann", "fetch red/1 --only b/web --into other")
    expect fetched.stdout.ends_with("saved as other/web@red-1\n")
    expect names_in("other/web@red-1") == ["y"]
  })
}

test "a path that isn't a folder's is named, and nothing is saved" {
  with_web_project(() => {
    for path in ["README", "js", "w*"] {
      fetched = fetch_only("'{path}'")
      expect fetched.exit_code == 3
      expect fetched.stderr == "client: {path} isn't a folder of that submission\n"
      expect names_in("in").is_empty()
    }
  })
}

test "a folder with an empty name, . or .. is a bad option" {
  with_web_project(() => {
    for path in ["../x", "/web", ".", "", "./", "/", "web//", "././web", "web/.", "web//js"] {
      fetched = fetch_only("'{path}'")
      expect fetched.exit_code == 2 and fetched.stdout == "" and fetched.stderr.contains("--only")
    }
  })
}

test "a folder's name may be odd, and can't control the organizer's terminal" {
  with_server(() => {
    host("red").write_file("app/-a b/100% \u{1b}[2J/x", "text")
    expect client("red", "send app").exit_code == 0
    expect fetch_only("'-a b/100% \u{1b}[2J'").stdout.ends_with("as in/100% \u{fffd}[2J@red-1\n")
    expect host("ann").read_file("in/100% \u{1b}[2J@red-1/x") == "text"
  })
}

test "a folder of an incomplete submission isn't fetched, even if all of it is stored" {
  with_project(() => {
    make_link("app/abs", "/etc")
    sent = client("red", "send app")
    fetched = fetch_only(each("src", "nothing"))
    expect fetched.exit_code == 1 and fetched.stdout == sent.stdout
    expect mode_on("ann", "in") is none
  })
}

test "only damage inside a folder stops its fetch, which names the file as it was listed" {
  with_server(() => {
    host("red").write_file("app/src/a", "hello")
    expect client("red", "send app").exit_code == 0
    earlier = packs()
    write_random("app/demo.mp4", mib, 1)
    write_random("app/talk.mp4", mib, 2)
    expect client("red", "send app").stdout.starts_with("red/2 complete ")

    scenarios.send_sigterm()
    for path, _ in packs() {
      if not earlier.has(path) { remove_pack(path) }
    }

    scenarios.start([])
    expect_fetch_to_name(2, "demo.mp4")
    expect fetch_only("src", number: 2).exit_code == 0
    expect contents_on("ann", "in/src@red-2") == contents_on("red", "app/src")

    remove_every_pack()
    fetched = fetch_only("src")
    expect fetched.exit_code == 3
    expect fetched.stderr.starts_with("client: src/a is damaged or missing on the server. ")
    expect mode_on("ann", "in/src@red-1") is none
  })
}

test "a folder's links and executable files arrive" {
  with_server(() => {
    host("red").write_file("app/tools/cli/run.sh", "#!/bin/sh\necho hi\n")
    set_mode("app/tools/cli/run.sh", 0o755)
    make_link("app/tools/bin/run", "../cli/run.sh")
    make_link("app/tools/bin/top", "..")
    make_link("app/up", "tools")
    expect client("red", "send app").exit_code == 0
    expect fetch_only("tools").exit_code == 0
    expect contents_on("ann", "in/tools@red-1") == contents_on("red", "app/tools")
    expect mode_on("ann", "in/tools@red-1/cli/run.sh") == 0o755
  })
}

test "a link that climbs out of the folder is named, and is fetched only with one further up" {
  (path, target) = each(("a", "../x"), ("a", ".."), ("a", "../web/b"), ("js/a", "../../x"))
  with_server(() => {
    make_link("app/apps/web/{path}", target)
    expect client("red", "send app").exit_code == 0
    fetched = fetch_only("apps/web")
    expect fetched.exit_code == 3
    expect fetched.stderr.starts_with("client: apps/web/{path} is a link that climbs out of ")
    expect names_in("in") == ["web@red-1.partial"]
    expect contents_on("ann", "in").all(pair => pair.1 is :folder)

    expect fetch_only("apps").exit_code == 0
    expect contents_on("ann", "in/apps@red-1") == contents_on("red", "app/apps")
  })
}

test "of several fetches at once, each tree is saved whole by just one" {
  with_web_project(() => {
    folders = ["web", "./web", "web/js"]
    codes = simulate(only: [], () => tasks.map(folders, folder => fetch_only(folder).exit_code))
    expect codes[..2].sorted() == [0, 3] and codes[2] == 0
    expect names_in("in") == ["js@red-1", "web@red-1"]
    expect contents_on("ann", "in/web@red-1") == contents_on("red", "app/web")
    expect contents_on("ann", "in/js@red-1") == contents_on("red", "app/web/js")
  })
}
