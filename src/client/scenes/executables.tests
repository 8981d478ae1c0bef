// Files that their owner may run.
import server/scenarios { host }
import ./helpers/folders { mib, mode_on, set_mode, write_random }
import ./helpers/programs {
  client, expect_fetched_as, expect_incomplete, with_project, with_server,
}
import ./helpers/server_disk { packs, remove_every_pack }

with scenarios

test "only whether its owner may run a file travels, and the umask applies" {
  with_project(() => {
    (mode, fetched_mode) = each((0o500, 0o755), (0o6777, 0o755), (0o677, 0o666), (0o400, 0o666))
    set_mode("app/src/0.txt", mode)
    expect client("red", "send app").exit_code == 0

    umask = each(0, 0o022, 0o077)
    host("ann").edit_disk(disk => { disk.default_umask = umask })
    expect_fetched_as(1, "app")
    expect mode_on("ann", "inbox/red-1/src/0.txt") == (fetched_mode & ~umask)
  })
}

test "a changed executable bit makes a new submission, which shares its bytes and their repair" {
  with_server(quota_mib: 10, () => {
    write_random("app/tool", 9 * mib, 1)
    host("red").write_file("app/e", "")
    set_mode("app/tool", 0o644)
    set_mode("app/e", 0o4700)
    expect client("red", "send app").stdout.starts_with("red/1 complete ")

    stored = packs()
    set_mode("app/tool", 0o744)
    expect client("red", "send app").stdout.starts_with("red/2 complete ")
    expect packs() == stored

    scenarios.send_sigterm()
    remove_every_pack()
    scenarios.start([])
    expect client("red", "send app --repair").stdout.starts_with("red/2 complete ")
    for (number, tool_mode) in [(1, 0o644), (2, 0o755)] {
      expect_fetched_as(number, "app")
      expect mode_on("ann", "inbox/red-{number}/e") == 0o755
      expect mode_on("ann", "inbox/red-{number}/tool") == tool_mode
    }
  })
}

test "an executable file that doesn't fit is set aside" {
  with_server(quota_mib: 10, () => {
    write_random("app/tool", 11 * mib, 1)
    set_mode("app/tool", 0o755)
    expect_incomplete("red/1 incomplete 0/1\n  no_room: tool\n")
  })
}

test "a fetch fails on a disk where an executable file couldn't be run" {
  with_project(() => {
    set_mode("app/src/0.txt", 0o755)
    expect client("red", "send app").exit_code == 0
    host("ann").edit_disk(disk => {
      disk.fixed_mode = 0o644
      disk.ignores_modes = true
    })

    fetched = client("ann", "fetch red/1 --into inbox")
    expect fetched.exit_code == 3 and fetched.stderr.contains("src/0.txt")
    expect mode_on("ann", "inbox/red-1") is none
  })
}
