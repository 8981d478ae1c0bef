// Packs that are damaged on the server's disk, and their repair.
import server/scenarios { host, main_host }
import ./helpers/folders { mib, write_random }
import ./helpers/programs {
  client, expect_fetch_to_name, expect_fetched_as, restart_server, send_and_change, with_project,
  with_server,
}
import ./helpers/server_disk { packs, remove_every_pack, remove_pack }

with scenarios

fn flip_every_bit(pack: Str) {
  bytes = main_host().read_file_bytes(pack) else panic("the pack is there")
  main_host().write_file(pack, bytes.map(byte => ~byte))
}

// Sends first/ as red/1 and second/ as red/2, and damages what the second added.
fn with_second_pack_damaged(scene: fn()) {
  with_server(() => {
    for (folder, text) in [("first", "beta"), ("second", "gamma")] {
      host("red").write_file("{folder}/a.txt", "alpha")
      host("red").write_file("{folder}/b.txt", text)
    }

    expect client("red", "send first").exit_code == 0
    earlier = packs()
    expect client("red", "send second").exit_code == 0
    for path, _ in packs() {
      if not earlier.has(path) { flip_every_bit(path) }
    }

    scene()
  })
}

test "damage to a later pack doesn't spoil an earlier submission" {
  with_second_pack_damaged(() => expect_fetched_as(1, "first"))
}

test "a fetch names the file that's damaged, and its team can repair it" {
  with_second_pack_damaged(() => {
    expect_fetch_to_name(2, "b.txt")

    // A plain send trusts the disk.
    status = client("ann", "status red/2").stdout
    expect client("red", "send second").stdout == status
    expect_fetch_to_name(2, "b.txt")

    repaired = client("red", "send second --repair")
    expect repaired.exit_code == 0 and repaired.stdout == status
    expect_fetched_as(2, "second")
  })
}

test "a damaged file's path is given whole, and can't control the organizer's terminal" {
  with_server(() => {
    deep = "{"d".repeat(199)}/".repeat(20)
    host("red").write_file("app/{deep}100% \u{1b}[2J", "text")
    expect client("red", "send app").exit_code == 0
    for path, _ in packs() { flip_every_bit(path) }
    expect_fetch_to_name(1, "{deep}100% \\x1b[2J")
  })
}

test "a repair puts back all of a folder, once, and takes none of the quota" {
  with_server(quota_mib: 10, () => {
    write_random("app/video", 9 * mib, 1)
    host("red").write_file("app/empty", "")
    host("red").edit_disk(disk => { disk.folders["app/logs"] = true })
    sent = client("red", "send app").stdout
    expect sent.starts_with("red/1 complete ")

    scenarios.send_sigterm()
    remove_every_pack()
    scenarios.start([])
    expect_fetch_to_name(1, "video")

    expect client("red", "send app --repair").stdout == sent
    expect_fetched_as(1, "app")
    expect client("ann", "list").stdout == sent

    repaired = packs()
    expect client("red", "send app --repair").stdout == sent
    expect packs() == repaired

    write_random("app/more", 1_000_000, 2)
    expect client("red", "send app").stdout.starts_with("red/2 complete ")
  })
}

test "a repair is made even for a file that's now set aside, or a listing that's refused" {
  with_server(quota_mib: 10, () => {
    write_random("app/video", 2 * mib - 6_000, 1)
    expect client("red", "send app").exit_code == 0
    remove_every_pack()

    // The video's last block is now a file of its own, and the rest begins one that's too large.
    video = host("red").read_file_bytes("app/video") else panic("the video is there")
    host("red").write_file("next/video", video[..7 * (256 << 10)] + List.filled(11 * mib, u8(0)))
    host("red").write_file("next/end", video[7 * (256 << 10)..])
    (quota, exit_code) = each((10, 1), (2, 3))
    restart_server(quota_mib: quota)
    expect client("red", "send next --repair").exit_code == exit_code
    expect_fetched_as(1, "app")
  })
}

test "a repair from an old copy mends a later submission, and makes that copy the newest" {
  with_server(() => {
    for folder in ["old", "new"] { host("red").write_file("{folder}/a", "one") }
    host("red").write_file("new/b", "two")
    expect client("red", "send old").stdout.starts_with("red/1 complete ")
    [pack_with_a] = packs().keys() else panic("there's one pack")
    expect client("red", "send new").stdout.starts_with("red/2 complete ")
    remove_pack(pack_with_a)
    expect_fetch_to_name(2, "a")

    expect client("red", "send old --repair").stdout.starts_with("red/3 complete ")
    expect_fetched_as(2, "new")
    expect client("red", "send new").stdout.starts_with("red/4 complete ")
  })
}

test "a file that changes during a repair is named, and its neighbors are restored" {
  with_project(() => {
    expect client("red", "send app").exit_code == 0
    remove_every_pack()
    repaired = send_and_change("send app --repair", () => {
      host("red").write_file("app/src/5.txt", each("FILE 5", "file"))
    })

    expect repaired.exit_code == 3
    expect repaired.stderr == "client: can't repair src/5.txt: changed\n"
    expect packs().values() == [7 * "file 0".size]
    expect_fetch_to_name(1, "src/5.txt")
  })
}

// Each file holds one letter, so that folders and packs often share blocks.
type Letter = a | b | c | d
type Letters = List<Letter> where 1 <= it.size <= 3
type Harm = garbled | cut_short | removed
type Event = send(Letters) | repair(Letters) | damage(pack: u8, Harm)
type Events = List<Event> where it.size <= 8

// The letters that red has sent, and that no pack has a sound copy of.
fn lost_letters(sent: [List<Letter>]) -> List<Letter> {
  sound = packs().keys().flat_map(path => main_host().read_file_bytes(path) else [])
  Letter.all.filter(
    letter => sent.any(each => each.has(letter)) and not sound.contains(letter.name)
  )
}

fn damage(pack: Str, harm: Harm) {
  bytes = main_host().read_file_bytes(pack) else panic("the pack is there")
  match harm {
    :garbled => main_host().write_file(pack, bytes.map(byte => byte | 0x80))
    :cut_short => main_host().write_file(pack, bytes[..bytes.size / 2])
    :removed => remove_pack(pack)
  }
}

fn send_letters(edit sent: List<List<Letter>>, letters: [Letter], is_repair: Bool) {
  if sent.last() != letters { sent.push(copy letters) }
  for i, letter in letters { host("red").write_file("v{sent.size}/{i}", letter.name) }
  (list, size, lost) = (client("ann", "list").stdout, packs().values().sum(), lost_letters(sent))

  command = "send v{sent.size}{if is_repair { " --repair" } else { "" }}"
  expect client("red", command).stdout.starts_with("red/{sent.size} complete ")
  expect client("ann", "list").stdout.starts_with(list)

  still_lost = lost_letters(sent)
  expect packs().values().sum() == size + lost.size - still_lost.size
  if is_repair {
    expect still_lost == lost.filter(letter => not letters.has(letter))
  }
}

fn play(events: [Event]) {
  with_server(() => {
    var sent = List<List<Letter>>()
    for event in events {
      match event {
        :send(letters) => send_letters(edit sent, letters, is_repair: false)
        :repair(letters) => send_letters(edit sent, letters, is_repair: true)
        :damage(which, harm) => {
          paths = packs().keys()
          if not paths.is_empty() { damage(paths[which % paths.size], harm) }
        }
      }
    }

    lost = lost_letters(sent)
    for i, letters in sent {
      match letters.find_where(letter => lost.has(letter)) {
        some(at) => expect_fetch_to_name(i + 1, "{at}")
        none => expect_fetched_as(i + 1, "v{i + 1}")
      }
    }
  })
}

test "whatever is damaged, a fetch fails just for what's lost, and a repair restores just that" (
  events: Events,
) {
  play(events)
}

test "one repair mends every submission that has the block" {
  harm = each(Harm.all)
  play([:send([:a, :b]), :send([:b, :c]), :damage(0, harm), :repair([:d, :b])])
}
