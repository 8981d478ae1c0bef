// These tests speak the protocol to the real main, on a simulated network, disk and clock.
import codec
import sha256
import tasks
import server/scenarios {
  checkpoint, main_host, power_loss, send_sigterm, set_disk_fault, start, write_bytes,
}
import /share/entries { block_size, Content, Entry }
import /share/wire
import ./samples { file, folder, link, tiny_files }

with scenarios

const settings: [Str] = [
  "--listen", "127.0.0.1:8090", "--data", "data",
  "TEAMS=red:red-0123456789abcdef,blue:blue-0123456789abcdef",
  "ORGANIZERS=ann:ann-0123456789abcdef",
]

// Starts the server, with a connection each for the teams red and blue and the organizer ann.
fn with_server(scene: fn()) {
  scenarios.run(main, settings: settings, () => {
    sign_everyone_in()
    scene()
  })
}

fn sign_everyone_in() {
  for name in ["red", "blue", "ann"] { sign_in(name, name) }
}

fn sign_in(connection: Str, name: Str) {
  expect ask(connection, "HELLO {name}-0123456789abcdef").starts_with("OK ")
}

// Returns the reply without its last newline. It's empty if there wasn't one.
fn send(connection: Str, bytes: [u8]) -> Text {
  write_bytes(connection, bytes, 10s).bytes().utf8_lossy().trim_end()
}

fn ask(connection: Str, line: Str) -> Text { send(connection, "{line}\n") }

fn submit(connection: Str, listed: [Entry]) -> Text {
  send(
    connection,
    "SUBMIT {listed.size}\n" + listed.map(entry => "{wire.entry_line(entry)}\n").join(""),
  )
}

// `parcel` is a submission's id and a span.
fn put(connection: Str, parcel: Str, bytes: Str) -> Text {
  send(connection, "PUT {parcel} {bytes.size}\n{bytes}")
}

fn digest(text: Str) -> Text { codec.hex(sha256.sha256(text)) }

fn pack_paths() -> List<Text> {
  main_host().edit_disk(disk => disk.files.keys().filter(path => path.contains("packs/")))
}

// Each byte in the packs, in sorted order.
fn packed_bytes() -> List<u8> {
  pack_paths().flat_map(path => main_host().read_file_bytes(path) else panic("it's there")).sorted()
}

// ## Connections

test "a token says who is calling" {
  with_server(() => {
    expect ask("a", "HELLO red-0123456789abcdef") == "OK team red"
    expect ask("b", "HELLO ann-0123456789abcdef") == "OK organizer ann"
    expect ask("b", "LIST") == "OK\nEND"
  })
}

test "nothing runs without a good token" {
  with_server(() => {
    reply = write_bytes("stranger", "{each("HELLO guess", "HELLO ", "LIST")}\nLIST\n", 1s)
    expect reply.bytes() == "ERR denied\n"
    expect reply.is_closed()
  })
}

test "a token that's on both lists has only the team's rights" {
  both = settings[..5] + ["ORGANIZERS=ann:red-0123456789abcdef"]
  scenarios.run(main, settings: both, () => {
    expect ask("red", "HELLO red-0123456789abcdef") == "OK team red"
    expect ask("red", "PLAN blue/1") == "ERR denied"
  })
}

test "a line that isn't a request closes the connection" {
  with_server(() => {
    reply = write_bytes("red", "DANCE\nLIST\n", 1s)
    expect reply.bytes() == "ERR malformed\n"
    expect reply.is_closed()
  })
}

test "a team may have 64 connections, and gets a place back when one ends" {
  with_server(() => {
    for i in 1..64 { sign_in("red-{i}", "red") }
    refused = write_bytes("extra", "HELLO red-0123456789abcdef\nLIST\n", 1s)
    expect refused.bytes() == "ERR busy\n" and refused.is_closed()
    expect submit("red-63", []) == "OK red/1"
    sign_in("other", "blue")

    _ = send("red", each("LIST\n", "DANCE\n", "SUBMIT 2\nfolder a\n"))
    scenarios.close("red")
    scenarios.wait(1s)
    sign_in("later", "red")
  })
}

test "a team's requests for long lists take turns, and don't hold up anyone else's" {
  with_server(() => {
    expect submit("red", [file("a", "1")]) == "OK red/1"
    sign_in("slow", "red")
    expect send("slow", "SUBMIT 2\nfolder a\n") == ""

    line = each("STATUS red/1", "LIST", "PLAN red/1")
    expect ask("red", line) == ""
    answer = ask("ann", line)
    expect answer.starts_with("OK")

    scenarios.close("slow")
    expect send("red", "") == answer
  })
}

test "a shutdown doesn't wait for an idle client" {
  with_server(() => {
    since = checkpoint()
    send_sigterm()
    expect since.exit_codes() == [0]
    expect checkpoint().at - since.at < 1000
  })
}

// ## Listings

test "a listing is planned into parcels" {
  with_server(() => {
    expect submit("red", tiny_files(1_200)) == "OK red/1"
    expect ask("red", "PLAN red/1") == "OK\n0-600 waiting\n600-1200 waiting\nEND"
    expect ask("red", "PARCEL red/1 600-1200").starts_with("OK\nfile 0600 0 4 ")
    expect ask("red", "PARCEL red/1 0-599") == "ERR no_parcel"
    expect ask("red", "PARCEL red/1 1-600") == "ERR no_parcel"
    expect ask("red", "PLAN red/2") == "ERR no_submission"
  })
}

test "a listing that isn't a tree is refused with the path at fault" {
  with_server(() => {
    expect submit("red", [folder("a b"), file("a b", "")]) == "ERR duplicate a%20b"
    expect submit("red", [file("a/b", "")]) == "ERR orphan a/b"
    expect ask("red", "LIST") == "OK\nEND"
  })
}

test "the lines after a bad entry aren't run as requests" {
  with_server(() => {
    reply = write_bytes("red", "SUBMIT 3\nfolder a\nfolder ../b\nLIST\n", 1s)
    expect reply.bytes() == "ERR bad_entry 2\n"
    expect reply.is_closed()
  })
}

test "only the server can say that there's no room for a file" {
  with_server(() => {
    expect submit("red", [file("a", "1")]) == "OK red/1"
    expect ask("red", "FAIL red/1 0-1 no_room") == "ERR malformed"
    expect send("blue", "SUBMIT 1\nno_room a\n") == "ERR bad_entry 1"
  })
}

// ## Storing

test "a submission is complete only once its last parcel has passed" {
  with_server(() => {
    expect submit("red", tiny_files(1_200)) == "OK red/1"
    names = List.filled_by(1_200, i => i.zero_pad(4))
    expect put("red", "red/1 600-1200", names[600..].join("")) == "OK stored"
    expect put("red", "red/1 600-1200", names[600..].join("")) == "OK stored"
    expect put("red", "red/1 0-600", names[600..].join("")) == "OK retry"
    expect ask("ann", "LIST") == "OK\nred/1 incomplete 600/1200\nEND"

    expect put("red", "red/1 0-600", names[..600].join("")) == "OK stored"
    expect ask("ann", "LIST").starts_with("OK\nred/1 complete 2027-03-01T09:")
  })
}

test "a parcel that several connections send at once is stored once" {
  with_server(() => {
    expect submit("red", [file("a", "one")]) == "OK red/1"
    for i in 0..3 { sign_in("red-{i}", "red") }
    replies = simulate(only: [], () => tasks.map_index(3, i => put("red-{i}", "red/1 0-1", "one")))
    expect replies.all(reply => reply == "OK stored")
    expect ask("ann", "LIST").starts_with("OK\nred/1 complete ")
    expect pack_paths().size == 1
  })
}

// There are few letters, so files often have the same bytes.
type Letter = a | b | c | d
type Letters = List<Letter> where 1 <= it.size <= 4
type Folders = List<Letters> where it.size <= 4

fn letter_files(letters: [Letter]) -> List<Entry> {
  List.filled_by(letters.size, i => file("{i}", letters[i].name))
}

fn spell(letters: [Letter]) -> Text { letters.map(letter => letter.name).join("") }

test "the packs hold each block once, however often it's listed and sent" (folders: Folders) {
  with_server(() => {
    var sent = Set<u8>()
    for letters in folders {
      id = copy submit("red", letter_files(letters)).trim_prefix("OK ")
      expect put("red", "{id} 0-{letters.size}", spell(letters)) == "OK stored"
      expect ask("ann", "FETCH {id}").ends_with("END")
      sent.extend(spell(letters).bytes)
      expect packed_bytes() == sent.keys().sorted()
    }
  })
}

test "a block that's in two parcels which are sent at once is stored once" {
  with_server(() => {
    expect submit("red", letter_files([:a, :b, :c, :a])) == "OK red/1"
    expect put("red", "red/1 0-4", "") == "OK retry"
    expect put("red", "red/1 0-4", "") == "OK divided 0-2 2-4"
    sign_in("other", "red")
    replies = simulate(
      only: [],
      () => tasks.all(() => put("red", "red/1 0-2", "ab"), () => put("other", "red/1 2-4", "ca")),
    )

    expect replies == ("OK stored", "OK stored")
    expect packed_bytes() == "abc"
    expect ask("ann", "FETCH red/1").ends_with("END")
  })
}

test "a parcel that the server can't save is still waiting" {
  with_server(() => {
    expect submit("red", [file("a", "one")]) == "OK red/1"
    set_disk_fault(:full)
    expect put("red", "red/1 0-1", "one") == "ERR down"
    expect ask("ann", "PLAN red/1") == "OK\n0-1 waiting\nEND"

    set_disk_fault(:ok)
    sign_in("again", "red")
    expect put("again", "red/1 0-1", "one") == "OK stored"
  })
}

test "a parcel that's larger than any plan's is refused before it's read" {
  with_server(() => {
    expect ask("red", "PUT red/1 0-1 99999999999") == "ERR too_large"
  })
}

// ## Failures

test "a parcel that keeps failing is divided until the bad file is alone" {
  with_server(() => {
    expect submit("red", [file("a", "1"), file("b", "2"), file("c", "3")]) == "OK red/1"
    expect put("red", "red/1 0-3", "1x3") == "OK retry"
    expect put("red", "red/1 0-3", "13") == "OK divided 0-2 2-3"
    expect put("red", "red/1 0-3", "123") == "ERR no_parcel"
    expect put("red", "red/1 2-3", "3") == "OK stored"
    expect ask("red", "FAIL red/1 0-2 unreadable") == "OK retry"
    expect ask("red", "FAIL red/1 0-2 unreadable") == "OK divided 0-1 1-2"
    expect put("red", "red/1 0-1", "1") == "OK stored"
    expect put("red", "red/1 1-2", "x") == "OK retry"
    expect put("red", "red/1 1-2", "y") == "OK blocked"
    expect ask("red", "PLAN red/1") == "OK\n0-1 stored\n1-2 blocked\n2-3 stored\nEND"
    expect ask("ann", "LIST") == "OK\nred/1 incomplete 2/3\nEND"

    // The team puts the file back as it was.
    expect put("red", "red/1 1-2", "2") == "OK stored"
    expect ask("ann", "LIST").starts_with("OK\nred/1 complete ")
  })
}

test "a parcel that's blocked as unsupported is named so, and is still stored if it passes" {
  with_server(() => {
    expect submit("red", [file("a", "hi")]) == "OK red/1"
    expect ask("red", "FAIL red/1 0-1 unsupported") == "OK retry"
    expect ask("red", "FAIL red/1 0-1 unsupported") == "OK blocked"
    expect ask("red", "STATUS red/1") == "OK incomplete 0/1\nunsupported a 0 2\nEND"
    expect put("red", "red/1 0-1", "hi") == "OK stored"
    expect ask("red", "STATUS red/1").starts_with("OK complete ")
  })
}

test "late failures don't take back a stored parcel" {
  with_server(() => {
    expect submit("red", [file("a", "1"), file("b", "2")]) == "OK red/1"
    expect put("red", "red/1 0-2", "12") == "OK stored"
    expect put("red", "red/1 0-2", "1x") == "OK stored"
    expect ask("red", "FAIL red/1 0-2 unreadable") == "OK stored"
    expect ask("ann", "FETCH red/1")
      == "OK\nfile a 0 1 {digest("1")}\n1file b 0 1 {digest("2")}\n2END"
  })
}

test "a parcel's bytes are checked against its own pieces, and not another submission's" {
  with_server(() => {
    expect submit("red", [file("a", "one")]) == "OK red/1"
    expect submit("blue", [file("a", "one")]) == "OK blue/1"
    expect submit("red", [file("a", "two")]) == "OK red/2"
    expect put("red", "red/2 0-1", "one") == "OK retry"
  })
}

test "a parcel that passes on one connection as it fails on another is stored or divided, not both" {
  with_server(() => {
    expect submit("red", [file("a", "1"), file("b", "2")]) == "OK red/1"
    expect put("red", "red/1 0-2", "1x") == "OK retry"
    sign_in("other", "red")

    // The good bytes have a pack to save, so they seldom win without a head start.
    head_start = each(0ms, 1ms, 50ms)
    replies = simulate(
      only: [],
      () => tasks.all(
        () => put("red", "red/1 0-2", "12"),
        () => {
          if head_start > 0ms { scenarios.wait(head_start) }
          put("other", "red/1 0-2", "1x")
        },
      ),
    )

    plan = ask("red", "PLAN red/1")
    if replies.0 == "OK stored" {
      expect replies.1 == "OK stored" and plan == "OK\n0-2 stored\nEND" and pack_paths().size == 1
    } else {
      expect replies == ("ERR no_parcel", "OK divided 0-1 1-2")
      expect plan == "OK\n0-1 waiting\n1-2 waiting\nEND" and pack_paths().size == 0
    }
  })
}

test "whatever fails, a confirmed parcel is kept, and any other can be sent again" {
  with_server(() => {
    expect submit("red", [file("a", "one")]) == "OK red/1"
    reply = simulate(() => put("red", "red/1 0-1", "one"))
    if reply != "OK stored" {
      sign_in("again", "red")
      expect put("again", "red/1 0-1", "one") == "OK stored"
    }

    power_loss()
    start([])
    sign_in("later", "ann")
    expect ask("later", "FETCH red/1") == "OK\nfile a 0 3 {digest("one")}\noneEND"
  })
}

test "whatever fails, a division happens whole or not at all" {
  with_server(() => {
    expect submit("red", [file("a", "1"), file("b", "2")]) == "OK red/1"
    expect put("red", "red/1 0-2", "1x") == "OK retry"
    reply = simulate(() => put("red", "red/1 0-2", "1x"))

    sign_in("later", "ann")
    plan = ask("later", "PLAN red/1")
    expect plan == "OK\n0-1 waiting\n1-2 waiting\nEND"
      or (plan == "OK\n0-2 retry\nEND" and not reply.starts_with("OK"))
  })
}

// ## Submitting again

test "the same listing resumes, even when it's sent on several connections at once" {
  with_server(() => {
    listed = [file("a", "1"), file("b", "2")]
    sign_in("other", "red")
    replies = simulate(
      only: [],
      () => tasks.all(() => submit("red", listed), () => submit("other", listed.reversed())),
    )
    expect replies == ("OK red/1", "OK red/1")
  })
}

test "the same listing has each parcel count as stored whose pieces its own team has sent" {
  bytes = List.filled_by(16, i => "{i.hex(1)}".repeat(block_size)).join("")
  listed = [file("a", bytes), file("b", bytes)]
  both = bytes + bytes
  with_server(() => {
    expect submit("red", listed) == "OK red/1"
    expect put("red", "red/1 0-11", both[..11 * block_size]) == "OK stored"
    expect submit("red", listed) == "OK red/1"
    expect ask("red", "PLAN red/1") == "OK\n0-11 stored\n11-22 waiting\n22-32 waiting\nEND"

    expect put("red", "red/1 11-22", both[11 * block_size..22 * block_size]) == "OK stored"
    expect submit("red", listed) == "OK red/1"
    if each(false, true) {
      power_loss()
      start([])
      for name in ["red", "blue", "ann"] { scenarios.close(name) }
      sign_everyone_in()
    }

    expect ask("red", "PLAN red/1") == "OK\n0-11 stored\n11-22 stored\n22-32 stored\nEND"
    expect ask("ann", "LIST").starts_with("OK\nred/1 complete ")
    rows = listed.flat_map(entry => entry.pieces()).map(piece => {
      "{wire.piece_line(piece)}\n{bytes[piece.offset..piece.offset + piece.length]}"
    })

    expect ask("ann", "FETCH red/1") == "OK\n{rows.join("")}END"

    for _ in 0..2 { expect submit("blue", listed) == "OK blue/1" }
    expect ask("blue", "PLAN blue/1") == "OK\n0-11 waiting\n11-22 waiting\n22-32 waiting\nEND"
  })
}

// Divides red/1, whose two files hold the same byte, and has the second fail this often.
fn divide_copies(failure_count: Int) {
  expect submit("red", letter_files([:a, :a])) == "OK red/1"
  for _ in 0..2 { _ = ask("red", "FAIL red/1 0-2 changed") }
  for _ in 0..failure_count { _ = ask("red", "FAIL red/1 1-2 changed") }
  expect put("red", "red/1 0-1", "a") == "OK stored"
}

test "the same listing stores a failed or blocked parcel whose bytes were sent, and completes once" {
  with_server(() => {
    divide_copies(each(1, 2))
    expect submit("red", letter_files([:a, :a])) == "OK red/1"
    list = ask("ann", "LIST")
    expect list.starts_with("OK\nred/1 complete ")
    expect submit("red", letter_files([:a, :a])) == "OK red/1"
    expect ask("ann", "LIST") == list
  })
}

test "a parcel that's sent as the same listing arrives is counted once" {
  with_server(() => {
    divide_copies(0)
    sign_in("other", "red")
    replies = simulate(
      only: [],
      () => tasks.all(
        () => put("red", "red/1 1-2", "a"),
        () => submit("other", letter_files([:a, :a])),
      ),
    )

    expect replies == ("OK stored", "OK red/1")
    expect packed_bytes() == "a"
    expect ask("ann", "FETCH red/1").ends_with("END")
  })
}

test "a listing that differs in any way doesn't resume the last one" {
  with_server(() => {
    listed = [
      file("a", ""),
      folder("a"),
      folder("b"),
      Entry { path: "b", content: :omitted(:changed) },
      Entry { path: "b", content: :omitted(:unreadable) },
      file("b", "one"),
      file("b", "two"),
      file("b", "two", is_executable: true),
      link("b", "a"),
      link("b", "a/"),
      link("b", "/a"),
      link("b", "/b"),
    ]
    for i, entry in listed { expect submit("red", [entry]) == "OK red/{i + 1}" }
  })
}

test "whatever fails during a later submission, a complete one can still be fetched" {
  with_server(() => {
    expect submit("red", [file("a", "one")]) == "OK red/1"
    expect put("red", "red/1 0-1", "one") == "OK stored"

    // This parcel has the stored block again, beside a new one.
    expect submit("red", [file("a", "one"), file("b", "two")]) == "OK red/2"
    _ = simulate(() => put("red", "red/2 0-2", "onetwo"))

    power_loss()
    start([])
    sign_in("later", "ann")
    expect ask("later", "FETCH red/1") == "OK\nfile a 0 3 {digest("one")}\noneEND"
  })
}

test "a new listing ends an unfinished submission, and leaves a complete one as it was" {
  with_server(() => {
    expect submit("red", [file("a", "one")]) == "OK red/1"
    expect put("red", "red/1 0-1", "one") == "OK stored"
    expect submit("red", [file("a", "two")]) == "OK red/2"
    expect submit("red", [file("a", "three")]) == "OK red/3"
    expect put("red", "red/2 0-1", "two") == "ERR superseded"
    expect ask("red", "FAIL red/2 0-1 unreadable") == "ERR superseded"
    expect pack_paths().size == 1
    expect ask("ann", "FETCH red/1") == "OK\nfile a 0 3 {digest("one")}\noneEND"
  })
}

test "a file that was only renamed needn't be sent again" {
  with_server(() => {
    expect submit("red", [file("a", "one"), file("b", "two")]) == "OK red/1"
    expect put("red", "red/1 0-2", "onetwo") == "OK stored"
    expect submit("red", [file("c", "two")]) == "OK red/2"
    expect ask("ann", "FETCH red/2") == "OK\nfile c 0 3 {digest("two")}\ntwoEND"
  })
}

test "a listing that a dead connection left half sent doesn't lock its team out" {
  with_server(() => {
    sign_in("dead", "red")
    expect send("dead", "SUBMIT 2\nfolder a\n") == ""
    expect write_bytes("red", "SUBMIT 1\nfolder a\n", 2m).bytes() == "OK red/1\n"
  })
}

test "stored bytes don't verify an entry that has their digest but another size" {
  with_server(() => {
    expect submit("red", [file("a", "one")]) == "OK red/1"
    expect put("red", "red/1 0-1", "one") == "OK stored"
    expect send("red", "SUBMIT 1\nfile a {each(2, 4)} {digest("one")}\n") == "OK red/2"
    expect ask("ann", "FETCH red/2") == "ERR incomplete"
  })
}

test "one stored block can't be listed as a tree that's larger than the quota" {
  scenarios.run(main, settings: settings + ["--quota-mib", "10"], () => {
    sign_everyone_in()
    block = "x".repeat(block_size)
    expect submit("red", [file("a", block)]) == "OK red/1"
    expect put("red", "red/1 0-1", block) == "OK stored"

    content: Content =
      :file(16 << 30, List.filled(65_536, sha256.sha256(block)), is_executable: false)
    expect submit("red", [Entry { path: "huge", content }]) == "OK red/2"
    expect ask("ann", "STATUS red/2") == "OK incomplete 0/1\nno_room huge 0 0\nEND"
    expect ask("ann", "FETCH red/2") == "ERR incomplete"
  })
}

// ## What organizers get

test "a complete tree has its empty files and folders" {
  with_server(() => {
    expect submit("red", [folder("logs"), file("empty", ""), file("a", "one")]) == "OK red/1"
    expect ask("ann", "FETCH red/1") == "ERR incomplete"
    expect put("red", "red/1 0-3", "one") == "OK stored"
    expect ask("ann", "FETCH red/1")
      == "OK\nfile a 0 3 {digest("one")}\nonefile empty 0 0 {digest("")}\nfolder logs 0 0 {digest("")}\nEND"
  })
}

test "an executable file is checked like any other, and its rows say what it is" {
  with_server(() => {
    expect send("red", "SUBMIT 2\nexecutable a 3 {digest("one")}\nexecutable e 0\n") == "OK red/1"
    rows = ["executable a 0 3 {digest("one")}", "executable e 0 0 {digest("")}"]
    expect ask("red", "PARCEL red/1 0-2") == "OK\n{rows[0]}\n{rows[1]}\nEND"
    expect put("red", "red/1 0-2", "owe") == "OK retry"
    expect put("red", "red/1 0-2", "one") == "OK stored"
    expect ask("ann", "FETCH red/1") == "OK\n{rows[0]}\none{rows[1]}\nEND"
  })
}

test "an empty listing is complete at once" {
  with_server(() => {
    expect submit("red", []) == "OK red/1"
    expect ask("ann", "FETCH red/1") == "OK\nEND"
  })
}

test "an entry that couldn't be listed keeps the submission incomplete" {
  with_server(() => {
    expect submit("red", [file("a", "1"), Entry { path: "my key", content: :omitted(:unreadable) }])
      == "OK red/1"
    expect put("red", "red/1 0-1", "1") == "OK stored"
    expect ask("ann", "STATUS red/1") == "OK incomplete 1/2\nunreadable my%20key 0 0\nEND"
    expect ask("ann", "FETCH red/1") == "ERR incomplete"
  })
}

test "the status says which bytes of a huge file are missing, and why" {
  with_server(() => {
    huge = Entry {
      path: "demo.mp4",
      content: :file(45 * block_size, List.filled(45, [u8(0); 32]), is_executable: false),
    }

    expect submit("red", [huge, folder("empty")]) == "OK red/1"
    expect ask("red", "PLAN red/1") == "OK\n0-16 waiting\n16-31 waiting\n31-46 waiting\nEND"
    expect ask("red", "FAIL red/1 0-16 unreadable") == "OK retry"
    expect ask("red", "FAIL red/1 0-16 changed") == "OK blocked"
    expect ask("ann", "STATUS red/1").contains("changed demo.mp4 0 4194304")

    // The latest reason is the one that's given.
    expect ask("red", "FAIL red/1 0-16 unreadable") == "OK blocked"
    expect ask("ann", "STATUS red/1").lines() == [
      "OK incomplete 0/46",
      "unreadable demo.mp4 0 4194304",
      "waiting demo.mp4 4194304 7602176",
      "waiting empty 0 0",
      "END",
    ]
  })
}

test "bytes that were damaged on the server's disk aren't handed out" {
  with_server(() => {
    expect submit("red", [file("a", "one")]) == "OK red/1"
    expect put("red", "red/1 0-1", "one") == "OK stored"
    for path in pack_paths() { main_host().write_file(path, "owe") }
    expect ask("ann", "FETCH red/1") == "ERR lost a"
  })
}

test "a pack that the server may not open isn't taken for a lost one" {
  with_server(() => {
    expect submit("red", [file("a", "one")]) == "OK red/1"
    expect put("red", "red/1 0-1", "one") == "OK stored"
    paths = pack_paths()
    main_host().edit_disk(disk => { disk.denied = paths })
    expect ask("ann", "FETCH red/1") == "ERR down"
  })
}

// ## One folder

fn store_empty_entries(listed: [Entry]) {
  expect submit("red", listed) == "OK red/1"
  expect put("red", "red/1 0-{listed.size}", "") == "OK stored"
}

test "a folder's rows have their paths as listed, and only a listed folder has any" {
  with_server(() => {
    store_empty_entries([folder("a b"), file("a b/x", ""), file("c", ""), link("d", "a b")])
    for path in ["c", "nothing", "a", "a%20b/x", "d", "x"] {
      expect ask("ann", "FETCH red/1 {path}") == "ERR no_folder"
    }

    for name in ["ann", "red"] {
      expect ask(name, "FETCH red/1 a%20b") == "OK\nfile a%20b/x 0 0 {digest("")}\nEND"
    }
  })
}

test "a folder's path has to be a proper one" {
  path: Text =
    each("../x", "/a", "a/", "./a", "a//b", ".", "", "a%00", "%ff", "a b", "a".repeat(4_097))
  with_server(() => {
    store_empty_entries([folder("a")])
    reply = write_bytes("ann", "FETCH red/1 {path}\nLIST\n", 1s)
    expect reply.bytes() == "ERR malformed\n" and reply.is_closed()
  })
}

test "the other refusals come before no_folder, and don't show whether the folder is there" {
  path = each("src", "nothing")
  with_server(() => {
    pipe = Entry { path: "pipe", content: :omitted(:unsupported) }
    expect submit("red", [folder("src"), file("src/a", "1"), pipe]) == "OK red/1"
    expect put("red", "red/1 0-2", "1") == "OK stored"
    expect ask("ann", "FETCH red/1 {path}") == "ERR incomplete"
    expect ask("ann", "FETCH red/2 {path}") == "ERR no_submission"

    expect submit("red", [folder("src"), file("src/a", "1")]) == "OK red/2"
    for number in 1..=3 {
      expect ask("blue", "FETCH red/{number} {path}") == "ERR denied"
    }
  })
}

test "damage to its neighbors in the same pack doesn't keep a folder from being fetched" {
  with_server(() => {
    listed = [
      file("a", "one"),
      folder("b"),
      file("b/x", "two"),
      folder("b.c"),
      file("b.c/x", "six"),
    ]
    expect submit("red", listed) == "OK red/1"
    expect put("red", "red/1 0-5", "onetwosix") == "OK stored"
    for path in pack_paths() { main_host().write_file(path, "???two") }
    expect ask("ann", "FETCH red/1 b") == "OK\nfile b/x 0 3 {digest("two")}\ntwoEND"
    expect ask("ann", "FETCH red/1 b.c") == "ERR lost b.c/x"
  })
}

test "a folder is fetched whole, wherever the pages of its listing begin and end" {
  (before_count, inside_count) = (each(0, 126, 127, 128), each(0, 1, 127, 128, 300))
  with_server(() => {
    paths = List.filled_by(inside_count, i => "web/{i.zero_pad(3)}")
    earlier = List.filled_by(before_count, i => file("{i}", ""))
    later: List<Entry> = each([], [file("web.txt", "")])
    store_empty_entries(earlier + [folder("web")] + paths.map(path => file(path, "")) + later)
    rows = paths.map(path => "file {path} 0 0 {digest("")}\n").join("")
    expect ask("ann", "FETCH red/1 web") == "OK\n{rows}END"
  })
}

// ## Links

test "a link is a piece with no bytes, whose row is the line that listed it" {
  with_server(() => {
    expect send("red", "SUBMIT 2\nlink a%20b no%20such/\nfile c 3 {digest("one")}\n") == "OK red/1"
    rows = "link a%20b no%20such/\nfile c 0 3 {digest("one")}\n"
    expect ask("red", "PARCEL red/1 0-2") == "OK\n{rows}END"
    expect ask("red", "STATUS red/1") == "OK incomplete 0/2\nwaiting a%20b 0 0\nwaiting c 0 3\nEND"
    expect put("red", "red/1 0-2", "one") == "OK stored"
    expect ask("ann", "FETCH red/1") == "OK\n{rows}oneEND"
    expect send("red", "CHECK 2\n{rows}") == "OK\nEND"
  })
}

test "an unsafe link is named, and the rest is stored but can't be fetched" {
  with_server(() => {
    expect send("red", "SUBMIT 2\nlink a ..\nfolder b\n") == "OK red/1"
    expect ask("red", "STATUS red/1") == "OK incomplete 0/2\nunsafe_link a 0 0\nwaiting b 0 0\nEND"
    expect put("red", "red/1 0-1", "") == "OK stored"
    expect ask("ann", "STATUS red/1") == "OK incomplete 1/2\nunsafe_link a 0 0\nEND"
    expect ask("ann", "FETCH red/1") == "ERR incomplete"
  })
}

test "an entry below a link is an orphan, whether or not the link is safe" {
  with_server(() => {
    expect send("red", "SUBMIT 2\nlink a {each(".", "/")}\nfile a/x 0\n") == "ERR orphan a/x"
  })
}

test "only the server can say that a link is unsafe, and a target can't have a NUL" {
  with_server(() => {
    expect submit("red", [link("a", "b")]) == "OK red/1"
    expect ask("red", "FAIL red/1 0-1 unsafe_link") == "ERR malformed"
    expect send("blue", "SUBMIT 1\n{each("unsafe_link a", "link a b%00")}\n") == "ERR bad_entry 1"
  })
}

// ## Repairs

// The pieces of a file for each text, which is its name too, as CHECK and REPAIR take them.
fn piece_lines(texts: [Str]) -> Text {
  pieces = texts.flat_map(text => file(text, text).pieces())
  pieces.map(piece => "{wire.piece_line(piece)}\n").join("")
}

fn check(connection: Str, texts: [Str]) -> Text {
  send(connection, "CHECK {texts.size}\n{piece_lines(texts)}")
}

fn repair(connection: Str, texts: [Str], bytes: Str) -> Text {
  send(connection, "REPAIR {texts.size}\n{piece_lines(texts)}{bytes}")
}

// Both teams have stored "one" and "two", and each one's copy of "two" is damaged.
fn with_damage(scene: fn()) {
  with_server(() => {
    for team in ["red", "blue"] {
      expect submit(team, [file("a", "one"), file("b", "two")]) == "OK {team}/1"
      expect put(team, "{team}/1 0-2", "onetwo") == "OK stored"
    }

    for path in pack_paths() { main_host().write_file(path, "onetoo") }
    scene()
  })
}

fn can_fetch_red(connection: Str) -> Bool {
  ask(connection, "FETCH red/1")
    == "OK\nfile a 0 3 {digest("one")}\nonefile b 0 3 {digest("two")}\ntwoEND"
}

test "a repair restores a team's own lost blocks, and stores nothing else" {
  with_damage(() => {
    texts: [Str] = ["one", "two", "new", "two"]
    expect check("red", texts) == "OK\n{piece_lines(["two"])}END"
    expect repair("red", texts, "onetwonewtwo") == "OK 1"
    expect packed_bytes() == "onetooonetootwo".bytes.sorted()
    expect can_fetch_red("ann")
    expect check("red", texts) == "OK\nEND"
    expect ask("ann", "FETCH blue/1") == "ERR lost b"
  })
}

test "a repair with the wrong bytes, or by an organizer, changes nothing" {
  with_damage(() => {
    expect repair("red", ["two"], "too") == "ERR mismatch"
    expect repair("ann", ["two"], "two") == "ERR denied"
    expect check("ann", ["two"]) == "ERR denied"
    expect ask("ann", "FETCH red/1") == "ERR lost b"
    expect pack_paths().size == 2
  })
}

test "a check or a repair is refused if it has a bad line, or more than a parcel holds" {
  with_server(() => {
    word = each("CHECK", "REPAIR")
    expect send("red", "{word} 2\n{piece_lines(["one"])}LIST\n") == "ERR bad_entry 2"
    block_line = "file a 0 {block_size} {digest("")}\n"
    expect send("blue", "{word} 17\n{block_line.repeat(17)}") == "ERR too_large"
  })
}

test "a block that several connections repair at once is restored once" {
  with_damage(() => {
    for i in 0..3 { sign_in("red-{i}", "red") }
    replies = simulate(only: [], () => tasks.map_index(3, i => repair("red-{i}", ["two"], "two")))
    expect replies.sorted() == ["OK 0", "OK 0", "OK 1"]
    expect pack_paths().size == 3
    expect can_fetch_red("ann")
  })
}

test "whatever fails, a confirmed repair is kept, and any other can be made again" {
  with_damage(() => {
    reply = simulate(() => repair("red", ["one", "two"], "onetwo"))
    if not reply.starts_with("OK ") {
      sign_in("again", "red")
      expect repair("again", ["one", "two"], "onetwo").starts_with("OK ")
    }

    power_loss()
    start([])
    sign_in("later", "ann")
    expect can_fetch_red("later")
  })
}

// ## Access

test "only its own team can send a submission's parcels" {
  with_server(() => {
    expect submit("red", [file("a", "1")]) == "OK red/1"
    for other in ["blue", "ann"] {
      expect put(other, "red/1 0-1", "1") == "ERR denied"
      expect ask(other, "FAIL red/1 0-1 unreadable") == "ERR denied"
    }

    expect ask("red", "PLAN red/1") == "OK\n0-1 waiting\nEND"
  })
}

test "a submission is seen only by its team and the organizers" {
  with_server(() => {
    expect submit("red", [file("a", "1")]) == "OK red/1"
    expect put("red", "red/1 0-1", "1") == "OK stored"
    for line in ["PLAN red/1", "PARCEL red/1 0-1", "STATUS red/1", "FETCH red/1"] {
      expect ask("blue", line) == "ERR denied"
      expect ask("ann", line).starts_with("OK")
    }

    expect ask("blue", "PLAN red/2") == "ERR denied"
    expect ask("blue", "LIST") == "OK\nEND"
    expect ask("ann", "LIST").lines() is ["OK", row, "END"] and row.starts_with("red/1 complete ")
    expect submit("ann", [file("a", "1")]) == "ERR denied"
  })
}

// ## Privacy

// There are few projects, so the teams often have the same bytes, listings and numbers.
type Project = one_file | two_files | renamed

table files_of(project: Project) -> List<(Text, Text)> {
  :one_file  => [("a", "one")]
  :two_files => [("a", "one"), ("b", "two")]
  :renamed   => [("c", "two")]
}

type Team = red | blue
type Number = Int where 1 <= it <= 2

type Action =
  | list_project(Project)
  | list_and_send(Project)
  | fill_quota  // Its file fits in 1 MiB only if it's the team's first listing.
  | send_project(Team, Number, Project)
  | give_up(Team, Number, Project)

type Actions = List<(Team, Action)> where it.size <= 10

fn put_project(team: Team, id: Str, project: Project) -> Text {
  files = files_of(project)
  put(team.name, "{id} 0-{files.size}", files.map(((_, text)) => text).join(""))
}

fn act(team: Team, action: Action) -> Text {
  match action {
    :list_project(project) =>
      submit(team.name, files_of(project).map(((path, text)) => file(path, text)))
    :list_and_send(project) => {
      listed = act(team, :list_project(project))
      "{listed}\n{put_project(team, listed.trim_prefix("OK "), project)}"
    }
    :fill_quota => {
      content: Content = :file((1 << 20) - 6_000, List.filled(4, [u8(0); 32]), is_executable: false)
      submit(team.name, [Entry { path: "big", content }])
    }
    :send_project(owner, number, project) => put_project(team, "{owner.name}/{number}", project)
    :give_up(owner, number, project) =>
      ask(team.name, "FAIL {owner.name}/{number} 0-{files_of(project).size} unreadable")
  }
}

// Plays the actions on a new server, and returns all that blue is told.
fn told_to_blue(actions: [(Team, Action)], data: Str) -> List<Text> {
  start(["--listen", "127.0.0.1:8090", "--data", data, "--quota-mib", "1"])
  for team in Team.all { sign_in(team.name, team.name) }

  var replies = List<Text>()
  for (team, action) in actions {
    reply = act(team, action)
    if team is :blue { replies.push(reply) }
  }

  replies.push(ask("blue", "LIST"))
  for id in ["blue/1", "blue/2", "red/1", "red/2"] {
    questions = "PLAN {id}\nPARCEL {id} 0-1\nPARCEL {id} 0-2\nSTATUS {id}\nFETCH {id}"
    replies.push(ask("blue", "{questions}\nFETCH {id} a"))
  }

  for team in Team.all { scenarios.close(team.name) }

  // Red's requests take time, so the times of completion are left out.
  replies.flat_map(reply => reply.lines().map(line => copy line.cut_text(" 2027-").0))
}

// Returns what blue was told.
fn expect_red_makes_no_difference(actions: [(Team, Action)]) -> List<Text> {
  var told = List<Text>()
  scenarios.run(main, autostart: false, settings: settings, () => {
    told = told_to_blue(actions, "together")
    expect told == told_to_blue(actions.filter(pair => pair.0 is :blue), "alone")
  })

  told
}

test "a team is told the same, whatever another team has done" (actions: Actions) {
  _ = expect_red_makes_no_difference(actions)
}

test "another team's bytes, numbers and quota don't count as a team's own" {
  (action, reply): (Action, Text) = each(
    (:list_project(:two_files), "blue/1 incomplete 0/2"),
    (:list_project(:renamed), "blue/1 incomplete 0/1"),
    (:fill_quota, "OK blue/1"),
  )
  told = expect_red_makes_no_difference([
    (:red, :list_and_send(:two_files)),
    (:blue, action),
    (:blue, :send_project(:red, 1, :two_files)),
    (:red, :list_project(:one_file)),
    (:blue, :give_up(:blue, 1, :two_files)),
    (:blue, :fill_quota),
  ])
  expect told.has(reply)
  expect told.has("no_room big 0 0") == (action is not :fill_quota)
}
