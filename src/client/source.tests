// These tests read a folder on a fake disk.
import file_details
import system { FakeDisk, OpenFile }
import tasks
import /src/samples

with Fs, Disk, FileInfo, FileControl = FakeDisk.new()

// ## Any tree

type NameSize = Int where 2 <= it <= 255
type Depth = Int where 1 <= it <= 16
type Step = enter(Depth) | leave | good_file(NameSize) | denied_file(NameSize)
type Steps = List<Step> where it.size <= 12

// Makes the tree in app/. Returns its entries, but for those inside a folder whose path is too
// long.
fn make_tree(steps: [Step]) -> Map<Text, Content> {
  var contents = Map<Text, Content>(), folders = List<Text>()
  for i, step in steps {
    match step {
      :enter(depth) => for _ in 0..depth {
        folders.push(i.zero_pad(250))
        contents[folders.join("/")] = :folder
        Fs.folders["app/{folders.join("/")}"] = true
      }
      :leave => _ = folders.pop()
      :good_file(size) | :denied_file(size) => {
        path = (folders + ["f{i.zero_pad(2)}".pad_end(size, '-')]).join("/")
        Fs.files["app/{path}"] = copy path.bytes
        contents[path] = samples.file("any", path).content
        if step is :denied_file(_) {
          Fs.denied.push("app/{path}")
          contents[path] = :omitted(:unreadable)
        }
      }
    }
  }

  contents.retain((path, _) => path.cut_last('/').0.size <= 4_096)
  Map.of_pairs(contents.map((path, content) => {
    (path, if path.size > 4_096 { Content.omitted(:unsupported) } else { content })
  }))
}

test "each bad entry is listed as bad under its own path, and all the others as they are" (
  steps: Steps,
) {
  io.make_folders("app")
  expected = make_tree(steps)
  source = Source.scan("app")
  expect source.listing.size == expected.size
  for entry in source.listing { expect expected.get(entry.path) == entry.content }
}

// ## What's skipped

fn scan_skipping(pattern: Str) -> Source { Source.scan("app", [Pattern.parse(pattern)]) }

test "in any tree, just what matches and what's inside it are left out" (steps: Steps, which: u8) {
  io.make_folders("app")
  var expected = make_tree(steps)
  paths = expected.keys()
  if paths.is_empty() { return }

  chosen = paths[which % paths.size]
  source = scan_skipping("./{chosen}")
  expect source.skipped == [chosen]

  expected.retain((path, _) => not "{path}/".starts_with("{chosen}/"))
  expect source.listing.size == expected.size
  for entry in source.listing { expect expected.get(entry.path) == entry.content }
}

test "what's skipped isn't opened, even if the server asks for it" {
  Fs.files["app/.env"] = copy "secret".bytes
  Fs.files["app/.git/HEAD"] = copy "secret".bytes
  source = scan_skipping(".*")
  expect source.listing.is_empty()

  // The answer is the same whether or not the guess is right.
  guess = samples.file(each(".env", ".git/HEAD", "nothing"), "secret")
  expect source.read_parcel(guess.pieces()) fails :changed
  expect Disk.open.calls.size == 1  // That's app itself.
  expect Disk.read_at never called
}

// ## While it's being listed

type Change = rewrite(io.File, contents: Text) | add_link(io.Folder, path: Text)

fn Change.make(self) {
  match self {
    :rewrite(target, contents) => target.write_at(0, contents)
    :add_link(top, path) => file_details.make_symlink_below(top, path, "x")
  }
}

// Passes each call on to the disk, and makes its change after `reads_left` reads.
type Meddler { change: Change, reads_left: Int }

Meddler is Disk {
  forward open, open_like, open_to_change, open_above, save_target, draft, draft_in_turn
  forward draft_like, create_to_replace, publish, copy_range, read_at_yielding, write_at, sync
  forward sync_yielding, resize, reserve, truncate_and_reopen, size, stat_file, lock, is_locked
  forward sync_parent, unlink, keep_open, free_space, close, real_path

  fn read_at(edit self, opened: OpenFile, at: Int, edit into: [u8]) -> Disk.read_at {
    if @reads_left == 0 {
      @change.make() catch e { panic("{e}") }
    }

    @reads_left -= 1
    Disk.read_at(opened, at, edit into)
  }
}

// If the server has the old blocks, nothing reads them again, so only the listing can tell.
test "a file that's rewritten as it's read isn't listed half old and half new" {
  Fs.files["app/scores.db"] = "o".repeat(3 * block_size).into_bytes()
  _ = tasks.sleep(1s)  // A write shows only once the clock has moved on.
  meddler = Meddler {
    change: :rewrite(io.open_to_write("app/scores.db"), "n".repeat(each(3, 4) * block_size)),
    reads_left: each(1, 2),
  }

  listing = with Disk = take meddler { Source.scan("app").listing }
  expect listing == [Entry { path: "scores.db", content: :omitted(:changed) }]
}

test "in any tree, an entry that appears while any file is read is listed or named" (
  steps: Steps,
  which_folder: u8,
  which_read: u8,
) {
  io.make_folders("app")
  expected = make_tree(steps)
  file_count = expected.count((_, content) => content is :file(_, _, _))
  if file_count == 0 { return }

  parents: List<Text> = [""] + expected.filter_map((path, content) => {
    if content is :folder { some("{path}/") } else { none }
  })

  path = "{parents[which_folder % parents.size]}new"
  meddler = Meddler {
    change: :add_link(io.Folder.open_to_edit("app"), path),
    reads_left: which_read % file_count,
  }

  listing = with Disk = take meddler { Source.scan("app").listing }
  expect listing.size == expected.size + 1
  for entry in listing {
    if entry.path == path {
      expect entry.content is :link("x") | :omitted(:changed)
    } else {
      expect expected.get(entry.path) == entry.content
    }
  }
}

// ## After it's listed

test "a file that's deleted after it's listed has changed, and isn't unreadable" {
  Fs.files["app/a"] = copy "one".bytes
  source = Source.scan("app")
  io.remove("app/a")
  expect source.read_parcel(source.listing[0].pieces()) fails :changed
}

table Mishap      | reason: Fault {
  grown           | :changed
  emptied         | :changed
  renamed         | :changed
  now_a_folder    | :changed
  now_a_link      | :changed
  parent_renamed  | :changed
  parent_now_file | :changed
  denied          | :unreadable
  failing_disk    | :unreadable
}

fn cause(mishap: Mishap) {
  if mishap is :renamed | :now_a_folder | :now_a_link { io.rename("app/src/a", "app/src/b") }
  if mishap is :parent_renamed | :parent_now_file { io.rename("app/src", "app/old") }
  match mishap {
    :grown => io.save("app/src/a", "one more")
    :emptied => io.save("app/src/a", "")
    :renamed | :parent_renamed => {}
    :now_a_folder => io.make_folders("app/src/a")
    :now_a_link => file_details.make_symlink("b", "app/src/a")
    :parent_now_file => io.save("app/src", "")
    :denied => Fs.denied = ["app/src/a"]
    :failing_disk => Disk.read_at.answer_next(:failed(:other))
  }
}

test "a file is unreadable only if it's still there, and otherwise it has changed" {
  Fs.files["app/src/a"] = copy "one".bytes
  source = Source.scan("app")
  mishap = each(Mishap.all)
  cause(mishap)
  expect source.read_parcel(source.listing.flat_map(entry => entry.pieces())) fails reason
    and reason == mishap.reason
}
