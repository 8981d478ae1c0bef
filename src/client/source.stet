// The folder that a team is sending. Trouble with one entry is reported as that entry's fault, and
// never stops the rest.
import file_details
import io
import sha256
import system { decode_file_name, FsError }
import /share/entries {
  block_size, Content, Digest, Entry, Fault, FileSize, max_path_size, Piece, tree_order_key,
}
import /share/links { LinkTarget }
import ./skipping { Pattern }

pub type Source {
  root: io.Folder,
  pub readonly listing: List<Entry>,
  pub readonly skipped: List<Text>,  // the outermost entries that were left out, in tree order
  listed_sizes: Map<Text, Int>,
}
  claim every path, _ in @listed_sizes { @listing.any(entry => entry.path == path) }

// The tree is walked twice, since an entry may move from a folder that the first walk hasn't
// reached to one that it has left. The second reads no file, so it finds all that appeared while
// any was read.
pub fn Source.scan(folder: Path, skip: [Pattern] = []) -> Source {
  // No entry that matches is listed, opened or looked into, and no other is said to be skipped.
  claim if succeeds {
    every entry in result.listing { not is_skipped(entry.path, skip) }
  }

  claim if succeeds {
    every path in result.skipped { is_skipped(path, skip) }
  }

  claim before describe(_, path) { not is_skipped(path, skip) }
  claim before describe_again(_, path, _) { not is_skipped(path, skip) }
  claim before paths_in(_, path) { not is_skipped(path, skip) }

  root = io.Folder.open_to_read(folder)
  var findings = Findings {}
  findings.walk(root, skip, (path, _) => describe(root, path))
  findings.walk(root, skip, (path, earlier) => describe_again(root, path, earlier))
  Source.of(root, findings)
}

// What the walks have found. Each folder comes before what's inside it.
data Findings { contents: Map<Text, Content> = Map(), skipped: Set<Text> = Set() }

spec fn Findings.obeys(self, skip: [Pattern]) -> Bool {
  (every path, _ in @contents { not is_skipped(path, skip) })
    and every path in @skipped { is_skipped(path, skip) }
}

// `look` is given each path that isn't skipped, and what an earlier walk found there. Each name is
// looked up by itself, because std's `walk` gives up on a folder if one lookup in it fails.
fn Findings.walk(
  edit self,
  root: io.Folder,
  skip: [Pattern],
  look: fn(Str, read Content?) -> Content fails io.Error,
) {
  proved require @obeys(skip)
  claim @obeys(skip)

  var pending = root.list_names()
  while pending.pop() is some(path) {
    invariant @obeys(skip)

    if is_skipped(path, skip) {
      @skipped.add(path)
      continue
    }

    @contents[path] = {
      content = look(path, @contents.get(path))
      if content is :folder { pending.append(paths_in(root, path)) }
      content
    } catch e {
      Content.omitted(fault_of(e.reason))
    }
  }
}

fn paths_in(root: io.Folder, folder: Str) -> List<Text> {
  root.list_names(folder).map(name => "{folder}/{name}")
}

// A folder that only the second walk found to be faulty is named in place of what's inside it.
fn Source.of(take root: io.Folder, findings: Findings) -> Source {
  claim every entry in result.listing { findings.contents.has(entry.path) }
  claim every path in result.skipped { findings.skipped.has(path) }

  var listing = List<Entry>(), listed_sizes = Map<Text, Int>(), folders = Set<Text>()
  for path, content in findings.contents {
    if path.cut_last('/') is (parent, some(_)) and not folders.has(parent) { continue }
    if content is :folder { folders.add(path) }
    if content is :file(size, _, _) { listed_sizes[path] = size }
    listing.push(Entry { path, content })
  }

  Source { root, listing, skipped: findings.skipped.keys().sorted_by(tree_order_key), listed_sizes }
}

fn is_skipped(path: Str, skip: [Pattern]) -> Bool { skip.any(pattern => pattern.matches(path)) }

// An entry that has gone, or has become something else, has changed.
fn fault_of(reason: FsError) -> Fault {
  match reason {
    :changed | :missing | :is_folder | :not_folder | :not_file | :link => :changed
    else => :unreadable
  }
}

// What's at a path. One that's too long can't be listed whatever it is, so it's `unsupported`.
type Presence = folder | file | link | unsupported | gone

fn look_up(root: io.Folder, path: Str) -> Presence {
  if path.size > max_path_size { return :unsupported }
  stat = root.stat(path) else return :gone
  match stat.kind {
    :folder => :folder
    :file => :file
    :link => :link
    else => :unsupported
  }
}

fn describe(root: io.Folder, path: Str) -> Content {
  match look_up(root, path) {
    :folder => :folder
    :file => describe_file(root, path)
    :link => describe_link(root, path)
    :unsupported => :omitted(:unsupported)
    :gone => :omitted(:changed)
  }
}

// `earlier` is what the first walk found at this path. A new folder is listed, so that each file
// that was moved into it is named. Anything else that's new or of another kind has changed, even if
// it's unsupported too: this walk only asks what has changed, and leaves the rest to the next send.
fn describe_again(root: io.Folder, path: Str, earlier: read Content?) -> Content {
  if earlier is some(:omitted(fault)) { return :omitted(fault) }
  match (look_up(root, path), earlier) {
    (:folder, none | some(:folder)) => :folder
    (:file, some(:file(size, digests, is_executable))) => :file(size, digests, is_executable)
    (:link, some(:link(target))) => :link(target)
    else => :omitted(:changed)
  }
}

// It's for the server to say whether the link is safe.
fn describe_link(root: io.Folder, path: Str) -> Content {
  target = file_details.link_target_in(root, path) catch io.Error { reason: :invalid, .. } {
    return :omitted(:changed)  // It's no longer a link.
  }

  :link(LinkTarget.of(decode_file_name(target)) else return :omitted(:unsupported))
}

// Blocks that the server has already aren't read again, so a listing that mixed two versions of a
// file could pass every check.
fn describe_file(root: io.Folder, path: Str) -> Content {
  file = root.open(path)
  file.fail_if_changed(() => hash_blocks(file))
}

fn hash_blocks(file: io.File) -> Content {
  metadata = file_details.metadata_of(file)
  size = FileSize.of(metadata.size) else return :omitted(:unsupported)
  var digests = List<Digest>()
  for offset in 0..size by block_size {
    block = file.read_exact(offset, min(block_size, size - offset)) else return :omitted(:changed)
    digests.push(sha256.sha256(block))
  }

  :file(size, digests, owner_may_run(metadata.mode))
}

pub fn owner_may_run(mode: Int) -> Bool { (mode & 0o100) != 0 }

pub fn Source.read_parcel(self, pieces: [Piece]) -> List<u8> fails Fault {
  // The server chooses the pieces, and mustn't learn anything of a file that wasn't listed.
  claim before io.Folder.open(_, path) { @listing.any(entry => entry.path == path) }

  var bytes = List<u8>()
  for piece in pieces {
    if piece.kind is :folder | :link(_) { continue }
    bytes.append(@read_block(piece) catch io.Error(e) { fail fault_of(e.reason) })
  }

  bytes
}

fn Source.read_block(self, piece: Piece) -> List<u8> {
  listed_size = @listed_sizes.get(piece.path) else fail Fault.changed
  file = @root.open(piece.path)

  // The server can't tell that a file has grown, and would accept the first half of a video that's
  // still being exported.
  if file.size() != listed_size { fail Fault.changed }
  file.read_exact(piece.offset, piece.length) else fail Fault.changed
}
