// The entries of a listing, and the pieces that they're cut into. A piece is the smallest thing
// that can be checked, and so the smallest thing that a parcel can hold.
import sha256
import ./links { LinkTarget }

pub const block_size = 256 << 10
pub const max_path_size = 4_096
pub const max_listed_path_size = 2 * max_path_size + 1  // a folder's path, a slash and any name
pub const max_file_size = 16 << 30

pub type Digest = [u8; 32]
pub type FileSize = Int where 0 <= it <= max_file_size
pub type BlockLength = Int where 0 <= it <= block_size

// A path below the submitted folder. It can't lead out of it, and has only one spelling.
pub type EntryPath = Text where it.size <= max_path_size and is_plain_path(it)

// The same, except that it may be too long to store, so that such an entry can be reported.
pub type ListedPath = Text where it.size <= max_listed_path_size and is_plain_path(it)

fn is_plain_path(text: Str) -> Bool {
  not text.bytes.has(0) and text.split('/').all(name => name is not "" | "." | "..")
}

// Sorted by this, each folder is followed by all that's in it. Plain text order would put "a.txt"
// between "a" and "a/b", so a slash is sorted as NUL, which no path has.
pub fn tree_order_key(path: Str) -> Text { path.replace("/", "\u{0}") }

// A folder isn't inside itself.
pub spec fn is_inside(folder: [u8], path: [u8]) -> Bool {
  path.size > folder.size and path[..folder.size] == folder and path[folder.size] == '/'
}

// Returns the rest of a path that's inside the folder.
pub fn path_inside(folder: Str, path: Str) -> Str? {
  claim (result is not none) == is_inside(folder, path)
  claim if result is some(rest) { path.bytes == folder.bytes + ['/'] + rest.bytes }

  (try path.strip_prefix(folder)).strip_prefix("/")
}

// What can be wrong with an entry.
pub type Fault =
  | changed      // Its bytes aren't the ones that were listed.
  | unreadable   // The team's machine can't read it.
  | unsupported  // It's not a file, a folder or a link, or it's beyond their limits.
  | no_room      // It doesn't fit in the team's quota. Only the server can say so.
  | unsafe_link  // It's a link that might lead out of the tree. Only the server can say so.

// A file has a SHA-256 digest for each block.
pub type Content =
  | folder
  | file(size: FileSize, digests: List<Digest>, is_executable: Bool)
  | link(LinkTarget)
  | omitted(Fault)  // It's in the folder, but can't be sent.

pub data Entry { path: ListedPath, content: Content }
  where path.size <= max_path_size or content is :omitted(_),
    if content is :file(size, digests, _) { digests.size == block_count(size) }

pub fn Entry.size(self) -> FileSize {
  if @content is :file(size, _, _) { size } else { 0 }
}

pub fn Entry.is_unsafe_link(self) -> Bool {
  @content is :link(target) and not links.is_safe(@path, target)
}

pub fn Entry.set_aside(self) -> Entry { Entry { path: @path, content: :omitted(:no_room) } }

pub fn block_count(size: FileSize) -> Int { size.ceil_div(block_size) }

pub type Kind = folder | file | executable | link(LinkTarget)

pub fn file_kind(is_executable: Bool) -> Kind {
  if is_executable { :executable } else { :file }
}

// One block of a file. A folder, a link or an empty file is one piece with no bytes, so that it's
// planned, sent and delivered like any other.
pub data Piece {
  kind: Kind,
  path: EntryPath,
  offset: FileSize,
  length: BlockLength,
  digest: Digest,
}

pub fn Piece.is_folder_at(self, path: Str) -> Bool { @kind is :folder and @path == path }

// Pieces with the same block have the same bytes, wherever they are.
pub type Block = (Digest, Int)

pub fn Piece.block(self) -> Block { (@digest, @length) }

// Leaves out each piece whose block an earlier one has.
pub fn one_of_each_block(pieces: [Piece]) -> List<Piece> {
  claim every piece in result { pieces.has(piece) }
  claim every piece in pieces { result.any(kept => kept.block() == piece.block()) }
  claim result.all_distinct(piece => piece.block())

  var kept = List<Piece>(), seen = Set<Block>()
  for piece in pieces {
    invariant every block in seen { kept.any(earlier => earlier.block() == block) }

    if seen.add(piece.block()) { kept.push(piece) }
  }

  kept
}

const empty_digest: Digest = sha256.sha256([])

pub fn Entry.pieces(self) -> List<Piece> {
  claim every piece in result {
    piece.path == @path and (piece.kind is :folder) == (@content is :folder)
  }

  // Each piece of a file says whether it may be run.
  claim every piece in result {
    (piece.kind is :executable) == (@content is :file(_, _, true))
  }

  // A link's piece has exactly its target, and no other piece is a link.
  claim every piece in result {
    if @content is :link(target) { piece.kind == :link(target) } else { piece.kind is not :link(_) }
  }

  // No folder, file or safe link is left out, however empty.
  claim result.is_empty() == (@content is :omitted(_) or @is_unsafe_link())

  // A file's pieces run from its first byte to its last, with no gap and no overlap.
  claim if @content is :file(size, _, _) {
    result[0].offset == 0
      and result[result.size - 1].offset + result[result.size - 1].length == size
      and every i in 1..result.size {
        result[i].offset == result[i - 1].offset + result[i - 1].length
      }
  }

  claim result.sum(piece => piece.length) == @size()

  // Each block is checked against its own digest.
  claim if @content is :file(_, digests, _) {
    every i in 0..digests.size { result[i].digest == digests[i] }
  }

  match @content {
    :omitted(_) => []
    :link(_) if @is_unsafe_link() => []
    :link(target) => [empty_piece(:link(target), @path)]
    :folder => [empty_piece(:folder, @path)]
    :file(0, _, is_executable) => [empty_piece(file_kind(is_executable), @path)]
    :file(size, digests, is_executable) => List.filled_by(digests.size, i => {
      offset = i * block_size
      Piece {
        kind: file_kind(is_executable),
        path: @path,
        offset,
        length: min(block_size, size - offset),
        digest: digests[i],
      }
    })
  }
}

pub fn empty_piece(kind: Kind, path: EntryPath) -> Piece {
  Piece { kind, path, offset: 0, length: 0, digest: empty_digest }
}

pub fn total_length(pieces: [Piece]) -> Size { pieces.sum(piece => piece.length) }
