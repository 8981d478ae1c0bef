// The bytes of stored parcels. The blocks that a parcel adds are in one file, its pack, so a
// thousand tiny files cost one sync. A pack is saved before the change that refers to it, and is
// never changed afterward.
import codec
import error
import io
import sha256
import /share/entries { Piece }

pub type PackName = distinct Text

// Where a piece's bytes are.
pub data Location { pack: PackName, offset: Size }

pub type Packs { folder: Path }

pub fn Packs.open_in(data: Path) -> Packs {
  folder: Path = "{data}/packs"
  io.make_folders(folder)
  Packs { folder }
}

fn Packs.path(self, name: PackName) -> Path { "{@folder}/{Text(name)}" }

// The name is random, so that of two clients who send one parcel, the loser can discard its own
// pack.
pub fn Packs.save(self, bytes: [u8]) -> PackName {
  claim if succeeds {
    any io.save(path, saved, _) returned _ { path == @path(result) and saved == bytes }
  }

  name = PackName(codec.hex(Random.bytes(16)))
  io.save(@path(name), bytes) catch e { fail e.error() }
  name
}

// Removes a pack that nothing refers to. If that fails, it only wastes space.
pub fn Packs.discard(self, name: PackName) {
  io.remove(@path(name), durable: false) catch e { Log.line("can't remove an unused pack: {e}") }
}

// A block's stored copy is damaged or gone.
pub data Lost { cause: error.Error }

// Checks the bytes again, so that a damaged disk gives an error and not a wrong file.
pub fn Packs.read(self, piece: Piece, location: Location) -> List<u8> {
  claim if succeeds { sha256.sha256(result) == piece.digest }

  found = @read_unchecked(location, piece.length) catch e {
    // `other` is what a bad sector gives. The rest, such as too many open files, spare the bytes.
    if e.reason is :missing | :other { fail Lost { cause: e.no_effect_error() } }
    fail e.no_effect_error()
  }

  if found is some(bytes) and sha256.sha256(bytes) == piece.digest { return bytes }
  fail Lost { cause: error.other("the pack {Text(location.pack)} is damaged") }
}

// A folder, a link or an empty file has no bytes to lose, so it doesn't need its pack.
fn Packs.read_unchecked(self, location: Location, length: Size) -> List<u8>? {
  if length == 0 { return [] }
  io.open(@path(location.pack)).read_exact(location.offset, length)
}
