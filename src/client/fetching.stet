// Writes a complete submission, or one of its folders, to disk.
import file_details
import io
import sha256
import system
import unix { FileControl }
import /share/entries { EntryPath, path_inside, Piece }
import /share/ids { SubmissionId }
import /share/links
import /share/wire
import ./session { Server, ServerError, Session }
import ./source { owner_may_run }

// Why a folder can't be saved as a tree of its own.
pub type FolderError =
  | not_listed(Text)       // The submission has no folder with this path.
  | link_climbs_out(Text)  // The link with this path leads above the folder.

pub FolderError is Shown {
  fn text(self) -> LogLine {
    match self {
      :not_listed(path) => "{system.unquoted_line(path)} isn't a folder of that submission"
      :link_climbs_out(path) => {
        name = system.unquoted_line(path)
        "{name} is a link that climbs out of that folder. Fetch one further up, or the whole tree"
      }
    }
  }
}

// Returns the name of the tree's new folder in `destination`, such as "red-1" or "web@red-1". It
// gets that name only once it's whole and synced.
pub fn fetch(server: Server, id: SubmissionId, only: EntryPath?, destination: Path) -> Text {
  // Whatever the server sends, only safe links are made.
  claim before file_details.make_symlink_below(_, path, target) { links.is_safe(path, target) }
  claim never uses FileControl.symlink_in except [file_details.make_symlink_below]

  parent = io.Folder.open_or_create(destination)
  _lock = parent.lock()  // Otherwise two runs could write to the same draft.

  name = tree_name(id, only)
  if parent.exists(name) { fail parent.error(name, :exists) }

  var session = server.connect()
  ask_for_tree(edit session, id, only)

  draft_name = "{name}.partial"
  parent.remove_tree(draft_name)
  parent.make_folders(draft_name)
  draft = parent.subfolder(draft_name)
  while session.next_row() is some(row) {
    piece = wire.parse_piece(row) else fail ServerError.unexpected(row)
    bytes = session.read_bytes(piece.length)
    if sha256.sha256(bytes) != piece.digest { fail ServerError.damaged(piece.path) }
    write_piece(draft, if only is some(folder) { relative_to(folder, piece) } else { piece }, bytes)
  }

  draft.sync_tree()
  parent.rename_new(draft_name, name)
  name
}

// An `@` in a team's name is encoded, so a folder's tree never has the name of a whole one.
fn tree_name(id: SubmissionId, only: EntryPath?) -> Text {
  whole = "{id.team.percent_encode()}-{id.number}"
  folder = only else return whole
  "{folder.cut_last('/').1 else folder}@{whole}"
}

fn ask_for_tree(edit session: Session, id: SubmissionId, only: EntryPath?) {
  folder = only else {
    _ = session.ask("FETCH {id}")
    return
  }

  _ = session.ask("FETCH {id} {wire.path_word(folder)}") catch ServerError.refused("no_folder") {
    fail FolderError.not_listed(folder)
  }
}

// Returns the piece as it is in a tree whose top is `folder`. A link that was safe in the whole
// submission may not be safe there.
fn relative_to(folder: EntryPath, piece: Piece) -> Piece {
  // It's the same piece, at the rest of its path.
  claim if succeeds {
    piece.path.bytes == folder.bytes + ['/'] + result.path.bytes
      and result == Piece { ..piece, path: result.path }
  }

  path = path_inside(folder, piece.path) else fail ServerError.outside(piece.path)
  if piece.kind is :link(target) and not links.is_safe(path, target) {
    fail FolderError.link_climbs_out(piece.path)
  }

  Piece { ..piece, path }
}

// On a disk that ignores case, this fails instead of taking two entries for one. A Folder follows
// no link, so it also fails for an entry that's below one.
fn write_piece(tree: io.Folder, piece: Piece, bytes: [u8]) {
  match piece.kind {
    :folder if tree.exists(piece.path) => fail tree.error(piece.path, :exists)
    :folder => tree.make_folders(piece.path, durable: false)
    :link(target) => file_details.make_symlink_below(tree, piece.path, target)
    :file if piece.offset == 0 => tree.create_new(piece.path, replacing: none).add(bytes)
    :executable if piece.offset == 0 => create_executable(tree, piece.path).add(bytes)
    :file | :executable =>
      tree.open_to_write(piece.path, create: false).write_at(piece.offset, bytes)
  }
}

// Some disks, such as FAT, ignore a new file's mode without an error.
fn create_executable(tree: io.Folder, path: Str) -> io.File {
  file = tree.create_new(path, replacing: none, mode: 0o755)
  if not owner_may_run(file_details.metadata_of(file).mode) { fail tree.error(path, :unsupported) }
  file
}
