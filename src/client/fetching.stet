// Writes a complete submission to disk.
import file_details
import io
import sha256
import unix { FileControl }
import /share/entries { Piece }
import /share/ids { SubmissionId }
import /share/links
import /share/wire
import ./session { Server, ServerError }
import ./source { owner_may_run }

// Returns the name of the tree's new folder in `destination`, such as "red-1". It gets that name
// only once it's whole and synced.
pub fn fetch(server: Server, id: SubmissionId, destination: Path) -> Text {
  // Whatever the server sends, only safe links are made.
  claim before file_details.make_symlink_below(_, path, target) { links.is_safe(path, target) }
  claim never uses FileControl.symlink_in except [file_details.make_symlink_below]

  parent = io.Folder.open_or_create(destination)
  _lock = parent.lock()  // Otherwise two runs could write to the same draft.

  name = "{id.team.percent_encode()}-{id.number}"
  if parent.exists(name) { fail parent.error(name, :exists) }

  var session = server.connect()
  _ = session.ask("FETCH {id}")

  draft_name = "{name}.partial"
  parent.remove_tree(draft_name)
  parent.make_folders(draft_name)
  draft = parent.subfolder(draft_name)
  while session.next_row() is some(row) {
    piece = wire.parse_piece(row) else fail ServerError.unexpected(row)
    bytes = session.read_bytes(piece.length)
    if sha256.sha256(bytes) != piece.digest { fail ServerError.damaged(piece.path) }
    write_piece(draft, piece, bytes)
  }

  draft.sync_tree()
  parent.rename_new(draft_name, name)
  name
}

// On a disk that ignores case, this fails instead of taking two entries for one. A Folder follows
// no link, so it also fails for an entry that's below one.
fn write_piece(tree: io.Folder, piece: Piece, bytes: [u8]) {
  match piece.kind {
    :folder if tree.exists(piece.path) => fail tree.error(piece.path, :exists)
    :folder => tree.make_folders(piece.path, durable: false)
    :link(target) => file_details.make_symlink_below(tree, piece.path, target)
    :file if piece.offset == 0 => tree.create_new(piece.path, replacing: none).add(bytes)
    :executable if piece.offset == 0 => create_executable(tree, piece.path).add(bytes)
    :file | :executable =>
      tree.open_to_write(piece.path, create: false).write_at(piece.offset, bytes)
  }
}

// Some disks, such as FAT, ignore a new file's mode without an error.
fn create_executable(tree: io.Folder, path: Str) -> io.File {
  file = tree.create_new(path, replacing: none, mode: 0o755)
  if not owner_may_run(file_details.metadata_of(file).mode) { fail tree.error(path, :unsupported) }
  file
}
