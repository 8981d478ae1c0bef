// Restores those of a folder's blocks that the server's disk has lost.
import sha256
import /share/entries { Fault, one_of_each_block, Piece }
import /share/planner
import /share/wire
import ./session { Server, Session }
import ./source { Source }

// Returns false if a lost block couldn't be read from the folder. The others are still restored.
pub fn repair(server: Server, folder: Source) -> Bool {
  pieces = one_of_each_block(folder.listing.flat_map(entry => entry.pieces()))
  var session = server.connect(), faulty = Set<Text>()
  for span in planner.plan(pieces) {
    lost = session.ask_for_pieces("CHECK {span.size()}", lines_of(pieces[span.first..span.end]))
    restore(edit session, folder, lost, edit faulty)
  }

  faulty.is_empty()
}

// Adds the files that can't give their blocks to `faulty`.
fn restore(edit session: Session, folder: Source, lost: [Piece], edit faulty: Set<Text>) {
  var found = List<Piece>(), bytes = List<u8>()
  for piece in lost {
    bytes.append(read_as_listed(folder, piece) catch fault {
      if faulty.add(piece.path) { Log.line("client: can't repair {piece.path}: {fault}") }
      continue
    })

    found.push(piece)
  }

  if not found.is_empty() {
    _ = session.ask("REPAIR {found.size}", concat([lines_of(found), bytes]))
  }
}

// The server would refuse a changed block's neighbors along with it.
fn read_as_listed(folder: Source, piece: Piece) -> List<u8> fails Fault {
  bytes = folder.read_parcel([piece])
  if sha256.sha256(bytes) != piece.digest { fail Fault.changed }
  bytes
}

fn lines_of(pieces: [Piece]) -> Text { pieces.map(piece => "{wire.piece_line(piece)}\n").join("") }
