// The check that a parcel has to pass before it's stored.
import sha256
import /share/entries { Piece }

spec fn start_of(pieces: [Piece], index: Int) -> Int { pieces[..index].sum(piece => piece.length) }

spec fn is_intact(pieces: [Piece], index: Int, bytes: [u8]) -> Bool {
  start = start_of(pieces, index)
  end = start + pieces[index].length
  end <= bytes.size and sha256.sha256(bytes[start..end]) == pieces[index].digest
}

// A parcel's bytes are those of its pieces, one after another.
pub fn passes_check(pieces: [Piece], bytes: [u8]) -> Bool {
  claim result
    == (bytes.size == start_of(pieces, pieces.size)
      and every i in 0..pieces.size { is_intact(pieces, i, bytes) })

  var start: Size = 0
  for at, piece in pieces {
    invariant start == start_of(pieces, at)
    invariant every i in 0..at { is_intact(pieces, i, bytes) }

    end = start + piece.length
    is_right = end <= bytes.size and sha256.sha256(bytes[start..end]) == piece.digest
    if not is_right { return false }
    start = end
  }

  start == bytes.size
}
