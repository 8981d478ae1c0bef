// The check that a parcel has to pass before it's stored.
import sha256
import /share/entries { Block, Piece }

spec fn start_of(pieces: [Piece], index: Int) -> Int { pieces[..index].sum(piece => piece.length) }

spec fn is_intact(pieces: [Piece], index: Int, bytes: [u8]) -> Bool {
  start = start_of(pieces, index)
  end = start + pieces[index].length
  end <= bytes.size and sha256.sha256(bytes[start..end]) == pieces[index].digest
}

// A parcel's bytes are those of its pieces, one after another.
pub fn passes_check(pieces: [Piece], bytes: [u8]) -> Bool {
  claim result
    == (bytes.size == start_of(pieces, pieces.size)
      and every i in 0..pieces.size { is_intact(pieces, i, bytes) })

  var start: Size = 0
  for at, piece in pieces {
    invariant start == start_of(pieces, at)
    invariant every i in 0..at { is_intact(pieces, i, bytes) }

    end = start + piece.length
    is_right = end <= bytes.size and sha256.sha256(bytes[start..end]) == piece.digest
    if not is_right { return false }
    start = end
  }

  start == bytes.size
}

spec fn is_at(block: Block, bytes: [u8], start: Size) -> Bool {
  (digest, length) = block
  0 <= length <= bytes.size - start and sha256.sha256(bytes[start..start + length]) == digest
}

// Returns the bytes of the `wanted` pieces, which have to be among those that `bytes` is made of.
pub fn extract(wanted: [Piece], pieces: [Piece], bytes: [u8]) -> List<u8> {
  claim if passes_check(pieces, bytes) { passes_check(wanted, result) }

  var starts = Map<Block, Size>(), next: Size = 0
  for at, piece in pieces {
    invariant next == start_of(pieces, at)
    invariant if passes_check(pieces, bytes) {
      every block, start in starts { is_at(block, bytes, start) }
    }

    starts[piece.block()] = next
    next += piece.length
  }

  var extracted = List<u8>()
  for at, piece in wanted {
    invariant extracted.size == start_of(wanted, at)
    invariant if passes_check(pieces, bytes) {
      every i in 0..at { is_intact(wanted, i, extracted) }
    }

    start = starts.get(piece.block()) else panic("a wanted piece is among the pieces")
    extracted.extend(bytes[start..start + piece.length])
  }

  extracted
}
