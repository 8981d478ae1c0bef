// Groups a listing's pieces into parcels. A parcel is a run of consecutive pieces, which is what
// keeps neighbors together.
import ./entries { block_size, Piece }
import ./ids { Span }

// A piece weighs its bytes plus this, for the cost of opening and checking it. Otherwise any number
// of empty files would fit in one parcel.
const piece_overhead = 4 << 10
const max_piece_weight = block_size + piece_overhead

const target_weight = 4 << 20
pub const max_parcel_weight = target_weight + max_piece_weight

pub fn weight(piece: Piece) -> Int { piece.length + piece_overhead }

spec fn total_weight(pieces: [Piece]) -> Int { pieces.sum(piece => weight(piece)) }

// The spans follow one another from 0 to `end`, with no gap and no overlap.
spec fn tiles(spans: [Span], end: Int) -> Bool {
  if spans.size == 0 { return end == 0 }
  spans[0].first == 0
    and spans[spans.size - 1].end == end
    and every i in 1..spans.size { spans[i].first == spans[i - 1].end }
}

// The span differs from an equal share of `count` by less than the heaviest possible piece.
spec fn is_even(span: Span, pieces: [Piece], count: Int) -> Bool {
  span.end <= pieces.size
    and total_weight(pieces) - max_piece_weight * count
      < total_weight(pieces[span.first..span.end]) * count
      < total_weight(pieces) + max_piece_weight * count
}

pub fn plan(pieces: [Piece]) -> List<Span> {
  claim tiles(result, pieces.size)
  claim result.size == total_weight(pieces).ceil_div(target_weight)
  claim every span in result { is_even(span, pieces, result.size) }
  claim every span in result {
    total_weight(pieces[span.first..span.end]) <= max_parcel_weight
  }

  // Nothing is left behind, and nothing has to be sent twice.
  claim every i in 0..pieces.size { result.count(span => span.first <= i < span.end) == 1 }

  total = pieces.sum(piece => weight(piece))
  count = total.ceil_div(target_weight)

  // A parcel ends as soon as it reaches its share, total / count, and its excess counts toward the
  // next one. The load is multiplied by count, so that no rounding builds up in the last parcel.
  var spans = List<Span>(), first: Size = 0, load = 0
  for at, piece in pieces {
    invariant first <= at and tiles(spans, first)
    invariant load + spans.size * total == total_weight(pieces[..at]) * count
    invariant 0 <= load - total_weight(pieces[first..at]) * count
    invariant if pieces.size > 0 {
      load < total and load - total_weight(pieces[first..at]) * count < max_piece_weight * count
    }

    invariant every span in spans { is_even(span, pieces, count) }
    invariant every i in 0..pieces.size {
      spans.count(span => span.first <= i < span.end) == if i < first { 1 } else { 0 }
    }

    load += weight(piece) * count
    if load >= total {
      spans.push(Span { first, end: at + 1 })
      first = at + 1
      load -= total
    }
  }

  spans
}
