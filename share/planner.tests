import ./entries { BlockLength }

fn pieces_of(count: Size, length: BlockLength) -> List<Piece> {
  List.filled(count, Piece { kind: :file, path: "a", offset: 0, length, digest: [0; 32] })
}

fn planned_sizes(pieces: [Piece]) -> List<Int> { plan(pieces).map(span => span.end - span.first) }

expect plan([]).is_empty()
expect planned_sizes(pieces_of(1, 0)) == [1]
expect planned_sizes(pieces_of(1_024, 0)) == [1_024]

test "one piece too many makes two even parcels, and not a full one and a scrap" {
  expect planned_sizes(pieces_of(1_025, 0)) == [513, 512]
}

test "thousands of tiny files make a few parcels, and a huge file makes many" {
  expect planned_sizes(pieces_of(3_000, 20)) == [1_000, 1_000, 1_000]
  expect planned_sizes(pieces_of(60, block_size)) == [15, 15, 15, 15]
}

test "any mix of sizes is covered by parcels of about the same weight" (
  runs: List<(u8, BlockLength)>,
) {
  pieces = runs.flat_map(((count, length)) => pieces_of(count, length))
  spans = plan(pieces)
  expect spans.sum(span => span.end - span.first) == pieces.size

  weights = spans.map(span => pieces[span.first..span.end].sum(piece => weight(piece)))
  heaviest = weights.max() else return
  expect heaviest <= max_parcel_weight
  expect weights.all(other => heaviest - other < 2 * max_piece_weight)
}
