// One parcel, and what becomes of it when it fails its check.
//
// A failure doesn't say which file caused it, since a file that shrinks shifts all the bytes after
// it, and a client that can't read one sends nothing. So a parcel that fails twice is halved, until
// the bad file is alone.
import /share/entries { Fault, Piece }
import /share/ids { Span }
import /share/wire { Stage }

pub type Progress =
  | waiting
  | retry           // It has failed once, which may have been bad luck.
  | blocked(Fault)  // It holds just one entry, and keeps failing. It's still stored if it passes.
  | stored

pub table stage_of(progress: Progress) -> Stage {
  :waiting    => :waiting
  :retry      => :retry
  :blocked(_) => :blocked
  :stored     => :stored
}

pub data Parcel { span: Span, progress: Progress = :waiting }

spec fn holds(parcel: Parcel, index: Int) -> Bool { parcel.span.first <= index < parcel.span.end }

spec fn is_one_entry(pieces: [Piece]) -> Bool {
  every i in 0..pieces.size { pieces[i].path == pieces[0].path }
}

// Returns the parcels that take this one's place. `pieces` are its contents.
pub fn Parcel.after_failure(self, pieces: [Piece], fault: Fault) -> List<Parcel> {
  require pieces.size == @span.size()

  // Each of its pieces ends up in exactly one parcel, and no other piece does.
  claim every index: Int {
    result.count(parcel => holds(parcel, index)) == if holds(self, index) { 1 } else { 0 }
  }

  // A failure never stores anything, and never takes back what's stored.
  claim every parcel in result { (parcel.progress is :stored) == (@progress is :stored) }

  // No entry is blocked together with another, or by a single failure.
  claim every parcel in result {
    if parcel.progress is :blocked(_) {
      @progress is :blocked(_) or (@progress is :retry and is_one_entry(pieces))
    }
  }

  // Two failures always block it or divide it, and both halves start afresh.
  claim if @progress is :waiting { result == [Parcel { span: @span, progress: :retry }] }
  claim if @progress is :retry {
    if is_one_entry(pieces) {
      result == [Parcel { span: @span, progress: :blocked(fault) }]
    } else {
      result.size == 2 and every half in result {
        half.progress is :waiting and half.span.size() < @span.size()
      }
    }
  }

  match @progress {
    :stored => [self]
    :waiting => [Parcel { ..self, progress: :retry }]
    :retry if middle_boundary(pieces) is some(cut) => @divided_at(@span.first + cut)
    :retry | :blocked(_) => [Parcel { ..self, progress: :blocked(fault) }]
  }
}

fn Parcel.divided_at(self, index: Size) -> List<Parcel> {
  [Parcel { span: Span { ..@span, end: index } }, Parcel { span: Span { ..@span, first: index } }]
}

// Of the places where one entry ends and the next begins, returns the middle one. Halving by
// entries and not by bytes finds any one of a thousand files in ten divisions.
fn middle_boundary(pieces: [Piece]) -> Size? {
  claim (result is none) == is_one_entry(pieces)
  claim if result is some(cut) {
    0 < cut < pieces.size and pieces[cut - 1].path != pieces[cut].path
  }

  var boundaries = List<Size>()
  for at, piece in pieces {
    if at > 0 and piece.path != pieces[at - 1].path { boundaries.push(at) }
  }

  boundaries.get(boundaries.size / 2)
}
