// What keeps a submission from being complete.
import /share/entries { EntryPath, Fault }
import /share/ids { SubmissionId }
import ./state { State }

// A stretch of an entry that isn't stored. If it has no fault, it's only waiting to be sent.
pub data Obstacle { fault: Fault?, path: EntryPath, offset: Size = 0, length: Size = 0 }

pub fn find(state: State, id: SubmissionId) -> List<Obstacle> {
  var found =
    state.omissions_of(id).map(omission => Obstacle { fault: omission.fault, path: omission.path })
  pieces = state.all_pieces(id)
  for parcel in state.plan(id) {
    fault: Fault? = match parcel.progress {
      :stored => continue
      :waiting | :retry => none
      :blocked(cause) => cause
    }

    for piece in pieces[parcel.span.first..parcel.span.end] {
      add(edit found, Obstacle {
        fault,
        path: piece.path,
        offset: piece.offset,
        length: piece.length,
      })
    }
  }

  found
}

// Joins a stretch to the one that it continues, so that a huge file takes one line.
fn add(edit found: List<Obstacle>, take next: Obstacle) {
  if edit found.last() is some(last) and continues(last, next) {
    last.length += next.length
  } else {
    found.push(next)
  }
}

fn continues(last: Obstacle, next: Obstacle) -> Bool {
  next.path == last.path and next.fault == last.fault and next.offset == last.offset + last.length
}
