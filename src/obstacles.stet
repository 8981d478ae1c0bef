// What keeps a submission from being complete.
import /share/entries { ListedPath, Fault, Piece }
import /share/ids { SubmissionId }
import ./listing { Omission }
import ./parcels { Parcel }
import ./state { is_complete_when_verified, State }

// A stretch of an entry that isn't stored. If it has no fault, it's only waiting to be sent.
pub data Obstacle { fault: Fault?, path: ListedPath, offset: Size = 0, length: Size = 0 }

// One byte of an entry, or the entry itself if `byte` is none, and a reason for it to be missing.
pub data Spot { path: Text, byte: Int?, fault: Fault? }

spec fn names(obstacle: Obstacle, spot: Spot) -> Bool {
  obstacle.path == spot.path
    and obstacle.fault == spot.fault
    and if spot.byte is some(byte) { obstacle.offset <= byte < obstacle.offset + obstacle.length }
}

spec fn is_named(found: [Obstacle], spot: Spot) -> Bool {
  any obstacle in found { names(obstacle, spot) }
}

spec fn is_in(piece: Piece?, spot: Spot) -> Bool {
  piece is some(Piece { path, offset, length, .. })
    and path == spot.path
    and if spot.byte is some(byte) { offset <= byte < offset + length }
}

spec fn is_held_up(parcel: Parcel, spot: Spot) -> Bool {
  match parcel.progress {
    :stored => false
    :waiting | :retry => spot.fault is none
    :blocked(fault) => spot.fault == fault
  }
}

spec fn is_omitted(omission: Omission?, spot: Spot) -> Bool {
  omission?.path == spot.path and omission?.fault == spot.fault and spot.byte is none
}

spec fn lacks(state: State, id: SubmissionId, parcel: Parcel?, spot: Spot) -> Bool {
  parcel is some(found)
    and is_held_up(found, spot)
    and any index in found.span.first..found.span.end { is_in(state.piece_at(id, index), spot) }
}

// It couldn't be listed, or it's in a parcel that isn't stored.
spec fn is_missing(state: State, id: SubmissionId, spot: Spot) -> Bool {
  (any number: Int { is_omitted(state.omission_at(id, number), spot) })
    or any first: Int { lacks(state, id, state.parcel_at(id, first), spot) }
}

pub fn find(state: State, id: SubmissionId) -> List<Obstacle> {
  // It names every entry and byte that's missing, with the reason, and no others.
  claim if succeeds and state.is_valid() {
    every spot: Spot { is_named(result, spot) == is_missing(state, id, spot) }
  }

  // Nobody is left with an incomplete submission, and nothing to put right.
  claim if succeeds and state.is_valid() { result.is_empty() == state.is_complete(id) }

  omissions = state.omissions_of(id)
  var found = omissions.map(omission => Obstacle { fault: omission.fault, path: omission.path })
  prove every spot: Spot {
    is_named(found, spot) == any omission in omissions { is_omitted(omission, spot) }
  }

  pieces = state.all_pieces(id)
  plan = state.plan(id)
  for done, parcel in plan {
    invariant every spot: Spot {
      is_named(found, spot)
        == ((any omission in omissions { is_omitted(omission, spot) })
          or any i in 0..done { lacks(state, id, plan[i], spot) })
    }

    invariant found.is_empty()
      == (omissions.is_empty() and every i in 0..done { plan[i].progress is :stored })

    add_parcel(edit found, parcel, pieces)
  }

  proof if state.is_valid() { is_complete_when_verified(state, id) }
  found
}

// `pieces` are those of the whole submission.
fn add_parcel(edit found: List<Obstacle>, parcel: Parcel, pieces: [Piece]) {
  claim every spot: Spot {
    is_named(found, spot)
      == (is_named(old found, spot)
        or (is_held_up(parcel, spot)
          and any i in parcel.span.first..parcel.span.end { is_in(pieces.get(i), spot) }))
  }

  claim found.is_empty() == ((old found).is_empty() and parcel.progress is :stored)

  fault: Fault? = match parcel.progress {
    :stored => return
    :waiting | :retry => none
    :blocked(cause) => cause
  }

  for at in parcel.span.first..parcel.span.end {
    invariant every spot: Spot {
      is_named(found, spot)
        == (is_named(old found, spot)
          or (spot.fault == fault
            and any i in parcel.span.first..at { is_in(pieces.get(i), spot) }))
    }

    invariant at == parcel.span.first or not found.is_empty()

    Piece { path, offset, length, .. } = pieces[at]
    add(edit found, Obstacle { fault, path, offset, length })
  }
}

// Joins a stretch to the one that it continues, so that a huge file takes one line.
fn add(edit found: List<Obstacle>, take next: Obstacle) {
  claim every spot: Spot {
    is_named(found, spot) == (is_named(old found, spot) or names(old next, spot))
  }

  claim not found.is_empty()

  if edit found.last() is some(last) and continues(last, next) {
    last.length += next.length
  } else {
    found.push(next)
  }
}

fn continues(last: Obstacle, next: Obstacle) -> Bool {
  next.path == last.path and next.fault == last.fault and next.offset == last.offset + last.length
}
