import /share/entries { ListedPath }
import /share/wire

// Why a request was refused. A refused request changes nothing.
pub type Rejection =
  | malformed              // The line isn't a request.
  | bad_entry(Int)         // This line after the first, counted from 1, isn't an entry or a piece.
  | too_large              // A listing, a parcel, a check or a repair is over its limit.
  | busy                   // The server has no room for the request just now.
  | denied                 // The caller may not do this.
  | duplicate(ListedPath)  // The listing has this path twice.
  | orphan(ListedPath)     // The listing doesn't have this path's parent as a folder.
  | no_submission          // There's no such submission.
  | no_parcel              // No active parcel has this span.
  | incomplete             // Only a complete submission can be fetched.
  | no_folder              // The submission has no folder with this path.
  | lost(ListedPath)       // A block of this file is damaged or missing on the server's disk.
  | mismatch               // A repair's bytes aren't those of its pieces.
  | superseded             // The team has sent a newer listing.
  | over_quota             // The team has no room for another submission, however little it keeps.

pub fn Rejection.line(self) -> Text {
  match self {
    :malformed => "ERR malformed"
    :bad_entry(number) => "ERR bad_entry {number}"
    :too_large => "ERR too_large"
    :busy => "ERR busy"
    :denied => "ERR denied"
    :duplicate(path) => "ERR duplicate {wire.path_word(path)}"
    :orphan(path) => "ERR orphan {wire.path_word(path)}"
    :no_submission => "ERR no_submission"
    :no_parcel => "ERR no_parcel"
    :incomplete => "ERR incomplete"
    :no_folder => "ERR no_folder"
    :lost(path) => "ERR lost {wire.path_word(path)}"
    :mismatch => "ERR mismatch"
    :superseded => "ERR superseded"
    :over_quota => "ERR over_quota"
  }
}

// After these, part of the request may be unread, and it mustn't be taken for more requests.
pub fn Rejection.ends_connection(self) -> Bool {
  self is :malformed | :bad_entry(_) | :too_large | :busy
}
