import /share/entries { EntryPath }

// Why a request was refused. A refused request changes nothing.
pub type Rejection =
  | too_large             // The listing is over its limit.
  | duplicate(EntryPath)  // The listing has this path twice.
  | orphan(EntryPath)     // The listing doesn't have this path's parent as a folder.
  | no_submission         // There's no such submission, or it's another team's.
  | no_parcel             // No active parcel has this span.
