// The names that the server and its clients have for things.

// A parcel is named by the pieces that it holds: those from `first` up to `end`, which is left out.
pub data Span { first: Size, end: Size } where first < end

pub fn Span.size(self) -> Size { @end - @first }

// A team's submissions are numbered from 1.
pub data SubmissionId { team: Text, number: Int }
