// The names that the server and its clients have for things.

// A parcel is named by the pieces that it holds: those from `first` up to `end`, which is left out.
// It's written as "0-600".
pub data Span { first: Size, end: Size } where first < end

pub fn Span.size(self) -> Size { @end - @first }

pub Span is Shown {
  fn text(self) -> Text { "{@first}-{@end}" }
}

pub Span is FromText {
  fn read(word: Str) -> Span? {
    (left, right) = word.cut('-')
    first = try parse_size(left)
    end = try parse_size(try right)
    if first < end { Span { first, end } } else { none }
  }
}

// A team's submissions are numbered from 1. It's written as "red/3".
pub data SubmissionId { team: Text, number: Int }

pub SubmissionId is Shown {
  fn text(self) -> Text { "{@team.percent_encode()}/{@number}" }
}

pub SubmissionId is FromText {
  misfit = "must be a team and a number, such as red/3"

  fn read(word: Str) -> SubmissionId? {
    (team, number) = word.cut('/')
    SubmissionId { team: try team.percent_decode(), number: try parse_size(try number) }
  }
}

pub fn parse_size(word: Str) -> Size? { Size.of(try word.parse_digits(10)) }
