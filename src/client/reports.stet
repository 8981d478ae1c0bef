// Prints what the server knows of submissions, and what was left out of one.
import printf
import /share/ids { parse_size, SubmissionId }
import ./session { Server, ServerError }

pub fn print_list(server: Server) {
  var session = server.connect()
  _ = session.ask("LIST")
  while session.next_row() is some(row) { print_safely(row) }
}

// Returns whether the submission is complete.
pub fn print_status(server: Server, id: SubmissionId) -> Bool {
  var session = server.connect()
  summary = session.ask("STATUS {id}")
  print_safely("{id} {summary}")
  while session.next_row() is some(row) {
    print_safely(describe_obstacle(row) else fail ServerError.unexpected(row))
  }

  summary.starts_with("complete ")
}

pub fn print_skipped(paths: [Text]) {
  for path in paths { print_safely("  skipped: {path}") }
}

fn describe_obstacle(row: Str) -> Text? {
  [reason, path, offset_word, length_word] = row.split(' ').list() else return none
  offset = try parse_size(offset_word)
  length = try parse_size(length_word)
  range: Text = if length == 0 { "" } else { " (bytes {offset} to {offset + length - 1})" }
  "  {reason}: {try path.percent_decode()}{range}"
}

// A team chooses its files' names, and mustn't be able to control an organizer's terminal with
// them.
fn print_safely(line: Str) { Console.print(printf.replace_control_chars(line)) }
