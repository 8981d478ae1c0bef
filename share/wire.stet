// The lines that one side writes and the other reads. PROTOCOL.md describes them.
import codec
import ./entries {
  BlockLength, Content, Digest, Entry, EntryPath, Fault, FileSize, Kind, ListedPath, Piece,
}
import ./ids { parse_size, Span }
import ./links { LinkTarget }

// Room for any line but a file's entry, even if every byte of its path and target is escaped.
pub const max_line_size = 3 * entries.max_listed_path_size + 256

// A file's entry also has a space and 64 digits for each block.
pub const max_entry_line_size = max_line_size + 65 * entries.block_count(entries.max_file_size)

// How long the server lets one request take to arrive.
pub const max_request_time = 10m

const plain_in_path = ascii_set_where(c => c is '!'..='~' and c != '%')

pub fn path_word(path: Str) -> Text { path.percent_encode(plain_in_path) }

fn parse_digest(word: Str) -> Digest? {
  bytes = try codec.from_hex(word)
  if bytes.size != 32 { return none }
  var digest: Digest = [0; 32]
  for i, byte in bytes { digest[i] = byte }
  digest
}

table kind_word(kind: Kind) -> Str {
  :folder     => "folder"
  :file       => "file"
  :executable => "executable"
  :link(_)    => "link"
}

// A link's row has other words, so it isn't read here.
table parse_kind(word: Str) -> Kind? {
  "folder"     => :folder
  "file"       => :file
  "executable" => :executable
  else         => none
}

fn link_line(path: Str, target: Str) -> Text { "link {path_word(path)} {path_word(target)}" }

fn parse_target(word: Str) -> LinkTarget? { LinkTarget.of(try word.percent_decode()) }

pub fn entry_line(entry: Entry) -> Text {
  path = path_word(entry.path)
  match entry.content {
    :folder => "folder {path}"
    :file(size, digests, is_executable) => {
      head = "{kind_word(entries.file_kind(is_executable))} {path} {size}"
      head + digests.map(digest => " {codec.hex(digest)}").join("")
    }
    :link(target) => link_line(entry.path, target)
    :omitted(fault) => "{fault.name} {path}"
  }
}

// Reads one of the faults that a client may report.
pub fn parse_fault(word: Str) -> Fault? {
  fault = try Fault.from_name(word)
  if fault is :no_room | :unsafe_link { none } else { fault }
}

pub fn parse_entry(line: [u8]) -> Entry? {
  claim result?.content is not some(:omitted(:no_room | :unsafe_link))

  words = (try line.utf8()).split(' ').list()
  content: Content = match words[..] {
    ["folder", _] => :folder
    ["file", _, size, ..] => try parse_file(size, words[3..], is_executable: false)
    ["executable", _, size, ..] => try parse_file(size, words[3..], is_executable: true)
    ["link", _, target] => :link(try parse_target(target))
    [fault, _] => :omitted(try parse_fault(fault))
    else => return none
  }

  path = try ListedPath.of(try words[1].percent_decode())
  if path.size > entries.max_path_size and content is not :omitted(_) { return none }
  Entry { path, content }
}

fn parse_file(size_word: Str, digest_words: [Str], is_executable: Bool) -> Content? {
  size = try FileSize.of(try parse_size(size_word))
  if digest_words.size != entries.block_count(size) { return none }
  var digests = List<Digest>()
  for word in digest_words { digests.push(try parse_digest(word)) }
  :file(size, digests, is_executable)
}

pub fn piece_line(piece: Piece) -> Text {
  Piece { kind, path, offset, length, digest } = piece
  if kind is :link(target) { return link_line(path, target) }
  "{kind_word(kind)} {path_word(path)} {offset} {length} {codec.hex(digest)}"
}

pub fn parse_piece(line: Str) -> Piece? {
  // An unsafe link is never a piece, whoever sends it.
  claim if result is some(piece) and piece.kind is :link(target) {
    links.is_safe(piece.path, target)
  }

  words = line.split(' ').list()
  if words is ["link", path_text, target_text] {
    path = try EntryPath.of(try path_text.percent_decode())
    target = try parse_target(target_text)
    return if links.is_safe(path, target) { entries.empty_piece(:link(target), path) } else { none }
  }

  [kind, path, offset, length, digest] = words else return none
  Piece {
    kind: try parse_kind(kind),
    path: try EntryPath.of(try path.percent_decode()),
    offset: try FileSize.of(try parse_size(offset)),
    length: try BlockLength.of(try parse_size(length)),
    digest: try parse_digest(digest),
  }
}

// A parcel's progress, as a row of PLAN gives it. Each case's name is its word.
pub type Stage = waiting | retry | blocked | stored

// What became of a parcel that a client sent, or said that it couldn't read.
pub type Outcome = stored | retry | divided(Span, Span) | blocked

pub fn outcome_words(outcome: Outcome) -> Text {
  match outcome {
    :stored => "stored"
    :retry => "retry"
    :divided(left, right) => "divided {left} {right}"
    :blocked => "blocked"
  }
}

pub fn parse_outcome(words: Str) -> Outcome? {
  match words.split(' ').list()[..] {
    ["stored"] => :stored
    ["retry"] => :retry
    ["divided", left, right] => :divided(try Span.read(left), try Span.read(right))
    ["blocked"] => :blocked
    else => none
  }
}
