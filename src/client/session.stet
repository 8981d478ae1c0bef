// A signed-in connection to the server.
import net
import settings
import system
import server/listener
import /share/entries { BlockLength, Piece }
import /share/wire

pub data Server { address: settings.Peer, token: settings.Secret }

pub type ServerError =
  | refused(Text)     // It replied with ERR and these words.
  | unexpected(Text)  // It sent a line that the protocol doesn't allow there.
  | damaged(Text)     // The bytes that arrived for this path don't match their digest.
  | outside(Text)     // It sent this path, which isn't inside the folder that was asked for.
  | lost(Text)        // Its own copy of the file with this path is damaged or missing.

pub ServerError is Shown {
  fn text(self) -> LogLine {
    match self {
      :refused(words) => "the server refused: {system.unquoted_line(words)}"
      :unexpected(line) => "the server sent something unexpected: {line}"
      :damaged(path) => "{path} was damaged on its way from the server"
      :outside(path) => "the server sent {path}, which isn't inside that folder"
      :lost(path) => {
        name = system.unquoted_line(path)  // A quoted one would be cut short if it's long.
        "{name} is damaged or missing on the server. Its team can repair it with send DIR --repair"
      }
    }
  }
}

// How long the server may be silent, once a request has reached it.
const max_silence = 2m

// The socket is kept because dropping it would close the connection.
pub unique type Session { socket: net.Conn, connection: listener.Connection }

pub fn Server.connect(self) -> Session {
  socket = net.connect(@address.host, @address.port)
  connection = listener.wrap_outgoing(socket.id(), max_silence)
  var session = Session { socket, connection }
  _ = session.ask("HELLO {@token.expose()}")
  session
}

// Sends a request, and returns the words after the reply's OK.
pub fn Session.ask(edit self, request: Str, body: [u8] = []) -> Text {
  // A tunnel may take a whole body at once, so there's no telling when the server has it.
  @connection.idle_timeout = max_silence + if body.is_empty() { 0s } else { wire.max_request_time }
  @connection.send(concat(["{request}\n", body]))
  reply = @read_line()
  @connection.idle_timeout = max_silence

  (first, rest) = reply.cut(' ')
  if first != "OK" { fail ServerError.unexpected(reply) }
  rest else ""
}

// Sends a request whose reply has a piece in each row.
pub fn Session.ask_for_pieces(edit self, request: Str, body: [u8] = []) -> List<Piece> {
  var pieces = List<Piece>()
  _ = @ask(request, body)
  while @next_row() is some(row) {
    pieces.push(wire.parse_piece(row) else fail ServerError.unexpected(row))
  }

  pieces
}

// Returns none after a reply's last row.
pub fn Session.next_row(edit self) -> Text? {
  line = @read_line()
  if line == "END" { none } else { line }
}

pub fn Session.read_bytes(edit self, length: BlockLength) -> List<u8> {
  @connection.read_exact(length)
}

fn Session.read_line(edit self) -> Text {
  line = @connection.read_line(wire.max_line_size).utf8_lossy()
  if line.strip_prefix("ERR lost ")?.percent_decode() is some(path) { fail ServerError.lost(path) }
  if line.strip_prefix("ERR ") is some(words) { fail ServerError.refused(words) }
  line
}
