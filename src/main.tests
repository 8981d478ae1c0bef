// These tests speak the protocol to the real main, on a simulated network, disk and clock.
import server/scenarios { checkpoint, send_sigterm, write_bytes }

with scenarios

const settings: [Str] = [
  "--listen", "127.0.0.1:8090", "--data", "data",
  "TEAMS=red:red-0123456789abcdef,blue:blue-0123456789abcdef",
  "ORGANIZERS=ann:ann-0123456789abcdef",
]

// Starts the server, with a connection each for the teams red and blue and the organizer ann.
fn with_server(scene: fn()) {
  scenarios.run(main, settings: settings, () => {
    sign_everyone_in()
    scene()
  })
}

fn sign_everyone_in() {
  for name in ["red", "blue", "ann"] { sign_in(name, name) }
}

fn sign_in(connection: Str, name: Str) {
  expect ask(connection, "HELLO {name}-0123456789abcdef").starts_with("OK ")
}

// Returns the reply without its last newline. It's empty if there wasn't one.
fn send(connection: Str, bytes: [u8]) -> Text {
  write_bytes(connection, bytes, 10s).bytes().utf8_lossy().trim_end()
}

fn ask(connection: Str, line: Str) -> Text { send(connection, "{line}\n") }

test "a token says who is calling" {
  with_server(() => {
    expect ask("a", "HELLO red-0123456789abcdef") == "OK team red"
    expect ask("b", "HELLO ann-0123456789abcdef") == "OK organizer ann"
    expect ask("b", "LIST") == "OK\nEND"
  })
}

test "nothing runs without a good token" {
  with_server(() => {
    reply = write_bytes("stranger", "{each("HELLO guess", "HELLO ", "LIST")}\nLIST\n", 1s)
    expect reply.bytes() == "ERR denied\n"
    expect reply.is_closed()
  })
}

test "a line that isn't a request closes the connection" {
  with_server(() => {
    reply = write_bytes("red", "DANCE\nLIST\n", 1s)
    expect reply.bytes() == "ERR malformed\n"
    expect reply.is_closed()
  })
}

test "a shutdown doesn't wait for an idle client" {
  with_server(() => {
    since = checkpoint()
    send_sigterm()
    expect since.exit_codes() == [0]
    expect checkpoint().at - since.at < 1000
  })
}
