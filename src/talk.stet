// Handles one connection: it signs the caller in, and then answers each request in turn.
import error
import net
import server/listener { Connection }
import server/store
import ./access { Caller, Roster }
import ./state { database }

const max_line_size = 1_024

pub const options: listener.Options = listener.Options {
  idle_timeout: 5m,
  read_timeout: 1m,
  request_read_timeout: 10m,
  shutdown_timeout: 4s,
}

pub fn handle_connection(edit connection: Connection, roster: Roster) {
  caller = sign_in(edit connection, roster) else return
  loop {
    connection.mark_idle()
    if connection.read_line(max_line_size) != "LIST" { return connection.send("ERR malformed\n") }
    list(edit connection, caller) catch error.Error(failure) {
      Log.line("can't use the store: {failure}")
      return connection.send("ERR down\n")
    }
  }
}

fn sign_in(edit connection: Connection, roster: Roster) -> Caller? {
  connection.mark_idle()
  line = connection.read_line(max_line_size)
  token = line.utf8()?.strip_prefix("HELLO ") else {
    connection.send("ERR denied\n")
    return none
  }

  outcome = roster.identify(connection.socket, token)
  connection.send(match outcome {
    :valid(:team(name)) => "OK team {name.percent_encode()}\n"
    :valid(:organizer(name)) => "OK organizer {name.percent_encode()}\n"
    :invalid => "ERR denied\n"
    :try_later => "ERR busy\n"
  })

  if outcome is :valid(caller) { caller } else { none }
}

fn list(edit connection: Connection, caller: Caller) {
  rows = store.read_state(database.state(), state => match caller {
    :team(name) => state.submissions.all().under(name).to_list()
    :organizer(_) => state.submissions.all().to_list()
  })

  connection.send("OK\n")
  for ((team, number), submission) in rows {
    connection.send(
      "{team.percent_encode()}/{number} {submission.verified_count}/{submission.piece_count}\n"
    )
  }

  connection.send("END\n")
}

pub fn send_goodbye(socket: net.Conn, reason: listener.EndReason) {
  match reason {
    :full => _ = Net.write(socket, "ERR busy\n")
    :too_long => _ = Net.write(socket, "ERR too_large\n")
    :draining | :idle | :stopped(_) | :closed | :aborted => {}
  }
}
