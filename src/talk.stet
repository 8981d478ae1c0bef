// Handles one connection: it signs the caller in, and then answers each request in turn.
import error
import net
import server/listener { Connection }
import server/saved_state
import /share/entries { total_length }
import /share/wire { max_line_size }
import ./access { Caller, Roster }
import ./bodies
import ./packs { Packs }
import ./queries
import ./recording
import ./rejection { Rejection }
import ./repairs
import ./request
import ./turns
import ./uploads

pub const options: listener.Options = listener.Options {
  idle_timeout: 5m,
  read_timeout: 1m,
  request_read_timeout: wire.max_request_time,
  shutdown_timeout: 4s,
  memory_per_connection: 1_536 << 10,  // for a page of the longest links and a block, as in FETCH
}

// What main gives every connection. `quota` is how many bytes each team may store.
pub data Setup { roster: Roster, packs: Packs, quota: Size }

pub fn handle_connection(edit connection: Connection, setup: Setup) {
  // No request writes or removes a pack in any other way.
  claim never uses files except [files.read, Packs.save, Packs.discard, saved_state.Store]
  claim never uses Packs.discard except [recording.record_pack]

  caller = sign_in(edit connection, setup.roster) else return
  is_seated = turns.with_seat(caller, () => {
    connection.send(greeting(caller))
    answer_requests(edit connection, caller, setup)
  })

  if not is_seated { connection.send("ERR busy\n") }
}

fn greeting(caller: Caller) -> Text {
  match caller {
    :team(name) => "OK team {name.percent_encode()}\n"
    :organizer(name) => "OK organizer {name.percent_encode()}\n"
  }
}

fn answer_requests(edit connection: Connection, caller: Caller, setup: Setup) {
  loop {
    connection.mark_idle()
    answer_request(edit connection, caller, setup) catch e {
      match e {
        Rejection(reason) => {
          connection.send("{reason.line()}\n")
          if reason.ends_connection() { return }
        }
        error.Error(failure) => {
          Log.line("can't use the stored data: {failure}")
          return connection.send("ERR down\n")
        }
        listener.EndReason(reason) => fail reason
      }
    }
  }
}

fn answer_request(edit connection: Connection, caller: Caller, setup: Setup) {
  // A request that's added later can't reach the store without an access check either.
  claim before saved_state.Database.change(_) { Caller.own_team returned _ }
  claim before saved_state.Database.state(_) {
    Caller.check_may_see returned _
      or Caller.check_may_change returned _
      or Caller.own_team returned _
      or request.parse returned some(:list)
  }

  line = connection.read_line(max_line_size)
  match request.parse(line) else fail Rejection.malformed {
    :submit(entry_count) => {
      id = uploads.submit(edit connection, caller, entry_count, setup.quota)
      connection.send("OK {id}\n")
    }
    :put(id, span, length) => {
      bytes = bodies.read_bytes(edit connection, length)
      outcome = uploads.put(caller, id, span, bytes, setup.packs)
      connection.send("OK {wire.outcome_words(outcome)}\n")
    }
    :cannot_send(id, span, fault) => {
      outcome = uploads.record_failure(caller, id, span, fault)
      connection.send("OK {wire.outcome_words(outcome)}\n")
    }
    :check(piece_count) => {
      pieces = bodies.read_pieces(edit connection, piece_count)
      queries.check(edit connection, caller, pieces, setup.packs)
    }
    :repair(piece_count) => {
      pieces = bodies.read_pieces(edit connection, piece_count)
      bytes = bodies.read_bytes(edit connection, total_length(pieces))
      connection.send("OK {repairs.repair(caller, pieces, bytes, setup.packs)}\n")
    }
    :plan(id) => queries.plan(edit connection, caller, id)
    :contents(id, span) => queries.contents(edit connection, caller, id, span)
    :status(id) => queries.status(edit connection, caller, id)
    :fetch(id, folder) => queries.fetch(edit connection, caller, id, folder, setup.packs)
    :list => queries.list(edit connection, caller)
  }
}

// Returns none if the caller has been turned away.
fn sign_in(edit connection: Connection, roster: Roster) -> Caller? {
  connection.mark_idle()
  line = connection.read_line(max_line_size)
  token = line.utf8()?.strip_prefix("HELLO ") else {
    connection.send("ERR denied\n")
    return none
  }

  match roster.identify(connection.socket, token) {
    :valid(caller) => return caller
    :invalid => connection.send("ERR denied\n")
    :try_later => connection.send("ERR busy\n")
  }

  none
}

pub fn send_goodbye(socket: net.Conn, reason: listener.EndReason) {
  match reason {
    :full => _ = Net.write(socket, "ERR busy\n")
    :too_long => _ = Net.write(socket, "ERR too_large\n")
    :draining | :idle | :stopped(_) | :closed | :aborted => {}
  }
}
