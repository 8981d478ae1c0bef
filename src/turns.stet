// Keeps one caller from taking all of the server's connections or memory.
import server/slots
import ./access { Caller }
import ./rejection { Rejection }

// The client uses four, so sixteen members of a team can send at once.
const max_connections = 64
const seats = slots.Limit { name: "connections", max_per_key: max_connections }

// Runs a whole connection's requests. Returns false at once if the caller has too many open.
pub fn with_seat<E>(caller: Caller, serve: fn() fails E) -> Bool fails E {
  slots.try_run(seats, "{caller}", serve) is not none
}

// This outlasts the listener's read timeout, so a dead connection gives up its turn in time.
const max_wait = 90s

// Runs work that holds a listing or a long reply in memory. Each caller's such requests take turns.
pub fn one_at_a_time<R, E>(caller: Caller, work: fn() -> R fails E) -> R fails E | Rejection {
  slots.run_when_free("{caller}", () => 1, max_wait, work) else fail Rejection.busy
}
