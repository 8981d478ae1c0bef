// Keeps one caller from filling the server's memory.
import server/slots
import ./access { Caller }
import ./rejection { Rejection }

// This outlasts the listener's read timeout, so a dead connection gives up its turn in time.
const max_wait = 90s

// Runs work that holds a whole listing in memory. Each caller's such requests take turns.
pub fn one_at_a_time<R, E>(caller: Caller, work: fn() -> R fails E) -> R fails E | Rejection {
  slots.run_when_free("{caller}", () => 1, max_wait, work) else fail Rejection.busy
}
