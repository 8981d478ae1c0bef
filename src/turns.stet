// Keeps one caller from filling the server's memory.
import server/slots
import ./access { Caller }
import ./rejection { Rejection }

// Runs work that holds a whole listing in memory. Each caller's such requests take turns.
pub fn one_at_a_time<R, E>(caller: Caller, work: fn() -> R fails E) -> R fails E | Rejection {
  slots.run_when_free("{caller}", () => 1, 30s, work) else fail Rejection.busy
}
