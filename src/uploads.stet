// The requests that change a submission. Each returns only once its change is on disk.
import cores
import server/listener { Connection }
import server/rules
import /share/entries { Entry }
import /share/ids { SubmissionId }
import /share/wire
import ./access { Caller }
import ./listing { footprint, Listing, max_footprint }
import ./rejection { Rejection }
import ./state { database }
import ./turns

pub fn submit(edit connection: Connection, caller: Caller, entry_count: Size) -> SubmissionId {
  turns.one_at_a_time(caller, () => {
    listed = read_listing(edit connection, entry_count)
    team = caller.own_team()
    database.change(rules.no_caller(), (state, _) => state.submit(team, listed))
  })
}

fn read_listing(edit connection: Connection, entry_count: Size) -> Listing {
  var listed = List<Entry>(), room = max_footprint
  for number in 1..=entry_count {
    entry = wire.parse_entry(connection.read_line(wire.max_entry_line_size))
      else fail Rejection.bad_entry(number)
    room -= footprint(entry)
    if room < 0 { fail Rejection.too_large }
    listed.push(entry)
  }

  cores.compute(() => Listing(listed)) else fail Rejection.busy
}
