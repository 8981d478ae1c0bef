import cli
import net
import system
import tasks
import server/listener
import server/saved_state
import server/saved_state_disk
import ./access { Roster }
import ./packs { Packs }
import ./state { database, State }
import ./talk
import ./uploads { was_checked }

// A parcel is recorded as stored only in a pack that's on disk, and whose bytes have passed the
// check against that parcel's own pieces.
claim before State.store_parcel(_, id, span, pack, _) inside uploads.put {
  any Packs.save(_, bytes) returned name { name == pack and was_checked(id, span, bytes, true) }
}

// Takes folders from teams in evenly sized parcels, and hands them to organizers.
// TEAMS and ORGANIZERS each hold name:token pairs, with commas between them.
data Options is cli.Cli {
  listen: net.Address,      // where clients connect
  data: cli.File,           // the folder that holds the submissions
  quota_mib: u32 = 32_768,  // how much each team may store, in MiB
}

fn serve(address: net.Address, setup: talk.Setup) {
  has_listened = listener.serve(
    address.host,
    address.port,
    talk.options,
    port => Console.line("listening on {address.line_with_port(port)}"),
    connection => talk.handle_connection(edit connection, setup),
    talk.send_goodbye,
  )
  if not has_listened { tasks.quit(1) }
}

pub fn main() {
  system.private_file_modes()  // so that this machine's other users can't read what it saves
  options = cli.read<Options>("server")
  roster = Roster.from_env()
  with saved_state.Store = saved_state_disk.open_in(database, options.data.path()) {
    packs = Packs.open_in(options.data.path())
    setup = talk.Setup { roster, packs, quota: Int(options.quota_mib) << 20 }
    database.upkeep().run(() => serve(options.listen, setup))
  }
}
