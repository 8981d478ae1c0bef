import cli
import net
import system
import tasks
import server/listener
import server/saved_state
import server/saved_state_disk
import /share/entries { Piece }
import ./access { Caller, may_change, may_see, Roster }
import ./packs { PackName, Packs }
import ./privacy  // so that it's proved
import ./queries
import ./repairs
import ./state { database, State }
import ./talk { handle_connection }
import ./turns
import ./uploads { was_checked }
import ./verification { passes_check }

// A parcel is recorded as stored only once bytes have passed the check against its own pieces, and
// with a pack that's on disk and holds just what the store is told that it does.
claim before State.store_parcel(_, id, span, pack, packed, _) inside uploads.put {
  (any passes_check(_, bytes) returned _ { was_checked(id, span, bytes, true) })
    and was_saved(pack, packed)
}

// A repair, too, puts back only bytes that match their digests, and that are on disk.
claim before State.restore_blocks(_, _, pack, packed) inside repairs.repair {
  was_saved(pack, packed)
}

spec fn was_saved(pack: PackName, packed: [Piece]) -> Bool {
  any Packs.save(_, bytes) returned name { name == pack and passes_check(packed, bytes) }
}

// Each read and each change is for a submission that the connection's token has a right to.
claim before State.visible_to(_, caller) inside handle_connection {
  Roster.identify returned :valid(caller)
}

claim before State.submission(_, id) inside handle_connection { reader_of(id.team) }
claim before State.plan(_, id) inside handle_connection { reader_of(id.team) }
claim before State.contents(_, id, _) inside handle_connection { reader_of(id.team) }
claim before State.all_pieces(_, id) inside handle_connection { reader_of(id.team) }
claim before State.omissions_of(_, id) inside handle_connection { reader_of(id.team) }
claim before State.bounds_of(_, id, _) inside handle_connection { reader_of(id.team) }
claim before State.located_page(_, id, _, _) inside handle_connection { reader_of(id.team) }
claim before State.new_pieces(team: team) inside handle_connection { writer_of(team) }
claim before State.locate(team: team) inside handle_connection { writer_of(team) }
claim before State.submit(team: team) inside handle_connection { writer_of(team) }
claim before State.store_parcel(id: id) inside handle_connection { writer_of(id.team) }
claim before State.record_failure(id: id) inside handle_connection { writer_of(id.team) }
claim before State.restore_blocks(team: team) inside handle_connection { writer_of(team) }

spec fn reader_of(team: Str) -> Bool {
  any Roster.identify(_) returned outcome { outcome is :valid(caller) and may_see(caller, team) }
}

spec fn writer_of(team: Str) -> Bool {
  any Roster.identify(_) returned outcome { outcome is :valid(caller) and may_change(caller, team) }
}

// Whatever grows with a listing, or with the number of submissions, is read only in a turn.
claim before State.visible_to(_) inside turns.one_at_a_time { true }
claim before State.plan(_) inside turns.one_at_a_time { true }
claim before State.all_pieces(_) inside turns.one_at_a_time { true }
claim before State.omissions_of(_) inside turns.one_at_a_time { true }

// So are blocks that are read back to find the lost ones, until those have been restored.
claim before State.locate(_) inside turns.one_at_a_time { true }
claim before State.restore_blocks(_) inside turns.one_at_a_time { true }

// A reply's rows are held until they're sent, so its turn lasts that long. A parcel's are bounded.
claim before queries.send_rows(_) inside turns.one_at_a_time, queries.contents { true }

// Takes folders from teams in evenly sized parcels, and hands them to organizers.
// TEAMS and ORGANIZERS each hold name:token pairs, with commas between them.
data Options is cli.Cli {
  listen: net.Address,      // where clients connect
  data: cli.File,           // the folder that holds the submissions
  quota_mib: u32 = 32_768,  // how much each team may store, in MiB
}

fn serve(address: net.Address, setup: talk.Setup) {
  has_listened = listener.serve(
    address.host,
    address.port,
    talk.options,
    port => Console.line("listening on {address.line_with_port(port)}"),
    connection => handle_connection(edit connection, setup),
    talk.send_goodbye,
  )
  if not has_listened { tasks.quit(1) }
}

pub fn main() {
  system.private_file_modes()  // so that this machine's other users can't read what it saves
  options = cli.read<Options>("server")
  roster = Roster.from_env()
  with saved_state.Store = saved_state_disk.open_in(database, options.data.path()) {
    packs = Packs.open_in(options.data.path())
    setup = talk.Setup { roster, packs, quota: Int(options.quota_mib) << 20 }
    database.upkeep().run(() => serve(options.listen, setup))
  }
}
