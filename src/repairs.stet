// Puts back blocks that the server's disk has lost. It goes by blocks and not by submissions, so it
// mends all that have them, and works for a team that has no room for another.
import server/store
import /share/entries { one_of_each_block, Piece }
import ./access { Caller }
import ./packs { Lost, Packs }
import ./recording { record_pack }
import ./rejection { Rejection }
import ./state { database, State }
import ./turns
import ./verification { extract, passes_check }

// Returns a piece for each block that the team has stored, and that can't be read back.
pub fn find_lost(team: Str, pieces: [Piece], packs: Packs) -> List<Piece> {
  blocks = one_of_each_block(pieces)
  located = store.read_state(database.state(), state => state.locate(team, blocks))
  located.filter_map(((piece, location)) => {
    _ = packs.read(piece, location) catch Lost(_) { return some(piece) }
    none
  })
}

// `bytes` are those of the pieces. Returns how many blocks were restored.
pub fn repair(caller: Caller, pieces: [Piece], bytes: [u8], packs: Packs) -> Size {
  // A block is replaced only if it was found to be lost.
  claim before State.restore_blocks(_, team, _, packed) {
    any find_lost(for_team, _, _) returned lost { for_team == team and lost == packed }
  }

  claim before record_pack(recorded, _, _) { last Packs.save returned name and name == recorded }

  // A repair that the store has taken keeps its pack.
  claim every record_pack(_) returned pack_use { pack_use is :used }

  team = caller.own_team()
  if not passes_check(pieces, bytes) { fail Rejection.mismatch }

  // The turn keeps two members of a team from restoring the same block.
  turns.one_at_a_time(caller, () => {
    lost = find_lost(team, pieces, packs)
    if not lost.is_empty() {
      pack = packs.save(extract(lost, pieces, bytes))
      _ = record_pack(pack, packs, (state, _) => {
        state.restore_blocks(team, pack, lost)
        :used
      })
    }

    lost.size
  })
}
