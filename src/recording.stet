// Tells the store of a pack that has just been saved, and removes the pack if it goes unused.
import error
import server/rules
import ./packs { PackName, Packs }
import ./rejection { Rejection }
import ./state { database, PackUse, State }

// `change` is the edit to the store that refers to the pack.
pub fn record_pack(
  pack: PackName,
  packs: Packs,
  change: fn(edit State, Moment) -> PackUse fails Rejection,
) -> PackUse {
  // A pack is removed only if the store is known not to refer to it.
  claim before Packs.discard(_, removed) {
    removed == pack
      and (commit returned :unneeded | :outdated or any commit(_) failed e {
        e is Rejection(_) or (e is error.Error(failure) and failure.had_no_effect())
      })
  }

  pack_use = commit(change) catch e {
    may_be_saved = e is error.Error(failure) and not failure.had_no_effect()
    if not may_be_saved { packs.discard(pack) }
    fail e
  }

  if pack_use is not :used { packs.discard(pack) }
  pack_use
}

fn commit(change: fn(edit State, Moment) -> PackUse fails Rejection) -> PackUse {
  database.change(rules.no_caller(), (state, tx) => change(edit state, tx.now))
}
