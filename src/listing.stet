// Checks that a team's entries form a tree, and puts them in the order that they'll be sent in.
part proofs/listing

import sha256
import /share/entries {
  Digest, Entry, EntryPath, is_inside, ListedPath, Fault, Piece, tree_order_key,
}
import /share/wire
import ./rejection { Rejection }

// The most that the footprints of a listing's entries may add up to.
pub const max_footprint = 32 << 20

// An entry that was faulty when it was listed, is an unsafe link, or was set aside. It has no
// pieces.
pub data Omission { path: ListedPath, fault: Fault }

pub type Listing {
  pub readonly entries: List<Entry>,  // in tree order
  pub readonly pieces: List<Piece>,
  pub readonly omissions: List<Omission>,
  pub readonly footprint: Size,
  pub readonly fingerprint: Digest,  // It's the same whenever the entries are, in any order.
}
  claim @pieces == @entries.flat_map(entry => entry.pieces())
  claim @omissions == @entries.filter_map(entry => omission_of(entry))
  claim @pieces.sum(piece => piece.length) == @entries.sum(entry => entry.size())
  claim is_in_order(@entries) and @entries.all_distinct(entry => entry.path)
  claim are_in_order(@pieces)
  claim @footprint == @entries.sum(entry => footprint_of(entry))

// About how many bytes it takes to store the entry's description. Each piece repeats the path.
pub fn footprint_of(entry: Entry) -> Size {
  piece_count = if entry.content is :file(_, digests, _) { max(digests.size, 1) } else { 1 }
  target_size = if entry.content is :link(target) { target.size } else { 0 }
  piece_count * (entry.path.size + 64) + target_size
}

spec fn has_parents(listed: [Entry]) -> Bool {
  every i, entry in listed {
    if entry.path.cut_last('/') is (parent, some(_)) {
      any j in 0..i { listed[j].path == parent and listed[j].content is :folder }
    }
  }
}

pub fn Listing.new(unsorted: [Entry]) -> Listing fails Rejection {
  // Only the order changes. Each entry gives all of its pieces, once and together.
  claim if succeeds {
    is_permutation(result.entries, unsorted)
      and result.pieces == result.entries.flat_map(entry => entry.pieces())
  }

  // An entry that couldn't be described is never forgotten, and nor is an unsafe link. No other is
  // taken for one.
  claim if succeeds {
    every entry in unsorted {
      if entry.content is :omitted(fault) {
        result.omissions.has(Omission { path: entry.path, fault })
      } else if entry.is_unsafe_link() {
        result.omissions.has(Omission { path: entry.path, fault: :unsafe_link })
      }
    }
  }

  claim if succeeds {
    every omission in result.omissions {
      any entry in unsorted {
        entry.path == omission.path
          and (entry.content == :omitted(omission.fault)
            or (entry.is_unsafe_link() and omission.fault is :unsafe_link))
      }
    }
  }

  // It's a tree: no path is listed twice, and each comes after the folder that it's in.
  claim if succeeds {
    unsorted.all_distinct(entry => entry.path) and has_parents(result.entries)
  }

  sorted = in_tree_order(unsorted)
  check_tree(sorted)
  proof neighbors_suffice(sorted)
  Listing.of_sorted(sorted, fingerprint(sorted))
}

// Each entry is kept as it was listed, or else it's a file that's named as having no room.
pub spec fn is_reduction(kept: [Entry], listed: [Entry]) -> Bool {
  kept.size == listed.size and every i, entry in listed { is_kept_or_named(kept[i], entry) }
}

pub spec fn is_kept_or_named(kept: Entry, listed: Entry) -> Bool {
  kept == listed
    or (listed.content is :file(_, _, _)
      and kept.path == listed.path
      and kept.content is :omitted(:no_room))
}

// Returns the same listing with some of its files set aside. It keeps its fingerprint, so that the
// same folder is still recognized.
pub fn Listing.reduced_to(self, take kept: List<Entry>) -> Listing {
  proved require is_reduction(kept, @entries)

  Listing.of_sorted(kept, @fingerprint)
}

fn Listing.of_sorted(take sorted: List<Entry>, digest: Digest) -> Listing {
  proved require is_in_order(sorted) and sorted.all_distinct(entry => entry.path)

  proof pieces_keep_order(sorted)
  Listing {
    pieces: sorted.flat_map(entry => entry.pieces()),
    omissions: sorted.filter_map(entry => omission_of(entry)),
    footprint: sorted.sum(entry => footprint_of(entry)),
    fingerprint: digest,
    entries: sorted,
  }
}

fn fingerprint(sorted: [Entry]) -> Digest {
  var hash = sha256.Sha256.new()
  for entry in sorted { hash.add("{wire.entry_line(entry)}\n") }
  hash.digest()
}

pub fn count_set_aside(omissions: [Omission]) -> Size {
  omissions.count(omission => omission.fault is :no_room)
}

fn omission_of(entry: Entry) -> Omission? {
  if entry.is_unsafe_link() { return Omission { path: entry.path, fault: :unsafe_link } }
  if entry.content is :omitted(fault) { Omission { path: entry.path, fault } } else { none }
}

fn in_tree_order(unsorted: [Entry]) -> List<Entry> {
  claim is_permutation(result, unsorted)
  claim is_in_order(result)

  var keyed = unsorted.map(entry => (tree_order_key(entry.path), entry))
  keyed.sort_by(pair => pair.0[..])
  keyed.map(pair => pair.1)
}

fn check_tree(sorted: [Entry]) {
  claim if succeeds {
    every i in 1..sorted.size { sorted[i].path != sorted[i - 1].path }
  }

  claim if succeeds { has_parents(sorted) }

  var folders = Set<Text>()
  for i, entry in sorted {
    invariant every path in folders {
      any j in 0..i { sorted[j].path == path and sorted[j].content is :folder }
    }

    if i > 0 and entry.path == sorted[i - 1].path { fail Rejection.duplicate(entry.path) }
    (parent, name) = entry.path.cut_last('/')
    if name is not none and not folders.has(parent) { fail Rejection.orphan(entry.path) }
    if entry.content is :folder { folders.add(entry.path) }
  }
}
