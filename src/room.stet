// The quota's rule: whether a listing is taken whole, taken with files set aside, or refused.
part proofs/room

import /share/entries { Entry, total_length }
import ./listing { footprint_of, is_reduction, Listing }

// Even an empty listing takes up some room.
pub const submission_overhead = 4 << 10

pub fn description_cost(listing: Listing) -> Size { submission_overhead + listing.footprint }

// Returns what a new submission would keep of the listing, or none if there's no room for one.
// `left` is what the team has left of its quota, and `count_unstored_bytes` gives a count for each
// entry. The two functions read the store, so they're called only if the answer depends on them.
pub fn fit(
  listing: Listing,
  quota: Size,
  left: Int,
  count_unstored_bytes: fn() -> List<Size>,
  has_files_set_aside: fn() -> Bool,
) -> Listing? {
  // Most listings would fit even if all of their blocks were new.
  tree_size = total_length(listing.pieces)
  if description_cost(listing) + tree_size <= left { return listing }

  // The allowance. Setting files aside leaves next to no room, so the team's next listing needs
  // none for its description. That one has no file set aside, so the team can't go over twice.
  unstored_bytes = count_unstored_bytes()
  if unstored_bytes.sum() <= left and tree_size <= quota and has_files_set_aside() {
    return listing
  }

  set_files_aside(listing, unstored_bytes, left - submission_overhead, quota)
}

// An entry, and how many of its bytes the team hasn't stored yet.
data Item { entry: Entry, unstored_bytes: Size } where unstored_bytes <= entry.size()

fn Item.cost(self) -> Size { footprint_of(@entry) + @unstored_bytes }
fn Item.set_aside(self) -> Item { Item { entry: @entry.set_aside(), unstored_bytes: 0 } }

// `unstored_bytes` has a count of bytes for each entry, and `room` is what's left of the quota.
// Returns none if the listing doesn't fit even without the files that have unstored bytes.
fn set_files_aside(listing: Listing, unstored_bytes: [Size], room: Int, quota: Size) -> Listing? {
  require unstored_bytes.size == listing.entries.size
  claim if result is some(fitted) {
    is_reduction(fitted.entries, listing.entries) and fitted.fingerprint == listing.fingerprint
  }

  claim if result is some(fitted) { fitted.entries.sum(entry => entry.size()) <= quota }
  claim if result is none { listing.footprint > room }

  // The room holds its description, and the unstored bytes of the files that stay.
  claim every counts: List<Size> {
    if result is some(fitted) and stay_unstored(counts, unstored_bytes, fitted.entries) {
      fitted.footprint + counts.sum() <= room
    }
  }

  // A file that's larger than the whole quota can't stay, so no other has to make room for it.
  var items = List.filled_by(unstored_bytes.size, i => {
    item = Item { entry: listing.entries[i], unstored_bytes: unstored_bytes[i] }
    if item.entry.size() > quota { item.set_aside() } else { item }
  })

  trim(edit items, room, item => item.cost(), item => item.unstored_bytes)
  prove is_reduction(items.map(item => item.entry), listing.entries)
  if items.sum(item => item.cost()) > room {
    prove every i, item in items { item.cost() <= footprint_of(listing.entries[i]) }
    proof costs_at_most(items, listing.entries)
    return none
  }

  // A block is stored once, but an organizer gets it as often as it's listed.
  spec afforded = items
  trim(edit items, quota, item => item.entry.size(), item => item.entry.size())
  prove items.sum(item => item.entry.size()) <= quota
  kept = items.map(item => item.entry)
  prove every counts: List<Size> {
    if stay_unstored(counts, unstored_bytes, kept) {
      kept.sum(entry => footprint_of(entry)) + counts.sum() <= room
    }
  } by {
    if stay_unstored(counts, unstored_bytes, kept) { costs_at_least(afforded, kept, counts) }
  }

  listing.reduced_to(kept)
}

// Sets items aside until their weights add up to no more than `limit`. The one of the highest rank
// goes first, and on a tie the later one. One whose rank is 0 stays.
fn trim(
  edit items: List<Item>,
  limit: Int,
  weight: pure fn(Item) -> Size,
  rank: pure fn(Item) -> Size,
) {
  claim items.size == (old items).size
  claim every i, was in old items {
    items[i] == was or (rank(was) > 0 and items[i] == was.set_aside())
  }

  claim items.sum(item => weight(item)) <= limit
    or every i, was in old items { rank(was) == 0 or items[i] == was.set_aside() }

  var order = List.filled_by(items.size, i => i).filter(i => rank(items[i]) > 0)
  order.sort_by_int(i => rank(items[i]))

  var total = items.sum(item => weight(item))
  prove every i, item in items { rank(item) == 0 or order.has(i) }
  for at, i in reverse order {
    invariant items.size == (old items).size and total == items.sum(item => weight(item))
    invariant every j, was in old items {
      items[j] == was or (rank(was) > 0 and items[j] == was.set_aside())
    }

    invariant every k in at..order.size { items[order[k]] == (old items)[order[k]].set_aside() }

    if total <= limit { return }
    aside = items[i].set_aside()
    total += weight(aside) - weight(items[i])
    items[i] = aside
  }
}
