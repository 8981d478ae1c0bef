// Decides which of a listing's files to set aside, so that the rest fit in a team's quota.
import /share/entries { Entry }
import ./listing { footprint_of, is_reduction, Listing }

// An entry, and how many of its bytes the team hasn't stored yet.
data Item { entry: Entry, unstored: Size }

fn Item.cost(self) -> Size { footprint_of(@entry) + @unstored }
fn Item.set_aside(self) -> Item { Item { entry: @entry.set_aside(), unstored: 0 } }

// `unstored` has a count of bytes for each entry, and `room` is what's left of the quota. Returns
// none if the listing doesn't fit even without the files that have unstored bytes.
pub fn fit(listing: Listing, unstored: [Size], room: Int, quota: Size) -> Listing? {
  require unstored.size == listing.entries.size
  claim if result is some(fitted) {
    is_reduction(fitted.entries, listing.entries) and fitted.fingerprint == listing.fingerprint
  }

  claim if result is none { listing.footprint > room }

  // A file that's larger than the whole quota can't stay, so no other has to make room for it.
  var items = List.filled_by(unstored.size, i => {
    item = Item { entry: listing.entries[i], unstored: unstored[i] }
    if item.entry.size() > quota { item.set_aside() } else { item }
  })

  trim(edit items, room, item => item.cost(), item => item.unstored)
  if items.sum(item => item.cost()) > room { return none }

  // A block is stored once, but an organizer gets it as often as it's listed.
  trim(edit items, quota, item => item.entry.size(), item => item.entry.size())
  listing.reduced_to(items.map(item => item.entry))
}

// Sets items aside until their weights add up to no more than `limit`. The one of the highest rank
// goes first, and on a tie the later one. One whose rank is 0 stays.
fn trim(
  edit items: List<Item>,
  limit: Int,
  weight: pure fn(Item) -> Size,
  rank: pure fn(Item) -> Size,
) {
  var order = List.filled_by(items.size, i => i).filter(i => rank(items[i]) > 0)
  order.sort_by_int(i => rank(items[i]))

  var total = items.sum(item => weight(item))
  for i in reverse order {
    if total <= limit { return }
    aside = items[i].set_aside()
    total += weight(aside) - weight(items[i])
    items[i] = aside
  }
}
