// The terms and lemmas for the claims about the quota's rule. None of this runs.
part of room

// Each count is at most its entry's unstored bytes, and is 0 if the entry has been set aside.
pub spec fn stay_unstored(counts: [Size], unstored_bytes: [Size], kept: [Entry]) -> Bool {
  counts.size == unstored_bytes.size == kept.size
    and every i, count in counts { count <= unstored_bytes[i] and count <= kept[i].size() }
}

proof fn costs_at_most(items: [Item], listed: [Entry]) {
  require items.size == listed.size,
    every i, item in items { item.cost() <= footprint_of(listed[i]) }
  claim items.sum(item => item.cost()) <= listed.sum(entry => footprint_of(entry))

  if items.size > 0 {
    costs_at_most(items[..items.size - 1], listed[..items.size - 1])
  }
}

proof fn costs_at_least(items: [Item], kept: [Entry], counts: [Size]) {
  require items.size == kept.size == counts.size,
    every i, item in items { footprint_of(kept[i]) + counts[i] <= item.cost() }
  claim kept.sum(entry => footprint_of(entry)) + counts.sum() <= items.sum(item => item.cost())

  if items.size > 0 {
    costs_at_least(items[..items.size - 1], kept[..items.size - 1], counts[..items.size - 1])
  }
}
