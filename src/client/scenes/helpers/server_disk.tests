// Inspects and damages what the server has saved.
import server/scenarios { main_host }

// Each pack's path and size.
pub fn packs() -> Map<Text, Int> {
  main_host().edit_disk(disk => {
    Map.of_pairs(disk.files.filter_map((path, bytes) => {
      if path.contains("packs/") { some((copy path, bytes.size)) } else { none }
    }))
  })
}

pub fn is_on_server(text: Str) -> Bool {
  main_host().edit_disk(disk => disk.files.any((_, bytes) => bytes.contains(text)))
}

pub fn remove_pack(pack: Str) {
  main_host().edit_disk(disk => { _ = disk.files.swap_remove(pack) })
}

pub fn remove_every_pack() {
  for path, _ in packs() { remove_pack(path) }
}
