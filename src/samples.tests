// Entries for the other tests to list.
import sha256
import /share/entries { block_size, Entry }

pub fn folder(path: Str) -> Entry { Entry { path, content: :folder } }

pub fn file(path: Str, bytes: [u8], is_executable: Bool = false) -> Entry {
  digests = bytes.chunks(block_size).map(block => sha256.sha256(block))
  Entry { path, content: :file(bytes.size, digests, is_executable) }
}

pub fn link(path: Str, target: Str) -> Entry { Entry { path, content: :link(target) } }

// Files named 0000, 0001 and so on, each of which holds its own name.
pub fn tiny_files(count: Size) -> List<Entry> {
  List.filled_by(count, i => file(i.zero_pad(4), i.zero_pad(4)))
}
