// Entries for the other tests to list.
import sha256
import /share/entries { block_size, Entry }

pub fn folder(path: Str) -> Entry { Entry { path, content: :folder } }

pub fn file(path: Str, bytes: [u8]) -> Entry {
  Entry {
    path,
    content: :file(bytes.size, bytes.chunks(block_size).map(block => sha256.sha256(block))),
  }
}
