// Trees for a test to draw, in which some files are bad.
import /share/entries { block_size, Digest, Entry, Fault, Piece }
import ./samples { folder, link }

pub type FileCount = Int where 1 <= it <= 700

// A parcel has room for 15 blocks, so a large file may take up to four.
pub type BlockCount = Int where 1 <= it <= 40

// An unreadable file spoils every parcel that has part of it. A changed one spoils just the parcel
// that has the block which changed.
pub type Health = good | unreadable | changed(block: Size)

pub type Node =
  | open_folder  // The nodes that follow are inside it.
  | close_folder
  | empty_file(Health)
  | tiny_files(FileCount, which: Size, Health)  // All but one of them are good.
  | large_file(BlockCount, Health)
  | safe_link
  | absolute_link
  | omitted(Fault)

pub type Nodes = List<Node> where it.size <= 10

// The entries are in tree order, since each name sorts after those that were made before it.
pub data Tree { listed: List<Entry> = [], bad_files: Map<Text, Health> = Map() }

pub fn Tree.of(nodes: [Node]) -> Tree {
  var tree = Tree {}, folders = List<Text>()
  for i, node in nodes {
    path = (folders + [i.zero_pad(2)]).join("/")
    match node {
      :open_folder => {
        tree.listed.push(folder(path))
        folders.push(i.zero_pad(2))
      }
      :close_folder => _ = folders.pop()
      :empty_file(health) => tree.add_file(path, 0, health)
      :tiny_files(count, which, health) => for n in 0..count {
        tree.add_file("{path}-{n.zero_pad(3)}", 9, if n == which % count { health } else { :good })
      }
      :large_file(blocks, health) => tree.add_file(path, blocks * block_size - i, health)
      :safe_link => tree.listed.push(link(path, "../".repeat(folders.size) + "00"))
      :absolute_link => tree.listed.push(link(path, "/00"))
      :omitted(fault) => tree.listed.push(Entry { path, content: :omitted(fault) })
    }
  }

  tree
}

// No bytes are sent, so a digest only has to differ from the others.
fn Tree.add_file(edit self, path: Str, size: Size, health: Health) {
  digests = List.filled_by(size.ceil_div(block_size), block => {
    var digest: Digest = [0; 32]
    for i, byte in u64(@listed.size * 100 + block).be_bytes() { digest[i] = byte }
    digest
  })

  @listed.push(Entry { path, content: :file(size, digests, is_executable: false) })
  match health {
    :good => {}
    :unreadable => @bad_files[path] = health
    :changed(block) => @bad_files[path] = :changed(block % max(digests.size, 1))
  }
}

pub fn Tree.fault_in(self, piece: Piece) -> Fault? {
  match try @bad_files.get(piece.path) {
    :good => none
    :unreadable => :unreadable
    :changed(block) => if piece.offset == block * block_size { :changed } else { none }
  }
}
