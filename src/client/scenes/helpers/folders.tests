// Makes and inspects files on the teams' and the organizer's machines. Red's is the one that's
// written to, and ann's the one that's read, unless a helper is told otherwise.
import file_details
import io
import random
import unix { FileControl }
import server/scenarios { host }

pub const mib = 1 << 20

pub fn write_project() {
  for i in 0..8 { host("red").write_file("app/src/{i}.txt", "file {i}") }
}

pub fn write_random(path: Str, size: Size, seed: u64) {
  var rng = random.new(seed)
  host("red").write_file(path, rng.bytes(size))
}

pub fn set_mode(path: Path, mode: Int) {
  host("red").run_function(() => file_details.chmod(path, mode))
}

// Makes a link with any target, in place of whatever has its path.
pub fn make_link(path: Str, target: [u8], machine: Str = "red") {
  host(machine).run_function(() => {
    here = io.Folder.open_to_edit(".")
    here.make_folders(path.cut_last('/').0)
    here.remove_tree(path)
    here.with_parent(path, (parent, name) => {
      expect FileControl.any_link_in(target, parent.handle, name) is :done
    })
  })
}

pub fn mode_on(machine: Str, path: Path) -> Int? {
  host(machine).run_function(() => file_details.metadata(path, follow: false)?.mode)
}

pub fn names_in(folder: Path) -> List<Text> {
  host("ann").run_function(() => io.list_names(folder)).sorted()
}

pub type Found = folder | file(List<u8>) | link(List<u8>)

// Each path below the folder, and what's there.
pub fn contents_on(machine: Str, folder: Path) -> List<(Text, Found)> {
  host(machine).run_function(() => {
    root = io.Folder.open_to_read(folder)
    walked = root.walk(enter: _ => true).sorted_by(entry => entry.name[..])
    walked.map(entry => {
      found: Found = match entry.stat.kind {
        :folder => :folder
        :link => :link(file_details.link_target_in(root, entry.name))
        else => :file(root.read(entry.name))
      }

      (copy entry.name, found)
    })
  })
}
