// Folders and quotas for a test to draw, and a plain model of which files are set aside.
import /share/entries { block_size, Entry }
import ./listing { Listing }

// There are few blocks, so files often share them, tie, and repeat them.
pub type BlockName = u8 where it < 6
pub type FullBlocks = List<BlockName> where it.size <= 4
pub type TailLength = Int where 0 <= it <= 2
pub data File { blocks: FullBlocks, tail_length: TailLength }
pub type Files = List<File> where it.size <= 5

// The spare bytes are for descriptions, which take a little over 4 KiB each.
pub type BlockCount = Int where 0 <= it <= 8
pub type Spare = Int where 0 <= it <= 4
pub data Quota { blocks: BlockCount, spare: Spare }

pub type Step = list(Files, Quota) | list_again(Quota) | send_parcels
pub type Steps = List<Step> where it.size <= 8

pub fn Quota.bytes(self) -> Size { @blocks * block_size + @spare * 4_400 }

// Each block's name and length.
fn File.parts(self) -> List<(u8, Int)> {
  full = @blocks.map(name => (u8(name), block_size))
  if @tail_length == 0 { full } else { full + [(u8(99), Int(@tail_length))] }
}

fn File.size(self) -> Int { @parts().sum(part => part.1) }

// A file's path is its position, so it takes one byte.
pub fn listing_of(files: [File]) -> Listing {
  Listing(List.filled_by(files.size, i => {
    digests = files[i].parts().map(((name, _)) => [name; 32])
    Entry { path: "{i}", content: :file(files[i].size(), digests, is_executable: false) }
  }))
}

pub data Submitted { files: List<File>, aside: Set<Int> }
pub data Model { stored: Set<(u8, Int)> = Set(), used: Int = 0, submitted: List<Submitted> = [] }

fn Model.unstored_bytes(self, file: File) -> Int {
  file.parts().sum(part => if @stored.has(part) { 0 } else { part.1 })
}

fn Submitted.kept(self) -> List<Int> {
  List.filled_by(@files.size, i => i).filter(i => not @aside.has(i))
}

fn Submitted.tree_size(self) -> Int { @kept().sum(i => @files[i].size()) }

fn Submitted.description(self) -> Int {
  4_096 + 65 * (@aside.size + @kept().sum(i => max(@files[i].parts().size, 1)))
}

// What the team would have used, with this listing and its new bytes.
pub fn Model.used_with_description_and_bytes(self, next: Submitted) -> Int {
  @used + next.description() + next.kept().sum(i => @unstored_bytes(next.files[i]))
}

// The least quota under which this is taken. If the newest submission has files set aside, a whole
// listing needs no room for its description.
pub fn Model.least_quota(self, next: Submitted) -> Int {
  is_let_off = next.aside.is_empty() and @submitted.last() is some(newest) and newest.aside.size > 0
  let_off = if is_let_off { next.description() } else { 0 }
  max(@used_with_description_and_bytes(next) - let_off, next.tree_size())
}

// Returns none if the listing doesn't fit.
pub fn Model.fit(self, files: [File], quota: Size) -> Submitted? {
  var next = Submitted { files: copy files, aside: Set() }
  if @least_quota(next) <= quota { return next }

  next.aside.extend(next.kept().filter(i => files[i].size() > quota))
  while @used_with_description_and_bytes(next) > quota {
    with_new_bytes = next.kept().filter(i => @unstored_bytes(files[i]) > 0)
    next.aside.add(try with_new_bytes.max_by(i => (@unstored_bytes(files[i]), i)))
  }

  while next.tree_size() > quota {
    next.aside.add(try next.kept().max_by(i => (files[i].size(), i)))
  }

  next
}

// Returns the submission's number, or none if it's refused.
pub fn Model.submit(edit self, files: [File], quota: Size) -> Int? {
  fitted = @fit(files, quota)
  if @submitted.last() is some(newest) and newest.files == files {
    has_more_room = fitted is some(next) and next.aside.size < newest.aside.size
    if not has_more_room { return @submitted.size }
  }

  next = try fitted
  @used += next.description()
  @submitted.push(next)
  @submitted.size
}

pub fn Model.send_parcels(edit self) {
  newest = copy @submitted.last() else return
  for part in newest.kept().flat_map(i => newest.files[i].parts()) {
    if @stored.add(part) { @used += part.1 }
  }
}
