import random
import /share/entries { block_size, Entry }
import ./obstacles { Obstacle }
import ./quota_model { File, Files, FullBlocks, listing_of, Model, Quota, Step, Steps, Submitted }
import ./samples { file, folder, link, tiny_files }
import ./trees { Health, Node, Nodes, Tree }

const red = SubmissionId { team: "red", number: 1 }
const now = Moment.epoch()
const quota = 1 << 30
const pack = PackName("pack")

fn span(first: Size, end: Size) -> Span { Span { first, end } }

// Stores a parcel as an upload does. Returns whether it was unstored before, and is stored now.
fn State.send(edit self, id: SubmissionId, sent: Span) -> Bool {
  was_stored = @parcel(id, sent).progress is :stored
  packed = one_of_each_block(@new_pieces(id.team, @contents(id, sent)))
  _ = @store_parcel(id, sent, pack, packed, now)
  not was_stored and @parcel(id, sent).progress is :stored
}

test "the parcels of a submission hold its whole listing, in order" {
  listing = Listing(tiny_files(each(0, 1, page_size, 2_500)))
  var state = State {}
  expect state.submit("red", listing, quota, now) == red
  expect state.plan(red).flat_map(parcel => state.contents(red, parcel.span)) == listing.pieces
}

test "whichever files are bad, and in whatever order parcels are sent, just those are blocked" (
  count: u8,
  bad: Set<u8>,
  order: u64,
) {
  var state = State {}, rng = random.new(order)
  _ = state.submit("red", Listing(tiny_files(count)), quota, now)
  loop {
    open = state.plan(red).filter(parcel => parcel.progress is :waiting | :retry)
    next = rng.choice(open)?.span else break
    if bad.any(index => next.first <= index < next.end) {
      _ = state.record_failure(red, next, :changed)
    } else {
      expect state.send(red, next)
    }
  }

  plan = state.plan(red)
  for index in 0..count {
    holders = plan.filter(parcel => parcel.span.first <= index < parcel.span.end)
    expect holders.map(parcel => parcel.progress)
      == [if bad.has(index) { :blocked(:changed) } else { :stored }]
  }

  expect (state.submission(red).completed_at is none) == bad.any(index => index < count)
}

test "a new listing needs only the parcels in which something has changed" {
  var state = State {}, listed = tiny_files(1_200)
  _ = state.submit("red", Listing(listed), quota, now)
  for parcel in state.plan(red) { expect state.send(red, parcel.span) }

  listed[700] = file("0700", "edit")
  second = state.submit("red", Listing(listed), quota, now)
  expect state.plan(second).map(parcel => parcel.progress) == [:stored, :waiting]

  // Another team has to send everything.
  copied = state.submit("blue", Listing(listed), quota, now)
  expect state.plan(copied).map(parcel => parcel.progress) == [:waiting, :waiting]
}

test "a file is set aside unless it fits in the quota, with all that's stored and still to come" {
  first = Listing([file("a", "1".repeat(1_000))])
  second = Listing([file("a", "2".repeat(1_000))])
  both = 2 * (submission_overhead + first.footprint + 1_000)

  var state = State {}
  _ = state.submit("red", first, both, now)
  expect state.send(red, span(0, 1))

  for (limit, aside_count) in [(both, 0), (both - 1, 1), (both - 1_000, 1)] {
    var draft = copy state
    id = draft.submit("red", second, limit, now)
    expect id.number == 2 and draft.omissions_of(id).size == aside_count
  }

  expect state.submit("red", second, both - 1_001, now) fails :over_quota
}

test "a link's target counts toward the quota" {
  target: Text = each("b", "b".repeat(4_095), "/unsafe")
  listing = Listing([link("a", target)])
  needed = 4_096 + "a".size + 64 + target.size
  var state = State {}
  expect state.submit("red", listing, needed - 1, now) fails :over_quota
  expect state.submit("red", listing, needed, now) == red
  expect state.used_bytes("red") == needed
}

// ## Any tree, against a plain model

// What the team has been told about each piece, by its path and offset.
type Told = Map<(Text, Int), Verdict>
type Verdict = stored | blocked(Fault)

// What the status should say: each omission, and then each run of a file's blocks that aren't
// stored and have the same reason.
fn expected_status(tree: Tree, told: Told) -> List<Obstacle> {
  var omitted = List<Obstacle>(), missing = List<Obstacle>()
  for Entry { path, content } in tree.listed {
    if content is :omitted(fault) {
      omitted.push(Obstacle { fault, path })
      continue
    }

    if content is :link(target) and target.starts_with("/") {
      omitted.push(Obstacle { fault: :unsafe_link, path })
      continue
    }

    size = if content is :file(file_size, _, _) { Int(file_size) } else { 0 }
    offsets = List.filled_by(max(size.ceil_div(block_size), 1), i => i * block_size)
    for run in offsets.chunks_by(offset => told.get((path, offset))) {
      fault: Fault? = match told.get((path, run[0])) {
        some(:stored) => continue
        some(:blocked(cause)) => cause
        none => none
      }

      length = min(run.size * block_size, size - run[0])
      missing.push(Obstacle { fault, path, offset: run[0], length })
    }
  }

  omitted + missing
}

fn expect_agreement(state: State, tree: Tree, told: Told) {
  plan = state.plan(red)
  expect plan.flat_map(parcel => state.contents(red, parcel.span))
    == tree.listed.flat_map(entry => entry.pieces())

  status = expected_status(tree, told)
  expect obstacles.find(state, red) == status
  expect (state.submission(red).completed_at is not none) == status.is_empty()
  expect state.submission(red).verified_count == told.count((_, verdict) => verdict is :stored)
}

// Sends one parcel as a client would, and notes what the reply says of its pieces.
fn attempt(edit state: State, tree: Tree, sent: Span, edit told: Told) {
  pieces = state.contents(red, sent)
  verdict: Verdict = if pieces.filter_map(piece => tree.fault_in(piece)).first() is some(fault) {
    if state.record_failure(red, sent, fault) is not :blocked { return }

    // No other entry is blamed along with the bad one.
    expect pieces.all(piece => piece.path == pieces[0].path)
    :blocked(fault)
  } else {
    expect state.send(red, sent)
    :stored
  }

  for piece in pieces { told[(piece.path, piece.offset)] = verdict }
}

fn is_open(parcel: Parcel) -> Bool { parcel.progress is :waiting | :retry }

fn check_isolation(nodes: [Node], order: u64) {
  tree = Tree.of(nodes)
  var state = State {}, told: Told = Map(), rng = random.new(order), shuffled = copy tree.listed
  rng.shuffle(edit shuffled)
  expect state.submit("red", Listing(shuffled), quota, now) == red

  // Each bad file costs two failures for each halving of each parcel that it's in.
  var attempts_left = state.plan(red).size + tree.bad_files.size * 4 * 3 * 12
  while rng.choice(state.plan(red).filter(is_open))?.span is some(next) {
    attempt(edit state, tree, next, edit told)
    attempts_left -= 1
    expect attempts_left >= 0
    if rng.below(8) == 0 { expect_agreement(state, tree, told) }
  }

  expect_agreement(state, tree, told)
  for piece in state.all_pieces(red) {
    verdict = told.get((piece.path, piece.offset))
    if not tree.bad_files.has(piece.path) { expect verdict == :stored }
    if tree.fault_in(piece) is some(fault) { expect verdict == :blocked(fault) }
  }

  // Once the files are put right, only the blocked parcels have to be sent.
  mended = Tree { listed: tree.listed }
  for parcel in state.plan(red) {
    if parcel.progress is :blocked(_) { attempt(edit state, mended, parcel.span, edit told) }
  }

  expect told.all((_, verdict) => verdict is :stored)
  expect_agreement(state, tree, told)
}

test "in any tree, just the bad files are blocked, and the status names just what's missing" (
  nodes: Nodes,
  order: u64,
) {
  check_isolation(nodes, order)
}

test "a bad large file doesn't hold back the neighbors in its first and last parcels" (order: u64) {
  health: Health = each(:unreadable, :changed(0), :changed(20), :changed(39))
  nodes: List<Node> = [
    :tiny_files(30, 0, :good),
    :open_folder,
    :empty_file(:good),
    :large_file(40, health),
    :open_folder,
    :large_file(3, :good),
  ]
  check_isolation(nodes, order)
}

test "bad files are found among several parcels of tiny ones" {
  check_isolation(List.filled_by(4, i => :tiny_files(700, 233 * i, :changed(0))), 1)
}

// ## One folder, against a plain model

// Each name but the last begins with the first, and goes on with a byte on either side of a slash.
table Name | text: Str {
  plain    | "a"
  control  | "a\u{1}"
  dotted   | "a.a"
  numbered | "a0"
  accented | "a\u{e9}"
  other    | "b"
}

type Names = List<Name> where 1 <= it.size <= 3
type Leaf = folder | link | file | large_file
type Leaves = List<(Names, Leaf)> where it.size <= 12

fn path_of(names: [Name]) -> Text { names.map(name => name.text).join("/") }

// A path that has another below it is a folder.
fn entries_of(leaves: [(Names, Leaf)]) -> Map<Text, Entry> {
  var listed = Map<Text, Entry>()
  for (names, leaf) in leaves {
    path = path_of(names)
    listed[path] = match leaf {
      :folder => folder(path)
      :link => link(path, ".")
      :file => file(path, "")
      :large_file => Entry {
        path,
        content: :file(70 * block_size, List.filled(70, [u8(0); 32]), is_executable: false),
      }
    }
  }

  for (names, _) in leaves {
    for depth in 1..names.size {
      listed[path_of(names[..depth])] = folder(path_of(names[..depth]))
    }
  }

  listed
}

test "in any tree, a folder's bounds hold just the pieces that are listed below it" (
  leaves: Leaves,
) {
  listed = entries_of(leaves)
  listing = Listing(listed.values())
  var state = State {}
  _ = state.submit("red", listing, quota, now)
  send_parcels(edit state, red)

  for path in listed.keys() + Name.all.map(name => copy name.text) {
    if listed.get(path)?.content is not some(:folder) {
      expect state.bounds_of(red, path) fails :no_folder
      continue
    }

    (first, end) = state.bounds_of(red, path)
    expect listing.pieces[first..end]
      == listing.pieces.filter(piece => piece.path.starts_with("{path}/"))
  }
}

// ## The quota, against a plain model

fn send_parcels(edit state: State, id: SubmissionId) {
  for parcel in state.plan(id) { _ = state.send(id, parcel.span) }
}

fn expect_same_answer(edit state: State, edit model: Model, files: [File], limit: Size) {
  listing = listing_of(files)
  var draft = copy state
  number = model.submit(files, limit) else {
    expect draft.submit("red", listing, limit, now) fails :over_quota
    return
  }

  id = state.submit("red", listing, limit, now)
  aside = model.submitted[number - 1].aside.keys().sorted().map(i => "{i}")
  expect id.number == number
  expect state.omissions_of(id).map(omission => "{omission.fault.name} {omission.path}")
    == aside.map(path => "no_room {path}")
  expect state.all_pieces(id) == listing.pieces.filter(piece => not aside.has(piece.path))
}

fn play(steps: [Step]) {
  var state = State {}, model = Model {}, files = List<File>()
  for step in steps {
    match step {
      :list(next, limit) => {
        files = next
        expect_same_answer(edit state, edit model, files, limit.bytes())
      }
      :list_again(limit) => expect_same_answer(edit state, edit model, files, limit.bytes())
      :send_parcels => if model.submitted.last() is some(newest) {
        id = SubmissionId { team: "red", number: model.submitted.size }
        send_parcels(edit state, id)
        expect (state.submission(id).completed_at is none) == (newest.aside.size > 0)
        model.send_parcels()
      }
    }
  }
}

test "the files that are set aside, and the ids, are those of the model" (steps: Steps) {
  play(steps)
}

type Folders = List<(Files, Bool)> where it.size <= 8

// This goes by the store alone, and not by the model or the rule.
test "under one quota, a team goes over by one description at most, and never by a file's bytes" (
  limit: Quota,
  folders: Folders,
) {
  var state = State {}
  for (files, is_sent) in folders {
    var draft = copy state
    id = draft.submit("red", listing_of(files), limit.bytes(), now) catch :over_quota { continue }
    if id != state.newest_id("red") { expect state.used_bytes("red") <= limit.bytes() }

    state = draft
    if is_sent { send_parcels(edit state, id) }
    entry_count = state.submission(id).piece_count + state.submission(id).omission_count
    expect state.used_bytes("red") - (4_096 + 65 * entry_count) <= limit.bytes()
  }
}

// Stores `first`, with and without room for all of it, and then tries `second` under each quota at
// which the answer changes.
fn check_every_limit(first: [File], second: [File]) {
  var state = State {}, model = Model {}
  needed = model.least_quota(Submitted { files: copy first, aside: Set() })
  first_limit = each(quota, needed - 1)
  if model.fit(first, first_limit) is none { return }

  expect_same_answer(edit state, edit model, first, first_limit)
  send_parcels(edit state, red)
  model.send_parcels()

  // Each quota is one byte too few for what the last one kept.
  var most = quota
  while model.fit(second, most) is some(fitted) {
    exact = model.least_quota(fitted)
    for limit in [exact, exact - 1] {
      var tried = copy state, tried_model = copy model
      expect_same_answer(edit tried, edit tried_model, second, limit)
    }

    most = exact - 1
  }
}

test "a listing fits to the byte, whatever is stored already" (first: Files, second: Files) {
  check_every_limit(first, second)
}

// Drawn files seldom repeat a stored block, which it takes for a tree to outgrow the quota.
test "any three files that are stored, partly stored or new fit to the byte" {
  shapes: List<FullBlocks> = [[], [0], [0, 0], [0, 0, 0, 0], [0, 0, 1], [1], [1, 2]]
  files = List.filled_by(3, _ => File { blocks: each(shapes), tail_length: 0 })
  check_every_limit(
    [File { blocks: [0], tail_length: 0 }, File { blocks: [5], tail_length: 0 }],
    files,
  )
}

test "a file that's larger than the whole quota takes no room from the others" {
  var state = State {}
  _ = state.submit("red", listing_of([File { blocks: [0], tail_length: 0 }]), quota, now)
  send_parcels(edit state, red)

  // Its description takes over 4 MiB, which under 1 MiB doesn't fit even by itself.
  huge = Entry {
    path: "huge",
    content: :file(16 << 30, List.filled(65_536, [u8(0); 32]), is_executable: false),
  }

  (limit, size) = each((10 << 20, 7 << 20), (1 << 20, 5))
  id = state.submit("red", Listing([huge, file("other", "x".repeat(size))]), limit, now)
  expect state.omissions_of(id) == [Omission { path: "huge", fault: :no_room }]
}

// ## The rules, broken on purpose

// Returns whether the rules allow this edit to a submission whose parcels are 0-600 and 600-1200.
fn is_allowed(stored: [Span] = [], make_edit: fn(edit State) fails Rejection) -> Bool {
  var before = State {}
  _ = before.submit("red", Listing(tiny_files(1_200)), quota, now)
  for each_span in stored { _ = before.send(red, each_span) }

  var after = copy before, tx = saved_state.fake_tx("", Moment.epoch())
  make_edit(edit after)
  saved_state.run_rules(before, after, edit tx)
  tx.broken_rule is none
}

fn may_put(spans: [Span]) -> Bool {
  is_allowed(state => for each_span in spans { state.put_parcel(red, Parcel { span: each_span }) })
}

test "parcels can't leave a gap or overlap" {
  expect may_put([span(0, 7), span(7, 600)])
  expect not may_put([
    each(span(0, 7), span(7, 600), span(0, 601), span(600, 1_199), span(600, 1_201)),
  ])
  expect not is_allowed(state => state.parcels.remove(part_key(red, 600)))
  expect not is_allowed(state => state.submissions.put(("red", 2), Submission {
    fingerprint: [0; 32],
    piece_count: 1,
    omission_count: 0,
  }))
}

test "a listing can't be changed" {
  expect not is_allowed(state => state.pages.put(part_key(red, 0), Page { pieces: [] }))
}

test "a submission can't be marked complete early" {
  expect is_allowed([span(0, 600)], state => { _ = state.send(red, span(600, 1_200)) })

  expect not is_allowed([span(0, 600)], state => state.count_verified(red, 600, now))
}

test "what's stored or complete stays so" {
  expect not is_allowed([span(0, 600)], state => state.put_parcel(red, Parcel {
    span: span(0, 600),
  }))

  expect not is_allowed([span(0, 600), span(600, 1_200)], state => {
    state.submissions.put(key(red), Submission {
      fingerprint: [0; 32],
      piece_count: 1_200,
      omission_count: 0,
    })
  })
}
