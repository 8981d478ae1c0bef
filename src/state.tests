import random
import ./samples { tiny_files }

const red = SubmissionId { team: "red", number: 1 }
const now = Moment.epoch()
const pack = PackName("pack")

fn span(first: Size, end: Size) -> Span { Span { first, end } }

test "the parcels of a submission hold its whole listing, in order" {
  listing = Listing(tiny_files(each(0, 1, page_size, 2_500)))
  var state = State {}
  expect state.submit("red", listing, now) == red
  expect state.plan(red).flat_map(parcel => state.contents(red, parcel.span)) == listing.pieces
}

test "whichever files are bad, and in whatever order parcels are sent, just those are blocked" (
  count: u8,
  bad: Set<u8>,
  order: u64,
) {
  var state = State {}, rng = random.new(order)
  _ = state.submit("red", Listing(tiny_files(count)), now)
  loop {
    open = state.plan(red).filter(parcel => parcel.progress is :waiting | :retry)
    next = rng.choice(open)?.span else break
    if bad.any(index => next.first <= index < next.end) {
      _ = state.record_failure(red, next, :changed)
    } else {
      expect state.store_parcel(red, next, pack, now)
    }
  }

  plan = state.plan(red)
  for index in 0..count {
    holders = plan.filter(parcel => parcel.span.first <= index < parcel.span.end)
    expect holders.map(parcel => parcel.progress)
      == [if bad.has(index) { :blocked(:changed) } else { :stored }]
  }

  expect (state.submission(red).completed_at is none) == bad.any(index => index < count)
}

// ## The rules, broken on purpose

// Returns whether the rules allow this edit to a submission whose parcels are 0-600 and 600-1200.
fn is_allowed(stored: [Span] = [], make_edit: fn(edit State) fails Rejection) -> Bool {
  var before = State {}
  _ = before.submit("red", Listing(tiny_files(1_200)), now)
  for each_span in stored { _ = before.store_parcel(red, each_span, pack, now) }

  var after = copy before, tx = saved_state.fake_tx("", Moment.epoch())
  make_edit(edit after)
  saved_state.run_rules(before, after, edit tx)
  tx.broken_rule is none
}

fn may_put(spans: [Span]) -> Bool {
  is_allowed(state => for each_span in spans { state.put_parcel(red, Parcel { span: each_span }) })
}

test "parcels can't leave a gap or overlap" {
  expect may_put([span(0, 7), span(7, 600)])
  expect not may_put([
    each(span(0, 7), span(7, 600), span(0, 601), span(600, 1_199), span(600, 1_201)),
  ])
  expect not is_allowed(state => state.parcels.remove(part_key(red, 600)))
  expect not is_allowed(state => state.submissions.put(("red", 2), Submission {
    piece_count: 1,
    omission_count: 0,
  }))
}

test "a listing can't be changed" {
  expect not is_allowed(state => state.pages.put(part_key(red, 0), Page { pieces: [] }))
}

test "a submission can't be marked complete early" {
  expect is_allowed([span(0, 600)], state => {
    _ = state.store_parcel(red, span(600, 1_200), pack, now)
  })

  expect not is_allowed([span(0, 600)], state => state.count_verified(red, 600, now))
}

test "what's stored or complete stays so" {
  expect not is_allowed([span(0, 600)], state => state.put_parcel(red, Parcel {
    span: span(0, 600),
  }))

  expect not is_allowed([span(0, 600), span(600, 1_200)], state => {
    state.submissions.put(key(red), Submission { piece_count: 1_200, omission_count: 0 })
  })
}
