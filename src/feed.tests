// Large events list quarters or halves of a full page. So drawn sizes add up to 5,000 exactly, or
// miss it by one, far more often than any others would.
const quarter = 1_250
const half = 2_500

type Quarters = Int where 0 <= it <= 2
type Halves = Int where 0 <= it <= 2
type Few = Int where 0 <= it <= 1
type Repeats = Int where 1 <= it <= 110

type Run =
  | small(Repeats, pauses: Few)
  | large(pauses: Quarters, restores: Quarters)
  | removal(removed: Halves)

type Runs = List<Run> where it.size <= 8

fn some_ids(count: Int) -> PackedIds { PackedIds(List.filled(count, "id")) }

// Adds an event that lists so many ids, and returns their total.
fn Feed.add_sized(edit self, pauses: Int, restores: Int, removed: Int = 0) -> Int {
  @last_seq += 1
  @events.insert(@last_seq, Event {
    at: Moment.epoch(),
    customer: "acme",
    cause: :booking,
    limits: Limits {},
    pauses: some_ids(pauses),
    restores: some_ids(restores),
    removed: some_ids(removed),
  })

  pauses + restores + removed
}

test "any feed is read to its end, in pages as full as 100 events and 5,000 ids allow" (
  runs: Runs,
) {
  var feed = Feed(), sizes = List<Int>()
  for run in runs {
    match run {
      :small(repeats, pauses) => for _ in 0..repeats { sizes.push(feed.add_sized(pauses, 0)) }
      :large(pauses, restores) => sizes.push(feed.add_sized(pauses * quarter, restores * quarter))
      :removal(removed) => sizes.push(feed.add_sized(0, 0, removed * half))
    }
  }

  var seen = 0
  while seen < sizes.size {
    page = feed.page(seen, Moment.epoch()) else panic("nothing has expired")
    end = seen + page.size
    expect 1 <= page.size <= 100 and sizes[seen..end].sum() <= 5_000
    expect page.map(((seq, _)) => seq) == List.filled_by(page.size, i => seen + 1 + i)
    expect end == sizes.size or page.size == 100 or sizes[seen..end + 1].sum() > 5_000
    seen = end
  }

  expect feed.page(seen, Moment.epoch()) is some([])
}
