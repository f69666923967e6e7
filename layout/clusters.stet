// Notices where insertions cluster. This only steers where the gaps go, so a wrong guess costs time
// and never changes an answer.
//
// A segment is in a burst while it gets many times its share of the insertions, and is a cluster
// once the burst is too long to be chance. So scattered insertions leave the array evenly spread.
//
// A cluster's place is its latest entry. Between respreads, that's an offset in its segment, which
// `record` sets and `follow_departures` keeps up to date. For a respread, `find_spots` turns it
// into a `Spot` among the window's entries, spread.stet leaves room there, and `follow_spots` turns
// it back into an offset.

import ./density { Window }
import ./segments { Departure, Span }
import ./spread { Spot }

// Uniformly random keys bring a segment this many entries, at this many times its share, in fewer
// than one in ten million tries.
const cluster_size = 8
const burst_rate = 16

// Added to a burst's age, so that one lucky insertion doesn't make a young burst seem the busiest.
const settling_time = 64

// `size` insertions have gone to the segment since the clock read `start`, and the latest went to
// `offset`, which follows that entry as others are removed.
type Burst { start: Int = 0, size: Int = 0, offset: Int = 0 }

pub type Clusters {
  // Counts all the insertions.
  clock: Int = 0,
  // One for each segment.
  bursts: List<Burst> = [Burst {}],
  // The spots in a window that `find_spots` last found, in ascending order.
  pub readonly spots: List<Spot> = [],
}

pub fn Clusters.new() -> Clusters { Clusters {} }

// Call this with the size of a whole batch before recording any of it. A batch is sorted, so one
// that was counted entry by entry would seem to cluster everywhere.
pub fn Clusters.advance(edit self, insertions: Size) { @clock += insertions }

// Records that `count` of a batch's entries went to a segment, and the last of them to `offset`.
pub fn Clusters.record(edit self, segment: Size, count: Size, offset: Size, batch_size: Size) {
  longer = Burst { start: @bursts[segment].start, size: @bursts[segment].size + count, offset }
  @bursts[segment] = if @is_intense(longer) {
    longer
  } else {
    Burst { start: @clock - batch_size, size: count, offset }
  }
}

// Call this before departures leave a segment's span, since they can shift an offset a long way. If
// the latest entry goes too, the one before it takes its place.
pub fn Clusters.follow_departures(edit self, span: Span, departures: [Departure]) {
  edit burst = @bursts[departures[0].segment]
  after_latest = span.start + burst.offset + 1
  gone = departures.sum(departure => (after_latest - departure.start).clamp(0, departure.size()))
  burst.offset = max(burst.offset - gone, 0)
}

// No segment of a small array can get `burst_rate` times its share, so there it has to get all.
fn Clusters.is_intense(self, burst: Burst) -> Bool {
  rate = @bursts.size.clamp(2, burst_rate)
  i128(burst.size) * @bursts.size >= i128(@clock - burst.start) * rate
}

// A cluster's share of the recent insertions, in millionths. It leaves out the ones that
// `follow_spots` gives it as a start.
fn Clusters.weight(self, burst: Burst) -> Int {
  insertions = burst.size - (cluster_size - 1)
  1 + Int(i128(insertions) * 1_000_000 / (@clock - burst.start + settling_time))
}

// Finds the spot of each cluster in a window.
pub fn Clusters.find_spots(edit self, window: Window, spans: [Span]) {
  @spots.clear()
  var rank = 0
  for index, span in spans {
    count = span.size()
    burst = @bursts[window.first + index]
    if burst.size >= cluster_size and @is_intense(burst) {
      spread.add_spot(edit @spots, rank + min(burst.offset, count - 1), @weight(burst))
    }

    rank += count
  }
}

// Forgets the bursts of an array that has been resized, but not its spots.
pub fn Clusters.resize(edit self, segments: Size) { @bursts = List.filled(segments, Burst {}) }

// Moves the clusters to the segments that hold their spots after a respread. Each is left one
// insertion short, so a cluster that has gone quiet gets no more room. A segment follows only its
// highest spot, and a spot that was parted goes on in both of its segments.
pub fn Clusters.follow_spots(edit self, window: Window, counts: [Int]) {
  var start = 0, reached = 0
  for index, count in counts {
    end = start + count
    while reached < @spots.size and @spots[reached].previous < end { reached += 1 }
    var burst = Burst { start: @clock }
    if @spots.get(reached - 1) is some(spot) and spot.latest >= start {
      burst.size = cluster_size - 1
      burst.offset = min(spot.latest, end - 1) - start
    }

    @bursts[window.first + index] = burst
    start = end
  }
}
