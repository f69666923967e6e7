import random

const whole = Window { first: 0, level: 6 }

fn of_64_segments() -> Clusters {
  var clusters = Clusters.new()
  clusters.resize(64)
  clusters
}

fn Clusters.insert(edit self, segment: Size, times: Int = 1) {
  for _ in 0..times {
    @advance(1)
    @record(segment, 1, 5, 1)
  }
}

// The ranks of each spot's two entries.
fn Clusters.ranks(self) -> List<(Int, Int)> { @spots.map(spot => (spot.previous, spot.latest)) }

// The spots, supposing that each segment has ten entries.
fn Clusters.found(edit self) -> List<(Int, Int)> {
  @find_spots(whole, List.filled(64, Span { start: 0, end: 10 }))
  @ranks()
}

test "eight insertions in one place are a cluster, and seven aren't" {
  var clusters = of_64_segments()
  clusters.insert(3, 7)
  expect clusters.found() == []
  clusters.insert(3)
  expect clusters.found() == [(34, 35)]
}

test "clusters that take turns are all found" {
  var clusters = of_64_segments()
  for _ in 0..8 {
    for segment in [60, 1, 30] { clusters.insert(segment) }
  }

  expect clusters.found() == [(14, 15), (304, 305), (604, 605)]
}

test "a busier cluster has a heavier spot" {
  var clusters = of_64_segments()
  for _ in 0..100 {
    clusters.insert(3, 2)
    clusters.insert(9)
  }

  expect clusters.found() == [(34, 35), (94, 95)]
  (busier, quieter) = (clusters.spots[0], clusters.spots[1])
  expect busier.earlier_weight == 0 and quieter.earlier_weight == 2 * busier.weight
  expect (10 * busier.weight / quieter.weight) == 20
}

test "a cluster fades once the insertions move on" {
  var clusters = of_64_segments()
  clusters.insert(3, 8)
  clusters.insert(9, 25)
  expect clusters.found() == [(94, 95)]
}

test "scattered insertions are no cluster, singly or in a batch" {
  var clusters = of_64_segments(), rng = random.new(1)
  for _ in 0..2000 {
    clusters.insert(rng.below(64))
    expect clusters.found() == []
  }

  clusters.advance(64 * 20)
  for segment in 0..64 { clusters.record(segment, 20, 5, 64 * 20) }
  expect clusters.found() == []
}

test "a cluster follows its entries through a respread, and needs one more insertion" {
  var clusters = of_64_segments()
  clusters.insert(3, 8)
  expect clusters.found() == [(34, 35)]
  clusters.follow_spots(whole, List.filled(64, 20))
  expect clusters.found() == []
  clusters.insert(1)
  expect clusters.found() == [(14, 15)]
}

// The spot of a cluster at slot 105 of a span from 100 up to 110, once these slots have gone.
fn spots_without(stretches: List<(Int, Int)>) -> List<(Int, Int)> {
  var clusters = of_64_segments()
  clusters.insert(0, 8)
  departures = stretches.map(((start, end)) => Departure { segment: 0, start, end })
  clusters.follow_departures(Span { start: 100, end: 110 }, departures)
  clusters.found()
}

test spots_without {
  [(106, 110)]                         => [(4, 5)]
  [(100, 103)]                         => [(1, 2)]
  [(100, 101), (103, 104), (107, 109)] => [(2, 3)]
  [(104, 108)]                         => [(2, 3)]
  [(100, 106)]                         => [(0, 0)]
}

test "the spots of emptied segments are at the entries before them, and in order" {
  var clusters = of_64_segments(), spans = List.filled(64, Span { start: 0, end: 10 })
  for _ in 0..8 {
    for segment in [0, 4, 5] { clusters.insert(segment) }
  }

  for segment in [0, 4, 5] { spans[segment].end = 0 }
  clusters.find_spots(whole, spans)
  expect clusters.ranks() == [(0, 0), (28, 29), (29, 29)]
}

// The size of the segment that has the entry of this rank.
fn count_at(counts: [Int], rank: Int) -> Int {
  if rank < counts[0] { counts[0] } else { count_at(counts[1..], rank - counts[0]) }
}

// A rising key would follow the cluster's latest entry, and a falling key the one before it.
test "wherever a sole cluster lies, its next key is at most one slot short of an even spread" {
  shape = density.Shape { height: 6, width: each(64, 96) }
  level = each(1, 2, 3)
  var clusters = of_64_segments(), counts = List.filled(1 << level, 0)
  clusters.insert(0, 7)
  for total in shape.limits(level).fewest..=shape.limits(level).most {
    for latest in 1..total {
      clusters.advance(1)
      clusters.record(0, 1, latest, 1)
      clusters.find_spots(whole, [Span { start: 0, end: total }])
      spread.around_spots(edit counts, level, shape, 0, total, clusters.spots)
      expect max(count_at(counts, latest - 1), count_at(counts, latest)) <= total / counts.size + 1
    }
  }
}

test "no cluster of several is cut in two, if the limits leave a choice" (seed: Int) {
  var rng = random.new(seed), clusters = of_64_segments()
  spans = List.filled_by(rng.between(2, 4), _ => Span { start: 0, end: rng.between(11, 30) })
  for segment, span in spans {
    count = rng.between(9, 11)
    clusters.advance(count)
    clusters.record(segment, count, rng.between(1, span.end - 1), count)
  }

  var counts = [0, 0]
  shape = density.Shape { height: 6, width: 64 }
  clusters.find_spots(whole, spans)
  spread.around_spots(edit counts, 1, shape, 0, density.entries_in(spans), clusters.spots)
  for spot in clusters.spots { expect spot.latest != counts[0] }
}

test "a cluster that a respread has to part goes on in both of its segments" {
  var clusters = of_64_segments()
  clusters.insert(3, 8)
  expect clusters.found() == [(34, 35)]
  clusters.follow_spots(whole, List.filled(64, 35))
  expect clusters.bursts[..3].map(burst => (burst.size, burst.offset)) == [(7, 34), (7, 0), (0, 0)]
}

test "of two clusters that a respread brings to one segment, the higher goes on" {
  var clusters = of_64_segments()
  for _ in 0..8 {
    for segment in [2, 3] { clusters.insert(segment) }
  }

  expect clusters.found() == [(24, 25), (34, 35)]
  clusters.follow_spots(whole, List.filled(64, 20))
  expect clusters.bursts[..3].map(burst => (burst.size, burst.offset)) == [(0, 0), (7, 15), (0, 0)]
}
