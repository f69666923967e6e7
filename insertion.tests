// Where the gaps go as keys are inserted: evenly, or to a cluster. Also what that costs in moves.

import random
import ./helpers/steps { Way, ways_to_remove_many }
import ./helpers/windows { kept_free, meets_limit, smallest_fit }

// Keys that rise or fall by one.
data Stream { next: Int, step: Int }

fn Stream.put(edit self, edit map: IntMap, count: Size) {
  for _ in 0..count {
    map.put(@next, 0)
    @next += @step
  }
}

// How many more of its keys go in before the count of moves changes.
fn Stream.room(take self, take map: IntMap) -> Int {
  var room = 0
  moves = map.moves
  loop {
    @put(edit map, 1)
    if map.moves != moves { return room }
    room += 1
  }
}

// The last of these removals respreads the segment of 500,239,000 and the one after it.
fn thin_million(edit map: IntMap) {
  for key in 500_244_000..=500_452_000 by 1000 { map.remove(key) }
}

// An evenly spread map of 2 to 16 segments, which may be narrow or wide, and nearly empty or full.
fn drawn_map(edit rng: random.Rng) -> IntMap {
  width = if rng.chance(0.5) { 64 } else { 32 * rng.between(3, 9) }
  shape = Shape { height: rng.between(1, 4), width }
  var map = thousands(rng.between((width / 2 - 16) << shape.height, (width - 16) << shape.height))
  map.resize(shape, [])
  map
}

// It starts between any two of the map's keys, or beyond them all.
fn drawn_stream(edit rng: random.Rng, map: IntMap) -> Stream {
  Stream { next: 1000 * rng.between(0, map.size) - 500, step: if rng.chance(0.5) { 1 } else { -1 } }
}

// The fewest entries that can be in the same segment as the one of this rank. It tries every way to
// halve a window that's even, or that keeps both halves as dense as the window itself has to be.
fn fewest_beside(rank: Int, total: Int, level: Int, shape: Shape) -> Int {
  if level == 0 { return total }
  var fewest = total
  for left in 0..=total {
    (smaller, larger) = (min(left, total - left), max(left, total - left))
    is_allowed = larger - smaller <= 1
      or (meets_limit(2 * smaller, level, shape, false)
        and meets_limit(2 * larger, level, shape, true))
    if not is_allowed { continue }
    (its_rank, its_total) = if rank < left { (rank, left) } else { (rank - left, total - left) }
    fewest = min(fewest, fewest_beside(its_rank, its_total, level - 1, shape))
  }

  fewest
}

// Checks a window that has just been respread, and whose only cluster is about to get this key. It
// may be one slot short, as the room has to suit a run in either direction.
fn expect_room_for(key: Int, map: IntMap, first: Int, end: Int) {
  at = map.locate(key)
  counts = map.counts()
  total = counts[first..end].sum()
  expect first <= at.segment < end and counts[at.segment] <= total / (end - first) + 1

  // A larger window has too many layouts to try.
  if end - first <= 4 {
    follows = counts[first..at.segment].sum() + at.slot - map.spans[at.segment].start - 1
    level = (end - first).trailing_zeros()
    expect counts[at.segment] <= fewest_beside(follows, total, level, map.shape) + 1
  }
}

// What follows checks that the spread is even when there's no cluster.

test "scattered insertions leave each respread window even" {
  var map = IntMap.new(), rng = random.new(1), respreads = 0
  while map.size < 50_000 {
    key = rng.below(1 << 40)
    var counts = map.counts()
    segment = map.locate(key).segment
    counts[segment] += 1
    capacity = map.capacity()
    map.put(key, 0)

    // In a small array, a few keys can land together by chance.
    if counts.size < 16 { continue }
    (first, end) = if map.capacity() > capacity {
      (0, map.counts().size)
    } else {
      smallest_fit(counts, map.shape, segment, true)
    }

    window = map.counts()[first..end].list()
    expect (try window.max()) - (try window.min()) <= 1
    respreads += Int(end - first > 1)
  }

  expect respreads >= 20
}

test "scattered insertions leave a large array even, up to its limit and when it grows" {
  set_time_limit(120s)

  width = each(96, 288)
  var map = nearly_full(width, 1000), counts = map.counts(), rng = random.new(1), respreads = 0
  size = map.size
  while map.shape.width == width {
    // Removals keep it from growing until chance has overfilled many segments.
    if respreads < 100 and map.size > size {
      gone = try map.scan().at_least(rng.below(size - 100) * large_spacing).first()
      counts[map.locate(gone.key).segment] -= 1
      map.remove(gone.key)
    }

    key = rng.below(size * large_spacing)
    segment = map.locate(key).segment
    counts[segment] += 1
    map.put(key, 0)
    grew = map.shape.width > width
    (first, end) = if grew { (0, 1024) } else { smallest_fit(counts, map.shape, segment, true) }
    for inside in first..end { counts[inside] = map.spans[inside].size() }
    expect (try counts[first..end].max()) - (try counts[first..end].min()) <= 1
    respreads += Int(end - first > 1)
  }

  expect respreads >= 100
}

test "a map of one segment is spread evenly when it grows" {
  var map = IntMap.new()
  for key in 0..48 { map.put(key, 0) }
  expect map.capacity() == 64 and run_sizes(map) == [48]
  map.put(48, 0)
  expect map.capacity() == 128 and run_sizes(map) == [24, 25]
}

test "replacing a value makes no cluster" {
  var map = thousands(1_000_000)
  for value in 0..each(0, 100) { map.put(500_239_000, value) }
  thin_million(edit map)
  expect Stream { next: 500_239_001, step: 1 }.room(map) == 148
}

// What follows checks the room that a cluster of single puts gets.

test "the most room is left where the insertions cluster" {
  step = each(1, -1)
  center = each(0, 500_000_000, 2_000_000_000)
  var map = map_of(List.filled_by(2000, i => (i + 1) * 700_001)), key = center
  while map.capacity() == 4096 {
    key += step
    map.put(key, 0)
  }

  // An even spread would give each segment 24 entries.
  expect map.counts()[map.locate(key + step).segment] <= 16
}

test "a nearly full large array leaves room at a cluster, and none to spare elsewhere" {
  set_time_limit(120s)

  width = each(160, 512)
  step = each(1, -1)
  var map = nearly_full(width, 3000)
  var key = map.size / 3 * large_spacing + large_spacing / 2
  while map.shape.width == width {
    key += step
    map.put(key, 0)
  }

  // It has just grown. Its other half has no cluster, and so is even, and as full as it may be.
  counts = map.counts()
  expect counts[map.locate(key + step).segment] <= map.shape.width / 4
  far = counts[counts.size / 2..]
  expect (try far.max()) - (try far.min()) <= 1
  expect map.shape.width - (try far.min()) <= kept_free(map.shape) + 1
}

// An even spread leaves room for 16.
test "a run that overfills its segment gets extra room, whether it rises or falls" {
  var map = thousands(1000)
  var stream = each(Stream { next: 59_999, step: -1 }, Stream { next: 59_001, step: 1 })
  stream.put(edit map, 33)
  expect map.moves == 0
  stream.put(edit map, 1)
  expect map.moves > 0 and stream.room(map) > 16
}

test "wherever a run lies, each respread gives its next key all the room that it can" (seed: u64) {
  var rng = random.new(Int.wrap(seed)), map = drawn_map(edit rng)
  var stream = drawn_stream(edit rng, map), respreads = 0
  for count in 1..=400 {
    segment = map.locate(stream.next).segment
    shape = map.shape
    var counts = map.counts()
    counts[segment] += 1
    stream.put(edit map, 1)
    (first, end) = if map.shape != shape {
      (0, map.spans.size)
    } else {
      smallest_fit(counts, shape, segment, true)
    }

    // A map that starts at its limit grows before the run is a cluster.
    if end - first > 1 and count >= 8 {
      expect_room_for(stream.next, map, first, end)
      respreads += 1
    }
  }

  expect respreads >= 1
}

// What follows checks the room that a batch's clusters get.

// The room after a batch of 500 keys in a row, which also has these keys.
fn room_after_batch_with(strays: List<Int>) -> Int {
  var map = thousands(1_000_000)
  map.put_all(numbered(List.filled_by(500, i => 500_010_001 + i) + strays))
  Stream { next: 500_010_501, step: 1 }.room(map)
}

test "a batch's room goes at its highest key in the segment" {
  expect room_after_batch_with([]) == 67
  expect room_after_batch_with([500_200_001]) == 3
}

test "a batch leaves room at a cluster whose window is inside another's" {
  (on_left, on_right) = each((1500, 200), (200, 1500))
  var map = map_of(List.filled_by(26_000, i => i * 10_000))
  left = List.filled_by(on_left, i => 1_000_001 + i)
  right = List.filled_by(on_right, i => 8_000_001 + i)
  map.put_all(numbered(left + right))

  // An even spread of the larger window would give each segment 52 entries.
  for next_key in [1_000_001 + on_left, 8_000_001 + on_right] {
    expect map.counts()[map.locate(next_key).segment] <= 16
  }
}

// Each run overfills its segment, and has over 16 times its share of the batch. How much room it
// gets depends on the limits and on the other runs, but it's more than the segments beside it have,
// unless they're all nearly empty.
test "a batch leaves room at each of its clusters, however they lie" (seed: u64) {
  var map = map_of(List.filled_by(26_000, i => i * 10_000)), rng = random.new(Int.wrap(seed))
  var keys = List<Int>(), run_ends = List<Int>(), start = rng.below(20_000) * 10_000
  for _ in 0..rng.between(2, 5) {
    start += rng.between(100, 1000) * 10_000
    size = rng.between(150, 1500)
    keys.extend(List.filled_by(size, i => start + 1 + i))
    run_ends.push(start + size)
  }

  map.put_all(numbered(keys))
  counts = map.counts()
  for key in run_ends {
    segment = map.locate(key).segment
    fullest = try counts.chunk(segment / 4, 4).max()
    expect counts[segment] < fullest - 1 or fullest <= 16
  }
}

// What follows checks that a cluster keeps its room as keys near it are removed.

fn room_after_falling_keys(count: Size) -> Int {
  var map = thousands(1_000_000), stream = Stream { next: 500_239_999, step: -1 }
  stream.put(edit map, count)
  thin_million(edit map)
  stream.room(map)
}

test "falling keys get room when removals respread them, if they're a cluster" {
  expect room_after_falling_keys(7) == 145
  expect room_after_falling_keys(8) >= 200
}

test "removing keys that aren't there leaves a cluster its room" {
  var map = thousands(1_000_000), stream = Stream { next: 500_239_001, step: 1 }
  stream.put(edit map, 8)
  for n in 1..=each(0, 100) { map.remove(500_000_000 + n) }
  thin_million(edit map)
  expect stream.room(map) == 247
}

fn room_in_million_without(keys: [Int], way: Way) -> Int {
  var map = thousands(1_000_000), stream = Stream { next: 500_239_001, step: 1 }
  stream.put(edit map, 8)
  way.remove(edit map, keys)
  thin_million(edit map)
  stream.room(map)
}

test "a cluster keeps its room when a key below it is removed singly" {
  room = room_in_million_without([500_000_000], :singly)
  expect room >= 200 and room == room_in_million_without([500_000_000], :batch)
}

test "a cluster keeps its room when its own keys are removed singly" {
  own = List.filled_by(8, i => 500_239_001 + i)
  room = room_in_million_without(own, :singly)
  expect room >= 200 and room == room_in_million_without(own, :range)
}

fn room_in_thousand_without_0(way: Way) -> Int {
  var map = thousands(1000), stream = Stream { next: 27_001, step: 1 }
  stream.put(edit map, 8)
  way.remove(edit map, [0])
  for key in 31_000..=54_000 by 1000 { map.remove(key) }
  stream.room(map)
}

test "a cluster in a small array keeps its room when a key below it is removed singly" {
  room = room_in_thousand_without_0(:singly)
  expect room >= 50 and room == room_in_thousand_without_0(:batch)
}

// The range ends before the cluster, inside it, or beyond its whole segment.
test "a cluster in a window that a range thins gets room where its next key goes" {
  beyond = each(-10, 0, 300)
  var map = nearly_full(288, 9000)
  start = map.entries_in(518)[150].key
  for n in 1..=10 { map.put(start + n, 0) }
  before = copy map
  last = start + 5 + beyond * large_spacing
  map.remove_range(:inclusive(last - 750 * large_spacing), :inclusive(last))
  (first, end) = try expect_put_right_once(before, map).first()
  even_share = map.counts()[first..end].sum() / (end - first)
  expect map.counts()[map.locate(start + 11).segment] <= even_share * 2 / 3
}

// Removes keys from around a cluster, and from among its own, until a respread or a resize takes in
// its segment.
test "whichever calls remove keys near a cluster, its next key gets all the room that it can" (
  seed: u64,
) {
  var rng = random.new(Int.wrap(seed)), map = drawn_map(edit rng)
  var stream = drawn_stream(edit rng, map)
  shape = map.shape
  stream.put(edit map, 8)
  if map.shape != shape { stream.put(edit map, 8) }  // It grew, so the cluster starts again.
  var by_batches = copy map
  loop {
    segment = map.locate(stream.next).segment
    near = map.entries_in((segment + rng.between(-1, 1)).clamp(0, map.spans.size - 1))
    way = if rng.chance(0.7) { Way.singly } else { ways_to_remove_many[rng.below(3)] }
    count = if way is :singly { 1 } else { rng.between(1, map.shape.width / 4) }
    keys = near[rng.below(near.size)..].first_items(count).map(entry => entry.key)
    before = copy map
    way.remove(edit map, keys)
    Way.batch.remove(edit by_batches, keys)
    expect map.counts() == by_batches.counts()
    if map.moves == before.moves and not was_resized(before, map) { continue }
    for (first, end) in expect_put_right_once(before, map) {
      if was_resized(before, map) or first <= segment < end {
        expect_room_for(stream.next, map, first, end)
        return
      }
    }
  }
}

// What follows checks that insertions cost few moves.

// An even spread takes several times as many.
test "clustered insertions cost few moves" {
  sources = each(1, 5)
  step = each(1, -1)
  var map = IntMap.new()
  for n in 0..20_000 { map.put(((n % sources) << 32) + n * step, 0) }
  expect map.moves <= 15 * map.size
}

// The middle of the widest span of unused keys in a segment, if a burst would fit there.
fn opening(entries: [Entry<Int, Int>]) -> Int? {
  spans = List.filled_by(entries.size - 1, i => (entries[i].key, entries[i + 1].key))
  (low, high) = try spans.max_by(((low, high)) => high - low)
  if high - low > 24 { (low + high) / 2 } else { none }
}

fn opening_in_fullest_segment(map: IntMap) -> Int {
  for segment in map.counts().sorted_indexes((a, b) => a > b) {
    if opening(map.entries_in(segment)) is some(key) { return key }
  }

  panic("no segment has an opening")
}

// Each burst of 12 keys earns room, and then the insertions move to wherever the array is most
// crowded.
fn outwit_the_guesses(edit map: IntMap, bursts: Size) {
  for _ in 0..bursts {
    start = opening_in_fullest_segment(map)
    for n in 0..12 { map.put(start + n, 0) }
  }
}

test "insertions that outwit the guesses still cost under log² n moves each" {
  var map = map_of(List.filled_by(1000, i => i << 40))
  outwit_the_guesses(edit map, 1000)
  expect map.size == 13_000 and map.moves <= 13 * 13 * map.size
}

// A respread buys as many insertions as it leaves gaps, and this array has a quarter of a small
// one's.
test "outwitting the guesses in a nearly full large array costs under 2 log² n moves each" {
  set_time_limit(120s)

  var map = nearly_full(288, 6000)
  before = map.moves
  outwit_the_guesses(edit map, 500)
  expect map.shape.width == 288 and map.moves - before <= 2 * 18 * 18 * 6000
}
