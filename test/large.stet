// Takes a map up to millions of entries and back down to none, through every kind of edit, and
// compares it with the standard SortedMap. The other tests never reach windows this large.

import gapped { Entry, GappedMap }
import random
import sorted { SortedMap }

const keys_per_phase = 400_000

type Pair { map: GappedMap<Int, Int>, reference: SortedMap<Int, Int>, edits: Int = 0 }

fn insist(holds: Bool) {
  if not holds { panic("the map differs from the reference") }
}

fn Pair.put(edit self, key: Int) {
  @edits += 1
  insist(@map.put(key, @edits) == @reference.put(key, @edits))
}

fn Pair.put_all(edit self, keys: [Int]) {
  var batch = List<Entry<Int, Int>>(), added = 0
  for key in keys {
    @edits += 1
    batch.push(Entry { key, value: @edits })
    added += Int(@reference.put(key, @edits) is none)
  }

  insist(@map.put_all(batch) == added)
}

fn Pair.remove(edit self, key: Int) {
  insist(@map.remove(key) == @reference.remove(key))
  insist(@map.capacity() <= max(64, 4 * @map.size))
}

// Takes the keys that one call has removed out of the reference, one at a time.
fn Pair.follow(edit self, keys: [Int], remove_many: fn(edit GappedMap<Int, Int>) -> Size) {
  moves = @map.moves
  var expected = 0
  for key in keys { expected += Int(@reference.remove(key) is not none) }
  insist(remove_many(edit @map) == expected and @map.moves - moves <= @map.size)
  insist(@map.capacity() <= max(64, 4 * @map.size))
}

// Empties the map by ever larger stretches, which go in each of the three ways in turn. New keys
// keep arriving in clusters, which the next stretch may take.
fn Pair.drain(edit self, edit rng: random.Rng) {
  places = @reference.keys()
  for round in 1..=240 {
    low = places[rng.below(places.size)]
    var stretch = List<Int>()
    for entry in @reference.iter().at_least(low) {
      stretch.push(entry.key)
      if stretch.size >= round * round / 2 { break }
    }

    high = stretch.last() else low - 1
    most = stretch.filter(key => key % 16 != 0)
    match round % 3 {
      0 => @follow(stretch, (edit map) => map.remove_range(:inclusive(low), :inclusive(high)))
      1 => @follow(most, (edit map) => map.remove_all(most))
      else => @follow(most, (edit map) => {
        map.remove_where(:inclusive(low), :inclusive(high), (key, _) => key % 16 != 0)
      })
    }

    for n in 0..20 { @put(high + n) }
    @compare_range(low, 1000)
    if round % 80 == 0 { @compare("{round} removals of many") }
  }

  @follow(@reference.keys(), (edit map) => map.remove_range(:open, :open))
}

// The reference takes all the old keys out, and then puts the new ones in, unless one is taken.
// Returns whether the keys changed.
fn Pair.change_keys(edit self, low: Int, high: Int, mapping: fn(Int) -> Int) -> Bool {
  was = @reference.iter().at_least(low).at_most(high).map((key, value) => (key, value))
  for (key, _) in was { _ = @reference.remove(key) }
  new_keys = Set.of(was.map(((key, _)) => mapping(key)))
  clashes = new_keys.size < was.size or new_keys.any(key => @reference.has(key))
  for (key, value) in was {
    _ = @reference.put(if clashes { key } else { mapping(key) }, value)
  }

  count = @map.change_keys(:inclusive(low), :inclusive(high), mapping) catch _ { -1 }
  insist(count == if clashes { -1 } else { was.size })
  insist(@map.capacity() <= max(64, 4 * @map.size))
  not clashes
}

// Spreads the keys out, and then changes ever larger stretches of them. In turn they stay in order,
// are reversed, land among other entries, and are rounded so that they clash.
fn Pair.restate(edit self, edit rng: random.Rng) {
  places = @reference.keys().map(key => key << 10)
  moves = @map.moves
  insist(@change_keys(Int.min_value(), Int.max_value(), key => key << 10) and @map.moves == moves)
  var changes = [0; 4]
  for round in 1..=120 {
    stretch = places[rng.below(places.size)..].first_items(round * round * round / 8 + 2)
    (low, high) = (stretch[0], stretch[stretch.size - 1])
    offset = places[rng.below(places.size)] - low + round
    changes[round % 4] += Int(@change_keys(low, high, key => match round % 4 {
      0 => key + 1
      1 => low + high - key
      2 => key + offset
      else => key >> 20
    }))

    @compare_range(low, 1000)
    @compare_range(high, 1000)
    if round % 60 == 0 { @compare("{round} changes of keys") }
  }

  insist(changes[..3].all(count => count >= 20) and changes[3] <= 10)
}

// Compares the range that starts at `low` and has `count` entries, or all that are left.
fn Pair.compare_range(self, low: Int, count: Size) {
  var expected = List<Entry<Int, Int>>()
  for entry in @reference.iter().at_least(low) {
    expected.push(Entry { key: entry.key, value: entry.value })
    if expected.size == count { break }
  }

  scan = @map.scan().at_least(low).at_most(expected.last()?.key else low)
  var by_runs = List<Entry<Int, Int>>()
  for run in scan.runs() { by_runs.extend(run) }
  insist(scan.list() == expected and by_runs == expected and scan.count() == expected.size)
  insist(scan.first() == expected.first() and scan.last() == expected.last())
}

// The nth key of a scattered source, of fifty rising streams, or of timestamps that arrive late.
fn next_key(edit rng: random.Rng, source: Int, n: Int) -> Int {
  match source {
    0 => rng.below(1 << 30)
    1 => ((1 + rng.below(50)) << 32) + n
    else => (1 << 40) + n + rng.below(1000)
  }
}

// Keeps the map near its size while all of its entries are replaced, and reads it as it goes.
fn Pair.churn(edit self, edit rng: random.Rng) {
  var keys = @reference.keys(), oldest = 0
  size = keys.size
  while oldest < size {
    source = rng.below(3)
    batch = List.filled_by(rng.between(100, 1000), i => next_key(edit rng, source, keys.size + i))
    @put_all(batch)
    keys.extend(batch)
    for _ in batch {
      key = next_key(edit rng, rng.below(3), keys.size)
      @put(key)
      keys.push(key)
    }

    while @map.size > size {
      @remove(keys[rng.between(oldest, keys.size - 1)])
      @remove(keys[oldest])
      oldest += 1
    }

    for _ in 0..20 {
      key = keys[rng.between(oldest, keys.size - 1)]
      insist(@map.get(key) == @reference.get(key))
      @compare_range(key, rng.between(10, 1000))
    }
  }
}

fn Pair.compare(self, phase: Str) {
  var scan = @map.scan()
  for (key, value) in @reference.pairs() {
    insist(scan.next() == Entry<Int, Int> { key, value } and @map.get(key) == value)
  }

  insist(scan.next() is none and @map.size == @reference.size)
  Console.print("{phase}: {@map.size} entries in {@map.capacity()} slots")
}

fn main() {
  var pair = Pair { map: GappedMap.new(), reference: SortedMap.new() }, rng = random.new(1)
  pair.put_all(List.filled_by(keys_per_phase, _ => rng.below(1 << 30)))
  pair.compare("one batch")

  for _ in 0..keys_per_phase { pair.put(rng.below(1 << 30)) }
  pair.compare("scattered")

  for n in 0..keys_per_phase { pair.put((rng.below(20) << 25) + n) }
  pair.compare("twenty rising streams")

  for n in 0..keys_per_phase { pair.put(-n) }
  pair.compare("falling")

  for _ in 0..keys_per_phase / 2000 {
    low = rng.below(1 << 30)
    width = 1 << rng.between(8, 30)
    pair.put_all(List.filled_by(rng.below(4000), _ => low + rng.below(width)))
  }

  pair.compare("wide and narrow batches")

  pair.churn(edit rng)
  pair.compare("steady churn")

  var drained = copy pair, its_rng = random.new(2)
  drained.drain(edit its_rng)
  drained.compare("emptied by removals of many")

  var restated = copy pair
  restated.restate(edit its_rng)

  var keys = pair.reference.keys()
  middle = keys.size / 2
  for key in keys[..middle] { pair.remove(key) }
  pair.compare("the lower half removed")

  rng.shuffle(edit keys[middle..])
  for key in keys[middle..] { pair.remove(key) }
  pair.compare("the rest removed")
}
