// Takes a map up to millions of entries and back down to none, through every kind of edit, and
// compares it with the standard SortedMap. The other tests never reach windows this large.

import gapped { Entry, GappedMap }
import random
import sorted { SortedMap }

const keys_per_phase = 400_000

type Pair { map: GappedMap<Int, Int>, reference: SortedMap<Int, Int>, edits: Int = 0 }

fn insist(holds: Bool) {
  if not holds { panic("the map differs from the reference") }
}

fn Pair.put(edit self, key: Int) {
  @edits += 1
  insist(@map.put(key, @edits) == @reference.put(key, @edits))
}

fn Pair.put_all(edit self, keys: [Int]) {
  var batch = List<Entry<Int, Int>>(), added = 0
  for key in keys {
    @edits += 1
    batch.push(Entry { key, value: @edits })
    added += Int(@reference.put(key, @edits) is none)
  }

  insist(@map.put_all(batch) == added)
}

fn Pair.remove(edit self, key: Int) {
  insist(@map.remove(key) == @reference.remove(key))
  insist(@map.capacity() <= max(64, 4 * @map.size))
}

fn Pair.compare(self, phase: Str) {
  var scan = @map.scan()
  for (key, value) in @reference.pairs() {
    insist(scan.next() == Entry<Int, Int> { key, value } and @map.get(key) == value)
  }

  insist(scan.next() is none and @map.size == @reference.size)
  Console.print("{phase}: {@map.size} entries in {@map.capacity()} slots")
}

fn main() {
  var pair = Pair { map: GappedMap.new(), reference: SortedMap.new() }, rng = random.new(1)
  pair.put_all(List.filled_by(keys_per_phase, _ => rng.below(1 << 30)))
  pair.compare("one batch")

  for _ in 0..keys_per_phase { pair.put(rng.below(1 << 30)) }
  pair.compare("scattered")

  for n in 0..keys_per_phase { pair.put((rng.below(20) << 25) + n) }
  pair.compare("twenty rising streams")

  for n in 0..keys_per_phase { pair.put(-n) }
  pair.compare("falling")

  for _ in 0..keys_per_phase / 2000 {
    low = rng.below(1 << 30)
    width = 1 << rng.between(8, 30)
    pair.put_all(List.filled_by(rng.below(4000), _ => low + rng.below(width)))
  }

  pair.compare("wide and narrow batches")

  var keys = pair.reference.keys()
  middle = keys.size / 2
  for key in keys[..middle] { pair.remove(key) }
  pair.compare("the lower half removed")

  rng.shuffle(edit keys[middle..])
  for key in keys[middle..] { pair.remove(key) }
  pair.compare("the rest removed")
}
