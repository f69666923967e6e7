// Keeps a map beside the standard SortedMap, and panics as soon as the two differ. The scripts in
// this folder share it.

import gapped { Entry, GappedMap }
import sorted { SortedMap }

pub type Pair<K: Plain + Key + Ordered, V: Plain + Equal> {
  pub map: GappedMap<K, V>,
  pub reference: SortedMap<K, V>,
  // How many entries have been put, singly or in batches.
  pub readonly puts: Int = 0,
}

pub fn insist(holds: Bool, what: Str) {
  if not holds { panic("{what} differs from the reference") }
}

pub fn Pair.new() -> Pair<K, V> { Pair { map: GappedMap.new(), reference: SortedMap.new() } }

pub fn Pair.put(edit self, entry: Entry<K, V>) {
  @puts += 1
  insist(@map.put(entry.key, entry.value) == @reference.put(entry.key, entry.value), "a put")
  @check_size()
}

pub fn Pair.put_all(edit self, take batch: List<Entry<K, V>>) {
  @puts += batch.size
  var added = 0
  for entry in batch { added += Int(@reference.put(entry.key, entry.value) is none) }
  insist(@map.put_all(batch) == added, "a batch")
  @check_size()
}

pub fn Pair.remove(edit self, key: K) {
  insist(@map.remove(key) == @reference.remove(key), "a removal")
  @check_size()
}

// Takes these keys out of the reference one at a time, and has `call` take them out of the map.
pub fn Pair.remove_by(edit self, keys: [K], call: fn(edit GappedMap<K, V>) -> Size) {
  moves = @map.moves
  var expected = 0
  for key in keys { expected += Int(@reference.remove(key) is not none) }
  insist(call(edit @map) == expected, "the number removed")
  if @map.moves - moves > @map.size { panic("a removal moved more entries than it left") }
  @check_size()
}

pub fn Pair.check_size(self) {
  insist(@map.size == @reference.size, "the size")
  if @map.capacity() > max(64, 4 * @map.size) {
    panic("{@map.size} entries have {@map.capacity()} slots")
  }
}

// Compares a whole scan, and a lookup of each key.
pub fn Pair.compare_all(self) {
  var scan = @map.scan()
  for (key, value) in @reference.pairs() {
    insist(scan.next() == Entry<K, V> { key, value }, "a scan")
    insist(@map.get(key) == value, "a lookup")
  }

  insist(scan.next() is none, "a scan's end")
  @check_size()
}

// Compares each way to read the range between two keys, which needn't be in the map.
pub fn Pair.compare_range(self, low: K, high: K) {
  insist(@map.get(low) == @reference.get(low), "a lookup")

  closed =
    @reference.iter().at_least(low).at_most(high).map((key, value) => Entry<K, V> { key, value })
  scan = @map.scan().at_least(low).at_most(high)
  var by_runs = List<Entry<K, V>>()
  for run in scan.runs() { by_runs.extend(run) }
  insist(scan.list() == closed and by_runs == closed and scan.count() == closed.size, "a range")
  insist(scan.first() == closed.first() and scan.last() == closed.last(), "a range's end")

  open = closed.filter(entry => low < entry.key < high)
  insist(@map.scan().greater_than(low).less_than(high).list() == open, "an open range")
}

pub fn Pair.compare(self, low: K, high: K) {
  @compare_all()
  @compare_range(low, high)
}
