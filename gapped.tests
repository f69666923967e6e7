// The helpers that several subjects' tests share, and then the tests of the map as a whole. Each
// other subject's tests are beside its code, as removal.tests is. The helpers that need nothing
// private from the map are in helpers/.

import random
import ./helpers/model { Model }
import ./helpers/steps { Call, FewSteps, Mapping, Range, Step, Steps, walk }
import ./helpers/windows { kept_free, smallest_fit }

type IntMap = GappedMap<Int, Int>

fn GappedMap.counts(self) -> List<Int> { @spans.map(span => span.size()) }

fn GappedMap.entries_in(self, segment: Size) -> [Entry<K, V>] {
  @slots[@spans[segment].start..@spans[segment].end]
}

fn keys_of(scan: Scan<Int, Int>) -> List<Int> { scan.map(entry => entry.key) }

fn run_sizes(map: IntMap) -> List<Int> { map.scan().runs().map(run => Int(run.size)) }

type CannotSave { key: Int }

// What follows makes maps.

// Gives each key a value that's above `last_value` and above those before it.
fn numbered(keys: [Int], last_value: Int = 0) -> List<Entry<Int, Int>> {
  List.filled_by(keys.size, i => Entry { key: keys[i], value: last_value + 1 + i })
}

// Each key's value is its position, from 1.
fn map_of(keys: [Int]) -> IntMap {
  var map = IntMap.new()
  map.put_all(numbered(keys))
  map
}

fn keys_below(end: Size) -> List<Int> { List.filled_by(end, key => key) }

const tens: List<Int> = [10, 20, 30, 40, 50, 60, 70, 80, 90, 100]

// The keys 0, 1,000, 2,000 and so on.
fn thousands(count: Size) -> IntMap { map_of(List.filled_by(count, i => 1000 * i)) }

// Removals leave fences that aren't keys, so a bound can fall at either end of a segment.
fn thinned_map() -> (IntMap, Model) {
  var map = IntMap.new(), model = Model {}
  for key in 0..200 { map.put(key, -key) }
  for key in 0..200 {
    if key % 4 == 2 or key % 7 == 3 { _ = model.put(key, -key) } else { map.remove(key) }
  }

  (map, model)
}

// Only a large array has wide segments, so this gives a small one the same until it's resized.
fn widened(blocks: Int, height: Int) -> IntMap {
  shape = Shape { height, width: 32 * blocks }
  size = shape.capacity() * 3 / 5
  var map = map_of(List.filled_by(size, i => i * 4096 / size))
  map.resize(shape, [])
  map
}

const large_spacing = 1 << 40

// A real array with wide segments, which has 1,024 of them. It has room for just this many more
// entries before it grows.
fn nearly_full(width: Int, room: Int) -> IntMap {
  shape = Shape { height: 10, width }
  size = shape.capacity() - 1024 * kept_free(shape) - room
  map = map_of(List.filled_by(size, i => i * large_spacing))
  expect map.shape == shape
  map
}

// Fills the gaps, and the signposts that point at them, with keys that would mislead a search: the
// lowest, the highest, and those that the steps use. No step stores the value that they're given.
fn spoil_gaps(edit map: IntMap, seed: Int) {
  var rng = random.new(seed)
  for slot in 0..32 * map.signposts.size {
    if map.spans.get(slot / map.shape.width) is some(span) and span.start <= slot < span.end {
      continue
    }

    key = [Int.min_value(), Int.max_value(), rng.below(4096)][rng.below(3)]
    if slot < map.slots.size { map.slots[slot] = Entry { key, value: -1 } }
    if slot % 32 == 0 { map.signposts[slot / 32] = key }
  }
}

// What follows checks a map, or compares it before and after a call.

fn expect_sound_segment<K: Plain + Key + Ordered, V: Plain>(map: GappedMap<K, V>, segment: Size) {
  span = map.spans[segment]
  width = map.shape.width
  expect segment * width <= span.start <= span.end <= (segment + 1) * width
  expect span.size() >= width / 8 or map.spans.size == 1
  for slot in span.start..span.end {
    key = map.slots[slot].key
    if slot % 32 == 0 { expect map.signposts[slot / 32] == key }
    if slot == span.start or slot == span.end - 1 {
      expect map.fences.segment_of(key) == segment and map.fences.encloses(segment, key)
    }

    if slot > span.start { expect map.slots[slot - 1].key < key }
  }
}

// Checks that the spans, the fences and the signposts agree with the slots.
fn expect_sound<K: Plain + Key + Ordered, V: Plain>(map: GappedMap<K, V>) {
  expect map.capacity() <= map.reserved <= max(64, 4 * map.size)
  expect map.capacity() == map.spans.size * map.shape.width or map.capacity() + map.size == 0
  expect map.spans.size == 1 << map.shape.height and map.counts().sum() == map.size
  for segment in 0..map.spans.size { expect_sound_segment(map, segment) }
}

// Checks what an edit of this key is likeliest to have broken, before a later edit can hide it.
fn expect_sound_near(map: IntMap, key: Int) {
  expect map.capacity() <= map.reserved <= max(64, 4 * map.size)
  expect_sound_segment(map, map.fences.segment_of(key))
}

fn expect_same_entries(map: IntMap, model: Model) {
  expect map.size == model.entries.size
  expect map.scan().list() == model.entries
  for entry in model.entries {
    expect map.get(entry.key) == entry.value
    expect map.get(entry.key + 1) == model.get(entry.key + 1)
  }
}

fn expect_same_layout(before: IntMap, after: IntMap) {
  expect after.slots == before.slots and after.spans == before.spans
  expect after.size == before.size and after.moves == before.moves
}

// A map from `widened` can shrink to narrow segments that have as many slots in all.
fn was_resized(before: IntMap, after: IntMap) -> Bool {
  after.capacity() != before.capacity() or after.shape != before.shape
}

// Compares the map before and after one call that added or removed these keys.
fn expect_local_change(before: IntMap, after: IntMap, keys: [Int], is_insertion: Bool) {
  needs_resize = if is_insertion {
    before.capacity() - after.size < before.spans.size * kept_free(before.shape)
  } else {
    fewest = before.capacity() / 2 - before.spans.size * kept_free(before.shape)
    before.capacity() > 64 and after.size < fewest
  }

  expect was_resized(before, after) == needs_resize
  if needs_resize { return }

  var counts = before.counts(), may_change = List.filled(counts.size, false)
  homes = Set.of(keys).keys().map(key => {
    segment = before.locate(key).segment
    counts[segment] += Int(after.has(key)) - Int(before.has(key))
    segment
  })

  var may_move = List.filled(counts.size, 0)
  for segment in Set.of(homes) {
    (first, end) = smallest_fit(counts, before.shape, segment, is_insertion)
    may_change[first..end].fill(true)
    if end - first > 1 { may_move[first..end].copy_from(before.counts()[first..end]) }
  }

  // No entry moves twice, even if it's in several of the windows.
  expect after.moves - before.moves <= may_move.sum()
  width = after.shape.width
  for segment, count in after.counts() {
    expect count <= width and (count >= width / 8 or counts.size == 1)
    if not may_change[segment] {
      expect after.spans[segment] == before.spans[segment]
      expect after.slots.chunk(segment, width) == before.slots.chunk(segment, width)
    }
  }
}

// Compares the map before and after one call that removed many. Returns the windows that had to be
// respread, as (first, end).
fn expect_put_right_once(before: IntMap, after: IntMap) -> ignorable List<(Int, Int)> {
  gone = keys_of(before.scan()).filter(key => not after.has(key))
  expect_local_change(before, after, gone, false)
  if was_resized(before, after) {
    expect after.capacity() == max(64, map_of(keys_of(after.scan())).capacity())
    expect after.moves - before.moves <= after.size
    return [(0, after.spans.size)]
  }

  staying = List.filled_by(before.spans.size, segment => {
    before.entries_in(segment).count(entry => after.has(entry.key))
  })

  var windows = List<(Int, Int)>(), movable = 0
  fits =
    List.filled_by(staying.size, segment => smallest_fit(staying, before.shape, segment, false))
  for (first, end) in Set.of(fits) {
    if fits.any(other => other != (first, end) and other.0 <= first and end <= other.1) { continue }
    expect after.counts()[first..end].sum() == staying[first..end].sum()
    if end - first > 1 {
      windows.push((first, end))
      movable += staying[first..end].sum()
    }
  }

  expect after.moves - before.moves <= movable
  windows
}

// What follows tests the map as a whole.

test "a value can be stored, found, replaced and edited in place" {
  var map = IntMap.new()
  expect map.is_empty() and map.get(1) is none and not map.has(1)
  expect map.put(1, 10) is none and map.put(1, 11) == 10
  if edit map.get(1) is some(value) { value += 1 }
  expect map.get(1) == 12 and map.has(1) and map.size == 1
}

test "keys can be tuples, or as large or small as their type allows" {
  var map = GappedMap<(Int, u8), F64>.new()
  for key in [(Int.max_value(), u8(255)), (Int.min_value(), u8(0))] { map.put(key, 0.5) }
  for n in -200..200 { map.put((n, 7), F64(n)) }
  expect map.get((Int.max_value(), 255)) == 0.5 and map.get((Int.min_value(), 0)) == 0.5
  expect map.get((-3, 7)) == -3.0 and map.get((-3, 8)) is none
}

fn expect_keys_change_alike(edit map: IntMap, edit model: Model, range: Range, mapping: Mapping) {
  before = copy map
  in_range = model.entries.map(entry => entry.key).filter(key => range.has(key))
  expected_clash = model.change_keys(key => if range.has(key) { mapping.apply(key) } else { key })
  var shown = List<Int>(), clash: Int? = none
  {
    count = map.change_keys(range.low(), range.high(), key => {
      shown.push(key)
      mapping.apply(key)
    })

    expect count == in_range.size
  } catch e {
    clash = e.key
  }

  expect shown == in_range and clash == expected_clash
  if clash is not none or in_range.is_empty() { expect_same_layout(before, map) }
}

// Makes a call on both. `value` is the last that was stored, so that each new one differs.
fn expect_call_agrees(edit map: IntMap, edit model: Model, edit value: Int, call: Call) {
  match call {
    :put(key) => {
      value += 1
      expect map.put(key, value) == model.put(key, value)
      expect_sound_near(map, key)
    }
    :put_all(keys) => {
      batch = numbered(keys, value)
      value += batch.size
      var added = 0
      for entry in batch { added += Int(model.put(entry.key, entry.value) is none) }
      expect map.put_all(batch) == added
    }
    :remove(key) => {
      expect map.remove(key) == model.remove(key)
      expect_sound_near(map, key)
    }
    :remove_many(removal) => {
      var removed = 0
      for key in removal.keys(model.entries) { removed += Int(model.remove(key) is not none) }
      expect removal.apply(edit map) == removed
    }
    :change_keys(range, mapping) => expect_keys_change_alike(edit map, edit model, range, mapping)
  }
}

fn expect_steps_agree(take map: IntMap, steps: [Step], spoils_gaps: Bool = false) {
  var model = Model { entries: map.scan().list() }, value = 0
  for step in steps {
    if spoils_gaps { spoil_gaps(edit map, value) }
    walk(
      edit map,
      [step],
      (edit it, call) => expect_call_agrees(edit it, edit model, edit value, call),
    )
    if spoils_gaps { spoil_gaps(edit map, -value) }
    expect_sound(map)
    expect_same_entries(map, model)
  }
}

test "a map behaves like a sorted list" (steps: Steps) { expect_steps_agree(IntMap.new(), steps) }

test "a map with wide segments behaves like a sorted list" (blocks: u8, steps: FewSteps) {
  expect_steps_agree(widened(3 + blocks % 14, 3), steps)
}

test "no answer depends on what's in the gaps" (blocks: u8, steps: FewSteps) {
  map = if blocks % 2 == 0 { IntMap.new() } else { widened(3 + blocks / 2 % 14, 2) }
  expect_steps_agree(map, steps, spoils_gaps: true)
}
