// Which entries a call may move, and that `moves` counts just those that it does.

import random
import ./helpers/steps { Call, FewSteps, Mapping, Range, Removal, Way, walk, ways_to_remove_many }
import ./helpers/windows { smallest_fit }

// If the entries stay in order, none leaves its slot. Otherwise it changes just what removing the
// range and putting it back would, and each of those is local.
fn change_keys_locally(edit map: IntMap, range: Range, mapping: Mapping) {
  before = copy map
  map.change_keys(range.low(), range.high(), key => mapping.apply(key)) catch _ {
    expect_same_layout(before, map)
    return
  }

  keys = keys_of(before.scan()).map(key => if range.has(key) { mapping.apply(key) } else { key })
  if keys.is_sorted() {
    expect map.spans == before.spans and map.moves == before.moves
    expect map.capacity() == before.capacity()
    for slot, was in before.slots {
      expect map.slots[slot] == was or (map.slots[slot].value == was.value and range.has(was.key))
    }

    return
  }

  moved = before.scan()
    .filter(entry => range.has(entry.key))
    .map(entry => Entry { ..entry, key: mapping.apply(entry.key) })
  var by_hand = copy before
  by_hand.remove_range(range.low(), range.high())
  expect_put_right_once(before, by_hand)
  thinned = copy by_hand
  by_hand.put_all(moved)
  expect_local_change(thinned, by_hand, moved.map(entry => entry.key), true)
  expect_same_layout(by_hand, map)
}

fn make_locally(edit map: IntMap, call: Call) {
  before = copy map
  match call {
    :put(key) => {
      map.put(key, 0)
      expect_local_change(before, map, [key], true)
    }
    :put_all(keys) => {
      map.put_all(numbered(keys))
      expect_local_change(before, map, keys, true)
    }
    :remove(key) => {
      map.remove(key)
      expect_local_change(before, map, [key], false)
    }
    :remove_many(removal) => {
      _ = removal.apply(edit map)
      expect_put_right_once(before, map)
    }
    :change_keys(range, mapping) => change_keys_locally(edit map, range, mapping)
  }
}

test "an edit changes nothing outside the smallest window that fits" (
  is_wide: Bool,
  steps: FewSteps,
) {
  set_time_limit(120s)

  // It starts well inside its limits, so that most strain is relieved without a resize.
  var map = map_of(List.filled_by(820, i => 5 * i))
  if is_wide { map = widened(9, 3) }
  walk(edit map, steps, make_locally)
}

test "a queue of keys changes only its smallest windows as it grows, slides and drains" {
  var map = IntMap.new()
  for key in 0..1200 { make_locally(edit map, :put(key)) }
  for key in 0..2400 {
    if key < 1200 { make_locally(edit map, :put(key + 1200)) }
    make_locally(edit map, :remove(key))
  }
}

// A large map is too slow to copy for each edit. So `shadow` is only brought up to date inside the
// window that an edit may change, and a write anywhere else shows up when the two are next
// compared.
type Shadowed { map: IntMap, shadow: List<Entry<Int, Int>>, counts: List<Int>, widest: Int = 0 }

fn Shadowed.of(take map: IntMap) -> Shadowed {
  Shadowed { shadow: copy map.slots, counts: map.counts(), map }
}

// Adds a key that's new, or removes one that's there.
fn Shadowed.toggle(edit self, key: Int) {
  is_insertion = not @map.has(key)
  segment = @map.locate(key).segment
  @counts[segment] += if is_insertion { 1 } else { -1 }
  (first, end) = smallest_fit(@counts, @map.shape, segment, is_insertion)
  (low, high) = (first * @map.shape.width, end * @map.shape.width)
  expect @map.slots[low..high] == @shadow[low..high]

  moves = @map.moves
  if is_insertion { @map.put(key, 0) } else { @map.remove(key) }
  expect @map.moves - moves <= if end - first == 1 { 0 } else { @counts[first..end].sum() }
  @shadow[low..high].copy_from(@map.slots[low..high])
  for inside in first..end { @counts[inside] = @map.spans[inside].size() }
  @widest = max(@widest, end - first)
}

fn Shadowed.expect_no_other_change(self) {
  expect @map.counts() == @counts and @map.slots.size == @shadow.size
  expect (every slot in 0..@shadow.size { @map.slots[slot] == @shadow[slot] })
  expect_sound(@map)
}

test "an edit of a large array changes nothing outside the smallest window that fits" {
  set_time_limit(120s)

  width = each(96, 512)
  var large = Shadowed.of(nearly_full(width, 12_000)), rng = random.new(1)
  size = large.map.size
  for n in 1..=4000 {
    large.toggle(size / 3 * large_spacing + n)
    large.toggle(-n)
    large.toggle(rng.below(size * large_spacing))
  }

  expect large.widest >= 256 and large.map.shape.is_too_full(large.map.size + 1)
  large.expect_no_other_change()

  large.widest = 0
  for n in 0..30_000 { large.toggle((size / 2 + n) * large_spacing) }
  expect large.widest >= 64
  large.expect_no_other_change()
}

test "a batch in a large array changes nothing outside the windows that it overfills" {
  set_time_limit(120s)

  var map = nearly_full(288, 9000), rng = random.new(1)
  size = map.size
  for cluster in [40, 400, 2500] {
    var keys = List.filled_by(50, _ => rng.below(size * large_spacing))
    for _ in 0..3 {
      start = rng.below(size) * large_spacing
      keys.extend(List.filled_by(cluster, i => start + 1 + i))
    }

    before = copy map
    map.put_all(numbered(keys))
    expect map.capacity() == before.capacity() and map.moves > before.moves
    expect_local_change(before, map, keys, true)
    expect_sound(map)
  }
}

// What follows checks the windows of calls that remove many.

test "removing the first keys respreads only their window" {
  before = map_of(keys_below(3000))
  expect before.capacity() == 4096 and before.counts()[..4].sum() == 187
  var map = copy before
  expect each(ways_to_remove_many).remove(edit map, keys_below(90)) == 90
  expect map.moves - before.moves <= 97 and map.capacity() == 4096
  for key in 187..3000 { expect map.locate(key) == before.locate(key) }
  expect keys_of(map.scan()) == keys_below(3000)[90..].list()
}

test "removing every tenth key moves nothing" {
  var map = map_of(keys_below(3000))
  moves = map.moves
  removed = each(Way.batch, :picked).remove(edit map, List.filled_by(300, i => 10 * i))
  expect removed == 300 and map.moves == moves and map.capacity() == 4096
  expect keys_of(map.scan()) == keys_below(3000).filter(key => key % 10 != 0)
}

fn expect_put_right_evenly(before: IntMap, after: IntMap) {
  expect_sound(after)
  for (first, end) in expect_put_right_once(before, after) {
    counts = after.counts()[first..end].list()
    expect counts.all(count => counts.all(other => count - other <= 1))
  }
}

type Removals = List<Removal> where it.size <= 8

test "removing many respreads each smallest window evenly, and makes no cluster" (
  blocks: u8,
  removals: Removals,
) {
  var map = if blocks % 2 == 0 { widened(2, 6) } else { widened(3 + blocks / 2 % 14, 3) }
  for removal in removals {
    before = copy map
    _ = removal.apply(edit map)
    expect_put_right_evenly(before, map)
  }
}

// The runs empty some segments and thin others, so their windows lie beside and inside each other.
test "removing a batch with many runs of keys respreads each smallest window evenly" (seed: u64) {
  var rng = random.new(Int.wrap(seed))
  var map = if rng.chance(0.5) { map_of(keys_below(3000)) } else { widened(rng.between(3, 8), 4) }
  stored = keys_of(map.scan())
  var keys = List<Int>()
  for _ in 0..rng.between(2, 12) {
    run = stored[rng.below(stored.size)..].first_items(rng.below(map.shape.width << rng.below(4)))
    keys.extend(run.filter(_ => rng.chance(0.95)))
  }

  rng.shuffle(edit keys)
  before = copy map
  gone = Set.of(keys)
  expect map.remove_all(keys) == gone.size
  expect map.scan().list() == before.scan().filter(entry => not gone.has(entry.key))
  expect_put_right_evenly(before, map)
}

// What follows checks the count of moves against the slots that the entries end up in.

fn capacity_and_moves_without_keys_below(end: Int) -> (Int, Int) {
  var map = map_of(keys_below(1000))
  map.remove_range(:open, :exclusive(end))
  (map.capacity(), map.moves)
}

test capacity_and_moves_without_keys_below {
  0   => (2048, 0)
  900 => (256, 100)
  31  => (2048, 31)
}

test "growing counts each old entry that it moves, and not the new one" {
  var map = map_of(keys_below(48))
  expect map.capacity() == 64 and map.moves == 0
  map.put(-1, 0)
  expect map.capacity() == 128 and map.moves == 48
}

// `start` has the entries where they were when any respreads began: without the new keys, but
// closed up after any removals. An entry that shifts in a segment that isn't respread hasn't moved.
fn expect_exact_moves(start: IntMap, after: IntMap, new_keys: [Int]) {
  var counts = start.counts(), moved = 0
  for key in new_keys { counts[start.locate(key).segment] += 1 }
  var is_respread = List.filled(counts.size, was_resized(start, after))
  for segment in 0..counts.size {
    if is_respread[segment] { continue }
    (first, end) = smallest_fit(counts, start.shape, segment, not new_keys.is_empty())
    if end - first > 1 { is_respread[first..end].fill(true) }
  }

  for segment, span in start.spans {
    if not is_respread[segment] { continue }
    for slot in span.start..span.end {
      moved += Int(after.locate(start.slots[slot].key).slot != slot)
    }
  }

  expect after.moves - start.moves == moved
}

fn put_and_count(edit map: IntMap, key: Int) {
  start = copy map
  is_new = map.put(key, 0) is none
  expect_exact_moves(start, map, if is_new { [key].list() } else { [] })
}

fn put_all_and_count(edit map: IntMap, keys: [Int]) {
  start = copy map
  map.put_all(numbered(keys))
  expect_exact_moves(start, map, Set.of(keys).keys().filter(key => not start.has(key)))
}

fn remove_and_count(edit map: IntMap, key: Int) {
  var start = copy map
  at = map.locate(key)
  if map.remove(key) is not none {
    _ = segments.remove(edit start.slots, edit start.spans[at.segment], at.slot)
  }

  expect_exact_moves(start, map, [])
}

fn remove_many_and_count(edit map: IntMap, remove_many: fn(edit IntMap) -> Size) {
  var start = copy map
  moves = map.moves
  _ = remove_many(edit map)
  start.take_out(start.find_keys(keys_of(start.scan()).filter(key => not map.has(key))))
  expect start.moves == moves
  expect_exact_moves(start, map, [])
}

fn make_and_count(edit map: IntMap, call: Call) {
  match call {
    :put(key) => put_and_count(edit map, key)
    :put_all(keys) => put_all_and_count(edit map, keys)
    :remove(key) => remove_and_count(edit map, key)
    :remove_many(removal) => remove_many_and_count(edit map, (edit it) => removal.apply(edit it))

    // This compares its count with that of a removal and a batch.
    :change_keys(range, mapping) => change_keys_locally(edit map, range, mapping)
  }
}

test "every call counts just the entries that it respreads or resizes to another slot" (
  blocks: u8,
  steps: FewSteps,
) {
  set_time_limit(120s)

  var map = if blocks % 3 == 0 { IntMap.new() } else { widened(2 + blocks / 3 % 4, 4) }
  walk(edit map, steps, make_and_count)
}

test "the count of moves is exact in a large array, as it's respread, grows and shrinks" {
  set_time_limit(120s)

  var map = nearly_full(each(96, 512), 3000)
  (size, capacity) = (map.size, map.capacity())
  for (place, count) in [(size / 2, 400), (size / 3, 2600)] {
    put_all_and_count(edit map, List.filled_by(count, i => place * large_spacing + 1 + i))
  }

  expect map.capacity() == capacity and map.moves > 0
  put_and_count(edit map, -1)
  expect map.capacity() > capacity

  // The first of these is respread, and the second shrinks the array.
  for end in [size / 10, size * 2 / 3] {
    remove_many_and_count(
      edit map,
      (edit it) => it.remove_range(:open, :exclusive(end * large_spacing)),
    )
  }

  expect map.capacity() < capacity
  while not map.shape.is_too_empty(map.size - 1) { map.remove((try map.scan().last()).key) }
  remove_and_count(edit map, (try map.scan().last()).key)
}
