import random

type IntMap = GappedMap<Int, Int>

test "a value can be stored, found, replaced and edited in place" {
  var map = IntMap.new()
  expect map.is_empty() and map.get(1) is none and not map.has(1)
  expect map.put(1, 10) is none and map.put(1, 11) == 10
  if edit map.get(1) is some(value) { value += 1 }
  expect map.get(1) == 12 and map.has(1) and map.size == 1
}

test "keys can be tuples, or as large or small as their type allows" {
  var map = GappedMap<(Int, u8), F64>.new()
  for key in [(Int.max_value(), u8(255)), (Int.min_value(), u8(0))] { map.put(key, 0.5) }
  for n in -200..200 { map.put((n, 7), F64(n)) }
  expect map.get((Int.max_value(), 255)) == 0.5 and map.get((Int.min_value(), 0)) == 0.5
  expect map.get((-3, 7)) == -3.0 and map.get((-3, 8)) is none
}

// The plain version: a sorted list with no gaps, which shifts its entries on every edit.
type Model { entries: List<Entry<Int, Int>> = [] }

fn Model.rank(self, key: Int) -> Int { @entries.partition_point(entry => entry.key < key) }

fn Model.get(self, key: Int) -> Int? {
  entry = try @entries.get(@rank(key))
  if entry.key == key { entry.value } else { none }
}

fn Model.put(edit self, key: Int, value: Int) -> Int? {
  previous = @remove(key)
  @entries.insert(@rank(key), Entry { key, value })
  previous
}

fn Model.remove(edit self, key: Int) -> Int? {
  previous = try @get(key)
  @entries.remove(@rank(key))
  previous
}

// Up to `count` keys in a row, from `start` 256ths of the way through.
fn Model.run_of_keys(self, start: u8, count: u16) -> List<Int> {
  @entries[@entries.size * start / 256..].first_items(count).map(entry => entry.key)
}

// A step uses up to 255 keys, so that a short list of steps builds an array of several levels.
type Pattern = ascending | descending | scattered | narrow
data Keys { pattern: Pattern, start: u8, count: u8 }
type Step = put(Keys) | remove(Keys) | remove_run(u8, u16)
type Steps = List<Step> where it.size <= 24

fn Keys.list(self) -> List<Int> {
  var rng = random.new(Int(@start) * 256 + @count)
  start = Int(@start) * 16
  List.filled_by(@count, i => match @pattern {
    :ascending => start + i
    :descending => start - i
    :scattered => rng.below(4096)
    :narrow => start + rng.below(200)
  })
}

fn expect_same_entries(map: IntMap, model: Model) {
  expect map.size == model.entries.size
  for entry in model.entries {
    expect map.get(entry.key) == entry.value
    expect map.get(entry.key + 1) == model.get(entry.key + 1)
  }
}

test "it behaves like a sorted list" (steps: Steps) {
  var map = IntMap.new(), model = Model {}, value = 0
  for step in steps {
    match step {
      :put(keys) => for key in keys.list() {
        value += 1
        expect map.put(key, value) == model.put(key, value)
        expect map.capacity() <= max(64, 4 * map.size)
      }
      :remove(keys) => for key in keys.list() {
        expect map.remove(key) == model.remove(key)
        expect map.capacity() <= max(64, 4 * map.size)
      }
      :remove_run(start, count) => for key in model.run_of_keys(start, count) {
        expect map.remove(key) == model.remove(key)
        expect map.capacity() <= max(64, 4 * map.size)
      }
    }

    expect_same_entries(map, model)
  }
}

test "capacity follows the size all the way up and back down" {
  stride = each(1, 4999, 1237)  // The keys are removed forward, backward or all over.
  var map = IntMap.new()
  for key in 0..5000 { map.put(key, key) }
  for n in 0..5000 {
    key = n * stride % 5000
    expect map.remove(key) == key and map.remove(key) is none
    expect map.size <= map.capacity() <= max(64, 4 * map.size)
  }

  expect map.is_empty() and map.capacity() == 64
}

test "adding and removing one key at the edge of a resize doesn't resize each time" {
  var map = IntMap.new()
  for key in 0..768 { map.put(key, 0) }
  expect map.capacity() == 1024
  for _ in 0..10 {
    map.put(768, 0)
    map.remove(768)
    expect map.capacity() == 2048
  }
}
