// Times the package beside the standard SortedMap. The optional argument is the number of entries.

import gapped { Entry, GappedMap }
import random
import sorted { SortedMap }

type Gapped = GappedMap<Int, Int>
type Sorted = SortedMap<Int, Int>

type Order = shuffled | ascending | descending | streams | jittered

fn Order.keys(self, size: Size) -> List<Int> {
  var rng = random.new(1)
  List.filled_by(size, i => match self {
    :shuffled => rng.below(1 << 60)
    :ascending => i
    :descending => -i
    :streams => (rng.below(50) << 40) + i  // Fifty sources, each of which appends.
    :jittered => ((i + rng.below(1000)) << 20) + rng.below(1 << 20)  // Times that arrive late.
  })
}

// Runs the work, and returns the nanoseconds that it took for each of `count` items. The work
// returns a number that depends on all that it did, so that none of it can be optimized away.
fn time_each(count: Size, work: fn() -> Int) -> (Text, Int) {
  start = Clock.monotonic()
  checksum = work()
  seconds = (Clock.monotonic() - start).float_seconds()
  ((seconds * 1e9 / F64(count)).to_fixed(1).pad_start(10), checksum)
}

fn compare(name: Str, count: Size, on_gapped: fn() -> Int, on_sorted: fn() -> Int) {
  (gapped_time, gapped_sum) = time_each(count, on_gapped)
  (sorted_time, sorted_sum) = time_each(count, on_sorted)
  if gapped_sum != sorted_sum { panic("the two maps disagree") }
  Console.print("{name.pad_end(32)}{gapped_time}{sorted_time}")
}

fn put_each(edit map: Gapped, keys: [Int]) -> Int {
  for key in keys { map.put(key, key & 255) }
  map.size
}

fn put_each_sorted(edit map: Sorted, keys: [Int]) -> Int {
  for key in keys { _ = map.put(key, key & 255) }
  map.size
}

fn time_insertions(size: Size) {
  for order in Order.all {
    keys = order.keys(size)
    var map = Gapped.new(), other = Sorted.new()
    compare(
      "put, {order.name}",
      size,
      () => put_each(edit map, keys),
      () => put_each_sorted(edit other, keys),
    )

    Console.print("  {(F64(map.moves) / F64(size)).to_fixed(1)} moves each")
  }
}

fn time_batches(size: Size, order: Order, batch_size: Size) {
  keys = order.keys(size)
  var map = Gapped.new(), other = Sorted.new()
  compare(
    "put_all of {batch_size}, {order.name}",
    size,
    () => {
      for batch in keys.chunks(batch_size) {
        map.put_all(batch.map(key => Entry { key, value: key & 255 }))
      }

      map.size
    },
    () => put_each_sorted(edit other, keys),
  )
}

fn time_reads_and_removals(size: Size) {
  var keys = Order.shuffled.keys(size), map = Gapped.new(), other = Sorted.new()
  _ = put_each(edit map, keys)
  _ = put_each_sorted(edit other, keys)
  var rng = random.new(2)
  rng.shuffle(edit keys)

  compare(
    "get, shuffled",
    size,
    () => keys.sum(key => map.get(key) else 0),
    () => keys.sum(key => other.get(key) else 0),
  )

  compare(
    "scan",
    size,
    () => {
      var total = 0
      for entry in map.scan() { total += entry.value }
      total
    },
    () => sum_values(other),
  )

  compare(
    "scan by runs",
    size,
    () => {
      var total = 0
      for run in map.scan().runs() {
        for entry in run { total += entry.value }
      }

      total
    },
    () => sum_values(other),
  )

  starts = keys.first_items(100_000)
  width = (1 << 60) / max(size, 100) * 100
  compare(
    "a scan of about 100 entries",
    starts.size,
    () => starts.sum(low => {
      var total = 0
      for entry in map.scan().at_least(low).less_than(low + width) { total += entry.value }
      total
    }),
    () => starts.sum(low => {
      var total = 0
      for entry in other.iter().at_least(low).less_than(low + width) { total += entry.value }
      total
    }),
  )

  compare(
    "remove, shuffled",
    size,
    () => sum_over(keys, key => map.remove(key) else 0),
    () => sum_over(keys, key => other.remove(key) else 0),
  )
}

fn sum_values(map: Sorted) -> Int {
  var total = 0
  for entry in map.iter() { total += entry.value }
  total
}

fn sum_over(keys: [Int], f: fn(Int) -> Int) -> Int {
  var total = 0
  for key in keys { total += f(key) }
  total
}

fn time_queue(size: Size) {
  keys = Order.ascending.keys(size)
  var map = Gapped.new(), other = Sorted.new()
  _ = put_each(edit map, keys)
  _ = put_each_sorted(edit other, keys)
  compare(
    "put newest and remove oldest",
    size,
    () => sum_over(keys, key => {
      map.put(key + size, 1)
      map.remove(key) else 0
    }),
    () => sum_over(keys, key => {
      _ = other.put(key + size, 1)
      other.remove(key) else 0
    }),
  )
}

// Times two ways to remove `count` of these keys, each from a map of its own.
fn compare_removals(
  name: Str,
  stored: [Int],
  count: Size,
  together: fn(edit Gapped) -> Int,
  singly: fn(edit Gapped) -> Int,
) {
  var map = Gapped.new(), other = Gapped.new()
  map.put_all(stored.map(key => Entry { key, value: key & 255 }))
  (together_time, removed) = time_each(max(count, 1), () => together(edit map))
  other.put_all(stored.map(key => Entry { key, value: key & 255 }))
  (singly_time, found) = time_each(max(count, 1), () => singly(edit other))
  if removed != found or map.scan().list() != other.scan().list() { panic("the two ways disagree") }
  Console.print("{name.pad_end(32)}{together_time}{singly_time}")
}

fn remove_each(edit map: Gapped, keys: [Int]) -> Int {
  sum_over(keys, key => Int(map.remove(key) is not none))
}

fn time_removals_of_many(size: Size) {
  Console.print("\n{"nanoseconds each".pad_end(32)}  together    singly")
  ascending = Order.ascending.keys(size)
  for (name, count) in [("older half", size / 2), ("oldest tenth", size / 10)] {
    compare_removals(
      "remove_range, {name}",
      ascending,
      count,
      (edit map) => map.remove_range(:open, :exclusive(count)),
      (edit map) => remove_each(edit map, ascending[..count]),
    )
  }

  shuffled = Order.shuffled.keys(size)
  gone = shuffled[..size / 2]
  for batch_size in [1000, max(gone.size, 1)] {
    compare_removals(
      "remove_all of {batch_size}, shuffled",
      shuffled,
      gone.size,
      (edit map) => {
        var removed = 0
        for batch in gone.chunks(batch_size) { removed += map.remove_all(batch.list()) }
        removed
      },
      (edit map) => remove_each(edit map, gone),
    )
  }

  // Single removals need a scan first, to find their keys.
  for one_in in [2, 16] {
    limit = 256 / one_in
    compare_removals(
      "remove_where, 1 in {one_in}",
      shuffled,
      shuffled.count(key => (key & 255) < limit),
      (edit map) => map.remove_where(:open, :open, (_, value) => value < limit),
      (edit map) => {
        var dead = List<Int>()
        for entry in map.scan() {
          if entry.value < limit { dead.push(entry.key) }
        }

        remove_each(edit map, dead)
      },
    )
  }
}

// Times two ways to change the newest three fifths of the keys, each in a map of its own.
fn compare_changes(name: Str, size: Size, mapping: fn(Int) -> Int) {
  stored = List.filled_by(size, i => Entry { key: 2 * i, value: i })
  low = 2 * (size * 2 / 5)
  count = size - size * 2 / 5
  var map = Gapped.new(), other = Gapped.new()
  map.put_all(stored)
  (call_time, changed) = time_each(count, () => {
    map.change_keys(:inclusive(low), :open, mapping) catch _ { panic("two keys clash") }
  })

  other.put_all(stored)
  (hand_time, added) = time_each(count, () => {
    moved = other.scan().at_least(low).map(entry => Entry { ..entry, key: mapping(entry.key) })
    other.remove_range(:inclusive(low), :open)
    other.put_all(moved)
  })

  if changed != added or map.scan().list() != other.scan().list() { panic("the two ways disagree") }
  Console.print("{name.pad_end(32)}{call_time}{hand_time}")
}

fn time_changes_of_keys(size: Size) {
  Console.print("\n{"nanoseconds each".pad_end(32)}  one call   by hand")
  compare_changes("change_keys, later", size, key => key + 3600)
  compare_changes("change_keys, among the older", size, key => key - 3601)
  compare_changes("change_keys, reversed", size, key => -1 - key)
}

fn main() -> u8 {
  size = match Env.args() {
    [] => 1_000_000
    [word] => word.to_int() else 0
    else => 0
  }

  if not (1 <= size <= 1 << 40) {
    Log.line("usage: bench [ENTRIES]")
    return 2
  }

  Console.print("{"nanoseconds each".pad_end(32)} GappedMap SortedMap")
  time_insertions(size)
  time_batches(size, :shuffled, 1000)
  time_batches(size, :shuffled, size)
  time_batches(size, :ascending, 1000)
  time_reads_and_removals(size)
  time_queue(size)
  time_removals_of_many(size)
  time_changes_of_keys(size)
  0
}
