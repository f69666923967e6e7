// Runs every kind of edit and scan on maps of other types than Int, and compares them with the
// standard SortedMap. It's a script so that it runs the vector code that each type is compiled to.

import gapped { Entry }
import random
import ./pair { Pair, insist }

data Version { major: u16, minor: i32 }
Version is Ordered

type Refused {}

// Removes the entries from `low` to `high` in all three ways: every third by a test, some as a
// batch, the last ones by another test, and what's left as a range. First a test fails at `high`.
fn remove_many<K: Plain + Key + Ordered, V: Plain + Equal>(edit pair: Pair<K, V>, low: K, high: K) {
  count = pair.map.remove_where(:inclusive(low), :inclusive(high), (key, _) => {
    if key == high { fail Refused {} }
    true
  }) catch _ {
    -1
  }

  insist(count == -1, "a test's failure")
  pair.compare(low, high)

  inside = pair.map.scan().at_least(low).at_most(high).list()
  var shown = List<Entry<K, V>>()
  thirds = List.filled_by(inside.size.ceil_div(3), i => inside[3 * i].key)
  pair.remove_by(thirds, (edit map) => {
    map.remove_where(:inclusive(low), :inclusive(high), (key, value) => {
      shown.push(Entry { key, value })
      shown.size % 3 == 1
    })
  })

  insist(shown == inside, "what a test is shown")
  pair.compare(low, high)

  batch = List.filled_by(inside.size / 4, i => inside[i * 7919 % (inside.size / 2)].key)
  pair.remove_by(batch, (edit map) => map.remove_all(batch))
  pair.compare(low, high)

  // The claim on what's removed only covers a test that edits nothing, as this one does.
  late = inside.get(inside.size * 3 / 4)?.key else high
  pair.remove_by(inside.map(entry => entry.key).filter(key => late < key < high), (edit map) => {
    map.remove_where(:exclusive(low), :exclusive(high), (key, _) => key > late)
  })

  between = inside.map(entry => entry.key).filter(key => low < key < high)
  pair.remove_by(between, (edit map) => map.remove_range(:exclusive(low), :exclusive(high)))
  pair.compare(low, high)
}

// Gives the entries from `low` to `high` these keys, in turn.
fn change_keys<K: Plain + Key + Ordered, V: Plain + Equal>(
  edit pair: Pair<K, V>,
  low: K,
  high: K,
  keys: [K],
) {
  inside = pair.map.scan().at_least(low).at_most(high).list()
  var shown = List<K>()
  count = pair.map.change_keys(:inclusive(low), :inclusive(high), key => {
    shown.push(key)
    keys[shown.size - 1]
  }) catch _ {
    panic("keys that differ were said to clash")
  }

  insist(
    count == inside.size and shown == inside.map(entry => entry.key),
    "what a mapping is shown",
  )
  for entry in inside { _ = pair.reference.remove(entry.key) }
  for index, entry in inside { _ = pair.reference.put(keys[index], entry.value) }
  pair.compare(low, high)
}

// Empties the second quarter of the map, and gives its keys to the third: in order, reversed, and
// then from beyond other entries. Last, two calls fail: by a clash, and by their mapping.
fn change_many<K: Plain + Key + Ordered, V: Plain + Equal>(edit pair: Pair<K, V>) {
  all = pair.reference.keys()
  size = all.size / 4
  (second, third) = (all[size..2 * size], all[2 * size..3 * size])
  pair.remove_by(second, (edit map) => map.remove_all(second.list()))
  moves = pair.map.moves
  change_keys(edit pair, third[0], third[size - 1], second)
  insist(pair.map.moves == moves, "the number of moves")
  change_keys(edit pair, second[0], second[size - 1], second.reversed())
  change_keys(edit pair, all[0], all[size - 1], third)

  // The claims on the new keys only cover mappings that edit nothing, such as these two.
  taken = all[all.size - 1]
  var clash: K? = none
  _ = pair.map.change_keys(:open, :inclusive(second[0]), _ => taken) catch e { clash = e.key }
  insist(clash == taken, "a clash")
  count = pair.map.change_keys(:open, :open, key => {
    if key == taken { fail Refused {} }
    taken
  }) catch e {
    if e is Refused(_) { -1 } else { 0 }
  }

  insist(count == -1, "a mapping's failure")
  pair.compare(second[0], taken)
}

// Fills a map and empties it again. `entry_for` makes an entry from two numbers of 64 random bits.
fn exercise<K: Plain + Key + Ordered, V: Plain + Equal>(
  name: Str,
  least_capacity: Size,
  entry_for: fn(u64, u64) -> Entry<K, V>,
) {
  var pair = Pair<K, V>.new(), rng = random.new(1)
  for round in 0..18 {
    var entries = List.filled_by(2 << round, _ => entry_for(any_bits(edit rng), any_bits(edit rng)))
    half = entries.size / 2

    // The sorted ones arrive in a cluster.
    if round % 2 == 0 { entries[half..].sort_by(entry => entry.key) }
    pair.put_all(entries[..half].list())
    for entry in entries.first_items(half / 4) { pair.remove(entry.key) }
    for entry in entries[half..] { pair.put(entry) }
    pair.compare(min(entries[0].key, entries[half].key), max(entries[0].key, entries[half].key))
  }

  Console.print("{name}: {pair.map.size} entries in {pair.map.capacity()} slots")
  insist(pair.map.capacity() >= least_capacity, "the capacity")

  var keys = pair.reference.keys(), thinned = copy pair
  for (low, high) in [(40, 41), (50, 60), (1, 30), (0, 64)] {
    remove_many(edit thinned, keys[(keys.size - 1) * low / 64], keys[(keys.size - 1) * high / 64])
  }

  var changed = copy pair
  change_many(edit changed)

  rng.shuffle(edit keys[keys.size / 4..])
  for index, key in keys {
    pair.remove(key)
    if (keys.size - index).is_power_of_two() { pair.compare(key, keys[keys.size - 1]) }
  }
}

fn any_bits(edit rng: random.Rng) -> u64 { u64(rng.below(1 << 32)) << 32 | u64(rng.below(1 << 32)) }

fn digest(bits: u64) -> [u8; 32] {
  var bytes = [u8(7); 32]
  bytes.store_le64(0, bits & 0x8181)  // Many keys share their first bytes.
  bytes.store_le64(24, bits)
  bytes
}

// Signed and unsigned keys use their whole range, since vector code compares those differently.
fn main() {
  wide = 262_144
  exercise("u8 keys", 256, (k, v) => Entry { key: u8.wrap(k), value: v })
  exercise("i16 keys", 65_536, (k, v) => Entry { key: i16.wrap(k), value: u8.wrap(v) })
  exercise("u32 keys", wide, (k, _) => Entry { key: u32.wrap(k), value: () })
  exercise("u64 keys", wide, (k, v) => Entry { key: k, value: F64(v) })
  exercise("pairs", wide, (k, v) => Entry { key: (i8.wrap(k), k >> 8), value: [v, k, v] })
  exercise("32-byte keys", wide, (k, v) => Entry { key: digest(k), value: v % 2 == 0 })
  exercise("records", wide, (k, v) => {
    Entry { key: Version { major: u16.wrap(k), minor: i32.wrap(k >> 16) }, value: (v, u8.wrap(v)) }
  })
}
