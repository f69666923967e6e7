// Takes a map up to millions of entries and back down to none, through every kind of edit, and
// compares it with the standard SortedMap. The other tests never reach windows this large.

import gapped { Entry }
import random
import ./pair { Pair, insist }

const keys_per_phase = 400_000

type IntPair = Pair<Int, Int>

// Each put stores a value that no earlier one did.
fn put(edit pair: IntPair, key: Int) { pair.put(Entry { key, value: pair.puts }) }

fn put_all(edit pair: IntPair, keys: [Int]) {
  batch = List.filled_by(keys.size, i => Entry { key: keys[i], value: pair.puts + i })
  pair.put_all(batch)
}

// The first `count` keys from `low` on, or all that are left.
fn keys_from(pair: IntPair, low: Int, count: Size) -> List<Int> {
  var keys = List<Int>()
  for entry in pair.reference.iter().at_least(low) {
    keys.push(entry.key)
    if keys.size >= count { break }
  }

  keys
}

fn compare_from(pair: IntPair, low: Int, count: Size) {
  pair.compare_range(low, keys_from(pair, low, count).last() else low)
}

fn end_phase(pair: IntPair, phase: Str) {
  pair.compare_all()
  Console.print("{phase}: {pair.map.size} entries in {pair.map.capacity()} slots")
}

// Empties the map by ever larger stretches, which go in each of the three ways in turn. New keys
// keep arriving in clusters, which the next stretch may take.
fn drain(edit pair: IntPair, edit rng: random.Rng) {
  places = pair.reference.keys()
  for round in 1..=240 {
    low = places[rng.below(places.size)]
    stretch = keys_from(pair, low, round * round / 2)
    high = stretch.last() else low - 1
    most = stretch.filter(key => key % 16 != 0)
    match round % 3 {
      0 => pair.remove_by(
        stretch,
        (edit map) => map.remove_range(:inclusive(low), :inclusive(high)),
      )
      1 => pair.remove_by(most, (edit map) => map.remove_all(most))
      else => pair.remove_by(most, (edit map) => {
        map.remove_where(:inclusive(low), :inclusive(high), (key, _) => key % 16 != 0)
      })
    }

    for n in 0..20 { put(edit pair, high + n) }
    compare_from(pair, low, 1000)
    if round % 80 == 0 { end_phase(pair, "{round} removals of many") }
  }

  pair.remove_by(pair.reference.keys(), (edit map) => map.remove_range(:open, :open))
}

// The reference takes all the old keys out, and then puts the new ones in, unless one is taken.
// Returns whether the keys changed.
fn change_keys(edit pair: IntPair, low: Int, high: Int, mapping: fn(Int) -> Int) -> Bool {
  was = pair.reference.iter().at_least(low).at_most(high).map((key, value) => (key, value))
  for (key, _) in was { _ = pair.reference.remove(key) }
  new_keys = Set.of(was.map(((key, _)) => mapping(key)))
  clashes = new_keys.size < was.size or new_keys.any(key => pair.reference.has(key))
  for (key, value) in was {
    _ = pair.reference.put(if clashes { key } else { mapping(key) }, value)
  }

  count = pair.map.change_keys(:inclusive(low), :inclusive(high), mapping) catch _ { -1 }
  insist(count == if clashes { -1 } else { was.size }, "a change of keys")
  pair.check_size()
  not clashes
}

// Spreads the keys out, and then changes ever larger stretches of them. In turn they stay in order,
// are reversed, land among other entries, and are rounded so that they clash.
fn restate(edit pair: IntPair, edit rng: random.Rng) {
  places = pair.reference.keys().map(key => key << 10)
  moves = pair.map.moves
  has_changed = change_keys(edit pair, Int.min_value(), Int.max_value(), key => key << 10)
  if not has_changed or pair.map.moves != moves {
    panic("spreading the keys out clashed or made moves")
  }

  var changes = [0; 4]
  for round in 1..=120 {
    stretch = places[rng.below(places.size)..].first_items(round * round * round / 8 + 2)
    (low, high) = (stretch[0], stretch[stretch.size - 1])
    offset = places[rng.below(places.size)] - low + round
    changes[round % 4] += Int(change_keys(edit pair, low, high, key => match round % 4 {
      0 => key + 1
      1 => low + high - key
      2 => key + offset
      else => key >> 20
    }))

    compare_from(pair, low, 1000)
    compare_from(pair, high, 1000)
    if round % 60 == 0 { end_phase(pair, "{round} changes of keys") }
  }

  if changes[..3].any(count => count < 20) or changes[3] > 10 {
    panic("the mappings didn't clash as planned: {changes} changed their keys")
  }
}

// The nth key of a scattered source, of fifty rising streams, or of timestamps that arrive late.
fn next_key(edit rng: random.Rng, source: Int, n: Int) -> Int {
  match source {
    0 => rng.below(1 << 30)
    1 => ((1 + rng.below(50)) << 32) + n
    else => (1 << 40) + n + rng.below(1000)
  }
}

// Keeps the map near its size while all of its entries are replaced, and reads it as it goes.
fn churn(edit pair: IntPair, edit rng: random.Rng) {
  var keys = pair.reference.keys(), oldest = 0
  size = keys.size
  while oldest < size {
    source = rng.below(3)
    batch = List.filled_by(rng.between(100, 1000), i => next_key(edit rng, source, keys.size + i))
    put_all(edit pair, batch)
    keys.extend(batch)
    for _ in batch {
      key = next_key(edit rng, rng.below(3), keys.size)
      put(edit pair, key)
      keys.push(key)
    }

    while pair.map.size > size {
      pair.remove(keys[rng.between(oldest, keys.size - 1)])
      pair.remove(keys[oldest])
      oldest += 1
    }

    for _ in 0..20 {
      key = keys[rng.between(oldest, keys.size - 1)]
      compare_from(pair, key, rng.between(10, 1000))
    }
  }
}

fn main() {
  var pair = IntPair.new(), rng = random.new(1)
  put_all(edit pair, List.filled_by(keys_per_phase, _ => rng.below(1 << 30)))
  end_phase(pair, "one batch")

  for _ in 0..keys_per_phase { put(edit pair, rng.below(1 << 30)) }
  end_phase(pair, "scattered")

  for n in 0..keys_per_phase { put(edit pair, (rng.below(20) << 25) + n) }
  end_phase(pair, "twenty rising streams")

  for n in 0..keys_per_phase { put(edit pair, -n) }
  end_phase(pair, "falling")

  for _ in 0..keys_per_phase / 2000 {
    low = rng.below(1 << 30)
    width = 1 << rng.between(8, 30)
    put_all(edit pair, List.filled_by(rng.below(4000), _ => low + rng.below(width)))
  }

  end_phase(pair, "wide and narrow batches")

  churn(edit pair, edit rng)
  end_phase(pair, "steady churn")

  var drained = copy pair, its_rng = random.new(2)
  drain(edit drained, edit its_rng)
  end_phase(drained, "emptied by removals of many")

  var restated = copy pair
  restate(edit restated, edit its_rng)

  var keys = pair.reference.keys()
  middle = keys.size / 2
  for key in keys[..middle] { pair.remove(key) }
  end_phase(pair, "the lower half removed")

  rng.shuffle(edit keys[middle..])
  for key in keys[middle..] { pair.remove(key) }
  end_phase(pair, "the rest removed")
}
