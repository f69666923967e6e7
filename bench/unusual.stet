// Times tiny maps, keys that aren't numbers, and a map that has been thinned out.

import gapped { GappedMap }
import random

// Prints the nanoseconds for each key that it takes to fill, read and empty `maps` maps in turn.
fn time_maps<K: Plain + Key + Ordered>(name: Str, maps: Size, size: Size, key_for: fn(Int) -> K) {
  var rng = random.new(1), seconds = [0.0; 4], total = 0
  for _ in 0..maps {
    keys = List.filled_by(size, _ => key_for(rng.below(1 << 60)))
    var map = GappedMap<K, Int>.new()
    seconds[0] += time(() => for key in keys { map.put(key, 1) })
    seconds[1] += time(() => for key in keys { total += map.get(key) else 0 })
    seconds[2] += time(() => for entry in map.scan() { total -= entry.value })
    seconds[3] += time(() => for key in keys { map.remove(key) })
  }

  if total != 0 { panic("the lookups and the scans disagree") }
  cells = seconds.map(sum => (sum * 1e9 / F64(maps * size)).to_fixed(1).pad_start(8))
  Console.print("{name.pad_end(28)}{cells.join("")}")
}

fn time(work: fn()) -> F64 {
  start = Clock.monotonic()
  work()
  (Clock.monotonic() - start).float_seconds()
}

fn digest(n: Int) -> [u8; 32] {
  var bytes = [u8(0); 32]
  for at in 0..32 by 8 { bytes.store_le64(at, u64(n)) }
  bytes
}

// Half of the keys are removed, which leaves the array nearly as empty as it can be.
fn time_thinned(size: Size) {
  var rng = random.new(1), map = GappedMap<Int, Int>.new(), total = 0
  keys = List.filled_by(2 * size, _ => rng.below(1 << 60))
  for key in keys { map.put(key, 1) }
  for key in keys[size..] { map.remove(key) }
  scan = time(
    () => for _ in 0..10 {
      for entry in map.scan() { total += entry.value }
    }
  )

  first =
    time(() => for key in keys[..size] { total += map.scan().at_least(key).first()?.value else 0 })

  if total != 11 * size { panic("the scans missed some entries") }
  Console.print("a thinned map: {(scan * 1e8 / F64(size)).to_fixed(1)} to scan an entry")
  Console.print("  and {(first * 1e9 / F64(size)).to_fixed(1)} to find a range's first")
}

fn main() {
  Console.print("{"nanoseconds each".pad_end(28)}     put     get    scan  remove")
  for size in [10, 100, 1000, 30_000] { time_maps("{size} Ints", 1_000_000 / size, size, n => n) }
  time_maps("1000 pairs", 1000, 1000, n => (n >> 55, n))
  time_maps("a million pairs", 1, 1_000_000, n => (n >> 50, n))
  time_maps("1000 32-byte keys", 1000, 1000, digest)
  time_maps("a million 32-byte keys", 1, 1_000_000, digest)
  time_thinned(1_000_000)
}
