// Checks README.md's figures on real maps of over a million entries: where the array grows and
// shrinks, and how many moves its edits cost.

import gapped { Entry, GappedMap }
import random

type IntMap = GappedMap<Int, Int>

const most_entries = 1_200_000

// One of the array's sizes, which holds from `fewest` to `most` entries.
data Tier { capacity: Int, fewest: Int, most: Int }

// README.md's table, written out without the package's help.
fn tiers() -> List<Tier> {
  var all = [Tier { capacity: 64, fewest: 0, most: 48 }].list()
  for capacity in [128, 256, 512, 1024, 2048, 4096, 8192, 16_384, 32_768, 65_536] {
    all.push(Tier { capacity, fewest: capacity / 4, most: capacity * 3 / 4 })
  }

  for width in 96..=256 by 32 {
    capacity = 1024 * width
    all.push(Tier { capacity, fewest: capacity / 2 - 16_384, most: capacity - 16_384 })
  }

  for segments in [1024, 2048, 4096] {
    for width in 288..=512 by 32 {
      capacity = segments * width
      all.push(Tier { capacity, fewest: capacity * 7 / 16, most: capacity * 15 / 16 })
    }
  }

  all
}

const all_tiers = tiers()

fn smallest_tier(size: Int) -> Tier {
  all_tiers.first_where(tier => size <= tier.most) else panic("the table is too short")
}

// Follows the table through one edit.
fn check_capacity(map: IntMap, edit tier: Tier) {
  if not (tier.fewest <= map.size <= tier.most) { tier = smallest_tier(map.size) }
  if map.capacity() != tier.capacity {
    panic("{map.size} entries have {map.capacity()} slots, and not {tier.capacity}")
  }
}

// A different key for each n, in no order.
fn scattered(n: Int) -> Int { n *% 0x5851_f42d_4c95_7f2d }

// It turns round at several sizes, so that it shrinks from many tiers and grows again from others.
fn check_single_edits() {
  var map = IntMap.new(), tier = all_tiers[0]
  for target in [most_entries, 200_000, 700_000, 60_000, 230_000, 30_000, 100_000, 0] {
    while map.size != target {
      if map.size < target {
        map.put(scattered(map.size), 0)
      } else {
        map.remove(scattered(map.size - 1))
      }

      check_capacity(map, edit tier)
    }
  }
}

// Batches fill each tier exactly and then overfill it, and a copy is emptied until it shrinks.
fn check_each_tier() {
  var map = IntMap.new(), tier = all_tiers[0]
  while tier.most < most_entries {
    full = tier.most
    for size in [full, full + 1] {
      map.put_all(List.filled_by(size - map.size, i => Entry { key: map.size + i, value: 0 }))
      check_capacity(map, edit tier)
    }

    var thinned = copy map, its_tier = copy tier
    while its_tier == tier {
      thinned.remove(thinned.size - 1)
      check_capacity(thinned, edit its_tier)
    }
  }
}

// One range takes a map to each tier's lower limit, where it stays, or just under, where it
// shrinks.
fn check_removing_many() {
  for tier in all_tiers.filter(it => 0 < it.fewest and it.most < most_entries) {
    var full = IntMap.new()
    full.put_all(List.filled_by(tier.most, key => Entry { key, value: 0 }))
    for size in [tier.fewest, tier.fewest - 1, tier.fewest / 5, 0] {
      var map = copy full, its_tier = copy tier
      map.remove_range(:inclusive(size), :open)
      check_capacity(map, edit its_tier)
      if map.moves - full.moves > size { panic("keeping {size} entries moved some twice") }
    }
  }
}

fn check_moves(name: Str, limit: Int, key_for: fn(Int) -> Int) {
  var map = IntMap.new()
  for n in 0..1_000_000 { map.put(key_for(n), 0) }
  each = F64(map.moves) / 1e6
  Console.print("{name}: {each.to_fixed(1)} moves each")
  if each.round() > F64(limit) { panic("{name} cost over {limit} moves each") }
}

// Replaces every entry of a map that's as full as it can be, which is when gaps are scarcest.
fn check_churn(name: Str, limit: Int, key_for: fn(Int) -> Int) {
  var map = IntMap.new()
  size = 491_519
  map.put_all(List.filled_by(size, n => Entry { key: key_for(n), value: 0 }))
  before = map.moves
  for n in 0..size {
    map.put(key_for(size + n), 0)
    map.remove(key_for(n))
  }

  each = F64(map.moves - before) / F64(size)
  Console.print("{name}: {each.to_fixed(1)} moves each")
  if map.capacity() != 524_288 { panic("{name} resized the array") }
  if each.round() > F64(limit) { panic("{name} cost over {limit} moves each") }
}

fn main() {
  check_single_edits()
  check_each_tier()
  check_removing_many()

  // With even spreads, the first four would take about 450, 430, 150 and 670 moves each.
  var rng = random.new(1)
  check_moves("rising keys", 18, n => n)
  check_moves("falling keys", 18, n => -n)
  check_moves("fifty rising streams", 22, n => (rng.below(50) << 32) + n)
  check_churn("a full queue", 200, n => n)
  check_moves("scattered keys", 12, scattered)
  check_churn("a full map of scattered keys", 1, scattered)
}
