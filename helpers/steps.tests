// The edits that generated tests make.

import gapped { Entry, GappedMap, RangeEnd }
import random

pub type Pattern = ascending | descending | scattered | narrow
pub data Keys { pattern: Pattern, start: u8, count: u8 }

pub fn Keys.list(self) -> List<Int> {
  var rng = random.new(Int(@start) * 256 + @count)
  start = Int(@start) * 16
  List.filled_by(@count, i => match @pattern {
    :ascending => start + i
    :descending => start - i
    :scattered => rng.below(4096)
    :narrow => start + rng.below(200)
  })
}

// Its high end is sometimes below its low one.
pub data Range { low_kind: EndKind, high_kind: EndKind, start: u8, length: u8 }
pub type EndKind = inclusive | exclusive | open
pub type Removal = range(Range) | batch(Keys, Keys) | picked(Range, u8)

// Whether a test picks an entry, by the bit that its key and value choose.
pub fn is_picked(bits: u8, key: Int, value: Int) -> Bool {
  ((bits >> (key / 256 + value / 3).floor_mod(8)) & 1) == 1
}

pub fn EndKind.at(self, key: Int) -> RangeEnd<Int> {
  match self {
    :inclusive => :inclusive(key)
    :exclusive => :exclusive(key)
    :open => :open
  }
}

pub fn Range.low(self) -> RangeEnd<Int> { @low_kind.at(Int(@start) * 17 % 4096) }

pub fn Range.high(self) -> RangeEnd<Int> {
  @high_kind.at(Int(@start) * 17 % 4096 + Int(@length) * @length / 32 - @length % 3)
}

pub fn Range.has(self, key: Int) -> Bool {
  if @low() is :inclusive(low) and key < low { return false }
  if @low() is :exclusive(low) and key <= low { return false }
  if @high() is :inclusive(high) and key > high { return false }
  not (@high() is :exclusive(high) and key >= high)
}

// The keys of these entries that would be removed one at a time.
pub fn Removal.keys(self, entries: [Entry<Int, Int>]) -> List<Int> {
  match self {
    :range(range) => entries.map(entry => entry.key).filter(key => range.has(key))
    :batch(some_keys, more_keys) => some_keys.list() + more_keys.list()
    :picked(range, bits) => entries
      .filter(entry => range.has(entry.key) and is_picked(bits, entry.key, entry.value))
      .map(entry => entry.key)
  }
}

pub fn Removal.apply(self, edit map: GappedMap<Int, Int>) -> Size {
  match self {
    :range(range) => map.remove_range(range.low(), range.high())
    :batch(_, _) => map.remove_all(@keys([]))
    :picked(range, bits) => {
      in_range = map.scan().filter(entry => range.has(entry.key))
      var shown = List<Entry<Int, Int>>()
      removed = map.remove_where(range.low(), range.high(), (key, value) => {
        shown.push(Entry { key, value })
        is_picked(bits, key, value)
      })

      expect shown == in_range
      removed
    }
  }
}

// Between them, these keep the order, break it, pass other entries and clash.
pub type Mapping = shift(i8) | leap(i8) | stretch(u8) | mirror(u8) | flip_bits(u8) | halve

pub fn Mapping.apply(self, key: Int) -> Int {
  match self {
    :shift(by_keys) => key + by_keys / 16
    :leap(by_keys) => key + Int(by_keys) * 67
    :stretch(center) => key + (key - Int(center) * 16) / 8
    :mirror(center) => Int(center) * 32 - key
    :flip_bits(bits) => key ^ Int(bits)
    :halve => key / 2
  }
}

// A step uses up to 255 keys, so that a short list of steps builds an array of several levels.
pub type Step =
  | put(Keys)
  | put_all(Keys, Keys)
  | remove(Keys)
  | remove_run(u8, u16)
  | remove_many(Removal)
  | change_keys(Range, Mapping)

pub type Steps = List<Step> where it.size <= 24
pub type FewSteps = List<Step> where it.size <= 8

// One call of the map, of which a step may make many.
pub type Call =
  | put(Int)
  | put_all(List<Int>)
  | remove(Int)
  | remove_many(Removal)
  | change_keys(Range, Mapping)

// Hands each of the steps' calls in turn to `make`, which makes it and checks what it did.
pub fn walk(
  edit map: GappedMap<Int, Int>,
  steps: [Step],
  make: fn(edit GappedMap<Int, Int>, Call),
) {
  for step in steps {
    calls: List<Call> = match step {
      :put(keys) => keys.list().map(key => Call.put(key))
      :put_all(some_keys, more_keys) => [:put_all(some_keys.list() + more_keys.list())]
      :remove(keys) => keys.list().map(key => Call.remove(key))

      // Up to `count` keys in a row, from `start` 256ths of the way through.
      :remove_run(start, count) => {
        entries = map.scan().list()
        entries[entries.size * start / 256..].first_items(count).map(it => Call.remove(it.key))
      }
      :remove_many(removal) => [:remove_many(removal)]
      :change_keys(range, mapping) => [:change_keys(range, mapping)]
    }

    for call in calls { make(edit map, call) }
  }
}

// The ways to remove some keys: one at a time, or by one of the calls that remove many.
pub type Way = singly | range | batch | picked

pub const ways_to_remove_many: List<Way> = [:range, :batch, :picked]

// Returns how many entries went. The keys ascend, and for a range, the map has no others among
// them.
pub fn Way.remove(self, edit map: GappedMap<Int, Int>, keys: [Int]) -> ignorable Size {
  match self {
    :singly => {
      var removed = 0
      for key in keys { removed += Int(map.remove(key) is not none) }
      removed
    }
    :range => map.remove_range(:inclusive(keys[0]), :inclusive(keys[keys.size - 1]))
    :batch => map.remove_all(keys.list())
    :picked => map.remove_where(:open, :open, (key, _) => keys.has(key))
  }
}
