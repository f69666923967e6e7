// Why a batch, which is sorted and then searched a step at a time, stores each key's last value.

part of gapped

// A key may be repeated.
spec fn is_by_key<K: Plain + Ordered, V: Plain>(batch: [Entry<K, V>]) -> Bool {
  every later in 0..batch.size {
    every earlier in 0..later { batch[earlier].key <= batch[later].key }
  }
}

proof fn value_after_one_more<K: Plain + Key, V: Plain>(entries: [Entry<K, V>], index: Int) {
  require 0 <= index < entries.size
  claim is_update(entries[..index + 1], entries[..index], entries[index].key, entries[index].value)
}

proof fn last_stays_last<K: Plain + Key + Ordered, V: Plain>(
  sorted: [Entry<K, V>],
  given: [Entry<K, V>],
  key: K,
) {
  require keeps_ties(sorted, given, (a, b) => a.key < b.key)
  claim identical(value_in(sorted, key), value_in(given, key))

  value_is_missing(sorted, key)
  value_is_missing(given, key)
  if sorted.find_last_where(entry => entry.key == key) is some(now) {
    if given.find_last_where(entry => entry.key == key) is some(was) {
      prove identical(sorted[now], given[was])
      value_is_at(sorted, now)
      value_is_at(given, was)
    }
  }
}

spec fn GappedMap.is_in_segment(self, arrival: Arrival<Entry<K, V>>) -> Bool {
  arrival.segment < @spans.size and is_home(@fences.keys(), arrival.segment, arrival.item.key)
}

spec fn GappedMap.is_in_block(self, arrival: Arrival<Entry<K, V>>) -> Bool {
  @is_in_segment(arrival) and @is_block(@spans[arrival.segment], arrival.slot, arrival.item.key)
}

spec fn GappedMap.are_in_blocks(self, arrivals: [Arrival<Entry<K, V>>]) -> Bool {
  keys_ascend(arrivals) and every arrival in arrivals { @is_in_block(arrival) }
}

// Adding these arrivals will give each key the value that adding all of them to the original would.
spec fn GappedMap.will_match(
  self,
  arrivals: [Arrival<Entry<K, V>>],
  original: GappedMap<K, V>,
  all: [Arrival<Entry<K, V>>],
) -> Bool {
  every key: K {
    identical(
      new_value(arrivals, key) else value_in(@entries(), key),
      new_value(all, key) else value_in(original.entries(), key),
    )
  }
}

// One more segment has counted its arrivals.
proof fn GappedMap.counted_more(
  self,
  before: GappedMap<K, V>,
  original: GappedMap<K, V>,
  arrivals: [Arrival<Entry<K, V>>],
  done: Int,
  count: Int,
) {
  spec segment = arrivals[done].segment

  require 0 <= done < done + count <= arrivals.size, before.has_counted(original, arrivals[..done])
  require every index in done..done + count { arrivals[index].segment == segment }
  require @has_layout_of(before), identical(@slots, before.slots), segment < @spans.size
  require is_same_outside(before.spans, @spans, segment, segment + 1)
  require @spans[segment].start == before.spans[segment].start,
    @spans[segment].end == before.spans[segment].end + count

  claim @has_counted(original, arrivals[..done + count])
}

// Entries that are in order are decided by the value of each key.
proof fn same_values<K: Plain + Key + Ordered, V: Plain>(a: [Entry<K, V>], b: [Entry<K, V>]) {
  require is_in_order(a),
    is_in_order(b),
    every key: K { identical(value_in(a, key), value_in(b, key)) }
  decreases a.size
  claim identical(a, b)

  if not a.is_empty() { value_is_at(a, a.size - 1) }

  if not b.is_empty() { value_is_at(b, b.size - 1) }

  if not a.is_empty() {
    (rest_of_a, rest_of_b) = (a[..a.size - 1], b[..b.size - 1])
    same_values(rest_of_a, rest_of_b)
  }
}
