// Finding where a key is.
//
// The fences give its segment, the segment's signposts give a block of 32 slots, and the block
// gives the slot. Each step compares 16 keys at once and has no branch that depends on them, so the
// processor can start on the next call while this one waits for memory.

part of gapped

// Where a key is, or where it would go. The slot may be just past the segment's last entry.
data Position { segment: Size, slot: Slot }
Position is Ordered

simd fn GappedMap.locate(self, key: K) -> Position {
  claim if @is_valid() { @is_place(result, key) }

  @search(key, (_, _) => {})
}

// Gives the same answer as `locate`, and fetches the entries that a scan from there would wait for.
simd fn GappedMap.locate_to_scan(self, key: K) -> Position {
  claim if @is_valid() { @is_place(result, key) }

  @search(key, (_, block) => fetch(@slots, block + block_slots, scan_lookahead - block_slots))
}

// Gives the same answer as `locate` for any guess, and gives it sooner if the guess is right. If
// it's wrong, the segment is probably not in the cache. Most callers go on to edit it, so what an
// edit would shift is fetched too.
simd fn GappedMap.locate_from_guess(self, guess: Size, key: K) -> Position {
  claim if @is_valid() { @is_place(result, key) }

  if @shape.height == 0 or not @fences.encloses(guess, key) {
    return @search(key, (span, block) => @fetch_shorter_side(span, block))
  }

  span = @spans[guess]
  proof if @is_valid() { @open_segment(guess) }
  if @slots[span.end - 1].key < key { return Position { segment: guess, slot: span.end } }
  if key <= @slots[span.start].key { return Position { segment: guess, slot: span.start } }
  Position { segment: guess, slot: @slot_in(span, @block_in(guess, key), key) }
}

// A key has only one place, so those three give the same answer. A batch's search finds it too.
pub proof fn GappedMap.searches_agree(self, guess: Size, key: K) {
  require @is_valid()
  claim if @locate(key) returns plain and @locate_to_scan(key) returns other { plain == other }
  claim if @locate(key) returns plain and @locate_from_guess(guess, key) returns other {
    plain == other
  }
}

// `fetch_more` is given the key's span and block, while the block is still on its way from memory.
inline fn GappedMap.search(self, key: K, fetch_more: fn(Span, Slot)) -> Position {
  claim if @is_valid() { @is_place(result, key) }

  // A sole segment may be empty, and is too small to gain from its signposts.
  if @shape.height == 0 {
    span = @spans[0]
    below = @slots[span.start..span.end].partition_point(entry => entry.key < key)
    return Position { segment: 0, slot: span.start + below }
  }

  segment = @fences.segment_of(key)
  proof if @is_valid() { @open_segment(segment) }
  block = @block_in(segment, key)
  slot = @slot_in(@spans[segment], block, key)
  fetch_more(@spans[segment], block)
  Position { segment, slot }
}

// Two blocks are usually enough, and a loop over just the right number would be mispredicted.
inline fn GappedMap.fetch_shorter_side(self, span: Span, block: Slot) {
  count = 2 * block_slots
  before = max(span.start, block - count)
  after = min(block + block_slots, span.end - count)
  is_in_first_half = block - span.start < span.end - block - block_slots
  fetch(@slots, if is_in_first_half { before } else { after }, count)
}

inline fn GappedMap.fetch_signposts(self, segment: Size) {
  @spans.prefetch(segment)
  base = segment * @shape.width / block_slots
  for offset in [0, 8, 15] { @signposts.prefetch(base + offset) }
}

// The first slot of the block that a key belongs in. The segment mustn't be empty.
inline fn GappedMap.block_in(self, segment: Size, key: K) -> Slot {
  spec is_sound = @is_valid() and @size > 0 and segment < @spans.size
  claim if is_sound { @is_block(@spans[segment], result, key) }

  proof if is_sound { @open_segment(segment) }
  span = @spans[segment]
  base = segment * @shape.width / block_slots
  signposts = @signposts[base..base + 16]
  passed = masks.bitmask_x16(block => signposts[block] <= key)
  first = span.start / block_slots
  last = (span.end - 1) / block_slots
  (first + count_between(passed, first + 1 - base, last + 1 - base)) * block_slots
}

inline fn GappedMap.slot_in(self, span: Span, block: Slot, key: K) -> Slot {
  claim if @ascends_in(span.start, span.end) and @is_block(span, block, key) {
    @is_slot(span, result, key)
  }

  simd512.enable()
  fetch(@slots, block, block_slots)
  middle = block + 16
  is_in_second = (middle <= span.start) | ((middle < span.end) & (@slots[middle].key < key))
  half = block + 16 * Int(is_in_second)
  entries = @slots[half..half + 16]
  passed = masks.bitmask_x16(index => entries[index].key < key)
  first = max(span.start, half)
  first + count_between(passed, first - half, min(span.end - half, 16))
}

// The number of set bits from `start` up to `end`. The others are of gaps, and mean nothing.
inline fn count_between(bits: u16, start: Int, end: Int) -> Int {
  require 0 <= start <= end <= 16
  claim result <= end - start and result >= 0
  claim if every k in 1..16 {
    not start < k < end or has_bit(bits, k - 1) or not has_bit(bits, k)
  } {
    every k in 0..16 {
      not start <= k < end or has_bit(bits, k) == (k < start + result)
    }
  } by bits

  ((u64(bits) & ((u64(1) << end) - 1)) >> start).count_ones()
}

inline fn GappedMap.is_at(self, at: Position, key: K) -> Bool {
  at.slot < @spans[at.segment].end and @slots[at.slot].key == key
}

// Call this for any slots that have been written.
inline fn GappedMap.set_signposts(edit self, written: Span) {
  claim identical(self, GappedMap { ..old self, signposts: @signposts })
  claim @has_marked(old @signposts, written)

  for block in written.start.ceil_div(block_slots)..written.end.ceil_div(block_slots) {
    @signposts[block] = @slots[block * block_slots].key
  }
}

// Starts to load `count` items, which needn't exist. The stride is a cache line of 16-byte entries.
inline fn fetch<T>(items: [T], first: Int, count: Int) {
  for line in 0..count / 4 { items.prefetch(first + 4 * line) }
}
