// Reading a range of entries in order.

part of gapped

const longest_run = 64

// How many slots ahead a scan fetches. The gaps defeat the processor's own guesses.
const scan_lookahead = 128

// The entries in a range of keys, in ascending order. It borrows the map.
pub type Scan<K: Plain + Key + Ordered, V: Plain> {
  map: read GappedMap<K, V>,
  // The next entries, which are the ones just before `rest`.
  ready: [Entry<K, V>] = [],
  // The other entries are from `rest` up to `end`. There are none unless `rest` is the earlier.
  rest: Position,
  end: Position,
}

// The entries that the scan has yet to give.
pub spec fn Scan.remaining(self) -> [Entry<K, V>] {
  opaque

  @map.between(@map.rank(@rest) - @ready.size, @map.rank(@end))
}

// Its map is in good order, and its positions are in that map's spans.
pub spec fn Scan.is_valid(self) -> Bool {
  @map.is_valid()
    and @map.has_position(@rest)
    and @map.has_position(@end)
    and @map.spans[@rest.segment].start <= @rest.slot - @ready.size
    and identical(@ready, @map.slots[@rest.slot - @ready.size..@rest.slot])
    and (@ready.is_empty() or @rest <= @end)
}

// Returns a scan of all the entries, which can then be narrowed, as in
// "map.scan().at_least(10).less_than(20)".
pub fn GappedMap.scan(self) -> Scan<K, V> {
  claim if @is_valid() {
    result.is_valid() and identical(result.remaining(), @entries())
  }

  proof if @is_valid() { @rank_of_ends() }
  last = @spans.size - 1
  Scan {
    map: self,
    rest: Position { segment: 0, slot: @spans[0].start },
    end: Position { segment: last, slot: @spans[last].end },
  }
}

// The entries from `first` up to `end`.
fn GappedMap.scan_between(self, first: Position, end: Position) -> Scan<K, V> {
  claim if @is_valid() and @has_position(first) and @has_position(end) {
    result.is_valid() and identical(result.remaining(), @between(@rank(first), @rank(end)))
  }

  Scan { map: self, rest: first, end }
}

fn Scan.start(self) -> Position { Position { ..@rest, slot: @rest.slot - @ready.size } }

pub fn Scan.at_least(self, key: K) -> Scan<K, V> {
  from self
  claim if @is_valid() { result.is_valid() }
  claim if @is_valid() {
    identical(result.remaining(), @remaining().filter(entry => entry.key >= key))
  }

  first = @map.locate_to_scan(key)
  proof if @is_valid() {
    @map.rank_of_place(first, key)
    @keep_from(first, entry => entry.key >= key)
  }

  Scan { map: @map, rest: max(@start(), first), end: @end }
}

pub fn Scan.greater_than(self, key: K) -> Scan<K, V> {
  from self
  claim if @is_valid() { result.is_valid() }
  claim if @is_valid() {
    identical(result.remaining(), @remaining().filter(entry => entry.key > key))
  }

  first = @map.after(@map.locate_to_scan(key), key)
  proof if @is_valid() { @keep_from(first, entry => entry.key > key) }
  Scan { map: @map, rest: max(@start(), first), end: @end }
}

pub fn Scan.less_than(self, key: K) -> Scan<K, V> {
  from self
  claim if @is_valid() { result.is_valid() }
  claim if @is_valid() {
    identical(result.remaining(), @remaining().filter(entry => entry.key < key))
  }

  end = @map.locate(key)
  proof if @is_valid() {
    @map.rank_of_place(end, key)
    @keep_until(end, entry => entry.key < key)
  }

  Scan { map: @map, rest: @start(), end: min(@end, end) }
}

pub fn Scan.at_most(self, key: K) -> Scan<K, V> {
  from self
  claim if @is_valid() { result.is_valid() }
  claim if @is_valid() {
    identical(result.remaining(), @remaining().filter(entry => entry.key <= key))
  }

  end = @map.after(@map.locate(key), key)
  proof if @is_valid() { @keep_until(end, entry => entry.key <= key) }
  Scan { map: @map, rest: @start(), end: min(@end, end) }
}

// Steps over the key, if it's there.
fn GappedMap.after(self, at: Position, key: K) -> Position {
  claim if @is_valid() and @is_place(at, key) {
    @has_position(result)
      and every index, entry in @entries() { (entry.key <= key) == (index < @rank(result)) }
  }

  proof if @is_valid() and @is_place(at, key) {
    @rank_of_place(at, key)
    @entries_at(at)
  }

  Position { ..at, slot: at.slot + Int(@is_at(at, key)) }
}

// One step is enough, since only a map's sole segment can be empty.
inline fn Scan.skip_gap(self, at: Position) -> Position {
  spec is_sound = @is_valid() and @map.has_position(at)
  claim if is_sound {
    @map.has_position(result) and @map.rank(result) == @map.rank(at)
  }

  claim if is_sound {
    (result.slot < @end.slot) == (@map.rank(at) < @map.rank(@end))
  }

  claim if is_sound and result.slot < @end.slot {
    result.segment <= @end.segment and result.slot < @map.spans[result.segment].end
  }

  proof if is_sound {
    @map.ranks_ascend(at, @end)
    if at.segment < @end.segment { @map.open_segment(at.segment + 1) }
  }

  if at.segment >= @end.segment or at.slot < @map.spans[at.segment].end { return at }
  Position { segment: at.segment + 1, slot: @map.spans[at.segment + 1].start }
}

// Makes the entries up to the next gap ready. Returns false if no entry is left.
inline fn Scan.refill(edit self) -> Bool {
  spec is_sound = (old self).is_valid() and (old @ready).is_empty()
  claim if is_sound {
    @is_valid() and identical(@remaining(), (old self).remaining())
  }

  claim if is_sound {
    result == not @ready.is_empty() and result == not @remaining().is_empty()
  }

  proof if is_sound { @map.entries_at(@rest) }

  @rest = @skip_gap(@rest)
  if @rest.slot >= @end.slot { return false }
  @ready = @map.slots[@rest.slot..min(@map.spans[@rest.segment].end, @end.slot)]
  @rest.slot += @ready.size

  true
}

pub Scan<K, V> is Iterator {
  // The usual case comes first. With the refill first, a caller's loop is a tenth slower.
  inline fn next(edit self) -> Entry<K, V>? {
    spec was_valid = (old self).is_valid()
    claim if was_valid {
      @is_valid() and identical(result, (old self).remaining().first())
    }

    claim if was_valid {
      identical(@remaining(), (old self).remaining()[Int(result is not none)..])
    }

    loop {
      invariant if was_valid {
        @is_valid() and identical(@remaining(), (old self).remaining())
      }

      if @ready.first() is some(entry) {
        @ready.prefetch(scan_lookahead)
        spec before = self
        @ready = @ready[1..]
        proof if was_valid { before.take_ready(self, 1) }
        return entry
      }

      if not @refill() { return none }
    }
  }
}

// Returns the entry with the smallest key, without fetching the others.
pub fn Scan.first(self) -> Entry<K, V>? {
  claim if @is_valid() { identical(result, @remaining().first()) }

  at = @skip_gap(@start())
  proof if @is_valid() { @map.entries_at(at) }

  if at.slot < @end.slot { @map.slots[at.slot] } else { none }
}

// Returns the entry with the largest key, without passing over the others.
pub fn Scan.last(self) -> Entry<K, V>? {
  claim if @is_valid() { identical(result, @remaining().last()) }

  if @first() is none { return none }
  proof if @is_valid() { @map.entry_before(@end) }

  if @end.slot > @map.spans[@end.segment].start { return @map.slots[@end.slot - 1] }
  @map.slots[@map.spans[@end.segment - 1].end - 1]
}

// Counts the entries a segment at a time, without reading them.
pub fn Scan.count(self) -> Size {
  claim if @is_valid() { result == @remaining().size }

  start = @start()
  proof if @is_valid() {
    @map.entries_at(start)
    @map.entries_at(@end)
  }

  if start >= @end { return 0 }
  spans = @map.spans[start.segment..=@end.segment]
  density.entries_in(spans)
    - (start.slot - spans[0].start)
    - (spans[spans.size - 1].end - @end.slot)
}

// A scan's entries as slices of the array, each with from 1 to 64 of them.
pub type Runs<K: Plain + Key + Ordered, V: Plain> { scan: Scan<K, V> }

// This is the fastest way to read many entries, since a loop over a slice can be vectorized.
pub fn Scan.runs(self) -> Runs<K, V> {
  claim result.is_valid() == @is_valid() and identical(result.entries(), @remaining())

  Runs { scan: self }
}

pub spec fn Runs.is_valid(self) -> Bool { @scan.is_valid() }

// The entries of the runs that are yet to come.
pub spec fn Runs.entries(self) -> [Entry<K, V>] { @scan.remaining() }

pub Runs<K, V> is Iterator {
  inline fn next(edit self) -> [Entry<K, V>]? {
    spec was_valid = (old self).is_valid()
    claim if was_valid {
      @is_valid() and (result is none) == (old self).entries().is_empty()
    }

    claim if was_valid {
      if result is some(run) {
        1 <= run.size <= 64 and identical(run + @entries(), (old self).entries())
      } else {
        @entries().is_empty()
      }
    }

    if @scan.ready.is_empty() and not @scan.refill() { return none }
    fetch(@scan.ready, scan_lookahead, longest_run)
    run = @scan.ready.first_items(longest_run)
    spec before = @scan
    @scan.ready = @scan.ready[run.size..]
    proof if was_valid { before.take_ready(@scan, run.size) }
    run
  }
}
