// Reading a range of entries in order.

part of gapped

const longest_run = 64

// How many slots ahead a scan fetches. The gaps defeat the processor's own guesses.
const scan_lookahead = 128

// The entries in a range of keys, in ascending order. It borrows the map.
pub type Scan<K: Plain + Key + Ordered, V: Plain> {
  map: read GappedMap<K, V>,
  // The next entries, which are the ones just before `rest`.
  ready: [Entry<K, V>] = [],
  // The other entries are from `rest` up to `end`. There are none unless `rest` is the earlier.
  rest: Position,
  end: Position,
}

// Returns a scan of all the entries, which can then be narrowed, as in
// "map.scan().at_least(10).less_than(20)".
pub fn GappedMap.scan(self) -> Scan<K, V> {
  last = @spans.size - 1
  Scan {
    map: self,
    rest: Position { segment: 0, slot: @spans[0].start },
    end: Position { segment: last, slot: @spans[last].end },
  }
}

fn Scan.start(self) -> Position { Position { ..@rest, slot: @rest.slot - @ready.size } }

pub fn Scan.at_least(self, key: K) -> Scan<K, V> {
  from self

  Scan { map: @map, rest: max(@start(), @map.locate_to_scan(key)), end: @end }
}

pub fn Scan.greater_than(self, key: K) -> Scan<K, V> {
  from self

  first = @map.after(@map.locate_to_scan(key), key)
  Scan { map: @map, rest: max(@start(), first), end: @end }
}

pub fn Scan.less_than(self, key: K) -> Scan<K, V> {
  from self

  Scan { map: @map, rest: @start(), end: min(@end, @map.locate(key)) }
}

pub fn Scan.at_most(self, key: K) -> Scan<K, V> {
  from self

  Scan { map: @map, rest: @start(), end: min(@end, @map.after(@map.locate(key), key)) }
}

// Steps over the key, if it's there.
fn GappedMap.after(self, at: Position, key: K) -> Position {
  Position { ..at, slot: at.slot + Int(@is_at(at, key)) }
}

// One step is enough, since only a map's sole segment can be empty.
inline fn Scan.skip_gap(self, at: Position) -> Position {
  if at.segment >= @end.segment or at.slot < @map.spans[at.segment].end { return at }
  Position { segment: at.segment + 1, slot: @map.spans[at.segment + 1].start }
}

// Makes the entries up to the next gap ready. Returns false if no entry is left.
inline fn Scan.refill(edit self) -> Bool {
  @rest = @skip_gap(@rest)
  if @rest.slot >= @end.slot { return false }
  @ready = @map.slots[@rest.slot..min(@map.spans[@rest.segment].end, @end.slot)]
  @rest.slot += @ready.size
  true
}

pub Scan<K, V> is Iterator {
  // The usual case comes first. With the refill first, a caller's loop is a tenth slower.
  inline fn next(edit self) -> Entry<K, V>? {
    loop {
      if @ready.first() is some(entry) {
        @ready.prefetch(scan_lookahead)
        @ready = @ready[1..]
        return entry
      }

      if not @refill() { return none }
    }
  }
}

// Returns the entry with the smallest key, without fetching the others.
pub fn Scan.first(self) -> Entry<K, V>? {
  at = @skip_gap(@start())
  if at.slot < @end.slot { @map.slots[at.slot] } else { none }
}

// Returns the entry with the largest key, without passing over the others.
pub fn Scan.last(self) -> Entry<K, V>? {
  if @first() is none { return none }
  if @end.slot > @map.spans[@end.segment].start { return @map.slots[@end.slot - 1] }
  @map.slots[@map.spans[@end.segment - 1].end - 1]
}

// Counts the entries a segment at a time, without reading them.
pub fn Scan.count(self) -> Size {
  start = @start()
  if start >= @end { return 0 }
  spans = @map.spans[start.segment..=@end.segment]
  density.entries_in(spans)
    - (start.slot - spans[0].start)
    - (spans[spans.size - 1].end - @end.slot)
}

// A scan's entries as slices of the array, each with from 1 to 64 of them.
pub type Runs<K: Plain + Key + Ordered, V: Plain> { scan: Scan<K, V> }

// This is the fastest way to read many entries, since a loop over a slice can be vectorized.
pub fn Scan.runs(self) -> Runs<K, V> { Runs { scan: self } }

pub Runs<K, V> is Iterator {
  inline fn next(edit self) -> [Entry<K, V>]? {
    if @scan.ready.is_empty() and not @scan.refill() { return none }
    fetch(@scan.ready, scan_lookahead, longest_run)
    run = @scan.ready.first_items(longest_run)
    @scan.ready = @scan.ready[run.size..]
    run
  }
}
