// Reading a range of entries in order.

part of gapped

// How many segments ahead a scan fetches. The gaps defeat the processor's own guesses.
const scan_lookahead = 3

// The entries in a range of keys, in ascending order. It borrows the map.
pub type Scan<K: Plain + Key + Ordered, V: Plain> {
  map: read GappedMap<K, V>,
  // The next entry, and the place where the scan stops. It's empty unless start is before end.
  start: Position,
  end: Position,
  // While the start's slot is below this, it's known to be at an entry that's in the range.
  run_end: Int = 0,
}

// Returns a scan of all the entries, which can then be narrowed, as in
// "map.scan().at_least(10).less_than(20)".
pub fn GappedMap.scan(self) -> Scan<K, V> {
  last = @spans.size - 1
  Scan {
    map: self,
    start: Position { segment: 0, slot: @spans[0].start },
    end: Position { segment: last, slot: @spans[last].end },
  }
}

pub fn Scan.at_least(self, key: K) -> Scan<K, V> {
  from self

  Scan { map: @map, start: max(@start, @map.locate(key)), end: @end }
}

pub fn Scan.greater_than(self, key: K) -> Scan<K, V> {
  from self

  Scan { map: @map, start: max(@start, @map.locate_after(key)), end: @end }
}

pub fn Scan.less_than(self, key: K) -> Scan<K, V> {
  from self

  Scan { map: @map, start: @start, end: min(@end, @map.locate(key)) }
}

pub fn Scan.at_most(self, key: K) -> Scan<K, V> {
  from self

  Scan { map: @map, start: @start, end: min(@end, @map.locate_after(key)) }
}

fn GappedMap.locate_after(self, key: K) -> Position {
  at = @locate(key)
  Position { ..at, slot: at.slot + Int(@is_at(at, key)) }
}

// Moves the start on to the next entry if it's in a gap, and finds where that entry's run ends.
// Returns false if no entry is left.
inline fn Scan.begin_run(edit self) -> Bool {
  if @start.segment < @end.segment and @start.slot == @map.spans[@start.segment].end {
    // One step is enough, since only a map's sole segment can be empty.
    @start = Position { segment: @start.segment + 1, slot: @map.spans[@start.segment + 1].start }
  }

  if @start >= @end {
    @run_end = 0  // The start may have just left the run that this was the end of.
    return false
  }

  @run_end = min(@end.slot, @map.spans[@start.segment].end)
  later = @start.segment + scan_lookahead
  if later <= @end.segment { @map.prefetch(later) }
  true
}

pub Scan<K, V> is Iterator {
  fn next(edit self) -> Entry<K, V>? {
    if @start.slot >= @run_end and not @begin_run() { return none }
    entry = @map.slots[@start.slot]
    @start.slot += 1
    entry
  }
}

// Returns the entry with the largest key, without passing over the others.
pub fn Scan.last(self) -> Entry<K, V>? {
  if @first() is none { return none }
  if @end.slot > @map.spans[@end.segment].start { return @map.slots[@end.slot - 1] }
  @map.entries_in(@end.segment - 1).last()
}

// Counts the entries a segment at a time, without reading them.
pub fn Scan.count(self) -> Size {
  if @start >= @end { return 0 }
  spans = @map.spans[@start.segment..=@end.segment]
  density.entries_in(spans)
    - (@start.slot - spans[0].start)
    - (spans[spans.size - 1].end - @end.slot)
}

// A scan's entries as the stretches of the array that lie between its gaps. None is empty.
pub type Runs<K: Plain + Key + Ordered, V: Plain> { rest: Scan<K, V> }

// This is the fastest way to read many entries, since a loop over a slice can be vectorized.
pub fn Scan.runs(self) -> Runs<K, V> { Runs { rest: self } }

pub Runs<K, V> is Iterator {
  fn next(edit self) -> [Entry<K, V>]? {
    if not @rest.begin_run() { return none }
    from = @rest.start.slot
    @rest.start.slot = @rest.run_end
    @rest.map.slots[from..@rest.start.slot]
  }
}
