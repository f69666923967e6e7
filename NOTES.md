# Notes

## Open questions about the spec
None.

## Rules that must always hold
1. A scan yields exactly the live keys in its range, in order, each once and with its latest value.
2. A lookup finds what I last stored under a key, and never a key that I removed.
3. Respreading touches only the smallest enclosing window that meets its density limit. A call that
   puts or removes many entries respreads only such windows, and moves no entry twice. A resize
   isn't a respread, and may move every entry.
4. When a call returns, capacity is at most 64 slots, or four times the number of entries if that's
   more.
5. Putting or removing many at once leaves exactly the entries and values that doing it one at a
   time would.
6. A window is spread evenly unless my insertions have clustered in it, and then I get extra room
   there.
   - A cluster of single puts gets its room where its next key would go, whether its keys rise or
     fall, and whichever call has removed keys near it. A batch has no direction, so its room goes
     at its highest key in the segment.
   - A window's only cluster gets as much as the density limits allow. Where it lies so that it
     can't get extra, it may be two slots short of an even spread, and no more.
   - A respread gives a cluster its room once. It needs another key to count as a cluster again,
     even where several streams take turns.
7. Keys and values are plain values only. A Text or a List is refused when the program is built.
8. When I change the keys of a range, each value goes with its key, and the entries outside the
   range keep both. New keys may be in any order, and may pass those entries. If two entries would
   have the same key, the call fails and changes nothing, so entries are never merged.
9. If the test that I give a removal fails, the removal fails and the map is as it was.
10. The count of moves is exact. It rises by the number of entries that a respread or a resize
    leaves in another slot, not counting new ones.

## Other rules
- A new map has no slots. From its first insertion it has at least 64, even if it's emptied.
- Narrowing a scan never widens it or takes it back, and a scan that has ended stays ended.
- A resize goes straight to the smallest capacity that the entries don't make too full. So a large
  array that has just shrunk may be nearly full.
- A window is chosen by the one limit that its segment broke: the upper after an insertion, and the
  lower after a removal. Of a call's windows, one that's inside another is left out.
- Removing many chooses its windows by the entries that remain, and changes nothing outside them and
  the segments that lost entries. The layout and the capacity may differ from what single removals
  would leave. If it removes nothing, it changes neither, and adds no moves.
- Closing up the entries within a segment isn't a move. So an entry may shift within its segment as
  others go, and then be moved once by a respread or a resize.
- A cluster is 8 or more new keys that go to one segment at 16 or more times its share. With fewer
  than 16 segments, it has to get all of them. Replacing a value doesn't count.
- A run of keys starts again as a cluster if it passes into another segment, or if it's respread or
  resized before its eighth key. Until it has 8 keys there, it may get less than an even spread.
- A map of one segment has no cluster, so it's spread evenly when it grows, by a batch or by a put.
- Removing makes no cluster and ends none, even if it takes all of a cluster's own entries. Nor does
  a change of keys that leaves all the entries in order. Any other change of keys counts as a
  removal and then a batch.
- A mapping is shown its whole range before a clash is looked for, so its own failure comes first.
  Of several keys that clash, the lowest is reported.
