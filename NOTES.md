# Notes

## Open questions about the spec
None.

## Rules that must always hold
1. A scan yields exactly the live keys in its range, in order, each once and with its latest value.
2. A lookup finds what I last stored under a key, and never a key that I removed.
3. Respreading touches only the smallest enclosing window that meets its density limit. A resize
   isn't a respread, and may move every entry.
4. Beyond a small minimum size, capacity stays within a fixed multiple of the item count.
5. A batch leaves the same entries as inserting them one at a time would.
6. A window is spread evenly unless my insertions have clustered in it, and then I get extra room
   there. A respread gives a cluster its room once. It needs another key to count as a cluster
   again, even where several streams take turns.
7. Keys and values are plain values only. A Text or a List is refused when the program is built.
8. Removing many at once leaves exactly the entries and values that removing them one at a time
   would.
9. It respreads only the smallest windows that meet their limit, and moves no entry twice.
10. When it returns, capacity is at most 64 slots, or four times the number of entries if that's
    more.
11. When a key changes, its value goes with it.
12. Entries outside the range whose keys I change keep their keys and values.
13. A change of keys that would give two entries the same key fails and changes nothing. Entries are
    never merged.
14. New keys may be in any order, and may pass entries outside the range.
15. A cluster of single puts gets its room where its next key would go, whether its keys rise or
    fall, and whichever call has removed keys near it. A window's only cluster gets as much as the
    density limits allow. Where it lies so that it can't get extra, it may be two slots short of an
    even spread, and no more.
16. A batch has no direction, so its room goes at its highest key in the segment.
17. If my test fails, the removal fails and the map is as it was.
18. The count of moves is exact. It rises by the number of entries that a respread or a resize
    leaves in another slot, not counting new ones.

## Other rules
- A new map has no slots. From its first insertion it has at least 64, even if it's emptied.
- A resize goes to the smallest capacity that the entries don't make too full. So a large array that
  has just shrunk may be nearly full.
- A range whose low end is above its high end is empty, and isn't an error in any call.
- Narrowing a scan never widens it or takes it back, and a scan that has ended stays ended.
- A cluster is 8 or more new keys that go to one segment at 16 or more times its share. With fewer
  than 16 segments, it has to get all of them. Replacing a value doesn't count, nor does a removal.
- A run of keys starts again as a cluster if it passes into another segment, or if it's respread or
  resized before its eighth key. Until it has 8 keys there, it may get less than an even spread.
- Removing makes no cluster and ends none. One that's in a respread window gets its room where its
  next key would go, even if all of its own entries have just been removed.
- A map of one segment is spread evenly when it grows, whether by a batch or by a put.
- The window is chosen by the one limit that the segment broke: the upper after an insertion, and
  the lower after a removal. A batch respreads such a window for each segment that it overfills,
  except one that's inside another, so it moves no entry twice.
- Removing many chooses its windows by the entries that remain, and changes nothing outside them and
  the segments that lost entries. The layout and the capacity may differ from what single removals
  would leave.
- A call that removes nothing leaves the layout, the capacity and the count of moves as they were.
- Closing up the entries within a segment isn't a move. So an entry may shift within its segment as
  others go, and then be moved once by a respread or a resize.
- After removing many, the array may keep spare memory, until it has memory for more than four slots
  for each entry. A single removal that shrinks the array gives its spare memory back at once.
- A change of keys that leaves all the entries in the same order leaves each in its slot. It isn't
  an insertion, so it makes no cluster and ends none. Any other counts as a removal and then a
  batch.
- A mapping is shown its whole range before a clash is looked for, so its own failure comes first.
  Of several keys that clash, the lowest is reported.
