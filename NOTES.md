# Notes

## Open questions about the spec
- **Is closing up a segment a move?** It's taken not to be, since `moves` has never counted it, and
  removing every tenth key has to add none. So an entry may shift within its segment as others go,
  and then be moved once by a respread or a resize.
- **Does a resize have to give its memory back at once?** After removing many it doesn't, until
  that's over four slots for each entry. If it did, dropping the older half of a million entries
  in a new process would be eight times as fast as single removals, where ten is asked for.

## Rules that must always hold
1. A scan yields exactly the live keys in its range, in order, each once and with its latest value.
2. A lookup finds what I last stored under a key, and never a key that I removed.
3. Respreading touches only the smallest enclosing window that meets its density limit. A resize
   isn't a respread, and may move every entry.
4. Beyond a small minimum size, capacity stays within a fixed multiple of the item count.
5. A batch leaves the same entries as inserting them one at a time would.
6. A window is spread evenly unless my insertions have clustered in it, and then I get extra room
   there. A respread gives a cluster its room once. It needs another key to count as a cluster
   again, even where several streams take turns.
7. Keys and values are plain values only. A Text or a List is refused when the program is built.
8. Removing many at once leaves exactly the entries and values that removing them one at a time
   would.
9. It respreads only the smallest windows that meet their limit, and moves no entry twice.
10. When it returns, capacity is at most 64 slots, or four times the number of entries if that's
    more.

## Other rules
- A new map has no slots. From its first insertion it has at least 64, even if it's emptied.
- A resize goes to the smallest capacity that the entries don't make too full. So a large array that
  has just shrunk may be nearly full.
- A range whose low end is above its high end is empty, and isn't an error, to scan or to remove.
- Narrowing a scan never widens it or takes it back, and a scan that has ended stays ended.
- A cluster is 8 or more new keys that go to one segment at 16 or more times its share. With fewer
  than 16 segments, it has to get all of them. Replacing a value doesn't count, nor does a removal.
- Removing makes no cluster and ends none. One that's in a respread window gets its room where its
  next key would go, even if all of its own entries have just been removed.
- The first batch into a map of one segment is spread evenly.
- The window is chosen by the one limit that the segment broke: the upper after an insertion, and
  the lower after a removal. A batch respreads such a window for each segment that it overfills,
  except one that's inside another, so it moves no entry twice.
- Removing many chooses its windows by the entries that remain, and changes nothing outside them and
  the segments that lost entries. The layout and the capacity may differ from what single removals
  would leave.
- A call that removes nothing leaves the layout, the capacity and the count of moves as they were.
- A single removal that shrinks the array gives its spare memory back at once.
