# Notes

## Open questions about the spec
- **Should a cluster keep its room until it goes quiet?** A respread gives it room once, and it needs
  another key to count as a cluster again. So if several streams of `put` take turns, one can lose
  its room to the next one's respread, which rule 6 could be read to forbid. REVIEWS.md has the costs.
- **Which keys and values?** SPEC.md doesn't say. They are plain values, such as numbers, tuples,
  arrays and records of those, so that entries sit in the array itself and move as blocks of memory.
  A Text or a List is refused when the program is built.
- **Is a change of capacity a respread?** It's taken to be a separate thing. The array is resized,
  and all of it laid out again, as soon as it's too full or too empty (README.md has the limits),
  even if the stretch that was edited is fine. Every other move of entries between segments keeps to
  rule 3.
- **"Evenly", but with "extra room".** A window is spread evenly unless insertions have clustered
  in it.

## Rules that must always hold
1. A scan yields exactly the live keys in its range, in order, each once and with its latest value.
2. A lookup finds what I last stored under a key, and never a key that I removed.
3. Respreading touches only the smallest enclosing window that meets its density limit.
4. Beyond a small minimum size, capacity stays within a fixed multiple of the item count.
5. A batch leaves the same entries as inserting them one at a time would.
6. Where my insertions cluster, I get extra room. Elsewhere the entries are spread evenly.

## Other rules
- A new map has no slots. From its first insertion it has at least 64, even if it's emptied.
- A resize goes to the smallest capacity that the entries don't make too full. So a large array that
  has just shrunk may be nearly full.
- A range whose low end is above its high end is empty, and isn't an error.
- Narrowing a scan never widens it or takes it back, and a scan that has ended stays ended.
- A cluster is 8 or more new keys that go to one segment at 16 or more times its share. With fewer
  than 16 segments, it has to get all of them. Replacing a value doesn't count, nor does a removal.
  After a respread has given it room, it's no cluster until it gets another key.
- The first batch into a map of one segment is spread evenly.
- The window is chosen by the one limit that the segment broke: the upper after an insertion, and the
  lower after a removal. A batch respreads such a window for each segment that it overfills, except
  one that's inside another, so it moves no entry twice.
