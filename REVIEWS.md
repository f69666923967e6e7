# Reviews

## 2027-01-07
I found one bug, which is fixed. I saw no wrong answer, lost entry or panic.

### What I tried
- README's example from another project, by `stet add`, a build, a release and a build for ARM.
- 22 more pairs of types against SortedMap, with and without AVX-512. They include `()`, Bool, Char,
  i128, Decimal, times, both ends of Int, optional values and 4 KB keys. Apart from those, 256 KB
  values and 64 KB keys.
- 80 million entries in and out again, and a batch of two million that has only three keys.
- About 180 patterns of edits, for their moves and time: batches and runs of 1 to 100,000 at either
  end or anywhere, streams, late keys, and queues and stacks in arrays at their limit.
- The memory that maps keep once they've shrunk, and `stet test --for 4m`.

### The bug
**A batch could leave one of its clusters with no room** (rule 6). Start with the 26,000 keys 0,
10,000, 20,000 and so on. In one batch, add the 200 keys after 1,000,000 and the 1,500 after
8,000,000. Both runs are clusters, so both should get room, and they did with the sizes swapped. But
the first was left with 55 of its segment's 64 slots in use, where an even spread would use 52. It
only cost moves.

### For the owner to decide
- **Streams of single puts can lose their room in a similar way.** A cluster needs one more key after
  each respread, by design. With ten streams that take turns, it got no room in 6 of the 50 cases
  where another stream's respread covered it. Letting it stay a cluster saved up to 13% of the moves
  on streams, and cost up to 8% more on runs that don't go on. I left it.
- **Some patterns cost many moves.** Appending costs 19 for each key. Runs of 8 to 3,000 keys at
  random places cost 135 to 205. A queue in an array at its limit costs 160 at half a million
  entries and 220 at four million, or about 50 to 70 if it's 3% below the limit. None of these took
  much over 0.6 µs a key. More gaps would cut the moves, and slow the scans.
- **A resize moves every entry,** even if the stretch that was edited is fine, so one `put` or
  `remove` can take O(n). NOTES.md takes that to be outside rule 3.
- **Text and List can't be keys or values.** The compiler refuses them, so nothing goes wrong
  silently, but SPEC.md doesn't rule them out.
