# Reviews

## 2027-01-07
I found one bug, which is fixed. I saw no wrong answer, lost entry or panic.

### What I tried
- README's example from another project, by `stet add`, a build, a release and a build for ARM.
- 22 more pairs of types against SortedMap, with and without AVX-512. They include `()`, Bool, Char,
  i128, Decimal, times, both ends of Int, optional values and 4 KB keys. Apart from those, 256 KB
  values and 64 KB keys.
- 80 million entries in and out again, and a batch of two million that has only three keys.
- About 180 patterns of edits, for their moves and time: batches and runs of 1 to 100,000 at either
  end or anywhere, streams, late keys, and queues and stacks in arrays at their limit.
- The memory that maps keep once they've shrunk, and `stet test --for 4m`.

### The bug
**A batch could leave one of its clusters with no room** (rule 6). Start with the 26,000 keys 0,
10,000, 20,000 and so on. In one batch, add the 200 keys after 1,000,000 and the 1,500 after
8,000,000. Both runs are clusters, so both should get room, and they did with the sizes swapped. But
the first was left with 55 of its segment's 64 slots in use, where an even spread would use 52. It
only cost moves.

### For the owner to decide
- **Streams of single puts can lose their room in a similar way.** A cluster needs one more key after
  each respread, by design. With ten streams that take turns, it got no room in 6 of the 50 cases
  where another stream's respread covered it. Letting it stay a cluster saved up to 13% of the moves
  on streams, and cost up to 8% more on runs that don't go on. I left it.
- **Some patterns cost many moves.** Appending costs 19 for each key. Runs of 8 to 3,000 keys at
  random places cost 135 to 205. A queue in an array at its limit costs 160 at half a million
  entries and 220 at four million, or about 50 to 70 if it's 3% below the limit. None of these took
  much over 0.6 µs a key. More gaps would cut the moves, and slow the scans.
- **A resize moves every entry,** even if the stretch that was edited is fine, so one `put` or
  `remove` can take O(n). NOTES.md takes that to be outside rule 3.
- **Text and List can't be keys or values.** The compiler refuses them, so nothing goes wrong
  silently, but SPEC.md doesn't rule them out.

## 2027-01-07, after removing many and changing keys were added
I found no bug. I saw no wrong answer, lost entry or panic.

### What I tried
- README's three examples from another project, and a release and an ARM build of the last.
- About 5 million random calls that edit, against a sorted list, on maps of up to 3.6 million
  entries. The mappings shifted, packed, reversed, scattered, clashed and failed. I checked what
  each mapping and test was shown, the counts, the key that clashed, the moves and the capacity.
- That was for Int, at both of its ends too, and 11 more pairs of types, which include `()`, Bool,
  Decimal, times, records, optional values and 4 KB keys. All but two also ran without AVX-512.
  Apart from those, 256 KB values.
- 15 patterns of repeated calls in arrays at their limit, of up to four million entries, such as
  moving the oldest keys to the end, or a run there and back. None slowed down badly with size.
- Changing 30 million keys, which took 0.24 s in order and up to 4 s otherwise. The ticket's
  correction was 11 times as fast as by hand.
- The memory that 90 maps keep after removing many, and a test or mapping that reads its own map,
  which the compiler refuses.

### For the owner to decide
- **Reordering keys takes a lot of memory.** Reversing 30 million Int keys took the program from
  545 MiB to 2,352 MiB. That's 63 bytes more for each entry, where README.md implied 24. I corrected
  README.md. Keys that stay in order take 8.
- **One pair out of order costs as much as reordering the whole range.** The ticket's correction
  adds no moves, but it adds 800,000 if its last two keys also swap places. NOTES.md allows that.
- **A test that saves what it picks can save an entry twice.** One that saved 999 entries and then
  failed left all 1,000 in the map, as README.md says, so a retry is shown them again.

### Gaps in the proofs
The program was right in each of these cases, and README.md now names them.
- A copy whose `remove_where` ignores its test's failure, and removes the other entries, still
  proves. One test catches it.
- A copy that doesn't count leftward moves in `moves` still proves, and passes every test and
  script. The limits on moves all rely on that count. In the real program it was exact for each of
  711 respreads and resizes.
- For types other than Int, the new keys from `change_keys` are only proved for two mappings, and
  both give every entry the same key.

## 2027-01-07, a second look at the same code
I found one bug, which only costs moves. I saw no wrong answer, lost entry or panic.

### What I tried
- Where a cluster's room ends up after removals, falling batches and stray keys.
- Random calls of every kind against SortedMap, built as JavaScript, as Wasm, and with `--min` and
  `--dev`. That was 11 pairs of types, with distinct, refined and nested keys, on maps of up to
  220,000 entries and on copies of them. Each build gave the same answers and moves as a plain one.
- A map as a constant, one that 16 tasks share, a mapping that runs out of time, and one that changes
  another map's keys. Also `stet prove deps` in a project that imports the package.
- The benchmark from before each of the last two tickets. No older call has got noticeably slower.
- The peak memory of loading and thinning 20 million entries.

### The bug
**After a single `remove`, a cluster's room can go to the wrong segment.** NOTES.md says that a
cluster in a respread window "gets its room where its next key would go, even if all of its own
entries have just been removed" (see rule 6 too).
1. In one batch, put the million keys 0, 1,000, 2,000 and so on in a new map.
2. `put` the 8 keys from 500,239,001 to 500,239,008, which makes a cluster.
3. `remove(500_000_000)`, which is in the same segment.
4. `remove` the 209 keys 500,244,000, 500,245,000 and so on. The last one respreads two segments.
5. `put` 500,239,009 and the keys after it, until `moves` changes.

There should be room for 248 keys, as there is without step 3, or with `remove_all([500_000_000])`
in its place. There was room for 41. That's less than the 145 of an even spread, which is what 7
keys in step 2 get. If step 3 removes the cluster's own 8 keys, there's room for 48 after `remove`,
and 248 after `remove_range`.

I tried 1,685 such cases, in maps of 26,000 to 1.9 million entries. The cluster's segment was left
fuller than an even spread in 1,180 with `remove`, and in none with `remove_all`. On streams that
also remove some of their recent keys, `remove` cost at most 3% more moves.

### For the owner to decide
- **A batch's room goes after its highest key in the segment,** which may not be where the next keys
  go. In the map of step 1, two batches of 1,000 above all the keys leave room for 249 more. Two
  that go on down below all the keys, as when older history is loaded, leave room for 3. The 500
  keys after 500,010,000 leave room for 68, or for 3 if the batch also has 500,200,001. Falling
  batches cost up to 14% more moves than rising ones.
- **A large `put_all` takes a lot of memory,** which README.md doesn't say. Loading 20 million sorted
  Int entries peaked at 1,424 MiB, of which the batch itself is 305. By `put` it was 373.
- **As JavaScript, a `put` takes 5 to 13 µs,** about 30 to 60 times as long as in a plain build.
  As Wasm, my random calls took only 1.5 times as long as in a plain build.
