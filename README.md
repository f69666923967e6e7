# gapped
A sorted map that's kept in one array with gaps, known as a packed memory array. It's for data that
you scan constantly, and change too often to shift a plain sorted list.

Add it to a project with `stet add PATH/TO/gapped local/gapped`, and then:

```stet
import local/gapped { Entry, GappedMap }

fn main() {
  var stock = GappedMap<Int, Int>.new()  // From a price to the quantity on offer.
  stock.put(105, 7)
  stock.put_all([Entry { key: 110, value: 1 }, Entry { key: 99, value: 4 }])
  if edit stock.get(99) is some(quantity) { quantity += 1 }
  stock.remove(110)

  for entry in stock.scan().at_least(90).less_than(120) {
    Console.print("{entry.value} at {entry.key}")  // 5 at 99, and then 7 at 105
  }
}
```

Keys and values are plain values, such as numbers, tuples, arrays and records of those, but not Text
or List. To keep one of those as a value, store its index in a list of your own. Keys have to be
ordered, and can't be floats.

| Call | What it does |
|-|-|
| `get(key)`, `has(key)` | Look a key up. You can edit the value in place. |
| `put(key, value)` | Stores a value, and returns the one that it replaced, if any. |
| `put_all(entries)` | Stores a batch in any order, and returns how many keys were new. A repeated key's last value wins. |
| `remove(key)` | Removes a key, and returns its value, if any. |
| `remove_range(low, high)` | Removes a range of keys, and returns how many entries went. |
| `remove_all(keys)` | The same for a batch in any order. It ignores keys that are absent or repeated. |
| `remove_where(low, high, test)` | The same for the entries of a range that `test(key, value)` picks. |
| `change_keys(low, high, mapping)` | Gives each entry of a range the key `mapping(key)`, and returns how many the range had. |
| `scan()` | An iterator over the entries, in ascending order. |
| `.at_least(key)`, `.greater_than(key)`, `.less_than(key)`, `.at_most(key)` | Narrow a scan. |
| `.first()`, `.last()`, `.count()` | Answer without reading the rest of the scan's entries. |
| `.runs()` | The scan as slices of the array, which is the fastest way to read it. |
| `size`, `is_empty()`, `capacity()` | The number of entries, and of slots. |
| `moves` | How many times a respread or a resize has left an old entry in another slot. |

demo/main.stet draws where the gaps go: `stet build demo/main.stet -o tmp/demo && tmp/demo`.

## Loading many entries
While it runs, `put_all` needs memory for a second copy of each entry of the batch, and about 24
bytes more. With the batch itself and the array, loading an empty map in one call takes about 75
bytes for each entry of 16 bytes, sorted or not. The map then keeps about 19 of them.

To load with less, make the entries in batches of about 100,000 and put each in turn, or use `put`.
These are the peaks for 20 million sorted entries of 16 bytes.

| | Peak memory | For each entry |
|-|-:|-:|
| One batch | 1,424 MiB | 75 bytes |
| Batches of 100,000 | 374 MiB | 20 bytes |
| `put` | 373 MiB | 20 bytes |

## Removing many entries
Each end of a range is `:inclusive(key)`, `:exclusive(key)` or `:open`, and means what it does in a
scan. If the low end is above the high end, nothing is removed.

```stet
import local/gapped { GappedMap }

fn main() {
  var sales = GappedMap<Int, Int>.new()  // From a time in seconds to the quantity sold.
  for second in 0..7200 { sales.put(second, second % 3) }
  now = 7200

  expired = sales.remove_range(:open, :exclusive(now - 3600))  // Keep the last hour.
  canceled = sales.remove_all([7100, 4000, 9999])

  // Replace the next half hour with its total.
  var total = 0
  summed = sales.remove_where(:open, :exclusive(now - 1800), (_, quantity) => {
    total += quantity
    true
  })

  Console.print("{expired}, {canceled}, {summed} and {total}")  // 3600, 2, 1799 and 1799
}
```

The test is shown each entry in its range once, in ascending order, before any is removed. If it
fails, so does the call, and the map is as it was.

The array is put right once, after all the entries have gone. If it's too empty, it's resized
straight to the smallest capacity that fits. Otherwise the smallest window around each segment
that's too empty is respread, unless it's inside another. So `moves` counts no entry twice, and none
that was removed. As with `remove`, it doesn't count closing up the entries within a segment.

When one of these calls shrinks the array, it keeps its memory for later entries until that's more
than four slots for each entry, since giving it back costs more than the removal does.

## Changing keys
`change_keys` takes the same ends as a range to remove. Each entry in the range gets the key that
the mapping returns and keeps its value, and the other entries keep both.

```stet
import local/gapped { GappedMap }

fn main() {
  var readings = GappedMap<Int, Int>.new()  // From a time in seconds to what was measured.
  for second in 0..100 { readings.put(second, 500 + second) }

  // The clock was an hour slow from second 40 on.
  corrected = readings.change_keys(:inclusive(40), :open, time => time + 3600)
  Console.print("{corrected} and {readings.get(3640) else 0}")  // 60 and 540

  // Whole minutes would give many readings the same key, so this changes nothing.
  _ = readings.change_keys(:open, :open, time => time / 60) catch clash {
    Console.print("two readings at minute {clash.key}")  // two readings at minute 0
  }
}
```

The mapping is shown each key in its range once, in ascending order, before any is changed. If it
fails, so does the call. If two entries would have the same key, whether both are in the range or
not, the call fails with `KeyClash { key }`. Either way the map is as it was. A new key may be one
that another entry of the range is giving up.

If all the map's entries stay in the same order, the keys are overwritten where they are, with no
moves and no change of capacity. Otherwise the range is removed and put back as a batch, which can
respread and resize as those calls do. The call needs memory for a copy of the range's keys. In the
second case it needs much more: with Int keys and values, about 64 bytes for each entry of the
range.

## How it works
The array is cut into segments, each with its entries in the middle and a gap at both ends. Most
edits only shift the shorter side of one. A *window* is an aligned run of 2, 4, 8 or more segments.
When a segment overflows, the smallest window around it that isn't too full is respread. When one
drops under 1/8 full, it's the smallest that isn't too empty. The limits tighten in equal steps from
a segment (1/8 to full) to the whole array (1/4 full up to the point where it grows).

| The array | A segment's slots | Grows when over | By | Shrinks when under |
|-|-|-|-|-|
| Up to 65,536 slots | 64 | 3/4 full | Doubling | 1/4 full |
| Up to 262,144 slots | 96 to 256 | 5/6 to 15/16 full | 32 slots a segment | 1/3 to 7/16 full |
| Larger | 288 to 512 | 15/16 full | 32 slots a segment | 7/16 full |

At 65,536 slots it stops doubling, and once its segments have 512 slots, it grows by taking twice as
many of 288. A large array is read at the speed of memory, which is why it has so few gaps.

A respread is even, unless insertions have clustered in the window. Then the gaps go to the
clusters, by how busy each is and as far as the limits allow. So appending a million keys costs 18
moves each.

A cluster of single puts gets its room where its next key would go, whether its keys rise or fall.
One that lies where it can't get extra, such as the middle of two segments, may be up to two slots
short of an even spread. A batch has no direction, so its room goes at its highest key in the
segment. So batches that go downward, or one with a stray key above its run, may get no extra room
where the run goes on, and can get less than an even spread would leave.

A search compares 16 keys at a time, first in a tree over the segments, then among the segment's
signposts, which are the keys of every 32nd slot, and then in the array.

A lookup takes O(log n) time, and an edit O(log² n) amortized. A single edit can take O(n), when it
resizes the array or respreads much of it.

## Speed
These are nanoseconds for each key, with a million Int keys and values, as the median of three runs
on a shared machine with AVX-512. To repeat them, run
`stet build bench/main.stet -o tmp/bench && tmp/bench`.

| | GappedMap | The standard SortedMap |
|-|-:|-:|
| `get`, random keys | 92 | 498 |
| `put`, random keys | 248 | 407 |
| `put_all`, random keys in batches of 1,000 | 229 | 445 (by `put`) |
| `remove`, random keys | 204 | 423 |
| A whole scan, by runs | 1.7 | 2.4 |
| A scan of 100 entries, in all | 389 | 1,160 |
| `put`, ascending keys | 61 | 16 |
| `put` the newest key and `remove` the oldest | 162 | 85 |

So if you only append, or need a queue, SortedMap is the better choice.

The same program times removing many of a million entries, in nanoseconds for each that's removed,
as the median of seven runs. So dropping the older half takes 2.4 ms, and not 43.

| | In one call | By `remove` |
|-|-:|-:|
| `remove_range`, the older half | 4.8 | 85 |
| `remove_range`, the oldest tenth | 5.5 | 58 |
| `remove_all`, a random half in batches of 1,000 | 164 | 224 |
| `remove_all`, a random half in one batch | 78 | 217 |
| `remove_where`, a random half of the whole map | 30 | 67 (with a scan) |
| `remove_where`, a random sixteenth | 105 | 130 (with a scan) |

It also times changing the newest 600,000 keys of a million, in nanoseconds for each, as the median
of seven runs on a noisier machine. By hand means copying the entries out, removing them and putting
them back. So adding 3,600 to those keys takes 3.6 ms, and not 39.

| | `change_keys` | By hand |
|-|-:|-:|
| They stay in order | 6.0 | 65 |
| A few land among the older keys | 70 | 89 |
| They're reversed, and go before the older keys | 90 | 67 |

bench/load.stet keeps two million entries through 12 million edits, 6 million lookups, 2 million
range scans and 500 whole scans. That takes about 7 s on the same machine, or 8 s with only AVX2.
The map then has 2,359,296 slots and takes 39 MB, of which 32 MB is the entries.

The search suits keys that are numbers, or a few of them. In a map of 1,000 entries, a `get` takes
about 30 ns with Int keys, 65 ns with pairs and 185 ns with arrays of 32 bytes (bench/unusual.stet).

## What's proved
- **Scans.** A scan gives exactly the map's entries, in ascending order and each key once. Narrowing
  one keeps just the entries that the bound admits, and `first`, `last`, `count` and `runs` agree
  with it, however far it has got.
- **Lookups and edits.** `get` and `has` find what's in those entries. `put`, `remove` and an edit
  through `get` change their own key and no other, and `put` and `remove` return its old value.
- **Batches.** `put_all` leaves the same entries as putting them one at a time would, and returns
  how many the map gained.
- **Removing many.** `remove_range`, `remove_all` and `remove_where` remove just the entries that
  they're asked to, leave the others and their values as single removals would, and return how many
  went. `remove_where` fails if its test does for any entry of the range, and never otherwise, and
  then the map is unchanged.
- **Changing keys.** `change_keys` gives each entry of the range the key that the mapping returns,
  and returns how many there were. Every entry keeps its value, and those outside the range keep
  their keys. It fails if the mapping does or two entries would have the same key, and never
  otherwise. A call that fails, or has an empty range, changes nothing. If the entries stay in
  order, each stays in its slot, and `moves` and the capacity don't change.
- **The layout.** In a new map and after every edit, the index that searches use agrees with the
  array, and each segment is at least 1/8 full unless it's the only one. No answer depends on what's
  in the gaps.
- **Locality.** `put` and `remove` only resize an array that's too full or too empty, or has no
  slots yet. Otherwise they change no slot outside the smallest window around the key's segment that
  meets its limit, and there always is one. When a batch adds its new keys, it keeps to their
  windows in the same way. That the rest of `put_all` stays inside them is only tested.
- **Locality when removing many.** Unless the array is left too empty, only two kinds of place
  change: the segments that lost entries and, around each that's now too empty, the smallest window
  that meets its limit. A call adds no more to `moves` than there are entries left.
- **The count of moves.** The step that moves the entries for a respread or a resize adds to `moves`
  exactly the number of old entries that it leaves in another slot. That nothing else changes the
  count is only tested.
- **Capacity** is at most 64 slots, or four times the number of entries if that's more.
- **Evenness.** The step that shares a window's entries among its segments gives them equal numbers,
  to within one, if it's told of no cluster. Noticing clusters is only tested.

The proofs stop here:
- They're about calls that return. That no call panics or runs forever is only tested.
- They don't cover every type of key and value. They're made for Int keys with Int values, and for
  the seven other pairs in test/types.stet, which include tuples, arrays, records and floats. `get`,
  `has` and an edit through `get` are proved for Int only. Any other type runs the same code, but
  with no proof of its own.
- `remove_where` and `change_keys` are proved for Int keys and values, with any test or mapping that
  edits nothing and uses no ports. Take them as only tested with one that totals, logs or saves, and
  with other types, whose proofs cover just the few calls in test/types.stet.
- The claims take the density limits from layout/density.stet, as the code does. That those are the
  figures given above is only tested.

model.stet defines the claims' terms, and `stet prove --list-claims` lists them.

## What's only tested
- That clusters are noticed and get extra room, even several in one batch, and that scattered
  insertions are spread evenly. This is tested on small arrays, and on large ones at their limit.
- That a window's only cluster gets its room at its next key, whether it rises or falls and
  whichever calls remove keys near it. In windows of two or four segments, the room is compared with
  the most that any layout within the limits would give.
- That each call's `moves` match the slots that its entries end up in, in small and large arrays.
- That edits need few moves, on maps of up to a million entries (test/limits.stet). A queue of half
  a million in an array at its limit takes about 160 for each key, and a longer one takes more. The
  running times aren't proved either.
- That the array grows and shrinks just where the table says, up to 1.2 million entries.
- That a whole batch of puts keeps to its keys' windows, and moves no entry twice.
- That removing many moves no entry twice and none that it removes, resizes straight to the smallest
  capacity, makes no cluster, and gives one that's in its window room. Also that it changes nothing
  at all if it removes nothing, and how much memory it keeps.
- That `remove_where` shows its test each entry of the range once, in order, and no other, stops at
  the first failure, and passes that same failure on.
- That `change_keys` shows its mapping its range in the same way. Also which failure it gives and
  which key a clash names, that keys which stay in order make no cluster and end none, and that
  other changes of keys respread only what removing the range and putting it back would.

The proved rules are tested too, which covers panics and the machine code. Maps are compared with a
plain sorted list on generated edits, also with misleading keys in their gaps, and with SortedMap on
millions of edits (test/large.stet and test/types.stet).
