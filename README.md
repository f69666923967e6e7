# gapped
This package is a sorted map that's kept in one array with gaps, which is known as a packed memory
array. It's for data that you scan constantly, and change too often to shift a plain sorted list. If
you only append, or need a queue, the standard SortedMap is the better choice.

## Getting started
These commands make a new project, and add the package to it. They suppose that the package is in a
folder named gapped, and that you're in the folder above it.

```sh
stet new shop tool empty
cd shop
stet add ../gapped local/gapped
```

Put this in src/main.stet.

```stet
import local/gapped { Entry, GappedMap }

fn main() {
  var stock = GappedMap<Int, Int>.new()  // From a price to the quantity on offer.
  stock.put(105, 7)
  stock.put_all([Entry { key: 110, value: 1 }, Entry { key: 99, value: 4 }])
  if edit stock.get(99) is some(quantity) { quantity += 1 }

  // Drop every price over 105, and then raise the others by 10.
  stock.remove_range(:exclusive(105), :open)
  stock.change_keys(:open, :open, price => price + 10)

  for entry in stock.scan().at_least(100).less_than(120) {
    Console.print("{entry.value} at {entry.key}")
  }
}
```

Then `stet run` prints this.

```text
5 at 109
7 at 115
```

## The calls
| Call | What it does |
|-|-|
| `get(key)`, `has(key)` | They look a key up. You can edit the value in place. |
| `put(key, value)` | It stores a value, and returns the one that it replaced, if any. |
| `put_all(entries)` | It stores a batch in any order, and returns how many keys were new. A repeated key's last value wins. |
| `remove(key)` | It removes a key, and returns its value, if any. |
| `remove_range(low, high)` | It removes a range of keys, and returns how many entries went. |
| `remove_all(keys)` | It does the same for a batch in any order, and ignores keys that are absent or repeated. |
| `remove_where(low, high, test)` | It does the same for the entries of a range that `test(key, value)` picks. |
| `change_keys(low, high, mapping)` | It gives each entry of a range the key `mapping(key)`, and returns how many the range had. |
| `scan()` | It returns an iterator over the entries, in ascending order. |
| `.at_least(key)`, `.greater_than(key)`, `.less_than(key)`, `.at_most(key)` | They narrow a scan. |
| `.first()`, `.last()`, `.count()` | They answer without reading the rest of the scan's entries. |
| `.runs()` | It gives the scan as slices of the array, which is the fastest way to read it. |
| `size`, `is_empty()`, `capacity()` | They give the number of entries, and of slots. |
| `moves` | It counts the times that a respread or a resize has left an old entry in another slot. |

Each end of a range is `:inclusive(key)`, `:exclusive(key)` or `:open`. A range whose low end is
above its high end is empty, and isn't an error in any call.

A test or a mapping is shown each entry of its range once, in ascending order, before anything
changes. If it fails, so does the call. `change_keys` also fails, with `KeyClash { key }`, if two
entries would have the same key, whether both are in the range or not. A call that fails leaves the
map as it was. A new key may be one that another entry of the range is giving up.

## Limits to know
**Keys and values are plain values,** such as numbers, tuples, arrays and records of those, but not
Text or List. To keep one of those as a value, store its index in a list of your own. Keys have to
be ordered, and can't be floats. The search is fastest with keys that are numbers, or a few of them.

**One edit can be slow.** A lookup takes O(log n) time, and an edit O(log² n) amortized. But a
single edit can take O(n), when it resizes the array or respreads much of it.

**A large batch needs a lot of memory.** Loading an empty map by one `put_all` takes about 75 bytes
for each entry of 16 bytes, sorted or not, and the map then keeps about 19 of them. That's a peak of
1,424 MiB for 20 million entries. If you make the entries in batches of about 100,000 and put each
in turn, or use `put`, the peak is 374 MiB.

**A batch's room goes at its highest key in a segment,** since a batch has no direction. So batches
that go downward, or one with a stray key above its run, may get no extra room where the run goes
on, and can get less than an even spread would leave.

**Changing keys costs much more if it reorders them.** If all the map's entries stay in the same
order, the keys are overwritten where they are, and the call only needs memory for a copy of them.
Otherwise the range is removed and put back as a batch. With Int keys and values, that needs about
64 bytes for each entry of the range.

**Removing many doesn't always give memory back.** When such a call shrinks the array, the map keeps
the memory until that's more than four slots for each entry. A single `remove` that shrinks the
array gives it back at once.

## How it works
The array is cut into segments, each with its entries in the middle and a gap at both ends. Most
edits only shift the shorter side of one. A *window* is an aligned run of 2, 4, 8 or more segments.
When a segment overflows, the smallest window around it that isn't too full is respread. When one
drops under 1/8 full, it's the smallest that isn't too empty. The limits tighten in equal steps from
a segment (1/8 to full) to the whole array (1/4 full up to the point where it grows).

| The array | A segment's slots | Grows when over | By | Shrinks when under |
|-|-|-|-|-|
| Up to 65,536 slots | 64 | 3/4 full | Doubling | 1/4 full |
| Up to 262,144 slots | 96 to 256 | 5/6 to 15/16 full | 32 slots a segment | 1/3 to 7/16 full |
| Larger | 288 to 512 | 15/16 full | 32 slots a segment | 7/16 full |

Once its segments have 512 slots, the array grows by taking twice as many of 288.

A respread is even, unless insertions have clustered in the window. Then the gaps go to the
clusters, by how busy each is and as far as the limits allow. So appending a million keys costs 18
moves each. To see where the gaps go, run `stet run demo/main.stet` in the package's folder.
NOTES.md has the exact rules, and gapped.stet is the place to start reading the code.

## Speed
These are nanoseconds for each key, with a million Int keys and values, on a shared machine with
AVX-512.

| | GappedMap | The standard SortedMap |
|-|-:|-:|
| `get`, random keys | 92 | 498 |
| `put`, random keys | 248 | 407 |
| `remove`, random keys | 204 | 423 |
| A whole scan, by runs | 1.7 | 2.4 |
| A scan of 100 entries, in all | 389 | 1,160 |
| `put`, ascending keys | 61 | 16 |
| `put` the newest key and `remove` the oldest | 162 | 85 |

Removing a range, or changing keys that stay in order, takes about 5 or 6 ns for each entry, which
is over ten times as fast as doing it by hand. To time all of these and more, run
`stet build bench/main.stet -o tmp/bench && tmp/bench`. The other programs in bench/ time a long
mixed load, and small maps and other types of key.

## What's proved
`stet prove` proves the following. model.stet defines the claims' terms, and
`stet prove --list-claims` lists them.

- A scan gives exactly the map's entries, in ascending order and each key once. Narrowing one keeps
  just the entries that the bound admits, and `first`, `last`, `count` and `runs` agree with it,
  however far it has got.
- `get` and `has` find what's in those entries. `put`, `remove` and an edit through `get` change
  their own key and no other, and `put` and `remove` return its old value.
- `put_all` leaves the same entries as putting them one at a time would, and returns how many the
  map gained.
- `remove_range`, `remove_all` and `remove_where` remove just the entries that they're asked to,
  leave the others and their values as single removals would, and return how many went.
  `remove_where` fails if its test does for any entry of the range, and never otherwise, and then
  the map is unchanged.
- `change_keys` gives each entry of the range the key that the mapping returns, and returns how many
  there were. Every entry keeps its value, and those outside the range keep their keys. It fails if
  the mapping does or two entries would have the same key, and never otherwise. A call that fails,
  or has an empty range, changes nothing. If the entries stay in order, each stays in its slot, and
  `moves` and the capacity don't change.
- In a new map and after every edit, the index that searches use agrees with the array, and each
  segment is at least 1/8 full unless it's the only one. No answer depends on what's in the gaps.
- The capacity is at most 64 slots, or four times the number of entries if that's more.
- Unless the array is too full or too empty, or has no slots yet, `put` and `remove` change no slot
  outside the smallest window around the key's segment that meets its limit. There always is such a
  window. The step of a batch that adds its new keys keeps to their windows in the same way.
- Unless it leaves the array too empty, removing many changes only the segments that lost entries
  and, around each that's now too empty, the smallest window that meets its limit. A call adds no
  more to `moves` than there are entries left.
- The step that moves the entries for a respread or a resize adds to `moves` exactly the number of
  old entries that it leaves in another slot.
- The step that shares a window's entries among its segments gives them equal numbers, to within
  one, if it's told of no cluster.

The proofs are about calls that return, and they don't cover every type. They're made for Int keys
with Int values, and for the seven other pairs in test/types.stet, which include tuples, arrays,
records and floats. Any other type runs the same code, but with no proof of its own. `get`, `has`
and an edit through `get` are proved for Int only. `remove_where` and `change_keys` are proved for
Int keys and values, with any test or mapping that edits nothing and uses no ports. Take them as
only tested with other types, and with a test or a mapping that totals, logs or saves.

## What's only tested
`stet test --scripts` tests the following, and the proved rules too. It compares maps with a plain
sorted list on generated edits, and with SortedMap on millions of edits.

- No call panics or runs forever.
- The density limits are the ones given above, and the array grows and shrinks just where the table
  says, up to 1.2 million entries. The proofs take the limits from the code.
- Scattered insertions are spread evenly, and clusters are noticed and get extra room, even several
  in one batch. A window's only cluster gets its room at its next key, whether it rises or falls and
  whichever calls remove keys near it.
- Each call's `moves` match the slots that its entries end up in, so nothing else changes the count.
- Edits need few moves, on maps of up to a million entries. A queue of half a million in an array at
  its limit takes about 160 for each key, and a longer one takes more.
- A whole batch of puts keeps to its keys' windows, and moves no entry twice.
- Removing many moves no entry twice and none that it removes, resizes straight to the smallest
  capacity, and makes no cluster. It changes nothing if it removes nothing, and keeps no more memory
  than is said above.
- A test or a mapping is shown each entry of its range once, in order, and no other. The call stops
  at its first failure, and passes that same failure on.
- A clash names the lowest key that clashes. Keys that stay in order make no cluster and end none,
  and other changes of keys respread only what removing the range and putting it back would.

The running times and the peaks of memory are only measured.
