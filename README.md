# gapped
A sorted map that's kept in one array with gaps, known as a packed memory array. It's for data that
you scan constantly, and change too often to shift a plain sorted list.

Add it to a project with `stet add PATH/TO/gapped local/gapped`, and then:

```stet
import local/gapped { Entry, GappedMap }

fn main() {
  var stock = GappedMap<Int, Int>.new()  // From a price to the quantity on offer.
  stock.put(105, 7)
  stock.put_all([Entry { key: 110, value: 1 }, Entry { key: 99, value: 4 }])
  if edit stock.get(99) is some(quantity) { quantity += 1 }
  stock.remove(110)

  for entry in stock.scan().at_least(90).less_than(120) {
    Console.print("{entry.value} at {entry.key}")  // 5 at 99, and then 7 at 105
  }
}
```

Keys and values are plain values, such as numbers, tuples, arrays and records of those, but not Text
or List. To keep one of those as a value, store its index in a list of your own. Keys have to be
ordered, and can't be floats.

| Call | What it does |
|-|-|
| `get(key)`, `has(key)` | Look a key up. You can edit the value in place. |
| `put(key, value)` | Stores a value, and returns the one that it replaced, if any. |
| `put_all(entries)` | Stores a batch in any order, and returns how many keys were new. A repeated key's last value wins. |
| `remove(key)` | Removes a key, and returns its value, if any. |
| `scan()` | An iterator over the entries, in ascending order. |
| `.at_least(key)`, `.greater_than(key)`, `.less_than(key)`, `.at_most(key)` | Narrow a scan. |
| `.first()`, `.last()`, `.count()` | Answer without reading the rest of the scan's entries. |
| `.runs()` | The scan as slices of the array, which is the fastest way to read it. |
| `size`, `is_empty()`, `capacity()` | The number of entries, and of slots. |
| `moves` | How many times respreads and resizes have moved an entry. |

demo/main.stet draws where the gaps go: `stet build demo/main.stet -o tmp/demo && tmp/demo`.

## How it works
The array is cut into segments of 64 slots, and most edits only shift entries within one. A *window*
is an aligned run of 2, 4, 8 or more segments. When a segment overflows, the smallest window around
it that isn't too full is respread. When one drops under 8 entries, it's the smallest that isn't too
empty. The limits tighten in equal steps from a segment (1/8 to full) to the whole array (1/4 to
3/4), which is resized when it passes one of its own.

A respread is even, unless insertions have clustered in the window. Then the gaps go to the clusters,
as far as the limits allow. That cuts the cost of appending a million keys from 155 moves each to 13.

A lookup takes O(log n) time, and an edit O(log² n) amortized. A single edit can take O(n), when it
resizes the array or respreads much of it.

## Speed
These are nanoseconds for each key, with a million Int keys and values, as the median of three runs
on a shared machine. To repeat them, run `stet build bench/main.stet -o tmp/bench && tmp/bench`.

| | GappedMap | The standard SortedMap |
|-|-:|-:|
| `get`, random keys | 106 | 408 |
| `put`, random keys | 171 | 333 |
| `put_all`, random keys in batches of 1,000 | 132 | 339 (by `put`) |
| `remove`, random keys | 166 | 333 |
| A whole scan, by runs | 2.6 | 2.9 |
| A scan of 100 entries, in all | 661 | 776 |
| `put`, ascending keys | 52 | 10 |
| `put` the newest key and `remove` the oldest | 288 | 63 |

So if you only append, or need a queue, SortedMap is the better choice.

## What's proved
- Capacity is at most 64 slots, or four times the number of entries if that's more. That holds for a
  new map and after every `put`, `put_all` and `remove`. The proof is for Int keys and values.
- Given the segments' counts, the search for a window returns the smallest one around the segment
  that meets its density limit, or else the whole array.
- The plan for a respread has places for exactly as many entries as it's given, and an even plan's
  segments differ by at most one.

## What's only tested
- Scans yield exactly the live keys in order, lookups find the latest value, and a batch acts like
  its entries put one at a time. These are compared with a plain sorted list on generated edits, and
  with SortedMap on millions of edits (test/large.stet).
- An edit leaves every slot outside that smallest window as it was, unless the array is resized.
- Clusters get extra room, scattered insertions are spread evenly, and few moves are needed.

Indexes and arithmetic that the compiler couldn't show to be safe are checked at run time.
