// Scans, and narrowing them.

test "a scan can be narrowed at either end, by keys that are there or not" {
  var map = IntMap.new()
  expect keys_of(map.scan()) == [] and keys_of(map.scan().at_least(1).at_most(9)) == []
  expect map.scan().runs().count() == 0 and map.scan().last() is none

  for key in [40, 10, 30, 20] { map.put(key, 0) }
  expect keys_of(map.scan().at_least(20).less_than(40)) == [20, 30]
  expect keys_of(map.scan().greater_than(20).at_most(40)) == [30, 40]
  expect keys_of(map.scan().at_least(11).at_most(39)) == [20, 30]
  expect keys_of(map.scan().at_least(30).less_than(20)) == []
  expect keys_of(map.scan().at_least(30).at_least(10)) == [30, 40]
}

type Bound = at_least | greater_than | less_than | at_most

fn Bound.admits(self, limit: Int, key: Int) -> Bool {
  match self {
    :at_least => key >= limit
    :greater_than => key > limit
    :less_than => key < limit
    :at_most => key <= limit
  }
}

fn Bound.narrow(self, limit: Int, scan: Scan<Int, Int>) -> Scan<Int, Int> {
  match self {
    :at_least => scan.at_least(limit)
    :greater_than => scan.greater_than(limit)
    :less_than => scan.less_than(limit)
    :at_most => scan.at_most(limit)
  }
}

fn expect_scan(scan: Scan<Int, Int>, expected: List<Entry<Int, Int>>) {
  expect scan.list() == expected
  expect scan.count() == expected.size
  expect scan.first() == expected.first() and scan.last() == expected.last()

  var joined = List<Entry<Int, Int>>()
  for run in scan.runs() {
    expect 1 <= run.size <= 64
    joined.extend(run)
  }

  expect joined == expected

  var rest = scan
  for entry in expected { expect rest.next() == entry }
  expect rest.next() is none and rest.next() is none and rest.count() == 0
}

test "every bound gives just the entries that it admits" {
  (map, model) = thinned_map()
  expect map.counts().size == 4
  for bound in Bound.all {
    for limit in -1..=200 {
      expect_scan(
        bound.narrow(limit, map.scan()),
        model.entries.filter(entry => { bound.admits(limit, entry.key) }),
      )
    }
  }
}

test "a wide segment is read in several runs, from wherever its scan has got to" {
  map = widened(8, 1)
  entries = map.scan().list()
  expect map.counts() == [153, 154]
  for skipped in 0..entries.size {
    var scan = map.scan()
    for _ in 0..skipped { _ = scan.next() }
    expect_scan(scan, entries[skipped..].list())
    expect_scan(map.scan().less_than(entries[skipped].key), entries[..skipped].list())
  }
}

test "a scan that ends at the front of a segment stays ended" {
  map = map_of(keys_below(60))
  expect map.counts() == [30, 30]
  var scan = map.scan().at_least(29).less_than(30)
  expect scan.next()?.key == 29
  expect scan.next() is none
  expect scan.next() is none
}

type ScanStep = narrow(Bound, u8) | advance(u8)

test "a scan can be narrowed and advanced in any order" (steps: List<ScanStep>) {
  (map, model) = thinned_map()
  var scan = map.scan(), expected = copy model.entries
  for step in steps {
    match step {
      :narrow(bound, limit) => {
        scan = bound.narrow(limit, scan)
        expected.retain(entry => bound.admits(limit, entry.key))
      }
      :advance(count) => for _ in 0..count % 32 {
        expect scan.next() == expected.first()
        if not expected.is_empty() { expected.remove(0) }
      }
    }

    expect_scan(scan, expected)
  }
}
