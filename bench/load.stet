// Times a map of two million entries under a steady mix of edits, lookups and scans.
//
// usage: load [mixed | parts] [ENTRIES]
//
// The work goes in rounds. Each is planned first, and only carrying it out is timed. With `mixed`
// the kinds of step take turns, and with `parts` each round's steps are grouped and timed by kind.

import gapped { Entry, GappedMap, Scan }
import random

type IntMap = GappedMap<Int, Int>
type Batch = List<Entry<Int, Int>>

const streams = 50
const whole_scans = 500

// Each source has its own range of this many keys.
const source_span = 1 << 60

type Source = scattered | stream | timestamp

// The key of the nth insertion. A source gets a third of the insertions, so a timestamp that's
// 3,000 behind is 1,000 places late.
fn Source.key(self, n: Int) -> Int {
  mixed = u64(n) *% 0x9e37_79b9_7f4a_7c15
  noise = Int(((mixed ^ (mixed >> 32)) *% 0xd6e8_feb8_6659_fd93) >> 4)
  Int(self) * source_span + match self {
    :scattered => noise
    :stream => ((noise % streams) << 40) + n
    :timestamp => ((n + noise % 3000) << 20) + (n & 0xf_ffff)
  }
}

table Part         | title: Str {
  load             | "first batches"
  put              | "put"
  put_all          | "put_all"
  remove_scattered | "remove, scattered"
  remove_oldest    | "remove, oldest"
  get              | "get"
  range_entries    | "range by entry"
  range_runs       | "range by runs"
  whole_entries    | "whole by entry"
  whole_runs       | "whole by runs"
}

// A range scan starts at the key. It ends at `end`, or if there's none, after `count` entries.
data Step { part: Part, key: Int = 0, count: Int = 0, end: Int? = none }

// Makes up the work, and knows which keys are live without asking the map.
type Planner {
  rng: random.Rng,
  // The source of each insertion so far, or none once its key has been removed.
  sources: List<Source?> = [],
  oldest: Int = 0,
  scattered: Int = 0,
  ranges: Int = 0,
}

fn Planner.any_source(edit self) -> Source { Source.all[@rng.below(3)] }

fn Planner.new_key(edit self, source: Source) -> Int {
  @scattered += Int(source == :scattered)
  @sources.push(source)
  source.key(@sources.size - 1)
}

fn Planner.batch(edit self, source: Source, size: Size) -> Batch {
  var batch = Batch()
  for _ in 0..size {
    key = @new_key(source)
    batch.push(Entry { key, value: key & 255 })
  }

  batch
}

fn Planner.any_live(edit self) -> Int {
  loop {
    n = @rng.between(@oldest, @sources.size - 1)
    if @sources[n] is not none { return n }
  }
}

fn Planner.source_of(self, n: Int) -> Source { @sources[n] else panic("the key isn't live") }

fn Planner.removal(edit self, part: Part, n: Int) -> Step {
  source = @source_of(n)
  @scattered -= Int(source == :scattered)
  @sources[n] = none
  while @sources[@oldest] is none { @oldest += 1 }
  Step { part, key: source.key(n) }
}

fn Planner.lookup(edit self) -> Step {
  n = @any_live()
  Step { part: :get, key: @source_of(n).key(n) }
}

fn Planner.range(edit self) -> Step {
  @ranges += 1
  n = @any_live()
  source = @source_of(n)
  count = @rng.between(10, 1000)

  // The usual distance between keys, given that a quarter have gone in scattered removals.
  spacing = match source {
    :scattered => source_span / max(@scattered, 1000)
    :stream => 4 * streams
    :timestamp => 4 << 20
  }

  key = source.key(n)
  Step {
    part: if @ranges % 2 == 0 { :range_entries } else { :range_runs },
    key,
    count,
    end: if @ranges % 4 < 2 {
      min(key + count * spacing, (Int(source) + 1) * source_span)
    } else {
      none
    },
  }
}

// The steps that go with a batch of this size.
fn Planner.steps(edit self, batch_size: Size) -> List<Step> {
  var steps: List<Step> = [Step { part: :put_all }]
  for turn in 0..batch_size {
    steps.push(Step { part: :put, key: @new_key(@any_source()) })
    steps.push(@lookup())
    steps.push(@removal(:remove_scattered, @any_live()))
    steps.push(@lookup())
    steps.push(@removal(:remove_oldest, @oldest))
    if turn % 3 != 0 { steps.push(@range()) }
  }

  steps
}

fn sum_entries(scan: Scan<Int, Int>) -> Int {
  var total = 0
  for entry in scan { total += entry.value }
  total
}

fn sum_runs(scan: Scan<Int, Int>) -> Int {
  var total = 0
  for run in scan.runs() {
    for entry in run { total += entry.value }
  }

  total
}

fn sum_first_entries(scan: Scan<Int, Int>, count: Int) -> Int {
  var total = 0, left = count
  for entry in scan {
    total += entry.value
    left -= 1
    if left == 0 { break }
  }

  total
}

fn sum_first_runs(scan: Scan<Int, Int>, count: Int) -> Int {
  var total = 0, left = count
  for run in scan.runs() {
    for entry in run.first_items(left) { total += entry.value }
    left -= run.size
    if left <= 0 { break }
  }

  total
}

// Returns a number that depends on every answer, so that builds can be compared.
fn carry_out(edit map: IntMap, steps: [Step], edit batch: Batch) -> Int {
  var total = 0
  for step in steps {
    total += match step.part {
      :load | :put_all => map.put_all(batch.take())
      :put => map.put(step.key, step.key & 255) else 1
      :remove_scattered | :remove_oldest => map.remove(step.key) else 0
      :get => map.get(step.key) else 0
      :range_entries => match step.end {
        some(end) => sum_entries(map.scan().at_least(step.key).less_than(end))
        none => sum_first_entries(map.scan().at_least(step.key), step.count)
      }
      :range_runs => match step.end {
        some(end) => sum_runs(map.scan().at_least(step.key).less_than(end))
        none => sum_first_runs(map.scan().at_least(step.key), step.count)
      }
      :whole_entries => sum_entries(map.scan())
      :whole_runs => sum_runs(map.scan())
    }
  }

  total
}

type Timer { by_part: Bool, seconds: List<F64>, checksum: Int = 0 }

fn Timer.round(edit self, edit map: IntMap, take steps: List<Step>, take batch: Batch) {
  if @by_part { steps.sort_by_int(step => Int(step.part)) }
  for group in steps.chunks_by(step => if @by_part { Int(step.part) } else { 0 }) {
    start = Clock.monotonic()
    @checksum += carry_out(edit map, group, edit batch)
    @seconds[Int(group[0].part)] += (Clock.monotonic() - start).float_seconds()
  }
}

fn run(by_part: Bool, size: Size) {
  var map = IntMap.new(), planner = Planner { rng: random.new(1) }
  var timer = Timer { by_part, seconds: List.filled(Part.all.size, 0.0) }
  planner.sources.reserve_exact(4 * size + 2000)
  for _ in 0..size / 1000 {
    timer.round(edit map, [Step { part: :load }], planner.batch(:scattered, 1000))
  }

  var inserted = 0, scans = 0
  while inserted < 3 * size {
    batch = planner.batch(planner.any_source(), planner.rng.between(100, 1000))
    var steps = planner.steps(batch.size)
    inserted += 2 * batch.size
    while scans * 3 * size < whole_scans * min(inserted, 3 * size) {
      steps.push(Step { part: if scans % 2 == 0 { :whole_entries } else { :whole_runs } })
      scans += 1
    }

    timer.round(edit map, steps, batch)
  }

  Console.print("{map.size} entries, checksum {timer.checksum}")
  Console.print("{map.capacity()} slots, {map.moves} moves")
  if by_part {
    for part in Part.all {
      Console.print("{timer.seconds[Int(part)].to_fixed(3)} s  {part.title}")
    }
  }

  Console.print("{timer.seconds.sum().to_fixed(3)} s  in all")
}

fn main() -> u8 {
  args = Env.args()
  mode = args.get(0) else "mixed"
  size = if args.get(1) is some(word) { word.to_int() else 0 } else { 2_000_000 }
  if (mode != "mixed" and mode != "parts") or args.size > 2 or not (1000 <= size <= 1 << 32) {
    Log.line("usage: load [mixed | parts] [ENTRIES]")
    return 2
  }

  run(mode == "parts", size)
  0
}
