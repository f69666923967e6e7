// A program that uses the package. It keeps a thermometer's readings in order of time, though some
// arrive late, and draws how full each part of the array is.

import gapped { Entry, GappedMap }

// From seconds to tenths of a degree.
type Readings = GappedMap<Int, Int>

fn reading_at(second: Int) -> Entry<Int, Int> {
  Entry { key: second, value: 180 + (second / 600) % 50 }
}

// Draws a bar for each segment of 64 slots. A lower bar has more gaps.
fn draw(label: Str, readings: Readings) {
  bars = "▁▂▃▄▅▆▇█".char_list()
  var picture = ""
  for run in readings.scan().runs() { picture.push_char(bars[(run.size - 1) / 8]) }
  Console.print("{label}: {readings.size} readings in {readings.capacity()} slots\n  {picture}")
}

fn main() {
  var readings = Readings.new()
  readings.put_all(List.filled_by(1440, minute => reading_at(minute * 60)))
  draw("A day, in one batch", readings)

  // The array grows during these, and leaves the most room where they're arriving.
  for second in 43_201..43_320 { readings.put(second, 215) }
  draw("Two late minutes at noon", readings)

  var total = 0
  hour = readings.scan().at_least(12 * 3600).less_than(13 * 3600)
  for reading in hour { total += reading.value }
  mean = F64(total) / F64(hour.count()) / 10.0
  Console.print(
    "The {hour.count()} readings from 12:00 to 13:00 average {mean.to_fixed(1)} degrees"
  )

  while readings.scan().less_than(18 * 3600).first() is some(oldest) { readings.remove(oldest.key) }
  draw("Only the evening kept", readings)
}
