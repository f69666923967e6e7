// The tests' own copy of the density limits, as fractions, and their own search for a window. They
// take only the shape from layout/density.stet, so that they share no mistake with it.

import ../layout/density { Shape }

// The whole array keeps this many of each segment's slots free.
pub fn kept_free(shape: Shape) -> Int {
  if shape.width <= 256 { 16 } else { shape.width / 16 }
}

pub fn meets_limit(total: Int, level: Int, shape: Shape, is_insertion: Bool) -> Bool {
  slots = shape.width << level
  height = shape.height
  if is_insertion {
    (slots - total) * shape.width * height >= slots * kept_free(shape) * level
  } else {
    (8 * total - slots) * height >= slots * level  // At least (1 + level / height) / 8 is in use.
  }
}

// The smallest window around a segment that meets its limit, which may be the segment itself.
pub fn smallest_fit(counts: [Int], shape: Shape, segment: Int, is_insertion: Bool) -> (Int, Int) {
  if shape.height == 0 { return (0, 1) }
  for level in 0..=shape.height {
    width = 1 << level
    first = segment - segment % width
    if meets_limit(counts[first..first + width].sum(), level, shape, is_insertion) {
      return (first, first + width)
    }
  }

  panic("the whole array is outside its limits")
}
