// Decides how many entries each segment of a window gets when the window is respread.

// Shares `total` among the segments so that any two stretches of the same length differ by at most
// one entry.
pub fn evenly(edit counts: [Int], total: Size) {
  require counts.size >= 1

  base = total / counts.size
  extra = total % counts.size
  var owed = 0
  for index in 0..counts.size {
    owed += extra
    gets_extra = owed >= counts.size
    counts[index] = base + Int(gets_extra)
    if gets_extra { owed -= counts.size }
  }
}
