test "a key belongs in the last segment whose fence isn't above it" {
  segments = each(1, 2, 4, 16, 32)
  var fences = Fences<Int>.for_segments(segments, 0)
  for segment in 1..segments { fences.set(segment, 10 * segment) }
  for key in -5..10 * segments + 5 {
    expect fences.segment_of(key) == (key / 10).clamp(0, segments - 1)
    for segment in 0..=segments {
      expect fences.encloses(segment, key) == (segment == fences.segment_of(key))
    }
  }
}

test "a tree of any depth finds each segment by its first and last key" {
  segments = 1 << each(0..14)
  var fences = Fences<Int>.for_segments(segments, each(-1, 1 << 40))
  for segment in 1..segments { fences.set(segment, 10 * segment) }
  for segment in 0..segments {
    for key in [10 * segment, 10 * segment + 9] {
      expect fences.segment_of(key) == segment and fences.encloses(segment, key)
    }
  }
}
