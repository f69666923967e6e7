test "a key belongs in the last segment whose fence isn't above it" {
  segments = each(1, 2, 4, 32)
  var fences = Fences<Int>.for_segments(segments, 0)
  for segment in 1..segments { fences.set(segment, 10 * segment) }
  for key in -5..10 * segments + 5 {
    expect fences.segment_of(key) == (key / 10).clamp(0, segments - 1)
    for segment in 0..=segments {
      expect fences.encloses(segment, key) == (segment == fences.segment_of(key))
    }
  }
}
