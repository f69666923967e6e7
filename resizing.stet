// Growing and shrinking the array, and giving back the memory that it no longer needs.

part of gapped

// Spreads all the entries and the arrivals over an array of this shape. The entries move in place,
// so the array grows before they do, or shrinks afterward. It keeps its memory.
fn GappedMap.resize(edit self, shape: Shape, arrivals: [Arrival<Entry<K, V>>]) {
  spec was_ready = (old self).is_sound(arrivals) and suits(shape, old @size)
  claim @shape == shape and @capacity() == shape.capacity() and @size == old @size
  claim if was_ready { @moves - old @moves <= @size }
  claim if was_ready {
    @is_valid() and identical(@entries(), gathered(old @slots, 0, old @spans, arrivals))
  }

  if shape.capacity() > @capacity() {
    filler = arrivals.first()?.item else @slots[0]
    @slots.reserve_exact(shape.capacity() - @capacity())
    @slots.grow_to(shape.capacity(), filler)
    @reserved = max(@reserved, @capacity())
  }

  proof if was_ready { @keeps_all(old self, arrivals) }
  @reshape(shape, arrivals)
  spec reshaped = self
  @slots.truncate(shape.capacity())
  proof if was_ready {
    @keeps_all(reshaped, [])
    @count_window([], 0, @spans.size)
    (old self).count_window(arrivals, 0, old @spans.size)
  }
}

fn GappedMap.reshape(edit self, shape: Shape, arrivals: [Arrival<Entry<K, V>>]) {
  spec was_ready = (old self).can_reshape(shape, arrivals)
  claim @shape == shape and @size == old @size and @slots.size == old @slots.size
  claim if was_ready {
    @has_its_index() and @signposts.size == shape.capacity() / block_slots + 16
  }

  claim if was_ready { @is_sound_in([], 0, @spans.size) and @is_dense() }
  claim if was_ready {
    @moves - old @moves
      <= density.total_in(old @spans, Window { first: 0, level: old @shape.height })
  }

  claim if was_ready {
    identical(@entries(), gathered(old @slots, 0, old @spans, arrivals))
  }

  spec items = @stretch(arrivals, 0, @spans.size)
  proof if was_ready { @is_movable(arrivals, 0, @spans.size) }
  old_whole = Window { first: 0, level: @shape.height }
  whole = Window { first: 0, level: shape.height }
  @shape = shape
  @move_entries(old_whole, whole, arrivals)
  @spans = List.filled(whole.segments(), Span { start: 0, end: 0 })
  @signposts = List.filled(shape.capacity() / block_slots + 16, @slots[0].key)
  @fences = Fences.for_segments(whole.segments(), @slots[0].key)
  @clusters.resize(whole.segments())
  @adopt_plan(whole)
  proof if was_ready { @laid_out(0, items) }
  spec adopted = self
  @plan = []
  proof if was_ready { @keeps_all(adopted, []) }
}

// The array only keeps spare memory while that's within four slots for each entry.
inline fn GappedMap.limit_memory(edit self) {
  if @reserved > max(@capacity(), 4 * @size) { @free_spare_memory() }
}

// This copies the array to new memory, which can take several times as long as a resize.
fn GappedMap.free_spare_memory(edit self) {
  claim identical(self, GappedMap { ..old self, reserved: @reserved })
  claim if (old self).is_valid() { @is_valid() }

  @slots.shrink_to_fit()
  @reserved = @capacity()
}
