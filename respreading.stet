// Spreading a window's entries over its segments again.
//
// It plans how many entries each segment gets, moves them there, and then records the new layout.

part of gapped

fn GappedMap.respread(edit self, window: Window, arrivals: [Arrival<Entry<K, V>>]) {
  spec was_ready = (old self).can_respread(window, arrivals)
  claim @size == old @size and @shape == old @shape and @slots.size == old @slots.size
  claim if was_ready { @has_settled(old self, arrivals, window.first, window.end()) }
  claim if was_ready { @moves - old @moves <= density.total_in(old @spans, window) }

  spec items = @stretch(arrivals, window.first, window.end())
  proof if was_ready {
    @is_movable(arrivals, window.first, window.end())
    scaling_keeps_order(window.end(), @spans.size, @shape.width)
  }

  @move_entries(window, window, arrivals)
  @adopt_plan(window)
  proof if was_ready { @laid_out(window.first, items) }
}

// Moves a window's entries and its arrivals to a new layout, which it leaves in @plan. The two
// windows differ only when the array is resized, and then @shape is its new shape.
fn GappedMap.move_entries(edit self, from: Window, to: Window, arrivals: [Arrival<Entry<K, V>>]) {
  spec items = (old self).stretch(arrivals, from.first, from.end())
  spec was_ready = (old self).can_move(arrivals, from.first, from.end())
    and (old @shape).is_regular()
    and can_plan(old @shape, to.level, items.size)
    and (from.first + to.segments()) * old @shape.width <= old @slots.size
  claim @spans == old @spans
    and @shape == old @shape
    and @size == old @size
    and @slots.size == old @slots.size
  claim identical(@fences, old @fences) and identical(@signposts, old @signposts)
  claim @mover.is_idle() and @plan.size == to.segments()
  claim if was_ready { @has_moved(from.first, items) }
  claim if was_ready { @moves - old @moves <= items.size }
  claim if was_ready and is_in_order(items) {
    spans = @spans[from.first..from.end()]
    @moves - old @moves
      == moves.displaced(old @slots, from.first, spans, arrivals, @plan, @shape.width, items)
  }

  claim if was_ready {
    is_same_outside(
      old @slots,
      @slots,
      from.first * @shape.width,
      (from.first + to.segments()) * @shape.width,
    )
  }

  before = @spans[from.first..from.end()]
  @plan.clear()
  @plan.grow_to(to.segments(), 0)
  @clusters.find_spots(from, before)
  spread.around_spots(edit @plan, to.level, @shape, 0, density.entries_in(before), @clusters.spots)
  @moves += @mover.relocate(edit @slots, from.first, before, @plan, @shape.width, arrivals)
}

// Records the layout that a window's entries have been moved to.
fn GappedMap.adopt_plan(edit self, window: Window) {
  spec end = window.first + old @plan.size
  spec was_ready = (old @fences).is_valid(old @spans.size)
    and old @spans.size * old @shape.width <= old @signposts.size * block_slots
    and (old @shape).is_regular()
    and (every count in old @plan { count >= 1 or old @plan.size == 1 })
  claim identical(@slots, old @slots) and @plan == old @plan and identical(@mover, old @mover)
  claim @size == old @size and @shape == old @shape and @spans.size == old @spans.size
  claim @moves == old @moves
  claim if was_ready {
    @fences.is_valid(@spans.size) and @differs_only_in(old self, window.first, end)
  }

  claim if was_ready {
    every segment in window.first..end { @has_adopted(window.first, segment) }
  }

  for index in 0..@plan.size {
    invariant if was_ready { @fences.is_valid(@spans.size) }
    invariant if was_ready {
      @differs_only_in(old self, window.first, window.first + index)
    }

    invariant if was_ready {
      every segment in window.first..window.first + index { @has_adopted(window.first, segment) }
    }

    segment = window.first + index
    @spans[segment] = Span.centered(@shape.width, segment, @plan[index])
    @set_signposts(@spans[segment])

    // The window's own fence stays where it is, as no key has crossed it.
    if index > 0 { @fences.set(segment, @slots[@spans[segment].start].key) }
  }

  @clusters.follow_spots(window, @plan)
}
