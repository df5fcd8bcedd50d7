// How a FrameStore's homes, shelves and patterns describe its iterations.

part of frame_stores

// Whether the store is sound, apart from one frame that's neither free nor in use.
spec fn FrameStore.is_valid_but_for(self, layout: Layout, spare: Int) -> Bool {
  identical(@layout, layout)
    and are_placed(layout, @frames, @places, @first)
    and @places.size == @end
    and @first <= @end
    and are_free(@free, @places, @frames.size, spare)
    and has_homes(@shelves.items(), @first, @end, @patterns, @places)
    and has_patterns(layout, @patterns, @pattern_by_words)
}

spec fn is_unused(places: [Place], id: Int) -> Bool {
  every place in places { place is not :in_frame(own) or own != id }
}

// Whether the list has each frame that's not in use once, apart from the spare one.
spec fn are_free(free: [FrameId], places: [Place], frame_count: Int, spare: Int) -> Bool {
  opaque

  (every id in free { id < frame_count and id != spare and is_unused(places, id) })
    and (every j in 0..free.size {
      every i in 0..j { free[i] != free[j] }
    })
    and spare < frame_count
    and is_unused(places, spare)
    and every id in 0..frame_count {
      if id != spare and is_unused(places, id) {
        any listed in free { listed == id }
      }
    }
}

// Whether each iteration's home says where it is. Those that haven't started aren't shelved.
spec fn has_homes(
  shelves: [Shelf],
  first: Int,
  end: Int,
  patterns: [Pattern],
  places: [Place],
) -> Bool {
  opaque

  (shelves.size == shelf_at(first, end - 1) + 1 or shelves.size == 0 and first == end)
    and (every shelf in shelves { shelf.homes.size == iterations_per_shelf })
    and every iteration in first..end + iterations_per_shelf {
      if shelves.get(shelf_at(first, iteration)) is some(shelf) {
        is_home(
          shelf.homes[iteration % iterations_per_shelf],
          shelf.values,
          patterns,
          places.get(iteration),
        )
      }
    }
}

spec fn shelf_at(first: Int, iteration: Int) -> Int {
  iteration.floor_div(iterations_per_shelf) - first.floor_div(iterations_per_shelf)
}

spec fn is_home(home: Home, values: [F64], patterns: [Pattern], place: Place?) -> Bool {
  match home {
    :framed(id) => place is none or (place is some(:in_frame(own)) and own == id)
    :shelved(number, at) => {
      place is some(:on_shelf(frame))
        and patterns.get(number) is some(pattern)
        and is_packed(pattern, values, at, frame)
    }
  }
}

spec fn has_patterns(layout: Layout, patterns: [Pattern], by_words: Map<List<Word>, u16>) -> Bool {
  (every pattern in patterns { pattern.is_valid(layout) }) and every words, number in by_words {
    patterns.get(number) is some(pattern) and pattern.words == words
  }
}

// How many tokens are in the iterations before `end`.
spec fn total_before(frames: [Frame], places: [Place], end: Int) -> Int {
  frames.sum(frame => if frame.iteration < end { frame.token_count } else { 0 })
    + places[..end.clamp(0, places.size)].sum(place => shelved_count(place))
}

pub proof fn totals_add_up(store: FrameStore, layout: Layout, iteration: Int) {
  require store.is_valid(layout) and store.first <= iteration < store.end
  claim store.total_before(iteration + 1)
    == store.total_before(iteration) + store.total_in(iteration)
}

pub proof fn totals_start_and_end(store: FrameStore, layout: Layout) {
  require store.is_valid(layout)
  claim store.total_before(store.first) == 0 and store.total_before(store.end) == store.total()
}

// If the iterations before one have all the tokens, none is waiting from there on.
pub proof fn are_all_before(store: FrameStore, layout: Layout, iteration: Int) {
  require store.is_valid(layout) and store.first <= iteration <= store.end
  claim store.total_before(iteration) <= store.total()
  claim store.total_before(iteration) < store.total()
    or every tag: Tag { tag.iteration < iteration or not store.has(layout, tag) }

  decreases store.end - iteration

  totals_start_and_end(store, layout)
  if iteration < store.end {
    totals_add_up(store, layout, iteration)
    are_all_before(store, layout, iteration + 1)
  }
}

pub spec fn FrameStore.total_before(self, end: Int) -> Int { total_before(@frames, @places, end) }

pub proof fn waits_alone(store: FrameStore, layout: Layout, tag: Tag) {
  require store.is_valid(layout) and store.has(layout, tag)
  claim needs_pair(layout.wiring, tag.instruction) and not store.has(layout, partner_of(tag))

  // Without this step, the search may run out in a program that imports the package.
  prove store.frame_for(tag.iteration).is_valid(layout)
    and store.frame_for(tag.iteration).has(layout, tag.instruction, tag.side)
    and not store.frame_for(tag.iteration).has(layout, tag.instruction, other_side(tag.side))
}
