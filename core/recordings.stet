// The values that reach one output during a run.
//
// An iteration that takes a short branch can overtake one that took a long branch. Most don't, so
// the iterations are noted as stretches of consecutive numbers, and not beside every value.

part proofs/recordings

import ./meanings { Stream }

pub type Recording { values: List<F64> = [], stretches: List<Stretch> = [] }
  claim are_packed(@stretches, @values.size)
  claim every stretch in @stretches { stretch.end() <= Size.largest() + 1 }

// How many values it has for an iteration.
pub spec fn Recording.count(self, iteration: Int) -> Int { times_covered(@stretches, iteration) }

// Whether each of its values is the stream's for that iteration.
pub spec fn Recording.is_from(self, stream: Stream) -> Bool {
  every stretch in @stretches { stretch.is_from(@values, stream) }
}

pub spec fn Recording.is_all_of(self, stream: Stream) -> Bool {
  @is_from(stream) and every iteration: Size {
    @count(iteration) == Int(stream.value(iteration) is not none)
  }
}

// `count` values from `at` on, which are for consecutive iterations.
type Stretch { first_iteration: Size, at: Size, count: Size }

pub fn Recording.new() -> Recording {
  claim every iteration: Size { result.count(iteration) == 0 }
  claim every stream: Stream { result.is_from(stream) }

  Recording {}
}

// An output gets at most one value in each iteration.
pub fn Recording.add(edit self, iteration: Size, value: F64) {
  claim every other: Size {
    @count(other) == (old self).count(other) + Int(other == iteration)
  }

  claim every stream: Stream {
    if (old self).is_from(stream) and identical(stream.value(iteration), some(value)) {
      @is_from(stream)
    }
  }

  if edit @stretches.last() is some(last) and last.first_iteration + last.count == iteration {
    last.count += 1
  } else {
    @stretches.push(Stretch { first_iteration: iteration, at: @values.size, count: 1 })
  }

  @values.push(value)
}

pub fn in_order(take recording: Recording) -> List<F64> {
  claim every stream: Stream {
    if (old recording).is_all_of(stream) { stream.has_just(result) }
  }

  spec whole = recording
  Recording { values, stretches } = take recording
  if stretches.is_sorted_by(stretch => stretch.first_iteration) {
    proof packed_are_joined(values, stretches)
    prove every stream: Stream {
      if whole.is_all_of(stream) { stream.has_just(values) }
    } by {
      join_all(values, stretches, stream)
    }

    return values
  }

  var sorted = List<F64>()
  sorted.reserve_exact(values.size)
  ordered = stretches.sorted_by(stretch => stretch.first_iteration)
  for done, stretch in ordered {
    invariant identical(sorted, joined(values, ordered[..done]))

    sorted.extend(values[stretch.at..stretch.at + stretch.count])
  }

  prove every stream: Stream {
    if whole.is_all_of(stream) { stream.has_just(sorted) }
  } by {
    join_all(values, ordered, stream)
  }

  sorted
}
