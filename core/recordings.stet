// The values that reach one output during a run.
//
// An iteration that takes a short branch can overtake one that took a long branch. Most don't, so
// the iterations are noted as stretches of consecutive numbers, and not beside every value.

pub type Recording { values: List<F64> = [], stretches: List<Stretch> = [] }

// `count` values from `at` on, which are for consecutive iterations.
type Stretch { first_iteration: Size, at: Size, count: Size }

pub fn Recording.new() -> Recording { Recording {} }

// An output gets at most one value in each iteration.
pub fn Recording.add(edit self, iteration: Size, value: F64) {
  if edit @stretches.last() is some(last) and last.first_iteration + last.count == iteration {
    last.count += 1
  } else {
    @stretches.push(Stretch { first_iteration: iteration, at: @values.size, count: 1 })
  }

  @values.push(value)
}

pub fn in_order(take recording: Recording) -> List<F64> {
  Recording { values, stretches } = take recording
  if stretches.is_sorted_by(stretch => stretch.first_iteration) { return values }

  var sorted = List<F64>()
  sorted.reserve_exact(values.size)
  for stretch in stretches.sorted_by(stretch => stretch.first_iteration) {
    sorted.extend(values[stretch.at..stretch.at + stretch.count])
  }

  sorted
}
