// Why joining the stretches in order gives each iteration's value in turn.

part of recordings

spec fn Stretch.end(self) -> Int { @first_iteration + @count }

spec fn times_covered(stretches: [Stretch], iteration: Int) -> Int {
  stretches.count(stretch => stretch.first_iteration <= iteration < stretch.end())
}

spec fn Stretch.values_in(self, values: [F64]) -> [F64] {
  if @at + @count <= values.size { values[@at..@at + @count] } else { [] }
}

spec fn joined(values: [F64], stretches: [Stretch]) -> [F64] {
  stretches.flat_map(stretch => stretch.values_in(values))
}

// Whether each stretch starts where the one before it ends.
spec fn are_packed(stretches: [Stretch], size: Int) -> Bool {
  (every i, stretch in stretches {
    stretch.count > 0
      and stretch.at == end_of(stretches, i - 1)
      and stretch.at + stretch.count <= size
  }) and end_of(stretches, stretches.size - 1) == size
}

spec fn end_of(stretches: [Stretch], at: Int) -> Int {
  if stretches.get(at) is some(stretch) { stretch.at + stretch.count } else { 0 }
}

proof fn packed_are_joined(values: [F64], stretches: [Stretch]) {
  require are_packed(stretches, values.size)
  claim identical(joined(values, stretches), values)

  prove every done in 0..stretches.size + 1 {
    identical(joined(values, stretches[..done]), values[..end_of(stretches, done - 1)])
  }
}

spec fn Stretch.is_from(self, values: [F64], stream: Stream) -> Bool {
  @count > 0 and @at + @count <= values.size and every iteration in @first_iteration..@end() {
    identical(stream.value(iteration), some(values[@at + iteration - @first_iteration]))
  }
}

spec fn reach_of(stretches: [Stretch], count: Int) -> Int {
  if stretches.get(count - 1) is some(last) { last.end() } else { 0 }
}

spec fn are_all_of(values: [F64], stretches: [Stretch], stream: Stream) -> Bool {
  (every stretch in stretches {
    stretch.is_from(values, stream) and stretch.end() <= Size.largest() + 1
  })
    and every iteration: Size {
      times_covered(stretches, iteration) == Int(stream.value(iteration) is not none)
    }
}

spec fn is_in_order(stretches: [Stretch]) -> Bool {
  every j in 0..stretches.size {
    every i in 0..j { stretches[i].first_iteration <= stretches[j].first_iteration }
  }
}

proof fn do_not_overlap(values: [F64], stretches: [Stretch], stream: Stream) {
  require are_all_of(values, stretches, stream) and is_in_order(stretches)
  claim every j in 0..stretches.size {
    every i in 0..j { stretches[i].end() <= stretches[j].first_iteration }
  }
}

proof fn join_in_order(values: [F64], stretches: [Stretch], stream: Stream, count: Int) {
  require are_all_of(values, stretches, stream)
    and is_in_order(stretches)
    and 0 <= count <= stretches.size
  claim identical(
    joined(values, stretches[..count]),
    stream.values_before(reach_of(stretches, count)),
  )

  if count > 0 {
    (last, before) = (stretches[count - 1], reach_of(stretches, count - 1))
    join_in_order(values, stretches, stream, count - 1)
    do_not_overlap(values, stretches, stream)

    prove every end in before..last.first_iteration + 1 {
      identical(stream.values_before(end), stream.values_before(before))
    }

    prove every done in 0..last.count + 1 {
      identical(
        stream.values_before(last.first_iteration + done),
        stream.values_before(before) + values[last.at..last.at + done],
      )
    }
  }
}

proof fn join_all(values: [F64], stretches: [Stretch], stream: Stream) {
  require are_all_of(values, stretches, stream) and is_in_order(stretches)
  claim stream.has_just(joined(values, stretches))

  join_in_order(values, stretches, stream, stretches.size)
}
