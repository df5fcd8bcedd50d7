test "values come back in order of iteration, however they arrived" (arrivals: List<u8>) {
  var recording = Recording(), seen = List<Int>()
  for arrival in arrivals {
    iteration = Int(arrival % 16)
    if seen.has(iteration) { continue }
    seen.push(iteration)
    recording.add(iteration, F64(iteration))
  }

  expect in_order(recording) == seen.sorted().map(iteration => F64(iteration))
}

test "values that arrive in order take no room for their iterations" {
  var recording = Recording()
  for iteration in 5..1000 { recording.add(iteration, 0.0) }
  expect recording.stretches.size == 1
}
