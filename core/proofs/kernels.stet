// Why strips, bundles and singles do all of a kernel's calculations, and no others.

part of kernels

spec fn is_listed(
  calculations: [Calculation],
  operation: Operation,
  left: Int,
  right: Int,
  result: Int,
) -> Bool {
  any one in calculations {
    one.operation == operation and one.left == left and one.right == right and one.result == result
  }
}

spec fn Strip.left_for(self, result: Int) -> Int {
  @first.left + if @left_moves { result - @first.result } else { 0 }
}

spec fn Strip.right_for(self, result: Int) -> Int {
  @first.right + if @right_moves { result - @first.result } else { 0 }
}

spec fn Strip.writes(self, slot: Int) -> Bool { @first.result <= slot < @first.result + @count }

spec fn Strip.is_from(self, calculations: [Calculation]) -> Bool {
  @count >= row_size and every slot: Int {
    if @writes(slot) {
      is_listed(calculations, @first.operation, @left_for(slot), @right_for(slot), slot)
    }
  }
}

spec fn Bundle.writes(self, slot: Int) -> Bool {
  any k in 0..row_size { @result[k] == slot }
}

spec fn Bundle.is_from(self, calculations: [Calculation]) -> Bool {
  every k in 0..row_size {
    is_listed(calculations, @operation, @left[k], @right[k], @result[k])
      and (not @has_consecutive_results or @result[k] == @result[0] + k)
  }
}

spec fn are_from(
  strips: [Strip],
  bundles: [Bundle],
  singles: [Calculation],
  calculations: [Calculation],
) -> Bool {
  (every strip in strips { strip.is_from(calculations) })
    and (every bundle in bundles { bundle.is_from(calculations) })
    and every one in singles {
      is_listed(calculations, one.operation, one.left, one.right, one.result)
    }
}

spec fn is_written(strips: [Strip], bundles: [Bundle], singles: [Calculation], slot: Int) -> Bool {
  (any strip in strips { strip.writes(slot) })
    or (any bundle in bundles { bundle.writes(slot) })
    or any one in singles { one.result == slot }
}

// Whether these are some of the given calculations, and all have one operation.
spec fn are_alike(some_of: [Calculation], given: [Calculation]) -> Bool {
  every one in some_of {
    one.operation == some_of[0].operation
      and is_listed(given, one.operation, one.left, one.right, one.result)
  }
}
