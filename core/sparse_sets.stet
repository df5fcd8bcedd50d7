// A set of small numbers. Adding one takes a few instructions and no hashing. Clearing the set or
// going through it takes a time that follows how many it has, and not how many it could have.

pub type SparseSet {
  pub readonly members: List<u32> = [],  // In the order that they were added.
  places: List<u32>,  // By number, where it is in `members`. For other numbers, it's anything.
}
  claim every at, member in @members { @places.get(member) is some(place) and place == at }

pub spec fn SparseSet.has(self, number: Int) -> Bool {
  any member in @members { member == number }
}

// It can hold the numbers below `end`.
pub fn SparseSet.new(end: Size) -> SparseSet {
  claim result.members.is_empty()

  SparseSet { places: List.filled(end, 0) }
}

pub inline fn SparseSet.add(edit self, number: u32) {
  claim every asked: Int { @has(asked) == (asked == number or (old self).has(asked)) }
  claim @members.size <= old @members.size + 1

  if @members.get(@places[number]) == number { return }
  @places[number] = u32(@members.size)
  @members.push(number)
}

pub fn SparseSet.clear(edit self) {
  claim @members.is_empty()

  @members.clear()
}

pub fn SparseSet.in_order(self) -> List<u32> {
  claim result.size == @members.size
  claim every j in 0..result.size {
    every i in 0..j { result[i] < result[j] }
  }

  claim every asked: Int {
    @has(asked) == any member in result { member == asked }
  }

  @members.sorted()
}
