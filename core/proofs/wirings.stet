// Why sorting the operands by counting lists each under its own wire, once.

part of wirings

// Instruction i has the operands 2 * i and 2 * i + 1.
spec fn side_at(at: Int) -> Side {
  if at % 2 == 0 { :left } else { :right }
}

spec fn reads(instructions: [Instruction], at: Int, wire: Int) -> Bool {
  rank(operand_in(instructions, at / 2, side_at(at))) == wire + 1
}

// How many of the operands before `end` read a wire.
spec fn read_count(instructions: [Instruction], end: Int, wire: Int) -> Int {
  claim 0 <= result <= max(end, 0)

  if end <= 0 { return 0 }
  read_count(instructions, end - 1, wire) + Int(reads(instructions, end - 1, wire))
}

proof fn counts_agree(instructions: [Instruction], end: Size, wire: Int) {
  require end <= instructions.size
  claim read_count(instructions, 2 * end, wire) == graphs.reader_count(instructions[..end], wire)

  if end > 0 { counts_agree(instructions, end - 1, wire) }
}

// Whether these are the readers of a wire, among the operands from `at` on.
spec fn are_readers_from(
  instructions: [Instruction],
  at: Int,
  wire: Int,
  destinations: [Destination],
) -> Bool {
  opaque

  (every destination in destinations { is_reader(instructions, wire, destination) })
    and every tag: Tag {
      count_for(destinations, tag) == Int(
        2 * tag.instruction + Int(tag.side == :right) >= at
          and rank(operand_in(instructions, tag.instruction, tag.side)) == wire + 1
      )
    }
}

// Wire w's part of `destinations` ends at `ends[w]`, and has all its readers from `at` on.
spec fn is_filled_from(
  instructions: [Instruction],
  at: Int,
  ends: [Size],
  bounds: [Size],
  destinations: [Destination],
) -> Bool {
  bounds.size == ends.size and every wire in 0..ends.size {
    bounds[wire] == start_of(ends, wire) + read_count(instructions, at, wire)
      and bounds[wire] <= ends[wire] <= destinations.size
      and are_readers_from(instructions, at, wire, destinations[bounds[wire]..ends[wire]])
  }
}

spec fn start_of(ends: [Size], wire: Int) -> Int { ends.get(wire - 1) else 0 }

spec fn is_ascending(ends: [Size]) -> Bool {
  every j in 0..ends.size {
    every i in 0..j { ends[i] <= ends[j] }
  }
}

proof fn adds_reader(instructions: [Instruction], at: Int, wire: Int, destinations: [Destination]) {
  require destinations.size > 0 and is_reader(instructions, wire, destinations[0])
  require at == 2 * destinations[0].instruction + Int(destinations[0].side == :right)
  require are_readers_from(instructions, at + 1, wire, destinations[1..])
  claim are_readers_from(instructions, at, wire, destinations)
}
