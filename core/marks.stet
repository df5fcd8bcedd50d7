// Tells graphs apart by the calls that built them. Nothing else goes into a mark, so a graph that's
// copied or rebuilt has the same ones.

import siphash
import ./graphs { Operand }
import ./operations { Operation }

// A building call, without its arguments.
pub type Call = start | next | output | switch | merge | compute(Operation)

// Two different lists of calls have the same mark about once in 2^64.
pub type Mark = u64

// A hash of the calls so far. It's twice as wide as a mark, since each call is another chance for
// two of these to meet, and then all their later marks would agree.
pub type Digest { bytes: [u8; 16] }

pub fn Digest.new() -> Digest { Digest { bytes: [0; 16] } }

pub fn Digest.mark(self) -> Mark { @bytes.load_le64(0) }

// The wires have to be the graph's own, so their numbers are enough to identify them.
pub fn Digest.add(edit self, call: Call, arguments: [Operand]) {
  require arguments.size <= 3

  var message: [u8; 28] = [0; 28]
  message[0] = code_of(call)
  for position, argument in arguments {
    (kind, bits): (u8, u64) = match argument {
      :wire(wire) => (1, u64(wire.number))
      :constant(value) => (2, value.bits())
    }

    message[1 + 9 * position] = kind
    message.store_le64(2 + 9 * position, bits)
  }

  (low, high) = (siphash.siphash13(@bytes, 0, message), siphash.siphash13(@bytes, 1, message))
  @bytes.store_le64(0, low)
  @bytes.store_le64(8, high)
}

fn code_of(call: Call) -> u8 {
  match call {
    :start => 0
    :next => 1
    :output => 2
    :switch => 3
    :merge => 4
    :compute(operation) => u8(5 + Int(operation))
  }
}
