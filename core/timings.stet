// How many processors there are, and how long each kind of instruction takes on one.

import ./wirings { BareAction }

pub type Processors = Int where 1 <= it

// The number of steps that a firing runs for.
pub type Latency = Int where 1 <= it <= 1000

// These have the names that a listing uses.
pub data Latencies {
  add: Latency = 1,
  subtract: Latency = 1,
  multiply: Latency = 1,
  divide: Latency = 1,
  min: Latency = 1,
  max: Latency = 1,
  less: Latency = 1,
  less_or_equal: Latency = 1,
  equal: Latency = 1,
  gate: Latency = 1,
  negate: Latency = 1,
  abs: Latency = 1,
  floor: Latency = 1,
  sqrt: Latency = 1,
  sin: Latency = 1,
  cos: Latency = 1,
  switch: Latency = 1,
  next: Latency = 1,
  output: Latency = 1,
}

pub fn latency_of(latencies: Latencies, action: BareAction) -> Latency {
  match action {
    :compute(:add, _) => latencies.add
    :compute(:subtract, _) => latencies.subtract
    :compute(:multiply, _) => latencies.multiply
    :compute(:divide, _) => latencies.divide
    :compute(:min, _) => latencies.min
    :compute(:max, _) => latencies.max
    :compute(:less, _) => latencies.less
    :compute(:less_or_equal, _) => latencies.less_or_equal
    :compute(:equal, _) => latencies.equal
    :compute(:gate, _) => latencies.gate
    :compute(:negate, _) => latencies.negate
    :compute(:abs, _) => latencies.abs
    :compute(:floor, _) => latencies.floor
    :compute(:sqrt, _) => latencies.sqrt
    :compute(:sin, _) => latencies.sin
    :compute(:cos, _) => latencies.cos
    :switch(_, _) => latencies.switch
    :next(_) => latencies.next
    :output(_) => latencies.output
  }
}

pub data Timing { processors: Processors?, latencies: Latencies, pipelined: Bool }

// Whether every step can both start and end everything that's ready.
pub fn Timing.is_ideal(self) -> Bool { @processors is none and @latencies == Latencies {} }

// Whether a processor is free while this many are busy.
pub fn Timing.has_free(self, busy: Int) -> Bool { @processors is not some(limit) or busy < limit }
