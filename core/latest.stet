// Where each output has got to, for a run that may have to give up. A later iteration can overtake
// an earlier one, so that's the highest iteration that it has emitted, and not the most recent.

import ./matchers { Emission }

pub type Latest { by_output: List<Emission?> }

// Whether there's one entry for each output among the emissions, in order of output, and it's that
// output's emission with the highest iteration.
pub spec fn are_latest(entries: [Emission], emissions: [Emission]) -> Bool {
  are_in_order(entries)
    and (every entry in entries { is_highest(entry, emissions) })
    and every emission in emissions {
      any entry in entries { entry.output.number == emission.output.number }
    }
}

spec fn are_in_order(entries: [Emission]) -> Bool {
  every j in 0..entries.size {
    every i in 0..j { entries[i].output.number < entries[j].output.number }
  }
}

spec fn is_highest(entry: Emission, emissions: [Emission]) -> Bool {
  (any emission in emissions { identical(emission, entry) }) and every emission in emissions {
    emission.output.number != entry.output.number or emission.iteration <= entry.iteration
  }
}

// Whether it has been given just these.
pub spec fn Latest.is_of(self, emissions: [Emission]) -> Bool {
  (every emission in emissions { @by_output.get(emission.output.number) is some(some(_)) })
    and every number, highest in @by_output {
      highest is not some(entry) or entry.output.number == number and is_highest(entry, emissions)
    }
}

pub fn Latest.new(output_count: Size) -> Latest {
  claim result.is_of([])

  Latest { by_output: List<Emission?>.filled(output_count, none) }
}

pub inline fn Latest.add(edit self, emitted: [Emission], earlier: ProofOnly<List<Emission>>) {
  proved require @is_of(earlier)
  claim @is_of(earlier + emitted)

  for done, emission in emitted {
    invariant @is_of(earlier + emitted[..done])

    edit highest = @by_output[emission.output.number]
    if highest is not some(own) or own.iteration < emission.iteration { highest = emission }
  }
}

// Has one entry for each output that has emitted anything, in order of output.
pub fn Latest.entries(self, emissions: ProofOnly<List<Emission>>) -> List<Emission> {
  proved require @is_of(emissions)
  claim are_latest(result, emissions)

  @by_output.filter_map(entry => entry)
}
