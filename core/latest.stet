// Where each output has got to, for a run that may have to give up. A later iteration can overtake
// an earlier one, so that's the highest iteration that it has emitted, and not the most recent.

import ./matchers { Emission }

pub type Latest { by_output: List<Emission?> }

pub fn Latest.new(output_count: Size) -> Latest {
  Latest { by_output: List<Emission?>.filled(output_count, none) }
}

pub fn Latest.add(edit self, emitted: [Emission]) {
  for emission in emitted {
    edit highest = @by_output[emission.output.number]
    if highest is not some(own) or own.iteration < emission.iteration { highest = emission }
  }
}

// Has one entry for each output that has emitted anything, in order of output.
pub fn Latest.entries(self) -> List<Emission> { @by_output.filter_map(entry => entry) }
