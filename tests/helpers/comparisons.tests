// Values are compared by their bits, since `==` takes -0.0 for 0.0, and never holds of a NaN.

import dataflow { Emission, Firing, Output, RunError, Side, Token }

pub fn value_bits(values: [F64]) -> List<u64> { values.map(value => value.bits()) }

pub fn firing_bits(firings: [Firing]) -> List<(Size, Size, u64, u64)> {
  firings.map(f => (f.instruction, f.iteration, f.left.bits(), f.right.bits()))
}

pub fn emission_bits(emissions: [Emission]) -> List<(Output, Size, u64)> {
  emissions.map(emission => (emission.output, emission.iteration, emission.value.bits()))
}

pub fn token_bits(tokens: [Token]) -> List<(Size, Side, Size, u64)> {
  tokens.map(token => (token.instruction, token.side, token.iteration, token.value.bits()))
}

pub fn is_same_error(a: RunError?, b: RunError?) -> Bool {
  if (a, b) is (some(:stalled(first)), some(:stalled(second))) {
    token_bits(first.tokens) == token_bits(second.tokens)
  } else if (a, b) is (some(:out_of_steps(first)), some(:out_of_steps(second))) {
    first.statistics == second.statistics
      and emission_bits(first.latest) == emission_bits(second.latest)
  } else {
    a == b
  }
}
