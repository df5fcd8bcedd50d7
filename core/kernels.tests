import random

const odd_values = [
  0.0,
  -0.0,
  1.0,
  -2e8,
  205778994.2853982,
  1e300,
  5e-324,
  F64.infinity(),
  F64.nan(),
]

fn any_values(edit rng: random.Rng) -> List<F64> {
  odd_chance = [0.0, 0.05, 0.9][rng.below(3)]
  List.filled_by(300, _ => {
    if rng.chance(odd_chance) {
      odd_values[rng.below(odd_values.size)]
    } else {
      2e4 * rng.float() - 1e4
    }
  })
}

// The operands are in the first 100 slots. Each side is one slot, consecutive ones or scattered.
fn any_calculations(edit rng: random.Rng, operation: Operation) -> List<Calculation> {
  var calculations = List<Calculation>(), result = 100
  for _ in 0..1 + rng.below(4) {
    (left, right) = (rng.below(60), rng.below(60))
    (left_step, right_step) = ([0, 1, 1, 37][rng.below(4)], [0, 1, 1, 37][rng.below(4)])
    result += rng.below(2)
    for i in 0..rng.below(30) {
      calculations.push(Calculation {
        operation,
        left: u32((left + i * left_step) % 100),
        right: u32((right + i * right_step) % 100),
        result: u32(result),
      })

      result += 1
    }
  }

  rng.shuffle(edit calculations)
  calculations
}

test "a kernel gives the bits that its calculations do one at a time" (seed: u32) {
  var rng = random.new(seed)
  for operation in Operation.all {
    calculations = any_calculations(edit rng, operation)
    var values = any_values(edit rng)
    var expected = copy values
    for one in calculations {
      expected[one.result] = operation.apply(values[one.left], values[one.right])
    }

    Kernel(calculations).compute(edit values, proof_only(expected))
    expect values.map(value => value.bits()) == expected.map(value => value.bits())
  }
}

test "carrying changes just the results' slots" (seed: u32) {
  var rng = random.new(seed)
  calculations = any_calculations(edit rng, :gate)
  from = List.filled_by(100, slot => F64(slot))
  var to = List.filled(300, -1.0), expected = List.filled(300, -1.0)
  for one in calculations { expected[one.result] = from[one.left] }

  Kernel(calculations).carry(from, edit to, proof_only(expected))
  expect to == expected
}

test "results aren't taken to be consecutive because of the first and the last" {
  calculations = [1, 1, 3, 4, 5, 6, 7, 8].map(result => Calculation {
    operation: :negate,
    left: 0,
    right: 0,
    result: u32(result),
  })

  var values: List<F64> = [1.0, 0.0, 0.0, 0.0, 0.0, 0.0, 0.0, 0.0, 0.0]
  expected: List<F64> = [1.0, -1.0, 0.0, -1.0, -1.0, -1.0, -1.0, -1.0, -1.0]
  Kernel(calculations).compute(edit values, proof_only(expected))
  expect values == expected
}
