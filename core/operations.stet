// The arithmetic of the instruction set. Every value is an F64, and follows IEEE 754, so dividing
// by zero gives an infinity or a NaN and not an error.

pub type Operation =
  | add
  | subtract
  | multiply
  | divide
  | min
  | max
  | less
  | less_or_equal
  | equal
  | gate
  | negate
  | abs
  | floor
  | sqrt
  | sin
  | cos

// An operation with one operand ignores `right`.
pub fn Operation.apply(self, left: F64, right: F64) -> F64 {
  match self {
    :add => left + right
    :subtract => left - right
    :multiply => left * right
    :divide => left / right
    :min => min(left, right)
    :max => max(left, right)
    :less => truth(left < right)
    :less_or_equal => truth(left <= right)
    :equal => truth(left == right)
    :gate => left
    :negate => -left
    :abs => left.abs()
    :floor => left.floor()
    :sqrt => left.sqrt()
    :sin => left.sin_full_range()
    :cos => left.cos_full_range()
  }
}

fn truth(holds: Bool) -> F64 {
  if holds { 1.0 } else { 0.0 }
}

// As in C, a condition is true unless it's zero.
pub fn is_true(condition: F64) -> Bool { condition != 0.0 }
