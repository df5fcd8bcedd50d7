// The arithmetic of the instruction set. Every value is an F64, and follows IEEE 754, so dividing
// by zero gives an infinity or a NaN and not an error.

pub type Operation =
  | add
  | subtract
  | multiply
  | divide
  | min
  | max
  | less
  | less_or_equal
  | equal
  | gate
  | negate
  | abs
  | floor
  | sqrt
  | sin
  | cos

// An operation with one operand ignores `right`.
pub inline fn Operation.apply(self, left: F64, right: F64) -> F64 {
  match self {
    :add => left + right
    :subtract => left - right
    :multiply => left * right
    :divide => left / right
    :min => min(left, right)
    :max => max(left, right)
    :less => truth(left < right)
    :less_or_equal => truth(left <= right)
    :equal => truth(left == right)
    :gate => left
    :negate => -left
    :abs => left.abs()
    :floor => left.floor()
    :sqrt => left.sqrt()
    :sin => left.sin_full_range()
    :cos => left.cos_full_range()
  }
}

// Up to this angle, `sin` and `cos` give the same bits as the full-range ones. They have no slow
// path for huge angles, so they can be done a vector at a time.
const largest_quick_angle = 2e8

pub const row_size = 8
pub type Row = [F64; row_size]

// Applies an operation to each pair. Each arm names its own, so that it compiles to vector code.
pub inline fn apply_to_rows(operation: Operation, left: Row, right: Row) -> Row {
  claim every k in 0..row_size { identical(result[k], operation.apply(left[k], right[k])) }

  match operation {
    :add => each_pair(:add, left, right)
    :subtract => each_pair(:subtract, left, right)
    :multiply => each_pair(:multiply, left, right)
    :divide => each_pair(:divide, left, right)
    :min => each_pair(:min, left, right)
    :max => each_pair(:max, left, right)
    :less => each_pair(:less, left, right)
    :less_or_equal => each_pair(:less_or_equal, left, right)
    :equal => each_pair(:equal, left, right)
    :gate => left
    :negate => each_pair(:negate, left, right)
    :abs => each_pair(:abs, left, right)
    :floor => each_pair(:floor, left, right)
    :sqrt => each_pair(:sqrt, left, right)
    :sin if are_quick_angles(left) => each_item(left, quick_sin)
    :cos if are_quick_angles(left) => each_item(left, quick_cos)
    :sin | :cos => each_item(left, angle => apply_to_huge(operation, angle))
  }
}

inline fn each_pair(operation: Operation, left: Row, right: Row) -> Row {
  var result = [0.0; row_size]
  for k in 0..row_size { result[k] = operation.apply(left[k], right[k]) }
  result
}

inline fn each_item(row: Row, f: fn(F64) -> F64) -> Row {
  var result = [0.0; row_size]
  for k in 0..row_size { result[k] = f(row[k]) }
  result
}

fn apply_to_huge(operation: Operation, angle: F64) -> F64 { operation.apply(angle, 0.0) }

inline fn are_quick_angles(row: Row) -> Bool {
  claim if result {
    every k in 0..row_size { row[k].abs() <= largest_quick_angle }
  }

  var slow: u8 = 0
  for k in 0..row_size {
    slow |= if row[k].abs() <= largest_quick_angle { 0 } else { u8(1) << k }
  }

  slow == 0
}

inline fn quick_sin(angle: F64) -> F64 {
  claim if angle.abs() <= largest_quick_angle { identical(result, angle.sin_full_range()) }

  angle.sin()
}

inline fn quick_cos(angle: F64) -> F64 {
  claim if angle.abs() <= largest_quick_angle { identical(result, angle.cos_full_range()) }

  angle.cos()
}

fn truth(holds: Bool) -> F64 {
  if holds { 1.0 } else { 0.0 }
}

// As in C, a condition is true unless it's zero.
pub fn is_true(condition: F64) -> Bool { condition != 0.0 }
