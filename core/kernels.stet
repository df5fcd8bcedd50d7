// The arithmetic of instructions that fire together, arranged to be done a vector at a time.

import cpu/simd
import ./layouts { Slot }
import ./operations { Operation, Row, apply_to_rows, row_size }

// No result in a kernel is an operand in it too. So its calculations can be done in any order, and
// it does no harm to do one twice to fill up a row.
pub data Calculation { operation: Operation, left: Slot, right: Slot, result: Slot }

pub type Kernel {
  strips: List<Strip> = [],
  bundles: List<Bundle> = [],
  singles: List<Calculation> = [],
}

// At least a row of calculations whose results are in consecutive slots. Each operand's slots are
// either consecutive too, or all the same.
type Strip { first: Calculation, count: u32, left_moves: Bool, right_moves: Bool }

// One row of calculations whose slots are anywhere.
type Bundle {
  operation: Operation,
  left: [Slot; row_size],
  right: [Slot; row_size],
  result: [Slot; row_size],
  has_consecutive_results: Bool = false,
}

const smallest_bundle = 3

pub fn Kernel.new(take calculations: List<Calculation>) -> Kernel {
  calculations.sort_by_int(one => (Int(one.operation) << 32) + one.result)
  var kernel = Kernel {}
  for alike in calculations.chunks_by(one => one.operation) {
    var at = 0, scattered = List<Calculation>()
    while at < alike.size {
      if strip_at_start(alike[at..]) is some(strip) {
        kernel.strips.push(strip)
        at += strip.count
      } else {
        scattered.push(alike[at])
        at += 1
      }
    }

    for start in 0..scattered.size by row_size {
      if scattered.size < smallest_bundle {
        kernel.singles.extend(scattered)
      } else {
        kernel.bundles.push(bundle_of(scattered.first_items(start + row_size).last_items(row_size)))
      }
    }
  }

  kernel
}

fn strip_at_start(alike: [Calculation]) -> Strip? {
  if alike.size < row_size { return none }

  first = alike[0]
  (left_moves, right_moves) = (alike[1].left != first.left, alike[1].right != first.right)
  var count = 1
  while alike.get(count) is some(next)
      and Int(next.result) == Int(first.result) + count
      and Int(next.left) == Int(first.left) + count * Int(left_moves)
      and Int(next.right) == Int(first.right) + count * Int(right_moves) {
    count += 1
  }

  if count < row_size { none } else { Strip { first, count: u32(count), left_moves, right_moves } }
}

fn bundle_of(row: [Calculation]) -> Bundle {
  blank = [Slot(0); row_size]
  var bundle = Bundle { operation: row[0].operation, left: blank, right: blank, result: blank }
  for k in 0..row_size {
    one = row[min(k, row.size - 1)]
    (bundle.left[k], bundle.right[k], bundle.result[k]) = (one.left, one.right, one.result)
  }

  bundle.has_consecutive_results =
    bundle.result[row_size - 1] - bundle.result[0] == row_size - 1 and row.size == row_size
  bundle
}

pub inline fn Kernel.compute(self, edit values: [F64]) {
  if not @strips.is_empty() { compute_strips(@strips, edit values) }
  if not @bundles.is_empty() { compute_bundles(@bundles, edit values) }
  for one in @singles {
    values[one.result] = one.operation.apply(values[one.left], values[one.right])
  }
}

simd fn compute_strips(strips: [Strip], edit values: [F64]) {
  for strip in strips {
    first = strip.first
    last_row = Int(strip.count) - row_size
    for start in 0..Int(strip.count) by row_size {
      at = min(start, last_row)
      left = if strip.left_moves {
        row_at(values, first.left + at)
      } else {
        [values[first.left]; row_size]
      }

      right = if strip.right_moves {
        row_at(values, first.right + at)
      } else {
        [values[first.right]; row_size]
      }

      put_row(edit values, first.result + at, apply_to_rows(first.operation, left, right))
    }
  }
}

inline fn row_at(values: [F64], at: Int) -> Row {
  items = values[at..at + row_size]
  var row = [0.0; row_size]
  for k in 0..row_size { row[k] = items[k] }
  row
}

inline fn put_row(edit values: [F64], at: Int, row: Row) {
  edit items = values[at..at + row_size]
  for k in 0..row_size { items[k] = row[k] }
}

simd fn compute_bundles(bundles: [Bundle], edit values: [F64]) {
  simd.enable_gathers()
  for bundle in bundles {
    var left = [0.0; row_size], right = [0.0; row_size]
    for k in 0..row_size { left[k] = values[bundle.left[k]] }
    for k in 0..row_size { right[k] = values[bundle.right[k]] }
    result = apply_to_rows(bundle.operation, left, right)
    if bundle.has_consecutive_results {
      put_row(edit values, bundle.result[0], result)
    } else {
      for k in 0..row_size { values[bundle.result[k]] = result[k] }
    }
  }
}

// Passes each left operand on unchanged, to its result's slot in another frame.
pub fn Kernel.carry(self, from: [F64], edit to: [F64]) {
  for strip in @strips {
    (left, result) = (Int(strip.first.left), Int(strip.first.result))
    edit place = to[result..result + strip.count]
    if strip.left_moves {
      place.copy_from(from[left..left + strip.count])
    } else {
      place.fill(from[left])
    }
  }

  for bundle in @bundles {
    for k in 0..row_size { to[bundle.result[k]] = from[bundle.left[k]] }
  }

  for one in @singles { to[one.result] = from[one.left] }
}
