// The arithmetic of instructions that fire together, arranged to be done a vector at a time.

part proofs/kernels

import cpu/simd
import ./layouts { Slot }
import ./operations { Operation, Row, apply_to_rows, row_size }

pub data Calculation { operation: Operation, left: Slot, right: Slot, result: Slot }

pub type Kernel {
  strips: List<Strip> = [],
  bundles: List<Bundle> = [],
  singles: List<Calculation> = [],
  pub readonly calculations: ProofOnly<List<Calculation>>,
}
  claim are_from(@strips, @bundles, @singles, @calculations)
  claim every one in @calculations { is_written(@strips, @bundles, @singles, one.result) }

// A slot has one value in an iteration, which is its goal. If the operands already have theirs,
// then no result can change an operand. So the calculations can be done in any order, and it does
// no harm to do one twice to fill up a row.
pub spec fn can_reach(calculations: [Calculation], values: [F64], goal: [F64]) -> Bool {
  values.size == goal.size and every one in calculations {
    is_at_goal(values, goal, one.left)
      and is_at_goal(values, goal, one.right)
      and identical(
        goal.get(one.result),
        some(one.operation.apply(goal[one.left], goal[one.right])),
      )
  }
}

pub spec fn is_at_goal(values: [F64], goal: [F64], slot: Int) -> Bool {
  0 <= slot < values.size and slot < goal.size and identical(values[slot], goal[slot])
}

// Whether every slot that has changed now has its goal.
pub spec fn has_neared(before: [F64], after: [F64], goal: [F64]) -> Bool {
  after.size == before.size and every slot in 0..after.size {
    identical(after[slot], before[slot]) or is_at_goal(after, goal, slot)
  }
}

// At least a row of calculations whose results are in consecutive slots. Each operand's slots are
// either consecutive too, or all the same.
type Strip { first: Calculation, count: u32, left_moves: Bool, right_moves: Bool }

// One row of calculations whose slots are anywhere.
type Bundle {
  operation: Operation,
  left: [Slot; row_size],
  right: [Slot; row_size],
  result: [Slot; row_size],
  has_consecutive_results: Bool = false,
}

const smallest_bundle = 3

pub fn Kernel.new(take calculations: List<Calculation>) -> Kernel {
  claim identical(result.calculations, old calculations)

  spec given = calculations
  calculations.sort_by_int(one => (Int(one.operation) << 32) + one.result)
  var strips = List<Strip>(), bundles = List<Bundle>(), singles = List<Calculation>()
  runs = calculations.chunks_by(one => one.operation)
  for done, alike in runs {
    invariant are_from(strips, bundles, singles, given)
    invariant every run in runs[..done] {
      every one in run { is_written(strips, bundles, singles, one.result) }
    }

    scattered = add_strips(alike, edit strips, proof_only(given))
    if scattered.size < smallest_bundle {
      singles.extend(scattered)
    } else {
      add_bundles(scattered, edit bundles, proof_only(given))
    }
  }

  Kernel { strips, bundles, singles, calculations: proof_only(given) }
}

// Returns the calculations that aren't in any strip.
fn add_strips(
  alike: [Calculation],
  edit strips: List<Strip>,
  given: ProofOnly<List<Calculation>>,
) -> List<Calculation> {
  proved require are_alike(alike, given) and every strip in strips { strip.is_from(given) }
  claim are_alike(result, given) and every strip in strips { strip.is_from(given) }
  claim (old strips).is_prefix_of(strips)
  claim every one in alike { is_written(strips, [], result, one.result) }

  var at = 0, scattered = List<Calculation>()
  while at < alike.size {
    if strip_at_start(alike[at..]) is some(strip) {
      prove every slot: Int {
        if strip.writes(slot) {
          is_listed(given, strip.first.operation, strip.left_for(slot), strip.right_for(slot), slot)
        }
      } by {
        prove if strip.writes(slot) { alike[at + slot - strip.first.result].result == slot }
      }

      strips.push(strip)
      at += strip.count
    } else {
      scattered.push(alike[at])
      at += 1
    }
  }

  scattered
}

fn add_bundles(
  alike: [Calculation],
  edit bundles: List<Bundle>,
  given: ProofOnly<List<Calculation>>,
) {
  proved require are_alike(alike, given) and every bundle in bundles { bundle.is_from(given) }
  claim (old bundles).is_prefix_of(bundles) and every bundle in bundles { bundle.is_from(given) }
  claim every one in alike {
    any bundle in bundles { bundle.writes(one.result) }
  }

  var done = 0
  while done < alike.size {
    invariant 0 <= done <= alike.size

    done = min(done + row_size, alike.size)
    bundles.push(bundle_of(alike[max(done - row_size, 0)..done]))
  }
}

fn strip_at_start(alike: [Calculation]) -> Strip? {
  claim if result is some(strip) {
    row_size <= strip.count <= alike.size
      and strip.first == alike[0]
      and every one in alike[..strip.count] {
        one.left == strip.left_for(one.result) and one.right == strip.right_for(one.result)
      }
  }

  claim if result is some(strip) {
    every k in 0..strip.count { alike[k].result == strip.first.result + k }
  }

  if alike.size < row_size { return none }

  first = alike[0]
  (left_moves, right_moves) = (alike[1].left != first.left, alike[1].right != first.right)
  var count = 1
  while alike.get(count) is some(next)
      and Int(next.result) == Int(first.result) + count
      and Int(next.left) == Int(first.left) + count * Int(left_moves)
      and Int(next.right) == Int(first.right) + count * Int(right_moves) {
    count += 1
  }

  if count < row_size { none } else { Strip { first, count: u32(count), left_moves, right_moves } }
}

fn bundle_of(row: [Calculation]) -> Bundle {
  claim result.operation == row[0].operation
  claim every k in 0..row_size {
    one = row[min(k, row.size - 1)]
    result.left[k] == one.left
      and result.right[k] == one.right
      and result.result[k] == one.result
      and (not result.has_consecutive_results or result.result[k] == result.result[0] + k)
  }

  blank = [Slot(0); row_size]
  var bundle = Bundle { operation: row[0].operation, left: blank, right: blank, result: blank }
  for k in 0..row_size {
    one = row[min(k, row.size - 1)]
    (bundle.left[k], bundle.right[k], bundle.result[k]) = (one.left, one.right, one.result)
  }

  bundle.has_consecutive_results = every k in 0..row_size {
    Int(bundle.result[k]) == Int(bundle.result[0]) + k
  }

  bundle
}

pub inline fn Kernel.compute(self, edit values: [F64], goal: ProofOnly<List<F64>>) {
  proved require can_reach(@calculations, values, goal)
  claim has_neared(old values, values, goal)
  claim every one in @calculations { is_at_goal(values, goal, one.result) }

  if not @strips.is_empty() { compute_strips(@strips, edit values, @calculations, goal) }
  if not @bundles.is_empty() { compute_bundles(@bundles, edit values, @calculations, goal) }
  spec before = values
  for done, one in @singles {
    invariant has_neared(before, values, goal)
    invariant every earlier in @singles[..done] { is_at_goal(values, goal, earlier.result) }

    values[one.result] = one.operation.apply(values[one.left], values[one.right])
  }
}

simd fn compute_strips(
  strips: [Strip],
  edit values: [F64],
  calculations: ProofOnly<List<Calculation>>,
  goal: ProofOnly<List<F64>>,
) {
  proved require are_from(strips, [], [], calculations) and can_reach(calculations, values, goal)
  claim has_neared(old values, values, goal)
  claim every strip in strips {
    every slot: Int {
      if strip.writes(slot) { is_at_goal(values, goal, slot) }
    }
  }

  for strip in strips { compute_strip(strip, edit values, calculations, goal) }
}

inline fn compute_strip(
  strip: Strip,
  edit values: [F64],
  calculations: ProofOnly<List<Calculation>>,
  goal: ProofOnly<List<F64>>,
) {
  proved require strip.is_from(calculations) and can_reach(calculations, values, goal)
  claim has_neared(old values, values, goal)
  claim every slot: Int {
    if strip.writes(slot) { is_at_goal(values, goal, slot) }
  }

  first = strip.first
  last_row = Int(strip.count) - row_size
  for start in 0..Int(strip.count) by row_size {
    invariant has_neared(old values, values, goal)

    at = min(start, last_row)
    left = if strip.left_moves {
      row_at(values, first.left + at)
    } else {
      [values[first.left]; row_size]
    }

    right = if strip.right_moves {
      row_at(values, first.right + at)
    } else {
      [values[first.right]; row_size]
    }

    result = apply_to_rows(first.operation, left, right)
    prove every k in 0..row_size {
      identical(goal.get(first.result + at + k), some(result[k]))
    } by {
      prove strip.writes(first.result + at + k)
    }

    put_row(edit values, first.result + at, result)
  }
}

inline fn row_at(values: [F64], at: Int) -> Row {
  claim 0 <= at <= values.size - row_size
    and every k in 0..row_size { identical(result[k], values[at + k]) }

  items = values[at..at + row_size]
  var row = [0.0; row_size]
  for k in 0..row_size { row[k] = items[k] }
  row
}

inline fn put_row(edit values: [F64], at: Int, row: Row) {
  claim 0 <= at <= values.size - row_size
  claim every slot in 0..values.size {
    identical(
      values[slot],
      if at <= slot < at + row_size { row[slot - at] } else { (old values)[slot] },
    )
  }

  edit items = values[at..at + row_size]
  for k in 0..row_size { items[k] = row[k] }
}

simd fn compute_bundles(
  bundles: [Bundle],
  edit values: [F64],
  calculations: ProofOnly<List<Calculation>>,
  goal: ProofOnly<List<F64>>,
) {
  proved require are_from([], bundles, [], calculations) and can_reach(calculations, values, goal)
  claim has_neared(old values, values, goal)
  claim every bundle in bundles {
    every k in 0..row_size { is_at_goal(values, goal, bundle.result[k]) }
  }

  simd.enable_gathers()
  for done, bundle in bundles {
    invariant has_neared(old values, values, goal)
    invariant every earlier in bundles[..done] {
      every k in 0..row_size { is_at_goal(values, goal, earlier.result[k]) }
    }

    var left = [0.0; row_size], right = [0.0; row_size]
    for k in 0..row_size { left[k] = values[bundle.left[k]] }
    for k in 0..row_size { right[k] = values[bundle.right[k]] }
    result = apply_to_rows(bundle.operation, left, right)
    prove every k in 0..row_size { identical(goal.get(bundle.result[k]), some(result[k])) }
    if bundle.has_consecutive_results {
      put_row(edit values, bundle.result[0], result)
    } else {
      for k in 0..row_size { values[bundle.result[k]] = result[k] }
    }
  }
}

// Passes each left operand on unchanged, to its result's slot in another frame.
pub fn Kernel.carry(self, from: [F64], edit to: [F64], goal: ProofOnly<List<F64>>) {
  proved require to.size == goal.size
  proved require every one in @calculations {
    one.left < from.size and identical(goal.get(one.result), some(from[one.left]))
  }

  claim has_neared(old to, to, goal)
  claim every one in @calculations { is_at_goal(to, goal, one.result) }

  for done, strip in @strips {
    invariant every earlier in @strips[..done] {
      every slot: Int {
        if earlier.writes(slot) { is_at_goal(to, goal, slot) }
      }
    }

    (left, result) = (Int(strip.first.left), Int(strip.first.result))
    edit place = to[result..result + strip.count]
    if strip.left_moves {
      place.copy_from(from[left..left + strip.count])
    } else {
      place.fill(from[left])
    }
  }

  spec after_strips = to
  for done, bundle in @bundles {
    invariant has_neared(after_strips, to, goal)
    invariant every earlier in @bundles[..done] {
      every k in 0..row_size { is_at_goal(to, goal, earlier.result[k]) }
    }

    for k in 0..row_size { to[bundle.result[k]] = from[bundle.left[k]] }
  }

  spec after_bundles = to
  for one in @singles {
    invariant has_neared(after_bundles, to, goal)

    to[one.result] = from[one.left]
  }
}
