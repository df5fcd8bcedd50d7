// Random loops that use every operation, and do many things side by side. They run for long enough
// to settle into a rhythm, and often have a slower loop variable that lets tokens pile up.

import dataflow { Graph, Operand, Operation }
import random
import ../../bench/loops { add_counter }

type Builder { rng: random.Rng, graph: Graph = Graph(), wires: List<Operand> = [] }

pub fn random_wide_graph(seed: Int, iterations: Size) -> Graph {
  var builder = Builder { rng: random.new(seed) }
  builder.add_loop(iterations)
  builder.graph
}

fn Builder.add_loop(edit self, iterations: Size) {
  (index, is_running) = add_counter(edit @graph, iterations)
  @wires.push(index)

  var variables = List<Operand>()
  for _ in 0..@pick_size() - 1 {
    variable = @graph.start(@pick_number())
    (inside, final) = @graph.switch(is_running, variable)
    variables.push(variable)
    @wires.push(inside)
    if @rng.chance(0.3) { _ = @graph.output(final) }
  }

  for _ in 0..@rng.below(8) {
    match @rng.below(8) {
      0 => @add_branch(index, iterations)
      1 => _ = @graph.output(@pick_wire())
      2 if variables.pop() is some(variable) => @graph.next(variable, @pick_wire())
      else => @add_layer()
    }
  }

  for variable in variables { @graph.next(variable, @pick_wire()) }
  for wire in copy @wires.last_items(3) { _ = @graph.output(wire) }

  // A variable that nothing reads mustn't start an iteration.
  if @rng.chance(0.2) { @graph.next(@graph.start(0.0), @pick_wire()) }

  // This leaves a token with no partner, late in the run.
  if @rng.chance(0.15) {
    is_early = @graph.less(index, :constant(F64(iterations * 3 / 4)))
    _ = @graph.add(@graph.switch(is_early, index).0, @pick_wire())
  }
}

// Adds a row of instructions that all have one operation.
fn Builder.add_layer(edit self) {
  operation = Operation.all[@rng.below(Operation.all.size)]
  is_regular = @rng.chance(0.6)
  has_constants = @rng.chance(0.5)
  is_flipped = @rng.chance(0.5)
  before = copy @wires
  size = @pick_size()
  for number in 0..size {
    a = if is_regular { before[max(0, before.size - size + number)] } else { @pick_wire() }
    b = if has_constants { Operand.constant(@pick_number()) } else { @pick_wire() }
    (left, right) = if is_flipped { (b, a) } else { (a, b) }
    @wires.push(match operation {
      :add => @graph.add(left, right)
      :subtract => @graph.subtract(left, right)
      :multiply => @graph.multiply(left, right)
      :divide => @graph.divide(left, right)
      :min => @graph.min(left, right)
      :max => @graph.max(left, right)
      :less => @graph.less(left, right)
      :less_or_equal => @graph.less_or_equal(left, right)
      :equal => @graph.equal(left, right)
      :gate => @graph.gate(left, right)
      :negate => @graph.negate(a)
      :abs => @graph.abs(a)
      :floor => @graph.floor(a)
      :sqrt => @graph.sqrt(a)
      :sin => @graph.sin(a)
      :cos => @graph.cos(a)
    })
  }
}

// The branch changes once, or often, or on a value that may be anything. One side is longer.
fn Builder.add_branch(edit self, index: Operand, iterations: Size) {
  condition = match @rng.below(3) {
    0 => @graph.less(index, :constant(F64(@rng.below(iterations + 1))))
    1 => @graph.less(@graph.sin(@graph.multiply(index, :constant(@rng.float()))), :constant(0.0))
    else => @pick_wire()
  }

  value = if @rng.chance(0.2) { Operand.constant(@pick_number()) } else { @pick_wire() }
  (if_true, if_false) = @graph.switch(condition, value)
  var late = if_true
  for _ in 0..@rng.below(12) { late = @graph.subtract(:constant(1.0), late) }
  if @rng.chance(0.5) { _ = @graph.output(late) }
  @wires.push(@graph.merge(condition, late, if_false))
}

fn Builder.pick_size(edit self) -> Size { [1, 1, 2, 3, 7, 8, 9, 21][@rng.below(8)] }

fn Builder.pick_wire(edit self) -> Operand {
  @wires[max(@rng.below(@wires.size), @rng.below(@wires.size))]
}

fn Builder.pick_number(edit self) -> F64 {
  odd = [0.0, -0.0, 1.0, 2e8, 205778994.2853982, 1e300, 5e-324, F64.infinity(), F64.nan()]
  if @rng.chance(0.1) { odd[@rng.below(odd.size)] } else { 8.0 * @rng.float() - 4.0 }
}

// A wide loop in which a few wires also have a great many readers, of mixed kinds.
pub fn random_fanned_graph(seed: Int, iterations: Size) -> Graph {
  var builder = Builder { rng: random.new(seed) }
  builder.add_loop(iterations)
  for _ in 0..=builder.rng.below(2) { builder.add_fan() }
  builder.graph
}

fn Builder.add_fan(edit self) {
  (wire, other) = (@pick_wire(), @pick_wire())
  kinds = List.filled_by(2 + @rng.below(2), _ => @rng.below(5))
  for number in 0..@rng.below(600) {
    match kinds[number % kinds.size] {
      0 => _ = @graph.add(wire, other)
      1 => _ = @graph.switch(wire, :constant(1.0))
      2 => _ = @graph.output(wire)
      else => @graph.next(@graph.start(0.0), wire)
    }
  }
}

// A short loop whose operands are picked with no regard for branches. Many of these stall.
pub fn random_tangle(seed: Int) -> Graph {
  var builder = Builder { rng: random.new(seed) }
  builder.add_tangle()
  builder.graph
}

fn Builder.add_tangle(edit self) {
  counter = @graph.start(0.0)
  is_running = @graph.less(counter, :constant(8.0))
  (index, _) = @graph.switch(is_running, counter)
  @graph.next(counter, @graph.add(index, :constant(1.0)))
  @wires = [is_running, counter, index]
  for _ in 0..@rng.below(8) {
    wire = @pick_wire()
    other = if @rng.chance(0.5) { Operand.constant(@pick_number()) } else { @pick_wire() }
    match @rng.below(4) {
      0 => @wires.push(@graph.subtract(other, wire))
      1 => {
        (if_true, if_false) = if @rng.chance(0.5) {
          @graph.switch(wire, other)
        } else {
          @graph.switch(other, wire)
        }

        @wires.extend([if_true, if_false])
      }
      2 => {
        @wires.push(@graph.merge(wire, other, :constant(1.0)))
        if @graph.instructions.last()?.right is some(trigger) { @wires.push(trigger) }
      }
      else => {
        variable = @graph.start(@pick_number())
        @graph.next(variable, wire)
        @wires.push(variable)
      }
    }

    if @rng.chance(0.5) { _ = @graph.output(@pick_wire()) }
  }
}
