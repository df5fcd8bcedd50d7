// Random programs with a loop and branches, for comparing the machine with simpler models.

import dataflow { Graph, Operand, Operation, Output }
import random

// Each line that has results adds them to the program's values, which are numbered from 0.
pub type Source = value(Int) | constant(F64)

pub type Line =
  | start(F64)
  | compute(Operation, Source, Source?)
  | switch(Source, Source)
  | merge(Source, Source, Source)
  | next(Int, Source)
  | output(Source)

pub fn graph_of(program: [Line]) -> (Graph, List<Output>) {
  var graph = Graph(), values = List<Operand>(), outputs = List<Output>()
  for line in program {
    match line {
      :start(value) => values.push(graph.start(value))
      :compute(:negate, a, none) => values.push(graph.negate(operand(values, a)))
      :compute(:add, a, some(b)) => values.push(graph.add(operand(values, a), operand(values, b)))
      :compute(:subtract, a, some(b)) =>
        values.push(graph.subtract(operand(values, a), operand(values, b)))
      :compute(:less, a, some(b)) => values.push(graph.less(operand(values, a), operand(values, b)))
      :compute(_, _, _) => panic("random programs don't use this operation")
      :switch(condition, a) => {
        (if_true, if_false) = graph.switch(operand(values, condition), operand(values, a))
        values.extend([if_true, if_false])
      }
      :merge(condition, a, b) =>
        values.push(graph.merge(operand(values, condition), operand(values, a), operand(values, b)))
      :next(variable, a) => graph.next(values[variable], operand(values, a))
      :output(a) => outputs.push(graph.output(operand(values, a)))
    }
  }

  (graph, outputs)
}

fn operand(values: [Operand], source: Source) -> Operand {
  match source {
    :value(number) => values[number]
    :constant(value) => :constant(value)
  }
}

// The models' own arithmetic.
pub fn calculate(operation: Operation, a: F64, b: F64) -> F64 {
  match operation {
    :add => a + b
    :subtract => a - b
    :less => if a < b { 1.0 } else { 0.0 }
    :negate => -a
    :gate => a
    else => panic("random programs don't use this operation")
  }
}

type Writer { rng: random.Rng, slip_chance: F64, lines: List<Line> = [], value_count: Int = 0 }

// About half of these programs are written with slips, which may or may not make them stall.
pub fn random_program(seed: Int) -> List<Line> {
  var writer = Writer { rng: random.new(seed), slip_chance: if seed % 2 == 0 { 0.0 } else { 0.15 } }
  counter = writer.write(:start(0.0))
  is_running = writer.write(:compute(:less, :value(counter), :constant(F64(writer.rng.below(12)))))
  index = writer.write(:switch(:value(is_running), :value(counter)))
  following = writer.write(:compute(:add, :value(index), :constant(1.0)))
  _ = writer.write(:next(counter, :value(following)))

  var variables = List<Int>(), body: List<Int> = [index], after: List<Int> = [index + 1]
  for _ in 0..writer.rng.below(4) {
    variable = writer.write(:start(F64(writer.rng.below(9))))
    inside = writer.write(:switch(:value(is_running), :value(variable)))
    variables.push(variable)
    body.push(inside)
    after.push(inside + 1)
  }

  writer.write_block(edit body, 3)
  for variable in variables { _ = writer.write(:next(variable, writer.pick(body))) }
  writer.write_block(edit after, 1)
  writer.lines
}

// Adds a line, and returns the number of its first result.
fn Writer.write(edit self, line: Line) -> Int {
  first = @value_count
  @lines.push(line)
  @value_count += match line {
    :next(_, _) | :output(_) => 0
    :switch(_, _) => 2
    else => 1
  }

  first
}

// The values in a scope all have tokens in the same iterations, so they're safe to combine.
fn Writer.write_block(edit self, edit scope: List<Int>, depth: Int) {
  for _ in 0..@rng.below(2 + 3 * depth) {
    a = @pick(scope)
    b = @pick_any(scope)
    (left, right) = if @rng.chance(0.5) { (a, b) } else { (b, a) }
    match @rng.below(6) {
      0 => scope.push(@write(:compute(:add, left, right)))
      1 => scope.push(@write(:compute(:subtract, left, right)))
      2 if depth > 0 => scope.push(@write_branches(scope, depth - 1))
      3 => _ = @write(:output(a))
      else => scope.push(@write(:compute(:negate, a, none)))
    }
  }

  _ = @write(:output(@pick(scope)))
}

fn Writer.write_branches(edit self, scope: [Int], depth: Int) -> Int {
  // A scope's first value is often the loop's index, which makes the choice change during the run.
  tested = if @rng.chance(0.6) { Source.value(scope[0]) } else { @pick(scope) }
  bound = if @rng.chance(0.6) { Source.constant(F64(@rng.between(1, 5))) } else { @pick_any(scope) }
  condition = Source.value(@write(:compute(:less, tested, bound)))
  first = @write(:switch(condition, @pick_any(scope)))
  var if_true: List<Int> = [first], if_false: List<Int> = [first + 1]

  // This slip uses a value inside a branch without switching it.
  if @rng.chance(2.0 * @slip_chance) { if_true.push(scope[0]) }
  @write_block(edit if_true, depth)
  @write_block(edit if_false, depth)
  @write(:merge(condition, @pick_any(if_true), @pick_any(if_false)))
}

// Recent values are likelier, which makes long chains.
fn Writer.pick(edit self, scope: [Int]) -> Source {
  :value(scope[max(@rng.below(scope.size), @rng.below(scope.size))])
}

// This may also pick a constant, or by a slip, a recent value that may be outside the scope.
fn Writer.pick_any(edit self, scope: [Int]) -> Source {
  if @rng.chance(@slip_chance) { return :value(@value_count - 1 - @rng.below(4)) }
  if @rng.chance(0.25) { :constant(F64(@rng.below(9))) } else { @pick(scope) }
}
