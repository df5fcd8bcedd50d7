// Why a run that keeps its accounts does just what its graph defines.

part of machines

// Whether nothing more can fire in any iteration up to `last`, since each instruction there has
// consumed all that was sent to one of its operands.
spec fn is_spent(wiring: Wiring, history: [Firing], last: Int) -> Bool {
  (every firing in history { is_right(wiring, firing) }) and every tag: Tag {
    if takes_token(wiring, tag) and tag.iteration <= last {
      consumed_by(history, tag) == made_by(wiring, history, tag)
        or consumed_by(history, tag) < made_by(wiring, history, tag)
          and needs_pair(wiring, tag.instruction)
          and consumed_by(history, tag) == made_by(wiring, history, partner_of(tag))
    }
  }
}

// How many times a wire has been given a value in an iteration.
spec fn times_written(wiring: Wiring, history: [Firing], wire: Int, iteration: Int) -> Int {
  wiring.graph.starts.count(start => start.wire.number == wire and iteration == 0)
    + history.count(firing => gives(wiring, firing, wire, iteration))
}

spec fn gives(wiring: Wiring, firing: Firing, wire: Int, iteration: Int) -> Bool {
  match wiring.actions.get(firing.instruction) {
    some(:compute(_, own)) => own == wire and firing.iteration == iteration
    some(:switch(if_true, if_false)) => wire
        == (if is_true(firing.left) { if_true } else { if_false })
      and firing.iteration == iteration
    some(:next(own)) => own == wire and firing.iteration + 1 == iteration
    some(:output(_)) | none => false
  }
}

spec fn is_written_once(
  wiring: Wiring,
  history: [Firing],
  operand: Operand,
  iteration: Int,
) -> Bool {
  operand is not :wire(wire)
    or times_written(wiring, history, wire.number, iteration)
      == Int(value_on(wiring, operand, iteration) is not none)
}

spec fn times_fired(history: [Firing], instruction: Int, iteration: Int) -> Int {
  history.count(firing => firing.instruction == instruction and firing.iteration == iteration)
}

spec fn can_fire(wiring: Wiring, instruction: Int, iteration: Int) -> Bool {
  value_at(wiring, instruction, :left, iteration) is not none
    and value_at(wiring, instruction, :right, iteration) is not none
}

proof fn gets_what_is_written(wiring: Wiring, history: [Firing], tag: Tag) {
  claim operand_at(wiring, tag.instruction, tag.side) is not :wire(wire)
    or made_by(wiring, history, tag) == times_written(wiring, history, wire.number, tag.iteration)
}

proof fn fires_if_fed(wiring: Wiring, history: [Firing], instruction: Size, iteration: Size) {
  require is_spent(wiring, history, iteration) and instruction < wiring.actions.size
  require is_written_once(wiring, history, operand_at(wiring, instruction, :left), iteration)
  require is_written_once(wiring, history, operand_at(wiring, instruction, :right), iteration)
  claim times_fired(history, instruction, iteration)
    == Int(can_fire(wiring, instruction, iteration))

  (left, right) =
    (Tag { instruction, side: :left, iteration }, Tag { instruction, side: :right, iteration })
  gets_what_is_written(wiring, history, left)
  gets_what_is_written(wiring, history, right)
}

// A wire is written once in each iteration in which the graph gives it a value, and in no other.
proof fn writes_once(wiring: Wiring, history: [Firing], operand: Operand, iteration: Size) {
  require is_spent(wiring, history, iteration) and rank(operand) <= wiring.graph.wire_count
  decreases (iteration, rank(operand))
  claim is_written_once(wiring, history, operand, iteration)

  if operand is :wire(marked) {
    wire = marked.number
    (graph, wires) = (wiring.graph, definitions_of(wiring.graph))
    writer = writers_of(graph)[wire]
    prove has_writer(graph.instructions, wires, wire, writer)
    prove graph.starts.count(start => start.wire.number == wire and iteration == 0)
        == Int(iteration == 0 and wires[wire] is :variable(_, _)) by {
      count_same(
        graph.starts,
        start => start.wire.number == wire and iteration == 0,
        start => start.wire.number == wire and iteration == 0,
      )
      prove start_count(graph.starts, wire) == Int(wires[wire] is :variable(_, _))
    }

    prove every firing in history {
      if gives(wiring, firing, wire, iteration) {
        is_writer(wires[wire], writer, firing.instruction)
      }
    }

    if wires[wire] is :variable(_, next) {
      if next is not none and iteration > 0 {
        prove is_part_of(wires, graph.instructions[writer])
          and writes(graph.instructions[writer], wire)
        writes_once(wiring, history, operand_at(wiring, writer, :left), iteration - 1)
        writes_once(wiring, history, operand_at(wiring, writer, :right), iteration - 1)
        fires_if_fed(wiring, history, writer, iteration - 1)
        prove identical(
          value_on(wiring, operand, iteration),
          value_at(wiring, writer, :left, iteration - 1),
        )
        prove value_at(wiring, writer, :right, iteration - 1) is not none
        count_same(
          history,
          firing => gives(wiring, firing, wire, iteration),
          firing => firing.instruction == writer and firing.iteration == iteration - 1,
        )
      } else {
        prove every firing in history { not gives(wiring, firing, wire, iteration) }
      }
    } else {
      prove is_part_of(wires, graph.instructions[writer])
        and writes(graph.instructions[writer], wire)
      writes_once(wiring, history, operand_at(wiring, writer, :left), iteration)
      writes_once(wiring, history, operand_at(wiring, writer, :right), iteration)
      fires_if_fed(wiring, history, writer, iteration)
      if wires[wire] is :merged(_, _, _) {
        prove is_part_of(wires, graph.instructions[writer + 1])
          and writes(graph.instructions[writer + 1], wire)
        writes_once(wiring, history, operand_at(wiring, writer + 1, :left), iteration)
        writes_once(wiring, history, operand_at(wiring, writer + 1, :right), iteration)
        fires_if_fed(wiring, history, writer + 1, iteration)
        prove every end in 0..history.size + 1 {
          history[..end].count(firing => gives(wiring, firing, wire, iteration))
            == times_fired(history[..end], writer, iteration)
              + times_fired(history[..end], writer + 1, iteration)
        }
      } else if wires[wire] is :switched(condition, side, _)
          and (value_on(wiring, condition, iteration) is not some(value)
            or is_true(value) != side) {
        prove every firing in history { not gives(wiring, firing, wire, iteration) }
      } else {
        count_same(
          history,
          firing => gives(wiring, firing, wire, iteration),
          firing => firing.instruction == writer and firing.iteration == iteration,
        )
      }
    }
  }
}

proof fn fires_once(wiring: Wiring, history: [Firing], tag: Tag) {
  require is_spent(wiring, history, tag.iteration) and tag.instruction < wiring.actions.size
  claim consumed_by(history, tag) == Int(can_fire(wiring, tag.instruction, tag.iteration))
  claim if takes_token(wiring, tag) {
    made_by(wiring, history, tag)
      == Int(value_at(wiring, tag.instruction, tag.side, tag.iteration) is not none)
  }

  writes_once(wiring, history, operand_at(wiring, tag.instruction, :left), tag.iteration)
  fires_if_fed(wiring, history, tag.instruction, tag.iteration)
  gets_what_is_written(wiring, history, tag)
}

proof fn finishes_all(wiring: Wiring, history: [Firing]) {
  require (every firing in history { is_right(wiring, firing) })
    and are_all_consumed(wiring, history)
  claim is_whole_run(wiring, history)

  prove every tag: Tag {
    if takes_token(wiring, tag) {
      consumed_by(history, tag)
        == Int(value_at(wiring, tag.instruction, tag.side, tag.iteration) is not none)
    }
  } by {
    if takes_token(wiring, tag) { fires_once(wiring, history, tag) }
  }
}

proof fn stalls_for_good(engine: Engine, wiring: Wiring, history: [Firing], tokens: [Token]) {
  require engine.is_valid(wiring) and engine.is_stuck() and engine.has_in_oldest(tokens)
  require (every firing in history { is_right(wiring, firing) })
    and is_balanced(engine, wiring, history)
  claim every token in tokens { has_no_partner(wiring.graph, token) } by {
    spec tag = tag_of(token)
    is_spent_when_stuck(engine, wiring, history)
    describes(engine, wiring)
    prove tokens.count(one => tag.is_on(one)) > 0
    never_has_both_waiting(engine, wiring, tag)
    fires_once(wiring, history, tag)
  }
}

proof fn is_spent_when_stuck(engine: Engine, wiring: Wiring, history: [Firing]) {
  spec oldest = engine.window().first

  require engine.is_valid(wiring) and engine.is_stuck()
  require (every firing in history { is_right(wiring, firing) })
    and is_balanced(engine, wiring, history)

  claim is_spent(wiring, history, oldest)

  describes(engine, wiring)
  prove every tag: Tag {
    if tag.iteration <= oldest { engine.count(tag) == engine.waiting_count(tag) }
  }

  prove every tag: Tag {
    if engine.waiting_count(tag) > 0 {
      needs_pair(wiring, tag.instruction)
        and engine.waiting_count(partner_of(tag)) == 0
        and consumed_by(history, tag) == consumed_by(history, partner_of(tag))
    }
  } by {
    if engine.waiting_count(tag) > 0 { never_has_both_waiting(engine, wiring, tag) }
  }
}

// Adds this many steps that are all alike.
spec fn with_repeats(measures: [Measure], measure: Measure, steps: Int) -> [Measure] {
  claim result.size == measures.size + max(steps, 0)
  claim every one in result { one == measure or measures.has(one) }
  claim result.sum(one => one.firings)
    == measures.sum(one => one.firings) + max(steps, 0) * measure.firings
  claim result.sum(one => one.busy) == measures.sum(one => one.busy) + max(steps, 0) * measure.busy
  claim if steps > 0 { peaks_of(result) == higher_of(peaks_of(measures), measure) }

  if steps <= 0 { measures } else { with_repeats(measures, measure, steps - 1) + [measure] }
}
