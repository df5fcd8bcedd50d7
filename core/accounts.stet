// The terms in which both ways of matching account for their tokens. Only claims use these.

import ./graphs { Graph, Operand, Start, definitions_of }
import ./matchers { Emission, Firing }
import ./meanings { value_of }
import ./operations { is_true }
import ./stores { Side, Tag, Token }
import ./wirings { Destination, Wiring, operand_in, other_side }

pub spec fn operand_at(wiring: Wiring, instruction: Int, side: Side) -> Operand {
  operand_in(wiring.graph.instructions, instruction, side)
}

// The value that the graph defines for a wire or a constant.
pub spec fn value_on(wiring: Wiring, operand: Operand, iteration: Int) -> F64? {
  value_of(definitions_of(wiring.graph), operand, iteration)
}

// The value that the graph defines for one of an instruction's operands.
pub spec fn value_at(wiring: Wiring, instruction: Int, side: Side, iteration: Int) -> F64? {
  value_on(wiring, operand_at(wiring, instruction, side), iteration)
}

// Whether both of a firing's operands have the values of its own iteration.
pub spec fn is_right(wiring: Wiring, firing: Firing) -> Bool {
  firing.instruction < wiring.actions.size
    and identical(value_at(wiring, firing.instruction, :left, firing.iteration), some(firing.left))
    and identical(
      value_at(wiring, firing.instruction, :right, firing.iteration),
      some(firing.right),
    )
}

// Whether an instruction needs two tokens.
pub spec fn needs_pair(wiring: Wiring, instruction: Int) -> Bool {
  operand_at(wiring, instruction, :left) is :wire(_)
    and operand_at(wiring, instruction, :right) is :wire(_)
}

// Whether a token needs a partner, and has the value of its own iteration.
pub spec fn may_wait(wiring: Wiring, token: Token) -> Bool {
  needs_pair(wiring, token.instruction)
    and identical(
      value_at(wiring, token.instruction, token.side, token.iteration),
      some(token.value),
    )
}

// Whether a wire leads to this destination, and has this value in an iteration.
pub spec fn is_due(wiring: Wiring, destination: Destination, iteration: Int, value: F64) -> Bool {
  Destination { instruction, side, other_value } = destination
  operand_at(wiring, instruction, side) is :wire(_)
    and identical(value_at(wiring, instruction, side, iteration), some(value))
    and match operand_at(wiring, instruction, other_side(side)) {
      :wire(_) => other_value is none
      :constant(constant) => identical(other_value, some(constant))
    }
}

// Whether a tag names an operand that's a wire. No token has any other tag.
pub spec fn takes_token(wiring: Wiring, tag: Tag) -> Bool {
  operand_at(wiring, tag.instruction, tag.side) is :wire(_)
}

// How many tokens with a tag these firings consume.
pub spec fn consumed_by(firings: [Firing], tag: Tag) -> Int {
  firings.count(
    firing => firing.instruction == tag.instruction and firing.iteration == tag.iteration
  )
}

// How many tokens with a tag these firings send.
pub spec fn sent_by(wiring: Wiring, firings: [Firing], tag: Tag) -> Int {
  firings.count(firing => sends(wiring, firing, tag))
}

// How many tokens with a tag are there when a run begins.
pub spec fn started_by(wiring: Wiring, starts: [Start], tag: Tag) -> Int {
  starts.count(start => reaches(wiring, start.wire.number, 0, tag))
}

// How many tokens with a tag have been made in a run, if this is everything that has fired.
pub spec fn made_by(wiring: Wiring, history: [Firing], tag: Tag) -> Int {
  started_by(wiring, wiring.graph.starts, tag) + sent_by(wiring, history, tag)
}

pub spec fn are_all_consumed(wiring: Wiring, history: [Firing]) -> Bool {
  every tag: Tag {
    if takes_token(wiring, tag) { consumed_by(history, tag) == made_by(wiring, history, tag) }
  }
}

// Whether each operand has consumed one token in each iteration in which the graph gives it a
// value, and none in any other.
pub spec fn is_whole_run(wiring: Wiring, history: [Firing]) -> Bool {
  every tag: Tag {
    if takes_token(wiring, tag) {
      consumed_by(history, tag)
        == Int(value_at(wiring, tag.instruction, tag.side, tag.iteration) is not none)
    }
  }
}

// Whether the graph gives a token's operand a value in its iteration, and the other operand none.
pub spec fn has_no_partner(graph: Graph, token: Token) -> Bool {
  Token { instruction, side, iteration, .. } = token
  operand_in(graph.instructions, instruction, side) is :wire(_)
    and value_of(
      definitions_of(graph),
      operand_in(graph.instructions, instruction, side),
      iteration,
    ) is not none
    and value_of(
      definitions_of(graph),
      operand_in(graph.instructions, instruction, other_side(side)),
      iteration,
    ) is none
}

// A firing sends one token to each reader of its result. That stays in the firing's own iteration,
// except that a `next` sends it to the following one.
pub spec fn sends(wiring: Wiring, firing: Firing, tag: Tag) -> Bool {
  match wiring.actions.get(firing.instruction) {
    some(:compute(_, wire)) => reaches(wiring, wire, firing.iteration, tag)
    some(:switch(if_true, if_false)) =>
      reaches(wiring, if is_true(firing.left) { if_true } else { if_false }, firing.iteration, tag)
    some(:next(wire)) => reaches(wiring, wire, firing.iteration + 1, tag)
    some(:output(_)) | none => false
  }
}

pub spec fn reaches(wiring: Wiring, wire: Int, iteration: Int, tag: Tag) -> Bool {
  tag.iteration == iteration
    and operand_at(wiring, tag.instruction, tag.side) is :wire(own)
    and own.number == wire
}

// What the outputs among these firings give.
pub spec fn emissions_of(wiring: Wiring, firings: [Firing]) -> [Emission] {
  firings.filter_map(firing => emission_of(wiring, firing))
}

pub spec fn emission_of(wiring: Wiring, firing: Firing) -> Emission? {
  some(:output(output)) = wiring.actions.get(firing.instruction) else return none
  Emission { output, iteration: firing.iteration, value: firing.left }
}

pub spec fn are_within(firings: [Firing], first: Int, end: Int) -> Bool {
  every firing in firings { first <= firing.iteration < end }
}
