// Reads one iteration's waiting tokens out of its frame, or off its shelf.

import ./accounts { may_wait }
import ./frames { Frame, find_operands, is_in_words }
import ./layouts { Layout, Slot }
import ./patterns { Pattern, is_packed }
import ./stores { Side, Tag, Token }

// An iteration's waiting tokens. Its memory is reused for the next one's,
// since most have only a few.
pub type TokenBuffer { pub readonly tokens: List<Token> = [], operands: List<(Size, Side)> = [] }

pub fn TokenBuffer.new() -> TokenBuffer { TokenBuffer {} }

spec fn are_tokens_of(layout: Layout, frame: Frame, tokens: [Token]) -> Bool {
  tokens.size == frame.token_count
    and (every token in tokens {
      token.iteration == frame.iteration and may_wait(layout.wiring, token)
    })
    and every tag: Tag {
      tokens.count(token => tag.is_on(token))
        == Int(tag.iteration == frame.iteration and frame.has(layout, tag.instruction, tag.side))
    }
}

pub fn TokenBuffer.fill_from_frame(edit self, layout: Layout, frame: Frame) {
  proved require frame.is_valid(layout)
  claim are_tokens_of(layout, frame, @tokens)

  find_operands(layout, frame.words(), edit @operands)
  @tokens.clear()
  for (instruction, side) in @operands {
    value = frame.values[layout.slot_of(instruction, side)]
    @tokens.push(Token { instruction, side, iteration: frame.iteration, value })
  }

  proof operands_are_tokens(frame.iteration, @operands, @tokens)
}

pub inline fn TokenBuffer.fill_from_shelf(
  edit self,
  layout: Layout,
  pattern: Pattern,
  values: [F64],
  at: Size,
  iteration: Size,
  frame: ProofOnly<Frame>,
) {
  proved require pattern.is_valid(layout) and is_packed(pattern, values, at, frame)
  proved require frame.is_valid(layout) and frame.iteration == iteration
  claim are_tokens_of(layout, frame, @tokens)

  find_operands(layout, pattern.words, edit @operands)
  @tokens.clear()
  for (instruction, side) in @operands {
    value = values[at + place_in(pattern.slots, layout.slot_of(instruction, side))]
    @tokens.push(Token { instruction, side, iteration, value })
  }

  prove every i, (instruction, side) in @operands {
    identical(frame.values.get(layout.slot_at(instruction, side)), some(@tokens[i].value))
  } by {
    spec tag = Tag { instruction, side, iteration }
    prove is_in_words(layout, pattern.words, tag.instruction, tag.side)
  }

  proof operands_are_tokens(frame.iteration, @operands, @tokens)
}

fn place_in(slots: [Slot], slot: Slot) -> Size {
  claim if (every j in 0..slots.size {
    every i in 0..j { slots[i] < slots[j] }
  }) and slots.has(slot) {
    slots.get(result) == slot
  }

  slots.partition_point(other => other < slot)
}

pub inline fn TokenBuffer.sort_by_instruction(edit self) {
  if @tokens.size > 1 { @tokens.sort_by(token => token.instruction) }
}

proof fn operands_are_tokens(iteration: Int, operands: [(Size, Side)], tokens: [Token]) {
  require tokens.size == operands.size
  require every i, token in tokens {
    token.instruction == operands[i].0
      and token.side == operands[i].1
      and token.iteration == iteration
  }

  claim every tag: Tag {
    tokens.count(token => tag.is_on(token))
      == if tag.iteration == iteration { operands.count_of((tag.instruction, tag.side)) } else { 0 }
  }

  if tokens.size > 0 {
    operands_are_tokens(iteration, operands[..tokens.size - 1], tokens[..tokens.size - 1])
  }
}
