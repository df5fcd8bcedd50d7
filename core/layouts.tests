import ./graphs { Graph }
import ../tests/helpers/wide_graphs { random_wide_graph }

test "every operand has a presence bit of its own" (seed: u32) {
  layout = Layout(Wiring(random_wide_graph(seed, 1)), is_watched: false)
  for instruction in 0..layout.cells.size {
    for side in Side.all {
      (word, bit) = layout.bit_of(instruction, side)
      var operands = List<(Size, Side)>()
      layout.add_operands(word, bit, edit operands)
      expect word < layout.word_count() and operands == [(instruction, side)]
    }
  }
}

test "instructions that fire together read and write slots that are side by side" {
  var graph = Graph()
  x = graph.start(1.0)
  for number in 1..=3 { _ = graph.cos(graph.multiply(x, :constant(F64(number)))) }

  layout = Layout(Wiring(graph), is_watched: false)
  expect layout.blank_values[..4] == [0.0, 1.0, 2.0, 3.0]
  expect layout.cells.map(cell => (cell.left, cell.right, cell.result))
    == [(10, 1, 4), (4, 0, 7), (10, 2, 5), (5, 0, 8), (10, 3, 6), (6, 0, 9)]
}

test "a switch's value stays in its slot, and a constant keeps its sign" {
  var graph = Graph()
  (if_true, if_false) = graph.switch(graph.start(1.0), :constant(-0.0))
  _ = graph.add(if_true, if_false)

  layout = Layout(Wiring(graph), is_watched: false)
  slot = layout.cells[0].right
  expect layout.cells[1].left == slot and layout.cells[1].right == slot
  expect layout.blank_values[slot].bits() == (-0.0).bits()
}
