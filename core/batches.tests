import ./graphs { Graph }

type Bench { wiring: Wiring, layout: Layout, frame: Frame, catalog: Catalog }

fn Bench.new(graph: Graph) -> Bench {
  wiring = Wiring(graph)
  layout = Layout(wiring, is_watched: true)
  frame = Frame { values: layout.blank_values, presence: List.filled(layout.word_count(), 0) }
  Bench { wiring, layout, frame, catalog: Catalog(layout) }
}

// Delivers the tokens of one batch, and returns the instructions of each batch that's made ready.
fn Bench.deliver(edit self, instructions: [u32]) -> List<List<u32>> {
  id = @catalog.batches_of(@wiring, @layout, instructions)[0]
  if @catalog.batches[id].route is not some(latest) or not latest.fits(@frame) {
    @catalog.change_route(@wiring, @layout, id, @frame)
  }

  route = @catalog.batches[id].route else panic("it has just been given one")
  route.deliver(edit @frame, proof_only(@layout), proof_only(instructions))
  route.made_ready.map(ready => @catalog.batches[ready].members.map(member => member.instruction))
}

// Instructions 0 and 1 give instruction 2 its operands.
fn two_paths() -> Graph {
  var graph = Graph()
  x = graph.start(1.0)
  _ = graph.add(graph.negate(x), graph.abs(x))
  graph
}

test "a token waits for its partner, whichever comes first" {
  var bench = Bench(two_paths())
  for (first, second) in [(u32(0), u32(1)), (1, 0), (0, 1)] {
    expect bench.deliver([first]) == [] and bench.frame.token_count == 1
    expect bench.deliver([second]) == [[2]] and bench.frame.token_count == 0
    expect bench.frame.presence.all(word => word == 0)
  }

  expect bench.catalog.most_routes == 2
}

test "partners in one batch meet without waiting" {
  var bench = Bench(two_paths())
  expect bench.deliver([0, 1]) == [[2]] and bench.frame.token_count == 0
  expect bench.frame.presence.all(word => word == 0)
}

test "a route is taken only while its conditions hold" {
  var graph = Graph()
  (if_true, if_false) = graph.switch(graph.start(0.0), :constant(5.0))
  _ = [graph.negate(if_true), graph.negate(if_false)]

  var bench = Bench(graph)
  for (condition, ready) in [(1.0, 1), (0.0, 2), (F64.nan(), 1), (-0.0, 2)] {
    bench.frame.values[bench.layout.cells[0].left] = condition
    expect bench.deliver([0]) == [[u32(ready)]]
  }
}

test "a next is in a batch apart from its neighbors, and the order is kept" {
  var graph = Graph()
  variable = graph.start(1.0)
  x = graph.negate(variable)
  _ = [graph.abs(x), graph.sqrt(x)]
  graph.next(variable, x)
  _ = graph.floor(x)

  var bench = Bench(graph)
  expect bench.deliver([0]) == [[1, 2], [3], [4]]
}

test "batches whose order doesn't matter merge into two, with every next in the second" {
  var graph = Graph()
  (a, b) = (graph.start(1.0), graph.start(2.0))
  graph.next(a, graph.negate(a))
  graph.next(b, graph.negate(b))
  wiring = Wiring(graph)
  layout = Layout(wiring, is_watched: false)

  var catalog = Catalog(layout)
  for _ in 0..2 {
    var parts = List<BatchId>()
    for instruction in reverse 0..4 {
      parts.append(catalog.batches_of(wiring, layout, [u32(instruction)]))
    }

    catalog.merge(wiring, layout, edit parts)
    expect parts.map(id => catalog.batches[id].members.map(member => member.instruction))
      == [[0, 2], [1, 3]]
  }
}
