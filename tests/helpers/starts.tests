// For the tests that drive a way of matching by hand, with no Machine around it.

import ../../core/graphs { Graph }
import ../../core/matchers { Matcher }
import ../../core/windows { Throttle, Window }
import ../../core/wirings { Wiring }

// Returns a graph's wiring, and a matcher that has been sent its starting tokens.
pub fn started(graph: Graph, throttle: Throttle?) -> (Wiring, Matcher) {
  wiring = Wiring(graph)
  var matcher = Matcher(wiring, Window(throttle))
  for start in graph.starts {
    matcher.send(wiring.destinations_of(start.wire.number), 0, start.value)
  }

  (wiring, matcher)
}
