// Times a long tide prediction, and checks each height against the plain loop as it comes out.
// It keeps no results, so its memory is the machine's own.

import dataflow { Machine, Settings, Throttle }
import ../demo/tides { gull_harbor, plain_height, tide_graph }
import ./results { timed }

fn main() -> u8 {
  (hours, throttle) = parse(Env.args()) else {
    Log.line("usage: bench HOURS [THROTTLE]")
    return 2
  }

  tide = tide_graph(gull_harbor, hours)
  var same = 0
  (statistics, elapsed) = timed(() => {
    var machine = Machine(tide.graph, Settings { throttle })
    while not machine.is_finished() {
      machine.step()
      for emission in machine.emitted {
        if emission.output != tide.heights { continue }
        if emission.value == plain_height(gull_harbor, emission.iteration) { same += 1 }
      }
    }

    machine.statistics
  })

  Console.print(results.line("tide", elapsed, statistics, [("same_heights", "{same}")]))
  if same == hours { 0 } else { 1 }
}

fn parse(args: [Setting]) -> (Size, Throttle?)? {
  match args {
    [hours] => (try Size.of(try hours.to_int()), none)
    [hours, throttle] => (try Size.of(try hours.to_int()), try Throttle.of(try throttle.to_int()))
    else => none
  }
}
