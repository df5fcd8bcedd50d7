// Times a student's sweep of the throttle. The results go to standard output and the times to
// standard error, so that two builds can be compared.

import dataflow { Machine, Settings, Statistics, Throttle }
import io
import ./loads { Load }
import ./results { timed }

// The first four make up the sweep. The rest are there to show what tuning for it has cost.
type Part = tide | watched | irregular | ring | carried | branches | chain | tiny

const sweep: List<Part> = [:tide, :watched, :irregular, :ring]
const throttles: List<Throttle?> = [1, 8, 64, none]

fn main() -> u8 {
  (rounds, parts) = parse(Env.args()) else {
    Log.line("usage: sweep ROUNDS [PART...]")
    return 2
  }

  for _ in 0..rounds {
    for part in parts { sweep_throttles(part) }
  }

  0
}

fn parse(args: [Setting]) -> (Size, List<Part>)? {
  rounds = try Size.of(try (try args.first()).to_int())
  var parts = List<Part>()
  for name in args[1..] { parts.push(try Part.from_name(name)) }
  (rounds, if parts.is_empty() { sweep } else { parts })
}

fn sweep_throttles(part: Part) {
  load = load_of(part)
  for throttle in throttles {
    settings = Settings { throttle }
    ((statistics, summary), elapsed) = timed(() => match part {
      :watched => watch(load, settings)
      :tiny => run(load, settings, 20_000)
      else => run(load, settings, 1)
    })

    limit = if throttle is some(most) { "{most}" } else { "none" }
    Console.print("{part} {limit}: {statistics} {summary}")
    more: List<(Text, Text)> = [("throttle", limit), ("us", "{elapsed.micros()}")]
    io.print_error(results.line(part.name, elapsed, statistics, more))
  }
}

fn load_of(part: Part) -> Load {
  match part {
    :tide | :watched => loads.tide(37, 87_600)
    :irregular => loads.irregular(2000, 500, 0, 5000)
    :ring => loads.ring(1000, 2500)
    :carried => loads.irregular(2000, 500, 16, 5000)
    :branches => loads.branches(24, 20_000)
    :chain => loads.chain(4000, 1500)
    :tiny => loads.tide(2, 3)
  }
}

fn run(load: Load, settings: Settings, repeats: Size) -> (Statistics, Text) {
  var statistics = Statistics {}, checksum: u64 = 0
  for _ in 0..repeats {
    report = dataflow.run(load.graph, settings)
    statistics = report.statistics
    for output in load.outputs {
      for value in report.values(output) { checksum = checksum *% 31 +% value.bits() }
    }
  }

  (statistics, "checksum {checksum}")
}

fn watch(load: Load, settings: Settings) -> (Statistics, Text) {
  var machine = Machine(load.graph, settings), firings = 0, store_use = 0
  while not machine.is_finished() {
    machine.step()
    firings += machine.fired.size
    store_use += machine.store_use()
  }

  (machine.statistics, "firings {firings} store use {store_use}")
}
