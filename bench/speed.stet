// Times runs of about ten million firings, in the conditions that could make them slow.

import dataflow { Emission, Latencies, Machine, Settings, Statistics, Throttle }
import ../demo/tides { tide_latencies }
import ./loads { Load }
import ./results { timed }

type Group = idle_instructions | latencies | step_limit | waiting_tokens

fn main() -> u8 {
  group = parse(Env.args()) else {
    Log.line("usage: speed idle_instructions|latencies|step_limit|waiting_tokens")
    return 2
  }

  match group {
    :idle_instructions => with_idle_instructions()
    :latencies => with_latencies()
    :step_limit => with_step_limit()
    :waiting_tokens => with_waiting_tokens()
  }

  0
}

fn parse(args: [Setting]) -> Group? {
  [name] = args else return none
  Group.from_name(name)
}

// Each kind of small loop, in a graph that also has a million instructions that seldom or never
// fire.
fn with_idle_instructions() {
  idle = 1_000_000
  time_run("backlog", loads.with_idle(loads.backlog(750_000), idle))
  time_run("tide", loads.with_idle(loads.tide(12, 141_000), idle))
  time_run("carried", loads.with_idle(loads.irregular(40, 10, 2, 200_000), idle))
  time_run("ring", loads.with_idle(loads.ring(4, 500_000), idle))
  time_run("branches", loads.with_idle(loads.branches(2, 500_000), idle))
  time_run("chain", loads.with_idle(loads.chain(45, 200_000), idle))
  time_run("rare", loads.rare_branch(idle, 900_000))
}

// These have long queues, a great many firings running, or a great many iterations in flight.
fn with_latencies() {
  slow = Settings { latencies: tide_latencies }
  tide = loads.example_tide(141_000)
  time_run("tide", tide, Settings { ..slow, processors: 1 })
  time_run("unlimited", tide, slow)
  time_run("negates", loads.negates(1_000_000), Settings {
    processors: 3,
    latencies: Latencies { negate: 2 },
  })

  wide = loads.wide_loop(1_000_000, 10)
  time_run("queued", wide, Settings { ..slow, processors: 3 })
  time_run("pipelined", wide, Settings { ..slow, processors: 1000, pipelined: true })
  time_run("running", loads.wide_loop(200_000, 50), slow)
  time_run("chain", loads.chain(4000, 2500), slow)
  time_run("backlog", loads.backlog(750_000), slow)

  longest = Latencies { add: 1000, subtract: 1000, multiply: 1000, divide: 1000, cos: 1000 }
  time_run("longest", tide, Settings { processors: 1, latencies: longest })
}

// Each of these runs out of steps.
fn with_step_limit() {
  time_run("count", loads.endless_count(1), Settings { step_limit: 10_000_000 })
  time_run("outputs", loads.endless_count(1_000_000), Settings { step_limit: 20 })
  time_run("tide", loads.example_tide(1_000_000), Settings { step_limit: 1_000_000 })
  time_run("waiting", loads.endless_count(1), Settings {
    latencies: Latencies { add: 1000, next: 1000 },
    step_limit: 7_000_000_500,
  })
}

// Large graphs, whose waiting tokens are listed after every step.
fn with_waiting_tokens() {
  time_steps_and_lists("empty", loads.unrolled(20, 250_000), throttle: 1)
  time_steps_and_lists("shelved", loads.unrolled(20, 250_000), throttle: none)
  time_steps_and_lists("shorter", loads.unrolled(100, 50_000), throttle: 1)
  time_steps_and_lists("outrun", loads.outrun(5, 1_000_000, 125), throttle: none)
  for seed in 0..12 {
    time_lists_alone("random{seed}", loads.stretches(seed, 400_000, 3), Throttle.of(seed % 3))
  }
}

// Only a run that's out of steps has the fields `latest` and `highest_iteration`.
fn time_run(name: Str, load: Load, settings: Settings = Settings {}) {
  ((statistics, latest), elapsed) = timed(() => run(load, settings))
  var more = List<(Text, Text)>()
  if latest.map(entry => entry.iteration).max() is some(highest) {
    more = [("latest", "{latest.size}"), ("highest_iteration", "{highest}")]
  }

  Console.print(results.line(name, elapsed, statistics, more))
}

fn run(load: Load, settings: Settings) -> (Statistics, List<Emission>) {
  report = dataflow.run(load.graph, settings) catch :out_of_steps(out) {
    return (out.statistics, out.latest)
  }

  (report.statistics, [])
}

fn time_steps_and_lists(name: Str, load: Load, throttle: Throttle?) {
  var listed = 0
  (statistics, elapsed) = timed(() => {
    var machine = Machine(load.graph, Settings { throttle })
    while not machine.is_finished() {
      machine.step()
      listed += machine.waiting_tokens().size
    }

    machine.statistics
  })

  Console.print(results.line(name, elapsed, statistics, [("listed", "{listed}")]))
}

// Leaves out the steps' time. `ns_each` is the rest, divided by the number of calls and tokens.
fn time_lists_alone(name: Str, load: Load, throttle: Throttle?) {
  var machine = Machine(load.graph, Settings { throttle }), total = 0s, count = 0
  while not machine.is_finished() {
    machine.step()
    (listed, elapsed) = timed(() => machine.waiting_tokens().size)
    count += 1 + listed
    total += elapsed
  }

  ns_each = 1000 * total.micros() / count
  Console.print(results.line(name, total, machine.statistics, [("ns_each", "{ns_each}")]))
}
