# Reviews

## 2027-01-07, at 390e5ff

One bug, in memory use. I saw no wrong value, statistic or error, and no panic.

### Bug: a run takes gigabytes more than README.md allows

The input is a loop that adds up those of 20 waves that are above zero, for 100,000 hours, and then
passes the total through 16,000 instructions that each fire once. The settings are the defaults.

```stet
import dataflow { Graph }

fn main() {
  var graph = Graph()
  (counter, total) = (graph.start(0.0), graph.start(0.0))
  running = graph.less(counter, :constant(100_000.0))
  (hour, _) = graph.switch(running, counter)
  graph.next(counter, graph.add(hour, :constant(1.0)))
  (so_far, final) = graph.switch(running, total)
  var sum = so_far, last = final
  for k in 2..22 {
    wave = graph.sin(graph.multiply(hour, :constant(F64(k).ln() + F64(k).sqrt())))
    is_up = graph.less(:constant(0.0), wave)
    raised = graph.add(graph.switch(is_up, sum).0, graph.switch(is_up, wave).0)
    sum = graph.merge(is_up, raised, graph.switch(is_up, sum).1)
  }

  graph.next(total, sum)
  for _ in 0..16_000 { last = graph.add(last, :constant(1.0)) }
  _ = graph.output(last)
  Console.print("{dataflow.run(graph).statistics}")
}
```

**The right answer** is a peak of about 630 MB, which is what the same steps take in the hash table
(`processors: 1_000_000_000`). README.md says that a run keeps to the hash table if batches need more
than about 256 KB, plus 1 KB for each instruction and 128 bytes for each token at the peak. With
16,207 instructions and a `peak_store` of 6,553,857, that's about 860 MB. SPEC.md and rule 6 of
NOTES.md say that memory follows the live tokens.

**What it did:** it took 6,244 MB, and a stepped Machine took 6,270 MB. The results were right. The
code after the loop changes no peak of tokens, yet memory grows with it, so a user can lose the run:

| Hours | Waves | Instructions after the loop | Default settings | In the hash table |
|-|-|-|-|-|
| 100,000 | 20 | 0 | 629 MB | 629 MB |
| 100,000 | 20 | 14,000 | 3,883 MB | 631 MB |
| 100,000 | 20 | 16,000 | 6,244 MB | 631 MB |
| 150,000 | 20 | 5,000 | 5,872 MB | 1,255 MB |
| 150,000 | 20 | 20,000 | I stopped it near 10 GB | 1,257 MB |

These are peaks of resident memory. It depends on the shape: the program above took 629 MB with 15
waves and 5 MB at a throttle of 64, and 627 MB with 5,000 instructions after the loop.

### For the owner to decide

- `run` keeps every output until it's out of steps, as README.md says. An endless counter with one
  output and a limit of 200,000,000 took 764 MB, for an error that holds one value. So a generous
  limit on a loop with many outputs could run out of memory before it reports anything.

### What I tried

- 6,000 random loops of up to 2,500 iterations, with branches, stalls, NaNs, infinities, -0 and huge
  angles, at random throttles, capacities and step limits, up to the largest Int. `run`, a stepped
  Machine and a run kept in the hash table agreed bit for bit. A quarter also ran on random
  processors and latencies, where `run` and a Machine agreed too.
- About ten million firings in awkward shapes: 400 loops at different speeds, 500,000 loop variables,
  a long shift register, and ten billion steps at a latency of 1,000. Each took under 5 s.
- An empty graph, a store that's full at step 0, a merge that's fed on both sides, and wires from
  graphs that differ only in a NaN's bits or a zero's sign.
- README.md's two programs in an importer, and the demo's two tables. They print what it shows.

## 2027-01-07, second review, at ced193b

One more bug, in speed. I saw no wrong value, statistic or error, and no panic. The code hasn't
changed since the review above, so its bug is still open.

### Bug: listing an empty store slows a large graph's run from a second to a minute or more

The input is a loop of 20 rounds around an inner loop of 250,000, which is unrolled as README.md
advises. It's watched a step at a time, at a throttle of 1.

```stet
import dataflow { Graph, Machine, Settings }

fn main() {
  var graph = Graph()
  (counter, x) = (graph.start(0.0), graph.start(0.3))
  running = graph.less(counter, :constant(20.0))
  graph.next(counter, graph.add(graph.switch(running, counter).0, :constant(1.0)))
  (so_far, final) = graph.switch(running, x)
  var value = so_far
  for _ in 0..250_000 { value = graph.cos(graph.multiply(value, :constant(1.1))) }
  graph.next(x, value)
  _ = graph.output(final)

  var machine = Machine(graph, Settings { throttle: 1 }), listed = 0
  while not machine.is_finished() {
    machine.step()
    listed += machine.waiting_tokens().size
  }

  Console.print("{listed} tokens listed in {machine.statistics.firings} firings")
}
```

**The right answer** is "40 tokens listed in 10000124 firings" in a second or two, as the same steps
give in the hash table (`processors: 1_000_000_000`). The store never has more than 2 tokens, and is
empty after nearly every step. SPEC.md and rule 6 of NOTES.md say that ten million firings take
seconds. README.md offers `waiting_tokens()` after each step, and tests/costs.tests expects a few
tokens to be quick to list.

**What it did:** it printed that after 59 s. The steps take 0.7 s without `waiting_tokens()`, and the
calls' time grows with the graph. Each row below is ten million firings. The third is the program
above, which took longer while another run shared the machine:

| Rounds | Inner loop | Throttle | Tokens listed | Time | In the hash table |
|-|-|-|-|-|-|
| 1,000 | 5,000 | 1 | 2,000 | 2.7 s | 1.1 s |
| 100 | 50,000 | 1 | 200 | 19 s | 1.1 s |
| 20 | 250,000 | 1 | 40 | 91 s | 1.2 s |
| 20 | 250,000 | none | 104,999,600 | 107 s | 2.9 s |

### Noticed, but not counted as bugs

- `listing()` writes -0 as 0, as Stet does. So it shows 1 divided by 0 for a graph that gives
  -Infinity, and two graphs that refuse each other's wires can have the same listing.
- A full store's text mixes two styles: "needs room for 1,500 tokens, and it has room for 1499".

### What I tried

The review above compared the machine with itself, so I looked for outside answers, other builds, and
the cost of watching a run.

- 1,500 random loops with nested branches, at random values of all six settings, against a model in
  Python. `run` agreed on values, statistics and errors. A Machine also agreed on `fired`, `emitted`
  and their order in every step, and on `waiting_tokens()` in every 17th. It was swapped for a copy
  of itself every 101 steps.
- Those, and 1,500 more with `sin` and `cos`, in three builds: the default, `--no-avx512` and `--js`.
  All three gave the same answers.
- `sin` and `cos` of 48,000 angles, from tiny ones to about 10^278, and near multiples of pi / 2.
  They were within one unit in the last place of Python's.
- About ten million firings in nine more shapes, by `run` and by a Machine: sweeps over thousands of
  loop variables, 128 wide branches that are taken once, 60 drifting loops beside 800,000 idle
  instructions, outputs that overtake each other, and huge angles and subnormals. None took over 4 s.
- A copy of the store's hash in C, on evenly spaced instructions. At worst it averaged 32 extra probes.
- Each building error, a merge's inner wire read back and used, four tasks running one graph, a store
  that's one token too small, and bench/main.stet with 0 hours, 1 hour and bad arguments.
- `stet release` and `stet prove deps` in an importer. Both passed, in under two minutes each.
