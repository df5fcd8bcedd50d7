# Dataflow Tide Machine

How much of a calculation could happen at once? This Stet package simulates a tagged-token
processor, so that you can find out. You build a graph of instructions through calls, and it runs
with no program counter. Each value is a token, tagged with the operand that it's for and with its
loop iteration. A token waits in the matching store until its partner arrives, and each step fires
every instruction that's ready. A throttle limits how many iterations are in flight. You can also
limit the processors, and make instructions take time, to see how many processors are worth building.

## A first program

Add the package to your project with `stet add PATH/TO/THIS/FOLDER local/dataflow`.

```stet
import local/dataflow { Graph, Settings }

fn main() {
  var graph = Graph()

  // for i in 0..100
  counter = graph.start(0.0)
  (i, _) = graph.switch(graph.less(counter, :constant(100.0)), counter)
  graph.next(counter, graph.add(i, :constant(1.0)))

  // The output is the square root of i * i + 9.
  square = graph.multiply(i, i)
  lengths = graph.output(graph.sqrt(graph.add(square, :constant(9.0))))

  for throttle in [1, 2] {
    report = dataflow.run(graph, Settings { throttle })
    rate = report.statistics.firings_per_step().to_fixed(2)
    Console.print("throttle {throttle}: {rate} firings a step, length {report.values(lengths)[4]}")
  }
}
```

```text
throttle 1: 1.33 firings a step, length 5
throttle 2: 2.00 firings a step, length 5
```

## Building a graph

Every value is an F64. An operand is either a wire that an earlier call returned, or a
`:constant(x)`, which is part of its instruction and needs no token. An instruction needs at least
one wire. A wire can have any number of readers, and each gets its own token.

| Call | What it does |
|-|-|
| `start(x)` | Returns a wire that has one token, in iteration 0. |
| `add`, `subtract`, `multiply`, `divide`, `min`, `max` | Arithmetic on two operands. |
| `negate`, `abs`, `floor`, `sqrt`, `sin`, `cos` | Arithmetic on one. |
| `less`, `less_or_equal`, `equal` | Give 1 or 0. |
| `gate(value, trigger)` | Passes `value` on once `trigger` has arrived too. |
| `switch(condition, value)` | Returns two wires. `value` takes the second if `condition` is 0, and otherwise the first. |
| `merge(condition, a, b)` | Joins a switch's branches. It's made of a switch and two gates. |
| `next(variable, value)` | Sends `value` to a wire from `start`, in the following iteration. |
| `output(value)` | Records the wire's values, and returns a handle for reading them. |
| `listing()` | Returns the instructions as text, with the numbers that errors use. It writes -0 as `-0`. |

A loop ends when no token reaches a `next`, so send each loop variable through a switch. What leaves
by the switch's other wire belongs to the last iteration, where code after the loop can use it. A
value that every iteration needs has to be a constant, or a loop variable of its own. A tag has one
iteration number, so loops don't nest: unroll an inner one, as the tide example does. For the same
reason, combining the results of two loops of different lengths stalls.

### Two graphs side by side

A wire or an output belongs to a graph just when that graph was built by the same calls, with the
same arguments and in the same order, up to and including the call that returned it. Calls that
failed don't count, and nor do later ones. As arguments, 0 and -0 differ, and a NaN matches a NaN.
So you can use a wire or an output with a copy of its graph, or with one that you've built again.

A building call refuses a wire that doesn't belong with `:unknown_wire`, and `Report.values` panics
for such an output. Those that you read back from a graph or from `emitted` equal the ones that its
calls returned, and no others. There are two limits:

- Two graphs that begin alike share their first wires, so a mix-up of those isn't noticed.
- Each wire and output carries a 64-bit hash of its calls, its *mark*. So a mix-up can slip through
  by pure chance, less than once in 10^18.

## Running it

`dataflow.run(graph, settings)` returns each output's `values`, in order of iteration, and
`statistics`, such as `steps`, `firings`, `firings_per_step()`, `peak_firings`, `peak_store` and
`peak_in_flight`. Tokens that the throttle holds back don't count toward the store, so `peak_store`
leaves them out. The settings `throttle`, `store_capacity` and `step_limit` have no limit unless you
give one. A run can fail in three ways:

- `:store_full` says which step left more tokens waiting than the store has room for.
- `:stalled` lists the tokens whose partners can never arrive.
- `:out_of_steps` shows where a run had got to when it reached its `step_limit`.

To watch a run, make a `Machine(graph, settings)` and call `step()` until `is_finished()`. After
each step you can read `fired`, `emitted`, `store_use()`, `waiting_tokens()` and `in_flight()`.
`run` keeps every output, but a Machine keeps no history. Its memory follows the size of the graph
and the most tokens that have been live at once. A call of `waiting_tokens()` takes a time that
follows the tokens that it lists, however large the graph is.

### Giving up on an endless loop

A slip in a loop's test can make it endless, and then `run` never comes back. Here, Newton's method
waits for the square to equal 2, which no F64's does. A `step_limit`, which is 1 or more, stops it.

```stet
import local/dataflow { Graph, Settings }

fn main() {
  var graph = Graph()

  // until x * x == 2 { x = (x + 2 / x) * 0.5 }
  x = graph.start(1.0)
  (root, guess) = graph.switch(graph.equal(graph.multiply(x, x), :constant(2.0)), x)
  sum = graph.add(guess, graph.divide(:constant(2.0), guess))
  graph.next(x, graph.multiply(sum, :constant(0.5)))
  (roots, _) = (graph.output(root), graph.output(guess))

  report = dataflow.run(graph, Settings { step_limit: 70 }) catch error {
    Console.print("{error}")
    if error is :out_of_steps(out) {
      for entry in out.latest {
        Console.print("output {entry.output.number}, iteration {entry.iteration}: {entry.value}")
      }
    }

    return
  }

  Console.print("the root is {report.values(roots)[0]}")
}
```

```text
the run hadn't finished after 70 steps
output 1, iteration 9: 1.414213562373095
```

So the root was never output, though the guess had all but reached it. It's the test that's wrong.

A run that has taken `step_limit` steps and hasn't finished fails with `:out_of_steps`, which has:

- `statistics`, for the steps that were taken.
- `latest`, with one entry for each output that has emitted anything, in the order in which the
  outputs were added. An entry gives the `output`, the highest `iteration` that it has emitted, and
  its `value` there.

A run that finishes in exactly that many steps succeeds, and if the last one stalls or fills the
store, that's the error. The limit combines freely with the other settings, and holds for a Machine
too. Until it gives up, `run` still keeps every output, so a very high limit can take a lot of memory.

### Processors and latencies

Three more settings combine freely with those:

| Setting | What it is | Default |
|-|-|-|
| `processors` | How many there are, from 1 up. | No limit |
| `latencies` | How many steps each kind of instruction runs for, from 1 to 1,000. | 1 for each |
| `pipelined` | Whether a processor is busy only in a firing's first step, and not in all of them. | `false` |

```stet
Settings { processors: 4, latencies: Latencies { multiply: 4, cos: 20 }, pipelined: true }
```

The kinds have the names that a listing gives them, so a merge is timed as its switch and gates.

- A step starts as many ready instructions as there are free processors: the oldest iteration first,
  and then the lowest instruction number. The rest are *queued*. Nothing is interrupted.
- A firing is counted, and listed in `fired`, in the step that it starts. With latency L, one that
  starts in step s runs until the end of step s + L - 1, when its result arrives or is emitted. A
  step in which nothing starts still counts.
- Queued and running firings take no room in the store, and their iterations have neither finished
  nor stalled.
- If processors are limited or any latency is above 1, `fired` and `emitted` are in order of
  iteration, and then of instruction.

| Statistic | What it is |
|-|-|
| `busy_steps` | The busy processors, summed over all steps. |
| `peak_busy` | The most that were busy in one step. |
| `peak_queue` | The most firings that one step left queued. |
| `busy_per_step()` | The mean of busy processors in a step, or 0 before the first. |
| `utilization()` | That mean divided by `processors`, which the statistics keep. It's none with no limit. |

A Machine also has `busy` and `queued` for its latest step, which both begin at 0.

## The tide example

[demo/tides.stet](demo/tides.stet) sums twelve invented harmonic terms for each hour of a month, and
keeps a running mean. The demo draws the tide and the firings in each step, and prints this table.

    stet build demo/main.stet -o tmp/demo && tmp/demo

```text
throttle   steps  firings/step  peak firings  peak store  in flight  plain loop
       1  15,843          3.23            14          14          1        same
       2   7,927          6.45            15          23          2        same
       3   5,292          9.66            16          28          3        same
       4   3,977         12.85            17          29          4        same
       6   3,619         14.13            19          33          6        same
       8   3,619         14.13            19          39          8        same
      32   3,619         14.13            19         111         32        same
    none   3,619         14.13            19         459        149        same
```

An hour takes 71 firings, and the running mean takes five steps to go around, so no throttle can do
better than 71 / 5 = 14.2 firings a step. Past that point, more iterations in flight only fill the
store.

The benchmark takes a number of hours and an optional throttle. This is ten million firings:

    stet build bench/main.stet -o tmp/bench && tmp/bench 141000 8

On one x86-64 core, that took 0.08 s and under 1 MB, including the plain loop that checks it, and a
run ten times as long took no more memory. With no throttle, 85,000 tokens piled up, and took 2 MB.

### How many processors are worth building?

The demo's second table has a throttle of 8. Add and subtract take 3 steps, multiply 4, divide 12
and cos 20. Each speedup is over one processor of the same kind.

```text
processors  pipelined    steps  speedup  utilization  peak queue  peak store  plain loop
         1         no  313,924     1.00        1.000          14           3        same
         2         no  156,985     2.00        1.000          14           8        same
         4         no   78,515     4.00        1.000          13           8        same
         8         no   39,275     7.99        0.999          13          12        same
        16         no   19,725    15.92        0.995          14          20        same
        32         no   14,470    21.69        0.678          13          36        same
 unlimited         no   14,470    21.69            -           0          55        same
         1        yes   51,153     1.00        0.999          15           8        same
         2        yes   25,676     1.99        0.996          16          15        same
         4        yes   14,470     3.54        0.883          19          31        same
         8        yes   14,470     3.54        0.442          20          48        same
        16        yes   14,470     3.54        0.221           7          55        same
        32        yes   14,470     3.54        0.110           0          55        same
 unlimited        yes   14,470     3.54            -           0          55        same
```

- **Processors pay until the loop is the limit.** The running mean now takes 20 steps to go around,
  and an hour is 436 steps of work. So the speedup is nearly perfect up to 16 processors, but can't
  pass 436 / 20 = 21.8. Of 32 processors, a third are idle.
- **Pipelining gets there with far fewer.** An hour then keeps a processor busy for only 71 steps,
  and 71 / 20 is under 4. Four pipelined processors are as quick as any number of either kind. Their
  speedup looks small because one is already six times as quick as a plain one.
- **A queue needn't mean that you need more.** With 32 plain processors, firings still queue, and the
  run is no longer for it. Adding more only fills the store with results that came early.

[bench/scheduled.stet](bench/scheduled.stet) times large runs at these settings. Ten million of the
tide's firings took 1 to 2 s, even with latencies of 1,000, since `run` takes the steps in which
nothing starts or ends in one go. Ten million firings took about 4 s with a million queued, and up
to 9 s with half a million running at once.

    stet build bench/scheduled.stet -o tmp/scheduled && tmp/scheduled

## How tokens are matched

There are two ways, which give the same steps. A run changes between them by itself
([core/engines.stet](core/engines.stet)).

- **One at a time,** in a hash table. Every run starts this way.
- **In batches,** once a loop has gone around. Each iteration has a frame, with a slot for each
  value and a presence bit for each operand, so a token's tag is its address. Instructions that
  became ready together fire together, a vector at a time. The first time, their tokens are matched
  one by one, and the outcome is kept. After that it's reused whenever the same partners' bits and
  the same branch conditions are found, which is tested in every step. An iteration with nothing
  ready is packed down to the values that are waiting. In a Machine with over 2,048 instructions,
  each frame also keeps an index of where its tokens are, for `waiting_tokens()`.

A run keeps to the hash table, or goes back to it, if:

- Its processors are limited, or any latency is above 1. Its firings then go through a scheduler
  ([core/schedulers.stet](core/schedulers.stet)).
- Its steps seldom repeat.
- Batches need more than about 256 KB, plus 1 KB for each instruction and 128 bytes for each token
  at the run's peak. That's measured after each iteration that they take over, and then between
  steps, so the one step that takes them over is finished before the run leaves them.
- Its mean iteration fires fewer than one in 512 of the graph's instructions.
- It's a Machine with over 128 iterations in flight, and over four for each waiting token. Batches
  would make `waiting_tokens()` slow there.

[bench/sweep.stet](bench/sweep.stet) runs each of these at throttles of 1, 8, 64 and none. The times
are for all four, and are the best of several on one core with AVX-512.

    stet build bench/sweep.stet -o tmp/sweep && tmp/sweep 5
    tmp/sweep 5 carried branches chain tiny

| Part | What it runs | Before tuning | Now |
|-|-|-|-|
| `tide` | 37 terms for 87,600 iterations | 1.12 s, 10.9 MB | 0.20 s, 2.1 MB |
| `watched` | The same, a step at a time | 1.11 s, 6.0 MB | 0.27 s, 1.2 MB |
| `irregular` | 2,000 randomly wired instructions, 5,000 times | 3.12 s, 0.8 MB | 0.05 s, 1.2 MB |
| `ring` | 1,000 loop variables, 2,500 times | 0.56 s, 1.2 MB | 0.01 s, 1.8 MB |
| | **The sweep, which is those four** | **5.9 s, 11.2 MB** | **0.53 s, 2.4 MB** |
| `carried` | `irregular` with 16 loop variables | 3.26 s, 10.9 MB | 0.07 s, 1.3 MB |
| `branches` | 24 branches that seldom repeat | 0.38 s, 0.9 MB | 0.35 s, 0.9 MB |
| `chain` | 4,000 additions in a row | 0.17 s, 0.8 MB | 0.13 s, 5.7 MB |
| `tiny` | 20,000 runs of 67 firings | 0.13 s, 0.4 MB | 0.11 s, 0.5 MB |

package.counts has branch counts for the compiler, which save about 5%. After changing the busiest
code, take them again:

    stet build bench/sweep.stet -o tmp/sweep --profile --for-package -- \
      sh -c 'tmp/sweep 3; tmp/sweep 1 carried branches chain tiny'

## What's proved

[core/meanings.stet](core/meanings.stet) defines each wire's value in each iteration, with no
tokens, steps or throttle, and the machine is proved against that. All of this holds for every graph
and setting, in both ways of matching, and for `run` as well as `step`.

- **Results.** If `run` succeeds, each output has just the values that the graph defines for it, in
  order of iteration. So they're the same at every setting.
- **Iterations never mix.** Every firing has the operands that the graph defines for its own
  iteration. Its result stays in that iteration, or goes to the following one for `next`.
- **Each token is consumed exactly once.** After every step, each token that has been made is in
  just one place: waiting in the store, held back by the throttle, part of a firing that's ready or
  running, or consumed. A finished run has consumed them all.
- **A step starts all that it can of what's ready,** and nothing else. No step has more processors
  busy than there are, or leaves one free while a firing is queued. The oldest iteration goes first,
  and then the lowest instruction. An instruction is never left with both its operands waiting.
- **Latencies.** A firing delivers its result once, after exactly its latency, unless the run has
  failed by then. No run finishes before that.
- **The throttle.** No more iterations are in flight than it allows, and only those fire. It holds
  tokens back only while that many are in flight.
- **Errors.** A step fails exactly when one of these applies, and the first that does is the error:
  1. `:stalled`: the oldest iteration in flight has nothing ready or running.
  2. `:store_full`: more tokens are waiting than the store has room for.
  3. `:out_of_steps`: it's the last step that the limit allows, and the run hasn't finished.

  A machine that has failed gives the same error again, and isn't finished.
- **Stalls.** A stall lists only tokens that the graph never gives a partner, and `run` never
  succeeds on a graph that has such a token.
- **The step limit.** No run takes more steps than its limit, or runs out of steps before it. The
  error has the machine's statistics, and `latest` has just the highest iteration that each output
  has emitted, with its value, in order of output.
- **Statistics.** A machine's statistics are the totals and peaks of the steps that it has taken.
  `run` returns just the statistics or the error that its own machine ended with, and that machine
  has the graph and the settings that you gave.
- **The shortcuts.** A batch pairs the same tokens as matching them one at a time would, and its
  vector arithmetic gives the plain results. No token is lost or changed when an iteration is packed
  down, or when a run changes between the two ways of matching.
- **The hash table's size.** Beyond 1,024 slots, it has at most 16 for each token that's waiting.
- **The memory of batches,** by their own count of it. A change to batches takes in no more
  iterations once its frames and shelves are over the limit, and the check between steps never leaves
  a run in batches that are over it. That the count is about right, that the check comes after every
  step that adds to it, and how much one step can add, are only tested.
- **Where a list of waiting tokens has to look.** After each step of a Machine that succeeds, the
  table has at most 1,024 slots, or batches that many iterations, or else 16 for each waiting token.
  A frame's index misses no token, and has at most 8 entries, plus 2 for each. The time that a list
  takes is only tested.
- **Wires.** A graph's starts and instructions only have wires and outputs whose numbers and marks
  are its own, and no later call changes those.
- A graph-building call that fails leaves the graph as it was.

The main claims are on `run` in [dataflow.stet](dataflow.stet) and on `Machine` in
[core/machines.stet](core/machines.stet). Their terms are in
[core/accounts.stet](core/accounts.stet) and [core/schedulers.stet](core/schedulers.stet), and the
lemmas are in core/proofs/. A program that imports the package proves part of this again, which takes
a minute or two the first time.

### Where the proofs stop

- They cover calls that return. They don't show that a call never panics or hangs.
- The definition and the machine share `Operation.apply` and `is_true`, so a slip in one of those
  would be in both. So would one in `latency_of`, which looks up an instruction's latency.
- They start from the graph as it was built, and not from the calls that built it.
- The starting tokens can fill the store before the first step. That's proved never to be missed,
  but it's only tested that it isn't reported falsely, and that the error has the right count.
- The claims on statistics are about one machine at a time. The one inside `run` may fire a step's
  instructions in another order than yours, and change to batches at other times. That the two still
  end alike is only tested.
- They count all NaNs as one value, and take std's claims as given.

## What's checked at run time

- That no operand gets a second token while its first is waiting.
- That a stall lists at least one token, and so that a finished iteration has left the window.
- That an output given to `Report.values` has the number and mark of one of the graph's.
- Indexes and counts, where they aren't proved to be in range.

## What's only tested

- That each operation does the right arithmetic, and that each building call adds the operation that
  it's named after, with its operands in order. Random programs are also compared with a sequential
  interpreter.
- That a wire or an output is refused just when it doesn't belong. Graphs that are nearly alike are
  compared with a model that keeps every call. The odds of a slip assume that SipHash acts as a
  random function.
- That the tide graph's heights equal the plain loop's, bit for bit.
- That the machine doesn't panic or hang, the order of `fired`, `emitted` and the tokens that are
  listed, and the values in a stall. Random graphs are compared in every step with a plain machine,
  on random processors and latencies too. Without those, they're also compared with a list of tokens,
  and are made to change between the two ways as they run.
- That `run` and a Machine that you step end with the same statistics or the same error.
- That every setting gives the same number of firings, or reports the same stall, given room in the
  store and enough steps.
- That a run which ends within its step limit has the same statistics or error as with no limit.
- That each kind of instruction takes the latency that has its name, and the arithmetic of the means
  and the utilization.
- Speed, and the rest of the memory. The scripts in test/ run the built benchmarks, and compare the
  sweep's results with those from before it was tuned. tests/costs.tests tries awkward shapes.
- The text of listings and errors. Random numbers are read back from a listing, bit for bit.
