# Dataflow Tide Machine

How much of a calculation could happen at once? This Stet package lets a student of processor design
find out, by simulating a *dataflow* processor. You describe a calculation as a graph of
instructions, and run it. The package gives you the results, and tells you how many instructions ran
side by side and how much storage that took.

A dataflow processor has no program counter. Each value travels along a wire as a *token*, which is
tagged with the instruction that it's for and with its loop iteration. A token that arrives early
waits in the *matching store* for its partner, which is that instruction's other operand in the same
iteration. An instruction is ready when it has all its operands, and in each *step* everything
that's ready *fires*, or runs. Several iterations of a loop can be under way, or *in flight*, at
once, and a *throttle* limits how many.

## A first program

Add the package to your project with `stet add PATH/TO/THIS/FOLDER local/dataflow`. Then save this as
main.stet, and run it with `stet run main.stet`. It builds a loop, and runs it at two throttles.

```stet
import local/dataflow { Graph, Settings }

fn main() {
  var graph = Graph()

  // for i in 0..100
  counter = graph.start(0.0)
  (i, _) = graph.switch(graph.less(counter, :constant(100.0)), counter)
  graph.next(counter, graph.add(i, :constant(1.0)))

  // The output is the square root of i * i + 9.
  square = graph.multiply(i, i)
  lengths = graph.output(graph.sqrt(graph.add(square, :constant(9.0))))

  for throttle in [1, 2] {
    report = dataflow.run(graph, Settings { throttle })
    rate = report.statistics.firings_per_step().to_fixed(2)
    Console.print("throttle {throttle}: {rate} firings a step, length {report.values(lengths)[4]}")
  }
}
```

```text
throttle 1: 1.33 firings a step, length 5
throttle 2: 2.00 firings a step, length 5
```

With two iterations in flight, the second one's counting overlaps the first one's arithmetic. So more
fires in each step, and the answer is the same.

## Building a graph

Start with `Graph()`, and make one call for each instruction. Most calls return a wire that carries
the result. Every value is an F64. An operand is either a wire that an earlier call returned, or a
`:constant(x)`, which is part of its instruction and needs no token. An instruction needs at least
one wire. A wire can have any number of readers, and each gets its own token.

| Call | What it does |
|-|-|
| `start(x)` | Returns a wire that has one token, in iteration 0. |
| `add`, `subtract`, `multiply`, `divide`, `min`, `max` | Arithmetic on two operands. |
| `negate`, `abs`, `floor`, `sqrt`, `sin`, `cos` | Arithmetic on one. |
| `less`, `less_or_equal`, `equal` | Give 1 or 0. |
| `gate(value, trigger)` | Passes `value` on once `trigger` has arrived too. |
| `switch(condition, value)` | Returns two wires. `value` takes the second if `condition` is 0, and otherwise the first. |
| `merge(condition, a, b)` | Joins a switch's branches. It's made of a switch and two gates. |
| `next(variable, value)` | Sends `value` to a wire from `start`, in the following iteration. |
| `output(value)` | Records the wire's values, and returns a handle for reading them. |
| `listing()` | Returns the instructions as text, with the numbers that errors use. It writes -0 as `-0`. |

A loop ends when no token reaches a `next`, so send each loop variable through a switch. What leaves
by the switch's other wire belongs to the last iteration, where code after the loop can use it. A
value that every iteration needs has to be a constant, or a loop variable of its own. A tag has one
iteration number, so loops don't nest: unroll an inner one, as the tide example does. For the same
reason, combining the results of two loops of different lengths stalls.

## Running a graph

`dataflow.run(graph, settings)` runs a graph to its end, and returns a report.
`report.values(output)` gives the values that reached an output, in order of iteration.
`report.statistics` says how the run went:

| Statistic | What it is |
|-|-|
| `steps` | How many steps the run took. |
| `firings` | How many times an instruction fired. |
| `firings_per_step()` | The mean number of firings in a step, which is how much happened at once. |
| `peak_firings` | The most firings in one step. |
| `peak_store` | The most tokens that were waiting in the store. Those that the throttle holds back aren't in it. |
| `peak_in_flight` | The most iterations that were in flight. |

You can leave out the settings, or give any of these. They combine freely.

| Setting | What it is | Default |
|-|-|-|
| `throttle` | How many iterations may be in flight, from 1 up. | No limit |
| `store_capacity` | How many tokens the store has room for. | No limit |
| `step_limit` | How many steps the run may take, from 1 up. | No limit |
| `processors` | How many processors there are, from 1 up. | No limit |
| `latencies` | How many steps each kind of instruction runs for, from 1 to 1,000. | 1 for each |
| `pipelined` | Whether a processor is busy only in a firing's first step, and not in all of them. | `false` |

A run can fail in three ways. If a step meets more than one, the first of these is the error.

1. `:stalled` lists the tokens whose partners can never arrive.
2. `:store_full` says which step left more tokens waiting than the store has room for.
3. `:out_of_steps` shows where a run had got to when it reached its `step_limit`.

### Watching each step

To watch a run, make a `Machine(graph, settings)` and call `step()` until `is_finished()`. In this
program, the 3 has to wait in the store until the other operand of the addition is ready.

```stet
import local/dataflow { Graph, Machine }

fn main() {
  var graph = Graph()

  // x + sqrt(y * y)
  (x, y) = (graph.start(3.0), graph.start(-4.0))
  _ = graph.output(graph.add(x, graph.sqrt(graph.multiply(y, y))))

  var machine = Machine(graph)
  while not machine.is_finished() {
    machine.step()
    fired = machine.fired.map(firing => firing.instruction)
    waiting = machine.waiting_tokens().map(token => token.value)
    emitted = machine.emitted.map(emission => emission.value)
    Console.print("fired {fired}, waiting {waiting}, emitted {emitted}")
  }
}
```

```text
fired [0], waiting [3], emitted []
fired [1], waiting [], emitted []
fired [2], waiting [], emitted []
fired [3], waiting [], emitted [7]
```

`fired` and `emitted` describe only the latest step, since a Machine keeps no history. You can also
read its `statistics` so far, `store_use()` for the number of waiting tokens, and `in_flight()`.

### Giving up on an endless loop

A slip in a loop's test can make it endless, and then `run` never comes back. Here, Newton's method
waits for the square to equal 2, which no F64's does. A `step_limit` stops it.

```stet
import local/dataflow { Graph, Settings }

fn main() {
  var graph = Graph()

  // until x * x == 2 { x = (x + 2 / x) * 0.5 }
  x = graph.start(1.0)
  (root, guess) = graph.switch(graph.equal(graph.multiply(x, x), :constant(2.0)), x)
  sum = graph.add(guess, graph.divide(:constant(2.0), guess))
  graph.next(x, graph.multiply(sum, :constant(0.5)))
  (roots, _) = (graph.output(root), graph.output(guess))

  report = dataflow.run(graph, Settings { step_limit: 70 }) catch error {
    Console.print("{error}")
    if error is :out_of_steps(out) {
      for entry in out.latest {
        Console.print("output {entry.output.number}, iteration {entry.iteration}: {entry.value}")
      }
    }

    return
  }

  Console.print("the root is {report.values(roots)[0]}")
}
```

```text
the run hadn't finished after 70 steps
output 1, iteration 9: 1.414213562373095
```

So the root was never output, though the guess had all but reached it. It's the test that's wrong.

A run that has taken `step_limit` steps and hasn't finished fails with `:out_of_steps`, which has:

- `statistics`, for the steps that were taken.
- `latest`, with one entry for each output that has emitted anything, in the order in which the
  outputs were added. An entry gives the `output`, the highest `iteration` that it has emitted, and
  its `value` there.

A run that finishes in exactly that many steps succeeds, and if the last one stalls or fills the
store, that's the error. The limit holds for a Machine too, whose call fails as soon as it has taken
the last step. Until it gives up, `run` still keeps every output, so a very high limit can take a lot
of memory.

### Processors and latencies

By default, there's a processor for everything that's ready, and every instruction takes one step.
To see how many processors are worth building, limit them, and make some instructions slower:

```stet
Settings { processors: 4, latencies: Latencies { multiply: 4, cos: 20 }, pipelined: true }
```

The kinds of instruction have the names that a listing gives them, so a merge is timed as its switch
and gates.

- A step starts as many ready instructions as there are free processors: the oldest iteration first,
  and then the lowest instruction number. The rest are *queued*. Nothing is interrupted.
- A firing is counted, and listed in `fired`, in the step that it starts. With latency L, one that
  starts in step s runs until the end of step s + L - 1, when its result arrives or is emitted. A
  step in which nothing starts still counts.
- Queued and running firings take no room in the store, and their iterations have neither finished
  nor stalled.
- If processors are limited or any latency is above 1, `fired` and `emitted` are in order of
  iteration, and then of instruction.

These statistics say how well the processors were used:

| Statistic | What it is |
|-|-|
| `busy_steps` | The busy processors, summed over all steps. |
| `peak_busy` | The most that were busy in one step. |
| `peak_queue` | The most firings that one step left queued. |
| `busy_per_step()` | The mean of busy processors in a step, or 0 before the first. |
| `utilization()` | That mean divided by `processors`, which the statistics keep. It's none with no limit. |

A Machine also has `busy` and `queued` for its latest step, which both begin at 0.

## The tide example

[demo/tides.stet](demo/tides.stet) predicts a tide. It sums twelve invented harmonic terms for each
hour of a month, and keeps a running mean. The demo draws the tide and the firings in each step, and
prints two tables. Their last column compares the heights with those of a plain sequential loop.

    stet build demo/main.stet -o tmp/demo && tmp/demo

```text
throttle   steps  firings/step  peak firings  peak store  in flight  plain loop
       1  15,843          3.23            14          14          1        same
       2   7,927          6.45            15          23          2        same
       3   5,292          9.66            16          28          3        same
       4   3,977         12.85            17          29          4        same
       6   3,619         14.13            19          33          6        same
       8   3,619         14.13            19          39          8        same
      32   3,619         14.13            19         111         32        same
    none   3,619         14.13            19         459        149        same
```

An hour takes 71 firings, and the running mean takes five steps to go around, so no throttle can do
better than 71 / 5 = 14.2 firings a step. Past that point, more iterations in flight only fill the
store.

### How many processors are worth building?

The demo's second table has a throttle of 8. Add and subtract take 3 steps, multiply 4, divide 12
and cos 20. Each speedup is over one processor of the same kind.

```text
processors  pipelined    steps  speedup  utilization  peak queue  peak store  plain loop
         1         no  313,924     1.00        1.000          14           3        same
         2         no  156,985     2.00        1.000          14           8        same
         4         no   78,515     4.00        1.000          13           8        same
         8         no   39,275     7.99        0.999          13          12        same
        16         no   19,725    15.92        0.995          14          20        same
        32         no   14,470    21.69        0.678          13          36        same
 unlimited         no   14,470    21.69            -           0          55        same
         1        yes   51,153     1.00        0.999          15           8        same
         2        yes   25,676     1.99        0.996          16          15        same
         4        yes   14,470     3.54        0.883          19          31        same
         8        yes   14,470     3.54        0.442          20          48        same
        16        yes   14,470     3.54        0.221           7          55        same
        32        yes   14,470     3.54        0.110           0          55        same
 unlimited        yes   14,470     3.54            -           0          55        same
```

- **Processors pay until the loop is the limit.** The running mean now takes 20 steps to go around,
  and an hour is 436 steps of work. So the speedup is nearly perfect up to 16 processors, but can't
  pass 436 / 20 = 21.8. Of 32 processors, a third are idle.
- **Pipelining gets there with far fewer.** An hour then keeps a processor busy for only 71 steps,
  and 71 / 20 is under 4. Four pipelined processors are as quick as any number of either kind. Their
  speedup looks small because one is already six times as quick as a plain one.
- **A queue needn't mean that you need more.** With 32 plain processors, firings still queue, and the
  run is no longer for it. Adding more only fills the store with results that came early.

## Which wires belong to a graph

If you have two graphs side by side, the package stops you from mixing up their wires and outputs.

A wire or an output belongs to a graph just when that graph was built by the same calls, with the
same arguments and in the same order, up to and including the call that returned it. Calls that
failed don't count, and nor do later ones. As arguments, 0 and -0 differ, and a NaN matches a NaN.
So you can use a wire or an output with a copy of its graph, or with one that you've built again.

A building call refuses a wire that doesn't belong with `:unknown_wire`, and `Report.values` panics
for such an output. Those that you read back from a graph or from `emitted` equal the ones that its
calls returned, and no others. There are two limits:

- Two graphs that begin alike share their first wires, so a mix-up of those isn't noticed.
- Each wire and output carries a 64-bit hash of its calls, its *mark*. So a mix-up can slip through
  by pure chance, less than once in 10^18.

## Speed and memory

Ten million firings take seconds at most. On one x86-64 core, the tide example's took 0.08 s and
under 1 MB at a throttle of 8. Limited processors and latencies are slower to simulate: the same
firings then took 1 to 2 s, and other graphs took up to 9 s with half a million running at once.

A run's memory follows the size of the graph and the most tokens that have been live at once, and
not the length of the run. The outputs that `run` keeps come on top, so step a Machine for a run
that's very long. The time that `waiting_tokens()` takes follows the number of tokens that it lists,
however large the graph is.

The simulator has two ways to match tokens with their partners, which give the same steps. A run
starts by matching them one at a time, in a *hash table*. Once its loop has gone around, it may
change by itself to *batches*, which are quicker and can take more memory. A batch is some
instructions that became ready together. Each iteration then has a *frame* for its tokens, which is
packed down while the iteration has nothing ready. In a Machine with over 2,048 instructions, each
frame also keeps an index for `waiting_tokens()`, which costs some time even if you never call that.

**The allowance for batches** is about 256 KB, plus 1 KB for each instruction and 128 bytes for each
token at the run's peak. If they need more, the run keeps to the hash table, or goes back to it.
Their memory is measured after each iteration that they take over, and then between steps. So the
one step that takes them over their allowance is finished before the run leaves them.

## What's proved

Stet's compiler proves claims about a program for every input. Here the claims compare the simulator
with a plain definition of what a graph means, in [core/meanings.stet](core/meanings.stet). That
gives each wire's value in each iteration, with no tokens, steps or throttle. Unless a point says
otherwise, it holds for every graph and setting, in both ways of matching, and for `run` as well as
a Machine.

- **Results.** If `run` succeeds, each output has just the values that the graph defines for it, in
  order of iteration. So they're the same at every setting.
- **Iterations never mix.** Every firing has the operands that the graph defines for its own
  iteration. Its result stays in that iteration, or goes to the following one for `next`.
- **Each token is consumed exactly once.** After every step, each token that has been made is in
  just one place: waiting in the store, held back by the throttle, part of a firing that's ready or
  running, or consumed. A finished run has consumed them all.
- **A step starts all that it can of what's ready,** and nothing else. No step has more processors
  busy than there are, or leaves one free while a firing is queued. The oldest iteration goes first,
  and then the lowest instruction. An instruction is never left with both its operands waiting.
- **Latencies.** A firing delivers its result once, after exactly its latency, unless the run has
  failed by then. No run finishes before that.
- **The throttle.** No more iterations are in flight than it allows, and only those fire. It holds
  tokens back only while that many are in flight.
- **Errors.** A step fails exactly when one of these applies, and the first that does is the error:
  1. `:stalled`: the oldest iteration in flight has nothing ready or running.
  2. `:store_full`: more tokens are waiting than the store has room for.
  3. `:out_of_steps`: it's the last step that the limit allows, and the run hasn't finished.

  A machine that has failed gives the same error again, and isn't finished. If the starting tokens
  fill the store before the first step, that's never missed.
- **Stalls.** A stall lists only tokens that the graph never gives a partner, and `run` never
  succeeds on a graph that has such a token.
- **The step limit.** No run takes more steps than its limit, or runs out of steps before it. The
  error has the machine's statistics, and `latest` has just the highest iteration that each output
  has emitted, with its value, in order of output.
- **Statistics.** A machine's statistics are the totals and peaks of the steps that it has taken.
  `run` steps a machine of its own, with the graph and the settings that you gave, and returns just
  the statistics or the error that it ended with.
- **Batches change nothing.** A batch pairs the same tokens as matching them one at a time would, and
  doing its arithmetic a vector at a time gives the plain results. No token is lost or changed when a
  frame is packed down, or when a run changes between the two ways of matching.
- **The hash table stays small.** It has at most 1,024 slots, or 16 for each waiting token if that's
  more.
- **Batches are held to their allowance,** by their own count of their memory. As they take over a
  run, they take in no more iterations once their frames, packed or not, are over it. The check
  between steps never leaves a run in batches that are over it.
- **Waiting tokens are never far to seek.** `waiting_tokens()` goes through the hash table's slots,
  or in batches, through the iterations in flight. After each step of a Machine that succeeds, there
  are at most 1,024 of those, or 16 for each waiting token if that's more. A frame's index misses no
  token, and has at most 8 entries, plus 2 for each token in the frame.
- **Building.** A graph's starts and instructions only have wires and outputs whose numbers and marks
  are its own, and no later call changes those. A call that fails leaves the graph as it was.

The proofs cover calls that return. They count all NaNs as one value, and take the claims of Stet's
standard library as given. A program that imports the package proves part of this again, which takes
a minute or two the first time.

## What's checked at run time

The simulator checks these as it goes, and panics if one doesn't hold:

- No operand gets a second token while its first is waiting.
- A stall lists at least one token. So an iteration that has finished is never taken to have stalled.
- An output that's given to `Report.values` has the number and mark of one of the graph's.
- Indexes and counts are in range, where that isn't proved.

## What's only tested

- **The arithmetic.** Each operation gives the right answer, and a condition is true unless it's 0.
  The definition shares that code with the simulator, so the proofs can't see a slip in it.
- **The building calls.** Each adds the operation that it's named after, with its operands in order.
  The proofs start from the graph as it was built, so random programs are also compared with a
  sequential interpreter.
- **Which wires belong.** A wire or an output is refused just when it doesn't belong. Graphs that are
  nearly alike are compared with a model that keeps every call. The odds of a slip assume that the
  hash, which is SipHash, acts as a random function.
- **The tide.** The graph's heights equal the plain loop's, bit for bit.
- **No call panics or hangs.** Random graphs are compared in every step with a plain machine that has
  no tuning, on random processors and latencies too. At the default timing, they're also compared
  with a plain list of tokens, and are made to change between the two ways of matching as they run.
- **The order of lists.** Those comparisons also check the order of `fired`, `emitted` and the tokens
  that are listed, and the values in a stall.
- **A store that's full before the first step** is never reported falsely, and its error has the
  right count.
- **Two runs agree.** The proofs are about one machine at a time, so these are only tested:
  - `run` and a Machine that you step end with the same statistics or the same error.
  - Every setting gives the same number of firings, or reports the same stall, given room in the
    store and enough steps.
  - A run that ends within its step limit has the same statistics or error as with no limit.
- **Latencies and means.** Each kind of instruction takes the latency that has its name, and the
  means and the utilization are worked out rightly.
- **Speed,** including the time that `waiting_tokens()` takes. The scripts in test/ run the built
  benchmarks, and tests/costs.tests tries graphs of awkward shapes.
- **The rest of the memory.** The tests check that batches count their memory about right, that they
  check it after every step that adds to it, how much one step can add, and what whole runs take.
- **The text of listings and errors.** Random numbers are read back from a listing, bit for bit.

## Working on the package

[NOTES.md](NOTES.md) has the rules that it must keep, and a few finer points of its behavior.
[INTERNALS.md](INTERNALS.md) says where things are in the code, and how to run the benchmarks.
