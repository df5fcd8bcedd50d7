# Internals

This page is for someone who's changing the package. Read README.md first.

## Where things are

| Files in core/ | What they do |
|-|-|
| graphs, marks, operations | Build a graph, and tell its wires from another's. |
| runs, recordings | Run a machine to its end, and collect its outputs. |
| machines, latest, watching | Take a step, measure it and report its error. |
| engines, windows, wirings | Choose how tokens are matched, and hold what both ways share. |
| matchers, stores, tallies | Match tokens one at a time, in the hash table. |
| schedulers, timings | Share out the processors, and wait out the latencies. |
| batchers, batches, kernels | Fire instructions in batches. |
| layouts, frames, sparse_sets | Say where one iteration's tokens are, in batches. |
| frame_stores, patterns, token_buffers | Keep every iteration's frame, pack the idle ones, and read tokens back. |
| sizes | Say how many bytes each part of batches counts as. |
| meanings, accounts, presence | Define the terms that the claims use. |

The main claims are on `run` in [dataflow.stet](dataflow.stet) and on `Machine` in
[core/machines.stet](core/machines.stet), and the lemmas are in core/proofs/. A module's own tests are
beside it. Those of the whole package are in tests/, and what they share is in tests/helpers/ and
bench/loops.stet. Keep the tests' models apart from each other, and from the code that they check.

## How tokens are matched

Every run starts in the hash table. In batches, each iteration has a frame, with a slot for each
value and a presence bit for each operand, so a token's tag is its address. Instructions that became
ready together fire together, a vector at a time. The first time, their tokens are matched one by
one, and the outcome is kept. After that it's reused whenever the same partners' bits and the same
branch conditions are found, which is tested in every step. An iteration with nothing ready is packed
down to the values that are waiting.

[core/engines.stet](core/engines.stet) changes between the two ways. A run keeps to the hash table,
or goes back to it, in any of these cases:

- Its processors are limited, or any latency is above 1. Its firings then go through a scheduler.
- Its steps seldom repeat.
- Batches need more memory than README.md allows them.
- Its mean iteration fires fewer than one in 512 of the graph's instructions.
- It's a Machine with over 128 iterations in flight, and over four for each waiting token. Batches
  would make `waiting_tokens()` slow there.

## The benchmarks

Their graphs are in bench/loads.stet, and they all report through bench/results.stet. The scripts in
test/ run them and hold them to their limits, as part of `stet test --scripts`. To run one by hand:

    stet build bench/main.stet -o tmp/bench && tmp/bench 141000 8

| Program | Its arguments | What it measures |
|-|-|-|
| bench/main.stet | Hours, and an optional throttle | The tide example, a step at a time. 141,000 hours are ten million firings. |
| bench/sweep.stet | Rounds, and any parts | Each part below, at throttles of 1, 8, 64 and none. |
| bench/speed.stet | `idle_instructions`, `latencies`, `step_limit` or `waiting_tokens` | Large runs in a condition that could make them slow. |
| bench/memory.stet | `run` or `stepped`, hours and a chain's length | A run in which millions of tokens pile up. Its script needs about 2.3 GB. |

The code is tuned for the first four parts of the sweep, which run if you name none. The others show
what that costs elsewhere. The times are for all four throttles, and are the best of several on one
core with AVX-512.

| Part | What it runs | Time | Memory |
|-|-|-|-|
| `tide` | 37 terms for 87,600 iterations | 0.20 s | 2.1 MB |
| `watched` | The same, a step at a time | 0.27 s | 1.2 MB |
| `irregular` | 2,000 randomly wired instructions, 5,000 times | 0.05 s | 1.2 MB |
| `ring` | 1,000 loop variables, 2,500 times | 0.01 s | 1.8 MB |
| `carried` | `irregular` with 16 loop variables | 0.07 s | 1.3 MB |
| `branches` | 24 branches that seldom repeat | 0.35 s | 0.9 MB |
| `chain` | 4,000 additions in a row | 0.13 s | 5.7 MB |
| `tiny` | 20,000 runs of 67 firings | 0.11 s | 0.5 MB |

package.counts has branch counts for the compiler, which save about 5%. After changing the busiest
code, take them again:

    stet build bench/sweep.stet -o tmp/sweep --profile --for-package -- \
      sh -c 'tmp/sweep 3; tmp/sweep 1 carried branches chain tiny'
