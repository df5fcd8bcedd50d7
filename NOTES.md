# Notes

## Open questions
- The ticket on mixed-up graphs asks that correct callers compile unchanged. One form can't: a wire
  and an output now have a private field, so the pattern `Wire { number }` or `Output { number }`
  needs a `..`. Without that field they'd equal another graph's. Is that acceptable?
- Should tokens that the throttle holds back count toward the store? They don't, so 1,000 loop
  variables can pass through a store with room for 1, and a low throttle's `peak_store` leaves them
  out.
- Does memory have to fall when the live tokens do? The hash table shrinks, but frames and lists
  keep their largest size, which saves allocating them again in each iteration.
- The spec tags a token with one "loop iteration", so a tag has one iteration number, and loops
  don't nest. Are nested loops or function calls wanted? They would need a context in the tag. So
  would combining the results of two loops of different lengths, which stalls today.
- The spec doesn't say when an iteration stops being "in flight". Here that's when it and every
  earlier one have finished. If a later one could give up its place first, the newest iterations
  could take every place while an older one still waited to start.
- The spec calls for tokens that wait in a matching store, and for no program counter. Here that's
  taken to allow matching a batch of tokens at once, and reusing the outcome when the store's
  presence bits and the branch conditions are the same again. Every step is still simulated, and
  nothing fires until its operands are there. Is that within the method that's wanted?

## Rules that must always hold
1. Operands from different iterations never meet.
2. Each token is consumed exactly once: none is lost, used twice or left behind by a finished run.
3. The tide heights are those of a plain sequential loop, bit for bit, at every throttle setting.
4. Each step fires everything that's ready, and no more iterations are in flight than the throttle
   allows.
5. A full store or a stalled graph is reported as an error, and never as a finished run.
6. Ten million firings take seconds, and memory follows the live tokens, not the length of the run.
7. No graph or report takes a wire or an output that doesn't belong to it, as README.md defines
   that, but for a chance of less than one in 10^18.
8. A wire or an output that does belong is never refused as another graph's.
9. `run` and a stepped `Machine` end with the same statistics or the same error, at every setting.

## Other rules
- A step's tokens arrive together, and the store is measured after that. Partners that arrive in the
  same step take no room, so a run fits a store exactly when its `peak_store` does.
- Tokens that the throttle is holding back wait outside the store, and don't count toward its use.
- Every instruction takes one step, including `switch`, `next` and `output`.
- A stall is reported as soon as the oldest iteration in flight has nothing ready, even if later
  ones are busy. A token that's left over when all else has finished is a stall too.
- If one step both stalls and fills the store, the stall is reported.
- Arithmetic follows IEEE 754, so dividing by zero isn't an error. A NaN is a true condition, and
  `min` and `max` give one if either operand is one.
- A merge's condition has to be a wire, even if its branches are.
- `:unknown_wire` comes before any other error that the same call could give.
- A merge is one call, so its inner wires belong only to graphs that made that merge, and not to one
  that made the same switch by itself.
- As arguments, all NaNs are the same NaN, since Stet can't tell them apart.
- `fired` and `emitted` are in the order in which each firing's last operand arrived, however the
  tokens are being matched.
