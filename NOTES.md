# Notes

## Open questions
- The ticket on mixed-up graphs asks that correct callers compile unchanged. One form can't: a wire
  and an output now have a private field, so the pattern `Wire { number }` or `Output { number }`
  needs a `..`. Without that field they'd equal another graph's. Is that acceptable?

## Rules that must always hold
1. Operands from different iterations never meet.
2. Each token is consumed exactly once: none is lost, used twice or left behind by a finished run.
3. The tide heights are those of a plain sequential loop, bit for bit, at every throttle setting.
4. Each step fires everything that's ready, and no more iterations are in flight than the throttle
   allows.
5. A full store or a stalled graph is reported as an error, and never as a finished run.
6. Ten million firings take seconds, and memory follows the most tokens that have been live at once,
   not the length of the run.
7. No graph or report takes a wire or an output that doesn't belong to it, as README.md defines
   that, but for a chance of less than one in 10^18.
8. A wire or an output that does belong is never refused as another graph's.
9. `run` and a stepped `Machine` end with the same statistics or the same error, at every setting.

## Other rules
- A step's tokens arrive together, and the store is measured after that. Partners that arrive in the
  same step take no room, so a run fits a store exactly when its `peak_store` does.
- An iteration is in flight until it and all earlier ones have finished.
- Every instruction takes one step, including `switch`, `next` and `output`.
- A stall is reported as soon as the oldest iteration in flight has nothing ready, even if later
  ones are busy. A token that's left over when all else has finished is a stall too.
- If one step both stalls and fills the store, the stall is reported.
- Arithmetic follows IEEE 754, so dividing by zero isn't an error. A NaN is a true condition, and
  `min` and `max` give one if either operand is one.
- A merge's condition has to be a wire, even if its branches are.
- `:unknown_wire` comes before any other error that the same call could give.
- A merge is one call, so its inner wires belong only to graphs that made that merge, and not to one
  that made the same switch by itself.
- As arguments, all NaNs are the same NaN, since Stet can't tell them apart.
- `fired` and `emitted` are in the order in which each firing's last operand arrived, however the
  tokens are being matched.
