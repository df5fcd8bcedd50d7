# Notes

## Open questions
None.

## Rules that must always hold
1. Operands from different iterations never meet.
2. Each token is consumed exactly once: none is lost, used twice or left behind by a finished run.
3. The tide heights are those of a plain sequential loop, bit for bit, at every setting.
4. Each step starts as much of what's ready as there are free processors, the oldest iteration first
   and then the lowest instruction. So it never has more processors busy than there are, or leaves
   one free while a firing is queued. No more iterations are in flight than the throttle allows.
5. Every firing delivers its result once, after exactly its latency, and no run finishes before then.
6. A full store or a stalled graph is reported as an error, and never as a finished run.
7. No run takes more steps than its `step_limit`, or runs out of steps before it. One that finishes,
   stalls or fills the store within its limit gives just what it gives with no limit.
8. Given room in the store and enough steps, no setting changes an output's values, a finished
   run's number of firings, or a stall's tokens.
9. `run` and a stepped `Machine` end with the same statistics or the same error, at every setting.
10. A wire or an output is refused as another graph's just when it doesn't belong, as README.md
    defines that. One that belongs is never refused, and one that doesn't has a chance of less than
    one in 10^18 of being taken.
11. Each starting value and constant in a listing reads as the number that was given, with its sign.
    A NaN is just "NaN".
12. Ten million firings take seconds, however long the queue, and even if they're watched. The time
    spent in `waiting_tokens()` follows the number of calls and of tokens listed, and not the size
    of the graph.
13. Whatever a graph's shape, memory follows its size and the most tokens that have been live at
    once, not the length of the run, and batches keep to what README.md allows them. The outputs
    that `run` keeps come on top, until it finishes or is out of steps.

## Other rules
- A step's tokens arrive together, and the store is measured after that. Partners that arrive in the
  same step take no room, so a run fits a store exactly when its `peak_store` does.
- An iteration is in flight until it and all earlier ones have finished.
- What a step's own results make ready doesn't count as left queued by that step.
- Stepping a finished machine counts no step. It empties `fired` and `emitted`, and sets `busy` and
  `queued` to 0. A machine that has failed keeps those of the step that failed.
- A stall is reported as soon as the oldest iteration in flight has nothing ready or running, even
  if later ones are busy. A token that's left over when all else has finished is a stall too.
- An error ends a run at once, so firings that are still queued or running deliver nothing. An
  output among them hasn't emitted, so it doesn't count toward `latest`.
- In an error's text, every count has commas: "after 1,000 steps". A number that names a step, an
  iteration or an instruction stays plain, as it is in a listing.
- Arithmetic follows IEEE 754, so dividing by zero isn't an error. A NaN is a true condition, and
  `min` and `max` give one if either operand is one.
- A merge's condition has to be a wire, even if its branches are.
- `:unknown_wire` comes before any other error that the same call could give.
- A merge is one call, so its inner wires belong only to graphs that made that merge, and not to one
  that made the same switch by itself.
- With no limit on processors and every latency at 1, pipelined or not, `fired` and `emitted` are in
  the order in which each firing's last operand arrived, however the tokens are being matched. A
  latency above 1 puts them in order of iteration and instruction even if the graph has no
  instruction of that kind.
