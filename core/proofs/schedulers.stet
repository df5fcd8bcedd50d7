// What holds while a step starts and ends its firings.

part of schedulers

spec fn is_tallied(tally: Tally, queue: [Firing], running: [Running]) -> Bool {
  every iteration: Size {
    tally.get(iteration)
      == queue.count(firing => firing.iteration == iteration)
        + running.count(one => one.firing.iteration == iteration)
  }
}

// Whether `fired` has moved from the front of the queue to what's running.
spec fn has_started(
  before: Scheduler,
  queue: [Firing],
  running: [Running],
  wiring: Wiring,
  fired: [Firing],
) -> Bool {
  is_permutation(queue + fired, before.queued())
    and is_permutation(active_among(queue, running), before.active())
    and running.size == before.running.size + fired.size
    and are_in_order(fired)
    and (every firing in fired {
      every other in queue { not goes_before(other, firing) }
    })
    and every tag: Tag {
      every step: Int {
        due_in(running, step, tag)
          == due_in(before.running.items(), step, tag)
            + newly_due_in(before.work(), wiring, fired, step, tag)
      }
    }
}

// Whether `ended` has left what's running, and was all due in the step after `before`.
spec fn has_ended(before: Work, running: [Running], ended: [Firing]) -> Bool {
  is_permutation(running.map(one => one.firing) + ended, before.running.map(one => one.firing))
    and are_in_order(ended)
    and every tag: Tag {
      every step: Int {
        due_in(running, step, tag)
            + (if step == before.step + 1 { consumed_by(ended, tag) } else { 0 })
          == due_in(before.running, step, tag)
      }
    }
}
