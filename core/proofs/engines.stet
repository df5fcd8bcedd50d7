// What both ways of matching have in common.

part of engines

pub proof fn describes(engine: Engine, wiring: Wiring) {
  spec window = engine.window()

  require engine.is_valid(wiring)

  claim every firing in engine.active() { is_right(wiring, firing) }
  claim are_within(engine.active(), window.first, window.end)
  claim engine.has_active() == (engine.active().size > 0)
  claim every tag: Tag {
    engine.count(tag)
        == engine.waiting_count(tag) + consumed_by(engine.active(), tag) + engine.held_count(tag)
      and engine.waiting_count(tag) >= 0
      and engine.held_count(tag) >= 0
      and (engine.waiting_count(tag) == 0 or window.first <= tag.iteration < window.end)
      and (engine.held_count(tag) == 0 or engine.is_holding() and tag.iteration == window.end)
  }

  claim window.in_flight() > 0 or engine.token_count() == 0

  match engine {
    :by_token(matcher, _) => has_what_it_counts(matcher.store)
    :by_batch(batcher) => {
      describes_ready(batcher, wiring)
      waits_within_window(batcher, wiring)
    }
  }
}

// So an instruction that has all its operands is ready, and not waiting.
pub proof fn never_has_both_waiting(engine: Engine, wiring: Wiring, tag: Tag) {
  require engine.is_valid(wiring) and engine.waiting_count(tag) > 0
  claim needs_pair(wiring, tag.instruction) and engine.waiting_count(partner_of(tag)) == 0

  match engine {
    :by_token(matcher, _) => has_what_it_counts(matcher.store)
    :by_batch(batcher) => keeps_partners_apart(batcher, wiring, tag)
  }
}

proof fn keeps_oldest_busy(before: Engine, after: Engine) {
  require every tag: Tag {
    consumed_by(after.active(), tag) == consumed_by(before.active(), tag)
  }

  claim every firing in before.active() {
    any same in after.active() { same.iteration == firing.iteration }
  } by {
    spec tag = Tag { instruction: firing.instruction, side: :left, iteration: firing.iteration }
    prove consumed_by(before.active(), tag) > 0
    prove consumed_by(after.active(), tag) > 0
  }
}
