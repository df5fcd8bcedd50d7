// A count for each iteration, of its tokens or its firings.

// Changes mostly come in runs of one iteration, so the latest one's count is kept out of the Map.
pub type Tally { latest_iteration: Size = 0, latest_count: Int = 0, others: Map<Size, Int> = Map() }
  claim not @others.has(@latest_iteration)

  // So it takes no memory for the iterations that have finished.
  claim every _, count in @others { count != 0 }

pub fn Tally.new() -> Tally { Tally {} }

pub fn Tally.get(self, iteration: Size) -> Int {
  if iteration == @latest_iteration { @latest_count } else { @others.get(iteration) else 0 }
}

pub fn Tally.add(edit self, iteration: Size, change: Int) {
  claim every asked: Size {
    @get(asked) == (old self).get(asked) + if asked == iteration { change } else { 0 }
  }

  if iteration != @latest_iteration {
    if @latest_count != 0 { @others[@latest_iteration] = @latest_count }
    @latest_iteration = iteration
    @latest_count = @others.swap_remove(iteration) else 0
  }

  @latest_count += change
}
