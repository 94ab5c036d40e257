// Keeps the probes that a table hands out within a budget.

must not panic

// At most this many probes are handed out in any period.
pub data Budget { probes: Int = 100, period: Duration = 100ms } where probes > 0 and period > 0s

pub type Ledger {
  pub readonly budget: Budget,
  // When the latest probes were handed out, oldest first. It has all those that still count.
  times: Deque<MonotonicTime> = Deque(),
  // When every probe was handed out.
  pub readonly spent: ProofOnly<List<MonotonicTime>> = proof_only([]),
}
  // Of any probes that are one more than the budget, the first and last are a whole period apart.
  claim every i in 0..@spent.size {
    every j in i + @budget.probes..@spent.size { @spent[i] + @budget.period <= @spent[j] }
  }

  // The rest say why that goes on holding.
  claim every i in 0..@spent.size {
    every j in i..@spent.size { @spent[i] <= @spent[j] }
  }
  claim @times.size <= min(@spent.size, @budget.probes) and (@times.size > 0 or @spent.size == 0)
  claim every i in 0..@times.size { @times[i] == @spent[@spent.size - @times.size + i] }
  claim every i in 0..@spent.size - @times.size {
    @spent[i] + @budget.period <= @spent[@spent.size - 1]
  }

pub fn Ledger.new(budget: Budget) -> Ledger { Ledger { budget } }

// Returns the earliest time at which the next probe may be handed out. That's never before the last
// was, so a caller whose times go backward can't overspend.
pub fn Ledger.next_opening(self) -> MonotonicTime {
  latest = @times.last() else return MonotonicTime.distant_past()
  if @times.size < @budget.probes { latest } else { max(latest, @times[0] + @budget.period) }
}

// Counts a probe from `now` until exactly one period later.
pub fn Ledger.spend(edit self, now: MonotonicTime) {
  proved require now >= @next_opening()

  claim @spent == old @spent + [now]

  // Forgetting one for each that's added keeps the list no longer than the busiest period's.
  if @times.first() is some(oldest) and oldest + @budget.period <= now { @times.pop_front() }
  @times.push_back(now)
  @spent = proof_only(@spent + [now])
}
