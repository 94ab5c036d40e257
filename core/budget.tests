const start = MonotonicTime.distant_past()

test "a probe counts until exactly one period later" {
  var ledger = Ledger.new(Budget { probes: 2, period: 500ms })
  ledger.spend(start)
  ledger.spend(start + 100ms)
  expect ledger.next_opening() == start + 500ms
  ledger.spend(start + 500ms)
  expect ledger.next_opening() == start + 600ms
}

type Few = Int where 1 <= it <= 5
type Gap = Int where 0 <= it <= 6

test "there's room just when fewer than the budget were spent in the last period" (
  probes: Few,
  seconds: Few,
  gaps: List<Gap>,
) {
  period = seconds * 1s
  var ledger = Ledger.new(Budget { probes, period }), spent = List<MonotonicTime>(), now = start
  for gap in gaps {
    now += gap * 250ms
    has_room = spent.count(time => now - time < period) < probes
    expect (now >= ledger.next_opening()) == has_room
    if has_room {
      ledger.spend(now)
      spent.push(now)
    }
  }
}

test "a vast budget keeps the times of only as many probes as one period has had" {
  var ledger = Ledger.new(Budget { probes: Int.max_value() })
  for ms in 0..1000 { ledger.spend(start + ms * 1ms) }
  expect ledger.times.size == 100
}

test "a budget or a period that isn't positive is refused" (budget: Budget) {
  expect budget.probes > 0 and budget.period > 0s
}
