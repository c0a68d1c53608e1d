import ./layouts { two_blocks }
import ./model { Model }
import ./reader { read_plan }
import ./vineyards { Vineyard }

test "a line clashes for the network, and not for the reservoir or the allowance" {
  plan = read_plan(
    two_blocks("capacity=0") + """
      timer Merlot Sun 23:00 for 61m
      timer Syrah Mon 00:00 for 1h
      timer Merlot Mon 01:00 for 1h
      allowance 0
      """
  )
  expect find_all(plan, period.run_week(plan)) == Set.of([0, 1])
  expect [0, 1, 2].map(id => is_clashing(plan, id)) == [true, true, false]
}

test "a block's line clashes just if the model names it for a fault" (vineyard: Vineyard) {
  plan = read_plan(vineyard.plan_text())
  complaints = Model(vineyard).complaints()
  found = find_all(plan, period.run_week(plan))
  for id, timer in plan.timers {
    if not plan.is_block(timer.part) { continue }
    expected = complaints.any((it, _) => it.matter is :faults(_) and it.timers.has(id))
    expect found.has(id) == expected and is_clashing(plan, id) == expected
  }
}
