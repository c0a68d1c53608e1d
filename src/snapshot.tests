import ./reader { read_plan }

const gated = """
  reservoir Dam elevation=100 capacity=5000
  valve Gate from=Dam state=timed
  block Merlot from=Gate elevation=80 flow=1000 needs=15
  timer Gate Sun 23:00 for 3h
  timer Merlot Sun 22:00 for 3h
  timer Merlot Mon 00:00 for 30m
  """

test "a block's timer waters nothing until the valve upstream opens" {
  waiting = Snapshot(read_plan(gated), 10019)
  expect waiting.flows == [0, 0] and waiting.pressures[1] == :shut_off(0)

  watering = Snapshot(read_plan(gated), 10020)
  expect watering.flows == [1000, 1000] and watering.pressures[1] == :meters(20)
}

test "Sunday's timers still run on Monday, and two for one block don't double its flow" {
  monday = Snapshot(read_plan(gated), 0)
  expect monday.running == [0, 1, 2] and monday.flows == [1000, 1000]
  expect Snapshot(read_plan(gated), 60).flows == [0, 0]
}
