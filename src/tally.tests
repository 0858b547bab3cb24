fn with_delays(delays: [Int]) -> Tally {
  var tally = Tally()
  for delay in delays {
    tally.count_arrival(10)
    tally.note_piece(10 + delay)
    tally.count_departure(10, 10 + delay)
  }

  tally
}

test "delays are summed up by nearest rank" {
  expect with_delays([]).delays() is none and with_delays([]).active_ticks() is none
  expect with_delays([9, 0, 1, 0]).delays() == Delays { mean: 2.5, median: 0, p99: 9, max: 9 }
  expect with_delays(List.filled_by(200, i => 200 - i)).delays()
    == Delays { mean: 100.5, median: 100, p99: 198, max: 200 }
}

test "delays that add up to more than an Int still have a mean" {
  expect with_delays(List.filled(16, 1 << 60)).delays()?.mean == F64(1 << 60)
}

test "a parent's tally has all of its children's, apart from its own loans to them" {
  var first = with_delays([4, 2]), second = with_delays([0])
  first.count_loan(0, 30)
  first.count_loan(1, 500)
  second.count_loan(0, 12)
  for drop in [Drop.queue_full, :too_large, :too_large] {
    second.count_arrival(7)
    second.count_drop(drop)
  }

  var parent = Tally()
  for child in [first, Tally(), second] { parent.include(child, 1) }
  expect parent.offered == 6 and parent.sent() == 3
  expect parent.dropped_when_full == 1 and parent.dropped_as_too_large == 2
  expect parent.borrowed == Map.of_pairs([(0, 42)])
  expect parent.active_ticks() == 8
  expect parent.delays() == Delays { mean: 2.0, median: 2, p99: 4, max: 4 }
}
