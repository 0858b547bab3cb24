fn holding(tokens: Int, ceiling: Rate = 100) -> Bucket {
  require 0 <= tokens <= ceiling + 10

  Bucket { ..Bucket.new(10, ceiling, ceiling, 10 - min(10, tokens)), tokens }
}

test "a packet is paid for by the nearest tokens, and charged all the way up" {
  var path: List<Bucket> = [holding(10), holding(25), holding(90)]
  expect charge(edit path, 50, 3) == [10, 25, 15]
  expect path.map(bucket => bucket.tokens) == [0, 0, 75]
  expect path.map(bucket => bucket.charged) == [50, 50, 50]
}

test "only the payers' tokens count, and they may be used to the last one" {
  var path: List<Bucket> = [holding(10), holding(25), holding(90)]
  expect charge(edit path, 36, 2) is none
  expect charge(edit path, 35, 2) == [10, 25, 0]
}

test "an ancestor's ceiling limits a class that has tokens of its own" {
  var path: List<Bucket> = [holding(100), holding(0, ceiling: 60)]
  expect charge(edit path, 60, 1) == [60, 0]
  expect charge(edit path, 1, 1) is none
  _ = path[1].refill(1, 0, is_backlogged: false)
  expect charge(edit path, 1, 1) == [1, 0]
}

test "a refill passes on what doesn't fit" {
  var bucket = holding(80)
  expect bucket.refill(2, 5, is_backlogged: false) == 0 and bucket.tokens == 105
  expect bucket.refill(1, 5, is_backlogged: false) == 10 and bucket.tokens == 110
}

test "a backlogged class is owed what it didn't send, up to its ceiling, until its queues are empty" {
  var path: List<Bucket> = [Bucket.new(10, 25, 25, 0)], dues = List<Int>()
  for (size, is_backlogged) in [
    (4, true),
    (1, true),
    (1, true),
    (1, true),
    (20, true),
    (1, false),
    (25, true),
  ] {
    expect charge(edit path, size, 1) == [size]
    _ = path[0].refill(1, 0, is_backlogged)
    dues.push(path[0].due())
  }

  expect dues == [16, 25, 34, 35, 25, 10, 10]
}

test "a parent is owed from its whole rate, though it has promised some to its children" {
  var path: List<Bucket> = [Bucket.new(6, 50, 50, 0), Bucket.new(10, 50, 50, 6)]
  expect charge(edit path, 4, 1) == [4, 0]
  _ = path[1].refill(3, 0, is_backlogged: true)
  expect path[1].owed == 26 and path[1].due() == 36
}

test "the longest gap at the highest rate doesn't overflow" {
  rate = 1_000_000_000_000
  var bucket = Bucket.new(rate, rate, rate, 0)
  expect bucket.refill(Int.max_value(), 0, is_backlogged: false)
    == i128(rate) * i128(Int.max_value())
}
