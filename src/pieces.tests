test "a queue takes the pieces that it has places for, from the first on" {
  expect admit(4000, 1500, 9000, 3) == Admission { bytes: 4000, places: 3, too_large: none }
  expect admit(4000, 1500, 9000, 2) == Admission { bytes: 3000, places: 2, too_large: none }
  expect admit(4000, 1500, 9000, 0) == Admission { bytes: 0, places: 0, too_large: none }
}

test "the last piece may fit under a ceiling that the others are above" {
  expect admit(4000, 1500, 1000, 9) == Admission { bytes: 1000, places: 1, too_large: 1500 }
  expect admit(4000, 1500, 999, 9) == Admission { bytes: 0, places: 0, too_large: 1000 }
  expect admit(4500, 1500, 1000, 9) == Admission { bytes: 0, places: 0, too_large: 1500 }
}

test "the largest packet, in the longest queue" {
  longest = Int.max_value()
  expect admit(1_000_000, 1, 1, longest).places == 1_000_000
  expect admit(1_000_000, no_mtu, 1_000_000, longest).places == 1
}
