const thrice = Policy { timeout: :at_most(100), attempts: 3, pauses: [10, 20] }

fn cut_thrice(share: Nanos, service_wait: Bound = :unlimited, floor: Nanos = 5) -> Cut {
  to_share(thrice, service_wait, :at_most(floor), :at_most(share))
}

test "a call keeps the attempts that fit, with their pauses" {
  for (share, attempts, time) in [
    (330, 3, 330),
    (329, 2, 210),
    (210, 2, 210),
    (209, 1, 100),
    (100, 1, 100),
  ] {
    expect cut_thrice(share) == Cut { timeout: :at_most(100), attempts }
    expect cut_thrice(share).time(thrice, :unlimited) == :at_most(time)
  }
}

test "an attempt takes no longer than the called service does" {
  expect cut_thrice(60, service_wait: :at_most(10)) == Cut { timeout: :at_most(100), attempts: 3 }
}

test "if no attempt fits, one is kept, with the longer of the share and the floor" {
  expect cut_thrice(99) == Cut { timeout: :at_most(99), attempts: 1 }
  expect cut_thrice(0) == Cut { timeout: :at_most(5), attempts: 1 }
  expect to_share(Policy {}, :unlimited, :at_most(5), :at_most(70))
    == Cut { timeout: :at_most(70), attempts: 1 }
}

test "a timeout stays if lowering it wouldn't shorten the attempt" {
  expect cut_thrice(20, service_wait: :at_most(40), floor: each(40, 50))
    == Cut { timeout: :at_most(100), attempts: 1 }
}

test "attempts aren't counted one at a time" {
  most = Policy { attempts: Int.max_value() }
  expect to_share(most, :at_most(1), :at_most(5), :at_most(1_000_000_000_000)).attempts
    == 1_000_000_000_000
  expect to_share(most, :at_most(0), :at_most(5), :at_most(0)).attempts == most.attempts
}

fn round_thrice(share: Nanos, rounding: Rounding, floor: Nanos = 5) -> Cut {
  cut_thrice(share, floor: floor).rounded(thrice, :at_most(floor), rounding)
}

test "a lowered timeout is rounded down to a multiple" {
  for (share, rounding, timeout) in [(99, 30, 90), (90, 30, 90), (89, 30, 60), (89, 1, 89)] {
    expect round_thrice(share, rounding) == Cut { timeout: :at_most(timeout), attempts: 1 }
  }
}

test "a timeout that the cut left alone isn't rounded, even if retries were dropped" {
  expect round_thrice(210, 30) == Cut { timeout: :at_most(100), attempts: 2 }
  whole = Cut { timeout: :unlimited, attempts: 1 }
  expect whole.rounded(Policy {}, :at_most(5), 30) == whole
}

test "rounding may land on the floor, but a timeout that would go below it isn't rounded" {
  expect round_thrice(89, 30, floor: 60).timeout == :at_most(60)
  expect round_thrice(89, 30, floor: 61).timeout == :at_most(89)
  expect round_thrice(each(0, 61), 30, floor: 61).timeout == :at_most(61)
  expect round_thrice(29, each(30, Int.max_value())).timeout == :at_most(29)
}
