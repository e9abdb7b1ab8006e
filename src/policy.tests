test "pauses come between attempts, and the last one repeats" {
  policy = Policy { attempts: 5, pauses: [1, 20] }
  expect [1, 2, 3, 4, 5].map(last => policy.time_through(last, 1000))
    == [1000, 2001, 3021, 4041, 5061]
  expect Policy { attempts: 3 }.time_through(3, 1000) == 3000
}

test "the largest values don't overflow" {
  most = Int.max_value()
  policy = Policy { attempts: most, pauses: [most, most] }
  expect policy.time_through(most, most) == (2 * i128(most) - 1) * i128(most)
}
