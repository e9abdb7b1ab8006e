// These tests call the real Go code.

test "durations are read as Go reads them" {
  expect parse("1h2m3.5s") == 3_723_500_000_000
  expect parse(each("250ms", ".25s", "+250ms", "250000us", "250000µs")) == 250_000_000
  expect parse("0") == 0
  expect parse("2562047h47m16.854775807s") == Int.max_value()
}

test "a negative duration is refused, even one that Go rounds to zero" {
  expect parse(each("-1s", "-1ns", "-0.5ns", "-0")) fails :negative
}

test "a bad duration is refused with Go's reason" {
  expect parse("30") fails :unreadable("missing unit in duration \"30\"")
  expect parse("1d") fails :unreadable("unknown unit \"d\" in duration \"1d\"")
  expect parse(each("", "s", "1 s", "1s\0", "2562047h47m16.854775808s")) fails :unreadable(_)
}

test "a duration that wraps around inside Go's parser is refused" {
  expect parse("9223372036854775808ns9223372036854775808ns1s") fails :unreadable(_)
}

test "durations are shown in the units that people use" {
  for text in ["0s", "7ns", "1.05us", "250ms", "1.000000001s", "2m", "1m0.5s", "1h5s", "26h3m"] {
    expect show(parse(text)) == text
  }
}

test "Go reads back exactly what is shown" (nanos: Nanos) { expect parse(show(nanos)) == nanos }

// Generated numbers are mostly small, so this spreads their digits over every unit.
test "Go reads back what is shown at every size" (high: u16, low: u16) {
  for exponent in 0..=14 {
    nanos = Int(high) * 10.pow(exponent) + Int(low)
    expect parse(show(nanos)) == nanos
  }
}

test "no limit is longer than every limit" (nanos: Nanos) {
  expect shorter(:unlimited, :at_most(nanos)) == :at_most(nanos)
  expect longer(:at_most(nanos), :unlimited) == :unlimited
  expect not Bound.unlimited.exceeds(:unlimited)
}
