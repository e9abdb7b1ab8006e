import ./helpers { analyze }

fn chain_lines(text: Str) -> List<Int> {
  found = analyze(text)
  slowest_chain(found).map(at => found.system.steps[at].line)
}

test "the chain follows the slowest call, counting its retries" {
  text = """
    service a
      parallel
        call b timeout 5s
        call c timeout 2s retries 2
      work 1s
    service b
    service c
      work 1s
      work 9s
    """

  expect chain_lines(text) == [1, 2, 4, 7, 9]
  expect chain_lines(text.replace("retries 2", "retries 1")) == [1, 2, 3, 6]
}

test "the chain leads to what makes a wait unbounded" {
  expect chain_lines("service a\n work 9h\n call b timeout 1s\n call b\nservice b") == [1, 4, 5]
}

test "of equal steps, the chain takes the first" {
  expect chain_lines("service a\n work 1ns\n work 1s\n work 1s") == [1, 3]
}

test "a caller gives up only if what it waits for can take longer than its limit" {
  found = analyze("""
    service a deadline 20ns
      call b timeout 4ns
      call b timeout 5ns deadline 5ns
      call c timeout 7ns retries 1 deadline 13ns
    service b
      work 5ns
    service c
    service unused deadline 1ns
    """)

  expect give_ups(found).map(each => (each.limit.line, each.limit.setting, each.needed)) == [
    (1, :deadline, :at_most(22)),
    (2, :timeout, :at_most(5)),
    (4, :timeout, :unlimited),
    (4, :deadline, :at_most(14)),
  ]
}
