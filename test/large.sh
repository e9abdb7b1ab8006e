#!/bin/sh
# Runs $PROGRAM on systems that are far deeper, wider and more tangled than anyone would write.
set -eu

expect_line() {
  grep -qxF -- "$1" out || { echo "expected '$1', but got: $(head -n 3 out)"; exit 1; }
}

# A chain of 100,000 services mustn't run out of stack.
awk 'BEGIN {
  for (i = 0; i < 100000; i++) printf "service s%d\n  work 1ms\n  call s%d timeout 1h\n", i, i + 1
  print "service s100000\n  work 1s"
}' > chain
"$PROGRAM" chain > out
expect_line 'A request to s0 can wait up to 1m41s.'

# Nor must the same chain when it's closed into a circle.
echo '  call s0' >> chain
code=0
"$PROGRAM" chain > out 2> err || code=$?
test "$code" = 1
test ! -s out
grep -q 'circular call' err

# One service makes 100,000 calls, whose retries mostly miss its deadline.
awk 'BEGIN {
  print "service api deadline 1m"
  for (i = 0; i < 100000; i++) print "  call db timeout 1s retries 2 pause 5ms, 10ms"
  print "service db"
}' > wide
"$PROGRAM" wide > out
expect_line 'Up to 300,000 requests could land on db, the deepest service.'

# That report is far more than a pipe holds, and its reader may only want the first line.
{ "$PROGRAM" wide 2> err || echo $? > code; } | head -n 1 > out
expect_line 'A request to api can wait up to 1m.'
test "$(cat code)" = 141
test ! -s err

# There are 2^62 paths here, so they can't be followed one at a time.
awk 'BEGIN {
  for (i = 0; i < 62; i++) {
    printf "service s%d\n  parallel\n    call s%d\n    call s%d\n", i, i + 1, i + 1
  }
  print "service s62\n  work 1s"
}' > tangled
"$PROGRAM" tangled > out
expect_line 'A request to s0 can wait up to 1s.'
expect_line 'Up to 4,611,686,018,427,387,904 requests could land on s62, the deepest service.'

# --fit hands a budget all the way down a chain of 100,000 services.
awk 'BEGIN {
  for (i = 0; i < 100000; i++) printf "service s%d\n  work 1ms\n  call s%d timeout 1h\n", i, i + 1
  print "service s100000"
}' > chain
"$PROGRAM" chain --fit 2m > out
expect_line '  line 300000: s99999 to s100000: timeout 1h -> 20s'
expect_line 'A request to s0 can wait up to 2m.'

# With --round, each budget comes from the rounded timeout above it, so they fall by 2ms a level.
"$PROGRAM" chain --fit 4m --round 2ms > out
expect_line '  line 300000: s99999 to s100000: timeout 1h -> 40s'
expect_line 'A request to s0 can wait up to 2m20s.'

# Every timeout in this chain is too short, so all but the last are passed over. That one is also
# the nearest of 100,000 equal caps.
awk 'BEGIN {
  for (i = 0; i < 100000; i++) printf "service s%d\n  call s%d timeout 50ms\n", i, i + 1
  print "service s100000\n  call db\nservice db"
}' > short
code=0
"$PROGRAM" short --fit 1h 2> out || code=$?
test "$code" = 1
grep -q '^short:200000: this call needs at least 100ms, .* That counts a default need' out
"$PROGRAM" short | sed -n '/^THE CHAIN/,/^$/p' > out
grep -q 'service db .* capped by the 50ms timeout on line 200000$' out

# Each of 100,000 services has a billion retries to cut.
awk 'BEGIN {
  print "service api\n  parallel"
  for (i = 0; i < 100000; i++) printf "    call s%d\n", i
  for (i = 0; i < 100000; i++) printf "service s%d\n  call db timeout 1ms retries 1000000000\n", i
  print "service db"
}' > retried
"$PROGRAM" retried --fit 1s > out
expect_line '  line 300002: s99999 to db: retries 1000000000 -> 999'
expect_line 'A request to api can wait up to 1s.'

"$PROGRAM" tangled --fit 1s > out
expect_line '  Nothing to change.'
