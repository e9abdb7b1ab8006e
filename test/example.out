A request to gateway can wait up to 10s.
Up to 12 requests could land on postgres, the deepest service.

THE CHAIN RESPONSIBLE
  line  step                wait  why
     4  service gateway      10s  50ms + 12.7s = 12.75s, cut short by its deadline
     6    parallel         12.7s  the slowest of its 2 steps
     7    call orders      12.7s  4 attempts x 3s timeout + 700ms paused
    16  service orders     6.22s  20ms + 6.2s
    18    call postgres     6.2s  3 attempts x 2s timeout + 200ms paused
    20  service postgres  2s cap  no steps given, so it may hang; capped by the 2s timeout on line 18

WHERE A CALLER GIVES UP FIRST
  line 4: gateway gives up after 10s, but its work could take 12.75s.
  line 7: gateway gives up on orders after 3s, but orders could take 6.22s.
  line 18: orders gives up on postgres after 2s, but postgres may hang.

RETRIES THAT COULD BE CUT OFF
  line 7: attempt 4 of 4 from gateway to orders could be cut off,
    since the 10s deadline on line 4 can leave 9.95s for a call that could take 12.7s.
  line 18: attempts 2-3 from orders to postgres could be cut off,
    since the 3s timeout on line 7 can leave 2.98s for a call that could take 6.2s.

EVERY LEVEL
  line  step                wait  requests  why
     4  service gateway      10s         1  50ms + 12.7s = 12.75s, cut short by its deadline
     5    call auth         50ms         1  50ms for auth
     6    parallel         12.7s            the slowest of its 2 steps
     7      call orders    12.7s         4  4 attempts x 3s timeout + 700ms paused
     8      call ads       800ms         1  800ms for ads
    10  service auth        50ms         1  its one step
    11    work              50ms            as given
    13  service ads        800ms         1  its one step
    14    work             800ms            as given
    16  service orders     6.22s         4  20ms + 6.2s
    17    work              20ms            as given
    18    call postgres     6.2s        12  3 attempts x 2s timeout + 200ms paused
    20  service postgres  2s cap        12  no steps given, so it may hang; capped by the 2s timeout on line 18

GOOD TO KNOW
  Only the steps in the file take time. If a service can hang by itself, add "work unknown".
  Requests are counted as if every retry is sent, even after a caller has given up.
