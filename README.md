# Timeout Budget Calculator

Works out the longest that a request can wait through nested retries and timeouts. It shows the chain responsible, where a caller gives up before its dependencies finish, which retries could be cut off, and how many requests could land on the deepest service.

## Run it
Building needs Stet, Go and a C compiler. Keep the program beside the `.foreign` folder that's built with it.

```sh
stet release -o out/timeout-budget
out/timeout-budget --example > /tmp/calls.txt   # then edit it to match your services
out/timeout-budget /tmp/calls.txt
out/timeout-budget /tmp/calls.txt --from orders
```

The request starts at the first service that makes calls and that nobody calls, unless you give `--from`. A file named `-` is standard input.

## The file
```text
service gateway deadline 10s    # a deadline covers all that's under it
  call auth timeout 500ms       # a timeout covers one attempt
  parallel
    call orders timeout 3s retries 3 pause 100ms, 200ms, 400ms
    call ads                    # no timeout means no limit

service auth
  work 50ms                     # the longest that its own work takes

service ads
  work 800ms

service orders
  work 20ms
  call postgres timeout 2s retries 2 pause 100ms

service postgres                # with no steps, it may hang
```

| Line | Meaning |
|-|-|
| `service NAME` | Its steps are indented under it, and run in order. With no steps, it may hang. |
| `call NAME` | Waits for another service, which needs its own `service` line. |
| `work 20ms`, `work unknown` | The service's own work takes at most this long, or may hang. |
| `parallel`, `sequence` | The steps indented under it run at once, or in order. They can be nested. |

| Setting | Goes on | Meaning |
|-|-|-|
| `timeout 2s` | a call | The limit for each attempt. Leaving it out, `none` and `0` all mean no limit. |
| `retries 2` or `attempts 3` | a call | These two mean the same. Without either, there's one attempt. |
| `pause 100ms, 400ms` | a call | The pause before each retry in turn. The last one repeats. With jitter, write the longest. |
| `deadline 10s` | any line | The limit for the whole step, with all its retries and pauses. |

Durations are read by Go's `time.ParseDuration`. You can paste `timeout: 2s` or `timeout="2s"` as it is. A name is one word, even in quotes. A `#` starts a comment if it begins the line or follows a space, and isn't inside quotes.

## The report
```text
A request to gateway can wait up to 10s.
Up to 12 requests could land on postgres, the deepest service.

THE CHAIN RESPONSIBLE
  line  step                wait  why
     4  service gateway      10s  50ms + 12.7s = 12.75s, cut short by its deadline
     6    parallel         12.7s  the slowest of its 2 steps
     7    call orders      12.7s  4 attempts x 3s timeout + 700ms paused
    16  service orders     6.22s  20ms + 6.2s
    18    call postgres     6.2s  3 attempts x 2s timeout + 200ms paused
    20  service postgres  2s cap  no steps given, so it may hang; capped by the 2s timeout on line 18

WHERE A CALLER GIVES UP FIRST
  line 4: gateway gives up after 10s, but its work could take 12.75s.
  line 7: gateway gives up on orders after 3s, but orders could take 6.22s.
  line 18: orders gives up on postgres after 2s, but postgres may hang.

RETRIES THAT COULD BE CUT OFF
  line 7: attempt 4 of 4 from gateway to orders could be cut off,
    since the 10s deadline on line 4 can leave 9.95s for a call that could take 12.7s.
  line 18: attempts 2-3 from orders to postgres could be cut off,
    since the 3s timeout on line 7 can leave 2.98s for a call that could take 6.2s.
```

A table of every level follows, with each step's wait and requests. A wait there is one of these:
- `6.2s`: the step can take this long, though a caller above it may give up sooner.
- `2s cap`: nothing in the step limits it, but a caller above gives up within this time.
- `unbounded`: on some path to the step, there's no limit above or below it.

A bad or negative duration, a circular call or a total that overflows prints `FILE:LINE:` and what's wrong, and no report. The exit code is 0 for a report (even an unbounded one), 1 for a mistake in the file, 2 for a wrong option or an unreadable file, and 3 if the report couldn't be written. If a pipe is closed early, as by `| head`, it ends quietly with 141.

## What's proved, and what's tested
The proofs begin with the lines as they were read and nested, and end with the report's figures, before they're laid out. [src/runs.stet](src/runs.stet) says what a system can do, and [src/routes.stet](src/routes.stet) what's above a step. The proofs are about calculations that finish, so they don't rule out a crash.

### Proved
- **No step is lost in linking.** Each line becomes a step with the same settings and the same steps under it, and each call leads to the service that it names.
- **No wait is too short or too long.** However its attempts go, a step finishes within its wait, and it can really take that long. The wait is the exact sum of a sequence, the slowest of parallel steps, or a call's attempts and pauses, cut to any deadline.
- **A wait is called unbounded** exactly when the step can hang and some path to it has no limit. A cap is the shortest limit on the most patient path.
- **No more requests can land on a service than its count.** The count is exact: attempts multiply along a path, and paths add up. The deepest services are those with the most calls on a path to them.
- **An overflow is real.** A wait or a count that doesn't fit is refused, with the line of a total that doesn't fit, and the calculation refuses nothing else.
- **Every retry that a limit could cut off is found.** The time that's left for its call is the least on any path, and the attempts that are found are just those that overrun it. A retry is only put down to a caller's retry if it's safe without one.
- **The chain** runs from the start to a step with nothing under it, by the slowest step at each level. **The callers who give up** are exactly those on the request's way whose limit is shorter than what it covers.
- **The report's figures are those that were worked out.** Its first line gives the wait for the request. A headline is made with the count of each deepest service that's called. A row is made for each step in the chain and each step that the request gets to, with its line and its wait, and for the table of every level, its requests. Putting those headlines and rows together is only tested.
- **The report is about what you asked for.** The whole file goes to the reader, and every line that's read is linked. With `--from`, the request starts at that service, and not at a step inside it.
- **Once a file is read,** an exit code of 0 means that the whole report was printed, and a mistake means that none of it was.

### Checked on every run
Each step comes after all that it waits for, so a circular call can't be calculated even if the search for one missed it.

### Only tested
On random systems, which are planned first and then written out in varied spellings, so that the tests don't rely on the program's reader:
- Reading and nesting the lines, and choosing where the request starts without `--from`. Each step, retry and pause is compared with its plan. A line whose indentation is changed has to be nested as it looks, or be refused.
- Refusing a bad or negative duration, an unknown service or a circular call, and the line that's named. These are planted at each step in turn.
- The text that's printed: the layout of the headlines and tables, the "why" column, the sentences on who gives up and on retries, and the notes. They're compared with a model that plays out the plan attempt by attempt.

Writing a duration as text, such as `12.75s`, is tested by having Go read it back. The proofs about the report take it as given, along with the function that replaces control characters in each line.

Every kind of white space is tried inside a line, and so is every short run of quotes and punctuation. None may hide a step or a setting.

Examples test Go's parser and the code that calls it, the other mistakes in a file, the wording of errors, and the exit codes. A script runs the built program on 100,000 services.
