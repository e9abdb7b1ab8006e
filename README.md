# Timeout Budget Calculator

Works out the longest that a request can wait through nested retries and timeouts. It shows the chain responsible, where a caller gives up before its dependencies finish, which retries could be cut off, and how many requests could land on the deepest service. With `--fit`, it says which timeouts and retries to lower.

## Run it
Building needs Stet, Go and a C compiler. Keep the program beside the `.foreign` folder that's built with it.

```sh
stet release -o out/timeout-budget
out/timeout-budget --example > /tmp/calls.txt   # then edit it to match your services
out/timeout-budget /tmp/calls.txt
out/timeout-budget /tmp/calls.txt --from orders
out/timeout-budget /tmp/calls.txt --fit 7s
out/timeout-budget /tmp/calls.txt --fit 1.5s --round 100ms
```

The request starts at the first service that makes calls and that nobody calls, unless you give `--from`. A file named `-` is standard input.

## The file
```text
service gateway deadline 10s    # a deadline covers all that's under it
  call auth timeout 500ms       # a timeout covers one attempt
  parallel
    call orders timeout 3s retries 3 pause 100ms, 200ms, 400ms
    call ads                    # no timeout means no limit

service auth
  work 50ms                     # the longest that its own work takes

service ads
  work 800ms

service orders
  work 20ms
  call postgres timeout 2s retries 2 pause 100ms

service postgres                # with no steps, it may hang
```

| Line | Meaning |
|-|-|
| `service NAME` | Its steps are indented under it, and run in order. With no steps, it may hang. |
| `call NAME` | Waits for another service, which needs its own `service` line. |
| `work 20ms`, `work unknown` | The service's own work takes at most this long, or may hang. |
| `parallel`, `sequence` | The steps indented under it run at once, or in order. They can be nested. |

| Setting | Goes on | Meaning |
|-|-|-|
| `timeout 2s` | a call | The limit for each attempt. Leaving it out, `none` and `0` all mean no limit. |
| `retries 2` or `attempts 3` | a call | These two mean the same. Without either, there's one attempt. |
| `pause 100ms, 400ms` | a call | The pause before each retry in turn. The last one repeats. With jitter, write the longest. |
| `deadline 10s` | any line | The limit for the whole step, with all its retries and pauses. |
| `needs 800ms` | a call | The shortest timeout that it can live with. Only `--fit` uses it. |

Durations are read by Go's `time.ParseDuration`. You can paste `timeout: 2s` or `timeout="2s"` as it is. A name is one word, even in quotes. A `#` starts a comment if it begins the line or follows a space, and isn't inside quotes.

## The report
```text
A request to gateway can wait up to 10s.
Up to 12 requests could land on postgres, the deepest service.

THE CHAIN RESPONSIBLE
  line  step                wait  why
     4  service gateway      10s  50ms + 12.7s = 12.75s, cut short by its deadline
     6    parallel         12.7s  the slowest of its 2 steps
     7    call orders      12.7s  4 attempts x 3s timeout + 700ms paused
    16  service orders     6.22s  20ms + 6.2s
    18    call postgres     6.2s  3 attempts x 2s timeout + 200ms paused
    20  service postgres  2s cap  no steps given, so it may hang; capped by the 2s timeout on line 18

WHERE A CALLER GIVES UP FIRST
  line 4: gateway gives up after 10s, but its work could take 12.75s.
  line 7: gateway gives up on orders after 3s, but orders could take 6.22s.
  line 18: orders gives up on postgres after 2s, but postgres may hang.

RETRIES THAT COULD BE CUT OFF
  line 7: attempt 4 of 4 from gateway to orders could be cut off,
    since the 10s deadline on line 4 can leave 9.95s for a call that could take 12.7s.
  line 18: attempts 2-3 from orders to postgres could be cut off,
    since the 3s timeout on line 7 can leave 2.98s for a call that could take 6.2s.
```

A table of every level follows, with each step's wait and requests. A wait there is one of these:
- `6.2s`: the step can take this long, though a caller above it may give up sooner.
- `2s cap`: nothing in the step limits it, but a caller above gives up within this time.
- `unbounded`: on some path to the step, there's no limit above or below it.

A cap in that table covers every path to the step. A cap in the chain speaks only of the chain's path: it's the shortest limit above that row on the chain. Of equals, it names the nearest, and a call's timeout before its deadline.

A bad or negative duration, a circular call or a total that overflows prints `FILE:LINE:` and what's wrong, and no report. The exit code is 0 for a report (even an unbounded one), 1 for a mistake in the file or a line that can't be fitted, 2 for a wrong option or an unreadable file, and 3 if the report, the example or the help couldn't be written. If a pipe is closed early, as by `| head`, it ends quietly with 141.

## What to set
`--fit DURATION` lists timeouts and retries to lower, and then prints the usual report as if the file had those changes. The file itself is untouched. It works with `--from`, and only considers the services that the request gets to.

```text
TO FIT IN 1.5s
  line 7: gateway to orders: timeout 3s -> 1.45s, retries 3 -> 0
  line 18: orders to postgres: timeout 2s -> 1.43s, retries 2 -> 0

A request to gateway can wait up to 1.5s.
```

With those changes, the request never waits longer than DURATION, no retry can be cut off, and a caller only gives up first on unknown time, which is `work unknown` or a service with no steps. Pauses, deadlines and work never change.

**This is one way to fit, and not the only one.** It doesn't know which calls matter most. If it makes a timeout too short, steer it by adding `needs` to that call, and the other calls give up the time instead.

- **Floors.** No timeout is lowered below its call's floor, which is the longest of 1ms, what it `needs`, and the called service's floor. Without `needs`, a call straight to a service with unknown time has a default need, which is the shortest of 100ms, its timeout and its own deadline. Limits on other lines don't shorten it. Work's floor is its time, or 0 if that's unknown. Floors add up in sequence, and the longest counts in parallel.
- **Budgets.** The starting service's budget is DURATION. Any other's is the shortest attempt, once cut, among the calls to it. An attempt takes its timeout or the called service's wait before any change, whichever is shorter.
- **Shares.** If a service could overrun its budget, all its calls are cut to one share: the largest whole number of milliseconds that fits. So quick calls are left alone. Before that, each step or service with a deadline is fitted to it in the same way, innermost first.
- **Cuts.** A call keeps as many attempts as fit in its share, with their pauses. If none fits, it keeps one, and its timeout becomes the longer of the share and its floor, provided that this shortens the attempt.

These lines can't be fitted, and get no report:
- one that's too short: its timeout or deadline, or for the starting service DURATION, is shorter than its floor
- unknown time, except in a called service that makes no calls.

A line that's too short is passed over if another that's too short is anywhere under it, even through calls. Unknown time doesn't count as too short. Of the remaining lines that can't be fitted, the first in the file is named.

If the floor in the message would be within the limit in the message, were every default need 0, the message ends with `That counts a default need; add "needs" to calls to unknown time`.

### Round timeouts
Add `--round DURATION` to have each lowered timeout rounded down to a whole multiple of that duration. It has to be above 0, and only works with `--fit`. With `--fit 1.5s --round 100ms`, the list above becomes:

```text
TO FIT IN 1.5s
  line 7: gateway to orders: timeout 3s -> 1.4s, retries 3 -> 0
  line 18: orders to postgres: timeout 2s -> 1.3s, retries 2 -> 0

A request to gateway can wait up to 1.37s.
```

- **Each share is chosen, and each cut is made, before rounding.** That cut isn't made again to use up the time that's freed. Later cuts and the called services' budgets start from the rounded timeouts.
- **Only lowered timeouts are rounded.** One that fitting leaves alone stays as it is, even if that call's retries change. So do pauses, deadlines and work.
- **A timeout isn't rounded at all if that would take it below the call's floor.** It stays as the cut made it, and fitting carries on from that. With `--round 1s`, 1.544s stays 1.544s for a call that `needs 1.2s`, and 950ms stays 950ms. Rounding exactly onto the floor is fine.

## What's proved, and what's tested
The proofs cover the calculation. They begin once the file's lines have been read and nested, and end with the report's figures. Reading the lines and laying out the report are only tested, and the proofs don't rule out a crash. [src/runs.stet](src/runs.stet) says what a system can do, and [src/routes.stet](src/routes.stet) what's above a step.

### Proved
- **No step that's read is lost.** Each keeps its settings and the steps under it, and each call leads to the service that it names.
- **No wait is too short or too long.** However its attempts go, a step finishes within its wait, and it can really take that long. The wait is the exact sum of a sequence, the slowest of parallel steps, or a call's attempts and pauses, cut to any deadline.
- **A wait is called unbounded** exactly when the step can hang and some path to it has no limit. If every path has a limit, its cap in the table of every level is the longest that any of them would wait, going by each path's shortest limit.
- **No more requests can land on a service than its count.** The count is exact if every retry is sent: attempts multiply along a path, and paths add up. The deepest services are those with the most calls on a path to them.
- **A wait or a count that overflows is refused,** with the line of a total that's too large. The calculation refuses nothing else.
- **Every retry that a limit could cut off is found.** Those found are just the attempts that overrun the least time that their call can be left. One is only marked "if a caller above retries" when it's safe otherwise.
- **The chain** runs from the start to a step with nothing under it, by the slowest step at each level. A cap in its wait column is the shortest limit above that row on the chain. Naming that limit in the "why" column is only tested.
- **The callers who give up** are exactly those on the request's way whose limit is shorter than what it covers.
- **The report's figures are those that were worked out:** the wait in its first line, the count for each deepest service, and the line number, wait and requests in each row of the tables.
- **The report is about what you asked for.** The whole file is read, and with `--from`, the request starts at that service.
- **Once a file is read,** an exit code of 0 means that the whole report was printed, and a mistake means that none of it was.

With `--fit`:
- **It works on the system, the duration and the rounding that you gave,** and its output ends with the report on the changed system.
- **It only lowers.** Nothing changes but calls' timeouts and attempts. Neither goes up, and no timeout is lowered to 0 or below its floor, with or without `--round`.
- **Floors are exact, and a file that can't be fitted is refused** at the first line on the request's way that can't be and that has nothing too short under it. Fitting refuses nothing else, unless the changed system has an overflow.
- **With `--round`, every timeout that changes is a whole multiple,** unless rounding it down would take it below its call's floor.
- **The arithmetic for one call is right.** Given a share, a cut keeps just the retries that fit, and gives the timeout that's described above. Rounding takes a lowered timeout down to the nearest multiple, or leaves it as it was cut if that multiple is below the floor, and changes nothing else.

It isn't proved that `--fit` lowers no more than its rules say. Choosing the budgets and shares, applying that arithmetic to each call, and carrying on from the rounded timeouts are only tested, and so is the printed list of changes.

### Checked on every run
Each step comes after all that it waits for, so a circular call can't be calculated even if the search for one missed it.

Before `--fit` prints anything, it checks the changed system: the request can't wait longer than DURATION, no retry can be cut off, and a caller only gives up first on unknown time. It's proved that a system that passes the check keeps those three promises. That the changes always pass is only tested, and if they didn't, the program would crash instead of printing them.

### Only tested
On random systems, which are planned first and then written out in varied spellings, so that the tests don't rely on the program's reader:
- Reading and nesting the lines, and choosing where the request starts without `--from`. Each step, retry and pause is compared with its plan. A line whose indentation is changed has to be nested as it looks, or be refused.
- Refusing a bad or negative duration, an unknown service or a circular call, and the line that's named. These are planted at each step in turn.
- The text that's printed: putting the headlines and tables together, the "why" column, the sentences on who gives up and on retries, and the notes. They're compared with a model that plays out the plan attempt by attempt.
- Which changes `--fit` chooses, with and without `--round`, and how it lists them. They're compared with a slow model that tries each share in turn. The report below the list is compared with the one for a file that has those edits.
- What a refusal from `--fit` says: the floor, the limit, and whether a default need is the obstacle. It's compared with that model too.

Writing a duration as text, such as `12.75s`, is tested by having Go read it back. The proofs about the report take it as given, along with the function that replaces control characters in each line.

Every kind of white space is tried inside a line, and so is every short run of quotes and punctuation. None may hide a step or a setting.

Examples test Go's parser and the code that calls it, the other mistakes in a file, the wording of errors, and the exit codes. A script runs the built program on 100,000 services, with `--fit` on a billion retries in each, and with `--round` and a refusal on a chain of them.
