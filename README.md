# Timeout Budget Calculator

This command is for when you've been paged over a request that hangs. You write down which services call which, with their timeouts and retries, and it works out the longest that a request can wait. It shows the chain of calls that's responsible, where a caller gives up too soon, which retries could be cut off, and how many requests could land on the deepest service. It can also say which timeouts and retries to lower.

## Try it
Run these commands in this folder. The first builds the program, which takes a few minutes and needs Stet, Go and a C compiler.

```sh
stet release -o out/timeout-budget
out/timeout-budget --example > /tmp/calls.txt
out/timeout-budget /tmp/calls.txt
```

The second command writes this file, which you can edit to match your own services:

```text
# Which services call which. Steps run from top to bottom, except under "parallel".
# Durations are Go's, such as 250ms, 1.5s or 2m30s.

service gateway deadline 10s    # a deadline covers all that's under it
  call auth timeout 500ms       # a timeout covers one attempt
  parallel
    call orders timeout 3s retries 3 pause 100ms, 200ms, 400ms
    call ads                    # no timeout means no limit

service auth
  work 50ms                     # the longest that its own work takes

service ads
  work 800ms

service orders
  work 20ms
  call postgres timeout 2s retries 2 pause 100ms

service postgres                # with no steps, it may hang
```

The third prints a report, which begins like this:

```text
A request to gateway can wait up to 10s.
Up to 12 requests could land on postgres, the deepest service.

THE CHAIN RESPONSIBLE
  line  step                wait  why
     4  service gateway      10s  50ms + 12.7s = 12.75s, cut short by its deadline
     6    parallel         12.7s  the slowest of its 2 steps
     7    call orders      12.7s  4 attempts x 3s timeout + 700ms paused
    16  service orders     6.22s  20ms + 6.2s
    18    call postgres     6.2s  3 attempts x 2s timeout + 200ms paused
    20  service postgres  2s cap  no steps given, so it may hang; capped by the 2s timeout on line 18

WHERE A CALLER GIVES UP FIRST
  line 4: gateway gives up after 10s, but its work could take 12.75s.
  line 7: gateway gives up on orders after 3s, but orders could take 6.22s.
  line 18: orders gives up on postgres after 2s, but postgres may hang.

RETRIES THAT COULD BE CUT OFF
  line 7: attempt 4 of 4 from gateway to orders could be cut off,
    since the 10s deadline on line 4 can leave 9.95s for a call that could take 12.7s.
  line 18: attempts 2-3 from orders to postgres could be cut off,
    since the 3s timeout on line 7 can leave 2.98s for a call that could take 6.2s.
```

## Ask what to lower
Give `--fit` the longest that a request should wait.

```sh
out/timeout-budget /tmp/calls.txt --fit 1.5s
```

It lists the changes to make, and then prints the usual report as if you had made them. It doesn't touch your file.

```text
TO FIT IN 1.5s
  line 7: gateway to orders: timeout 3s -> 1.45s, retries 3 -> 0
  line 18: orders to postgres: timeout 2s -> 1.43s, retries 2 -> 0

A request to gateway can wait up to 1.5s.
```

**This is one way to fit, and not the only one.** It doesn't know which calls matter most. If it makes a timeout too short, steer it by adding `needs` to that call, and the other calls give up the time instead.

For rounder timeouts, add `--round`.

```sh
out/timeout-budget /tmp/calls.txt --fit 1.5s --round 100ms
```

```text
TO FIT IN 1.5s
  line 7: gateway to orders: timeout 3s -> 1.4s, retries 3 -> 0
  line 18: orders to postgres: timeout 2s -> 1.3s, retries 2 -> 0

A request to gateway can wait up to 1.37s.
```

## Start at another service
The request starts at the first service that makes calls and that nobody calls. To choose another, use `--from`, with or without `--fit`.

```sh
out/timeout-budget /tmp/calls.txt --from orders
```

```text
A request to orders can wait up to 6.22s.
Up to 3 requests could land on postgres, the deepest service.
```

## Writing the file
| Line | Meaning |
|-|-|
| `service NAME` | Its steps are indented under it, and run in order. With no steps, it may hang. |
| `call NAME` | Waits for another service, which needs its own `service` line. |
| `work 20ms`, `work unknown` | The service's own work takes at most this long, or may hang. |
| `parallel`, `sequence` | The steps indented under it run at once, or in order. They can be nested. |

| Setting | Goes on | Meaning |
|-|-|-|
| `timeout 2s` | a call | The limit for each attempt. Leaving it out, `none` and `0` all mean no limit. |
| `retries 2` or `attempts 3` | a call | These two mean the same. Without either, there's one attempt. |
| `pause 100ms, 400ms` | a call | The pause before each retry in turn. The last one repeats. With jitter, write the longest. |
| `deadline 10s` | any line | The limit for the whole step, with all its retries and pauses. |
| `needs 800ms` | a call | The shortest timeout that it can live with. Only `--fit` uses it. |

Durations are read by Go's `time.ParseDuration`. You can paste `timeout: 2s` or `timeout="2s"` as it is. A name is one word, even in quotes. A `#` starts a comment if it begins the line or follows a space, and isn't inside quotes.

To read the file from standard input, give `-` as its name.

## Reading the report
The chain follows the slowest step at each level. The deepest service is the one with the most calls on a path to it. A retry is marked "if a caller above retries" when it can only be cut off during that caller's retry.

After the part that's shown above comes a table of every level, with each step's wait and requests. A wait is written in one of three ways:
- `6.2s` means that the step can take this long, though a caller above it may give up sooner.
- `2s cap` means that nothing in the step limits it, but a caller above gives up within this time.
- `unbounded` means that on some path to the step, there's no limit above or below it.

A cap in that table covers every path to the step. A cap in the chain speaks only of the chain's path: it's the shortest limit above that row on the chain. Of equals, it names the nearest, and a call's timeout before its deadline.

## Exit codes
| Code | Meaning |
|-|-|
| 0 | The report was printed, even if the wait is unbounded. |
| 1 | The file has a mistake, such as a bad or negative duration, a circular call or a total that overflows, or it has a line that can't be fitted. You get `FILE:LINE:` and what's wrong, and no report. |
| 2 | An option is wrong, or the file can't be read. |
| 3 | The report, the example or the help couldn't be written. |
| 101 | The program crashed, as it does if the process that runs Go is killed. You get a message, and no report. |
| 141 | A pipe was closed early, as by `\| head`. There's no message. |

If you move the program, keep it beside the `.foreign` folder that's built with it, which holds its Go code.

## How `--fit` chooses
`--fit` only considers the services that the request gets to. With its changes, the request never waits longer than the duration that you gave, no retry can be cut off, and a caller only gives up first on unknown time, which is `work unknown` or a service with no steps. Pauses, deadlines and work never change.

- **Floors.** No timeout is lowered below its call's floor, which is the longest of 1ms, what it `needs`, and the called service's floor. Without `needs`, a call straight to a service with unknown time has a default need, which is the shortest of 100ms, its timeout and its own deadline. Limits on other lines don't shorten it. Work's floor is its time, or 0 if that's unknown. Floors add up in sequence, and the longest counts in parallel.
- **Budgets.** The starting service's budget is the duration that you gave. Any other's is the shortest attempt, once cut, among the calls to it. An attempt takes its timeout or the called service's wait before any change, whichever is shorter.
- **Shares.** If a service could overrun its budget, all its calls are cut to one share: the largest whole number of milliseconds that fits. So quick calls are left alone. Before that, each step or service with a deadline is fitted to it in the same way, innermost first.
- **Cuts.** A call keeps as many attempts as fit in its share, with their pauses. If none fits, it keeps one, and its timeout becomes the longer of the share and its floor, provided that this shortens the attempt.

### What it refuses
Two kinds of line can't be fitted, and a file with either gets no report:
- A line is too short if its timeout or deadline is shorter than its floor. So is the starting service, if the duration that you gave is shorter than its floor.
- Unknown time can only be fitted in a called service that makes no calls.

A line that's too short is passed over if another that's too short is anywhere under it, even through calls. Unknown time doesn't count as too short. Of the remaining lines that can't be fitted, the first in the file is named.

If the floor in the message would be within the limit in the message, were every default need 0, the message ends with `That counts a default need; add "needs" to calls to unknown time`.

### How it rounds
`--round` takes any duration above 0, and only works with `--fit`. Each lowered timeout is rounded down to a whole multiple of that duration.

- **Each share is chosen, and each cut is made, before rounding.** That cut isn't made again to use up the time that's freed. Later cuts and the called services' budgets start from the rounded timeouts.
- **Only lowered timeouts are rounded.** One that fitting leaves alone stays as it is, even if that call's retries change. So do pauses, deadlines and work.
- **A timeout isn't rounded at all if that would take it below the call's floor.** It stays as the cut made it, and fitting carries on from that. With `--round 1s`, 1.544s stays 1.544s for a call that `needs 1.2s`, and 950ms stays 950ms. Rounding exactly onto the floor is fine.

## What's proved, and what's tested
The calculation is proved, from the steps that were read to the figures in the report. Reading your file and wording the answer are only tested, and no proof rules out a crash. The proofs go by [src/runs.stet](src/runs.stet) and [src/routes.stet](src/routes.stet), which say what a system can do.

### Proved
- **The answer is about your system.** No step that's read is lost or changed, each call leads to the service that it names, and the options are the ones that you gave.
- **Waits are exact.** A step can take as long as its wait, and no longer. Caps and `unbounded` mean just what's said above.
- **Request counts are never too low,** and they're exact if every retry is sent.
- **The findings are right and complete.** That covers the chain, the deepest services, the callers that give up first, and the retries that could be cut off.
- **A wait or a request count that overflows is refused at its line,** and the calculation refuses nothing else.
- **Exit code 0 means that the whole report was printed.** After a mistake, none of it is.
- **`--fit` only lowers timeouts and retries,** and never takes a timeout to 0 or below its floor. With `--round`, a changed timeout is a whole multiple, unless that would be below its floor. The floors are exact, and so is cutting one call to a given share.
- **`--fit` refuses the line that's described above.** It refuses nothing else, unless its changes cause an overflow.

### Checked on every run
The program checks that each step comes after all that it waits for, so it can't calculate a circular call.

`--fit` checks its changes before it prints them: the request ends in time, no retry can be cut off, and a caller only gives up first on unknown time. The check is proved. That the changes always pass it is only tested, and if they didn't, the program would crash instead of printing them.

### Only tested
- **Reading the file is tested** on random systems, with varied spellings and planted mistakes. That includes Go's reading of durations, the line that's named for a bad duration or a circular call, and where a request starts without `--from`.
- **The report's text is tested** against a slow model that plays out each attempt. That includes its layout, its sentences and the "why" column. Writing a duration as text, which the proofs take as given, is tested by having Go read it back.
- **Which changes `--fit` chooses is tested** against a slow model that tries each share in turn, and so is the wording of its list and its refusals. It isn't proved that `--fit` lowers no more than its rules say.
- **The rest is tested by examples,** including the other messages and exit codes apart from 101, replacing control characters in names, and files of 100,000 services.

To run all of it, use `stet prove --thorough` and then `stet test --thorough --scripts`.
