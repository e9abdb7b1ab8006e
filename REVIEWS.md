# Reviews
The owner has settled all seven questions below. The program was changed for 1, 4, 6 and 7, and stays as it was for 2, 3 and 5.

## 2027-01-06, at 18d4b43
**No bug found.**

### What was tried
All of it was on the built program.
- The 15 given cases.
- 10,000 random systems, against a separate model written from README.md. It compared the request's wait, the deepest services' counts, who gives up, the retries that are cut off, the line that `--fit` refuses, its list of changes with and without `--round`, and the report on the edited file. None differed.
- Odd text: durations such as `1m 30s`, `+2s`, `-0`, `0.4ns` and `2µs`, the largest durations and counts, quotes, commas and `#` among settings, services named like keywords or URLs, a service given twice, a byte order mark, CR and CR LF, no-break spaces and terminal escapes.
- Wrong options, an empty file, a folder, closed input and output, a full disk, the file and the program reached through links, a missing `.foreign` folder, and the program piped into itself.
- With and without `--fit --round`: 100,000 services in a chain and side by side, all with deadlines; 100,000 listed pauses with a billion retries; and 2,000 nested deadlines. None took over 4s.

### For the owner to decide
These follow the tickets or README.md, so they aren't bugs, but they could hurt a user. The worst is first. In the inputs, `/` separates lines, and steps are indented under their service.

1. **`--round` can drop a timeout to its floor, with no warning.** This is the open question in NOTES.md. Take `service api / call db timeout 5s / call cache timeout 5s / service db / service cache`. With `--fit 1.9s`, each call gets 950ms. Adding `--round 1s` gives each 100ms, which could fail healthy requests while 1.7s goes unused. Nor is 100ms a whole second, which some settings require. Should the list mark a timeout that stopped at its floor, or should it be left unrounded, or refused?
2. **A floor can leave nothing for unknown time.** Take `service api / call db timeout 5s / service db / work 200ms / work unknown`. With `--fit 200ms`, or `--fit 900ms --round 1s`, the timeout becomes 200ms, all of which the known work can use. Should the default need of 100ms be added to the known work?
3. **With two entry points, the first is chosen, and only the end of the report mentions the other.** For `service cron / call db timeout 1s / service api / call db / service db`, the headline is "A request to cron can wait up to 1s." A request to api is unbounded, and the last line says only that this request never gets there. Should the top of the report say that there's another place to start?
4. **The default need ignores deadlines, so `--fit` can refuse a system that's already quick enough.** `service api / call db deadline 50ms / service db` waits 50ms at most, but `--fit 1h` says "this call needs at least 100ms, but its deadline is 50ms". The message doesn't say that the 100ms is a default, which `needs` replaces. Should a deadline shorten the default, as a timeout does?

## 2027-01-06, at 9545381
**No bug found.** This review looked where the one above didn't. Its four questions are still open.

### What was tried
All of it was on the built program.
- 12,000 random systems, with `--from`, services in any order, times a nanosecond off a millisecond, and times near Go's largest. In the 10,917 that didn't overflow, a separate model checked the chain, every row's wait, cap and requests, the sums in the "why" column, the figures in the sentences, and the services that are never reached. None differed.
- The 4,016 of those that `--fit` accepted, 1,575 of them with changes. Reordering the services gave the same changes, and fitting the edited file again had nothing to change.
- 12,000 damaged files: cut short, or with stray quotes, NULs, invalid UTF-8 or invisible characters. Each got a report or a line to look at, and none crashed.
- How input arrives: a terminal, a named pipe, `<(...)`, non-blocking input and output, input that's 75s late, UTF-16, and odd file names. Also an empty environment, a deleted working folder, and starting by `PATH` or under another name.
- Suspending a run for 35s, Ctrl-C, and killing the process that runs Go. None gave a wrong or partial report. Killing Go's process stops the program with a message and exit code 101, which README.md doesn't list.
- Other large shapes: 100,000 calls in one service with a billion retries each, 100,000 tied deepest services, 250,000 calls among 1,000 services, 15,000 nested groups, and lines of 3 to 20 MB. None took over 6s.

### For the owner to decide
These follow the spec, the tickets or README.md, so they aren't bugs, but they could mislead a user. The worst is first. Inputs are written as above.

5. **The headline can miss a flood of retries.** Take `service api / call db timeout 1s retries 99 / call auth / service auth / call keys / service keys / work 1ms / service db`. The headline is "Up to 1 request could land on keys, the deepest service", while 100 could land on db. Should it also name the service that gets the most requests?
6. **`--fit` can blame a line that isn't the obstacle.** `service api / call db timeout 1s / service db / work 2s deadline 500ms` waits 500ms at most. `--fit 1h` names line 2: "this call needs at least 2s, but its timeout is 1s". Raising that timeout to 2s loosens it for nothing, since line 4 is then refused, and no timeout can mend that. Should the message also name the line that the floor comes from?
7. **The chain can cite a timeout that isn't on it.** Take `service api / parallel / call db timeout 1s retries 9 / call db timeout 5s / service db`, with both calls under `parallel`. The chain goes through line 3 and its 1s timeout, but ends with "5s cap ... capped by the 5s timeout on line 4". Lowering line 4's timeout wouldn't shorten the 10s wait. Should the chain give the cap on its own path?
