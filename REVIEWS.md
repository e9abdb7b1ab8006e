# Reviews

## 2027-01-06, at 18d4b43
**No bug found.**

### What was tried
All of it was on the built program.
- The 15 given cases.
- 10,000 random systems, against a separate model written from README.md. It compared the request's wait, the deepest services' counts, who gives up, the retries that are cut off, the line that `--fit` refuses, its list of changes with and without `--round`, and the report on the edited file. None differed.
- Odd text: durations such as `1m 30s`, `+2s`, `-0`, `0.4ns` and `2µs`, the largest durations and counts, quotes, commas and `#` among settings, services named like keywords or URLs, a service given twice, a byte order mark, CR and CR LF, no-break spaces and terminal escapes.
- Wrong options, an empty file, a folder, closed input and output, a full disk, the file and the program reached through links, a missing `.foreign` folder, and the program piped into itself.
- With and without `--fit --round`: 100,000 services in a chain and side by side, all with deadlines; 100,000 listed pauses with a billion retries; and 2,000 nested deadlines. None took over 4s.

### For the owner to decide
These follow the tickets or README.md, so they aren't bugs, but they could hurt a user. The worst is first. In the inputs, `/` separates lines, and steps are indented under their service.

1. **`--round` can drop a timeout to its floor, with no warning.** This is the open question in NOTES.md. Take `service api / call db timeout 5s / call cache timeout 5s / service db / service cache`. With `--fit 1.9s`, each call gets 950ms. Adding `--round 1s` gives each 100ms, which could fail healthy requests while 1.7s goes unused. Nor is 100ms a whole second, which some settings require. Should the list mark a timeout that stopped at its floor, or should it be left unrounded, or refused?
2. **A floor can leave nothing for unknown time.** Take `service api / call db timeout 5s / service db / work 200ms / work unknown`. With `--fit 200ms`, or `--fit 900ms --round 1s`, the timeout becomes 200ms, all of which the known work can use. Should the default need of 100ms be added to the known work?
3. **With two entry points, the first is chosen, and only the end of the report mentions the other.** For `service cron / call db timeout 1s / service api / call db / service db`, the headline is "A request to cron can wait up to 1s." A request to api is unbounded, and the last line says only that this request never gets there. Should the top of the report say that there's another place to start?
4. **The default need ignores deadlines, so `--fit` can refuse a system that's already quick enough.** `service api / call db deadline 50ms / service db` waits 50ms at most, but `--fit 1h` says "this call needs at least 100ms, but its deadline is 50ms". The message doesn't say that the 100ms is a default, which `needs` replaces. Should a deadline shorten the default, as a timeout does?
