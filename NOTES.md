# Notes

## Open questions
None.

## Rules that must always hold
1. The wait that I'm shown is never shorter than one that my system could produce, and it's no longer than the worst of them.
2. A missing timeout is never read as zero. A wait is called unbounded exactly when nothing above or below it limits it.
3. A duration means what it means to Go. A bad or negative one, a circular call or an overflowing total gives me a line to look at, and no numbers.
4. No more requests can land on a service than I'm told.
5. I'm told of every retry that a deadline could cut off.
6. Every limit that the chain cites as a cap is on the chain, and no shorter one is above that row.
7. With the changes from `--fit` made, my request never waits longer than the duration that I gave, no retry can be cut off, and a caller gives up first only on unknown time.
8. `--fit` never raises a timeout or a retry count, and never lowers a timeout to 0 or below its floor. With `--round`, each changed timeout is a whole multiple, unless rounding down would take it below its floor. Then it isn't rounded at all.
9. The report below the list of changes is the one that I'd get by making those changes in my file. `needs` steers those changes, and makes no other difference to a report.
10. When `--fit` names a line as too short, nothing under that line is too short.

## Other rules that a user would notice
### The file
- The whole file has to be free of mistakes, circular calls and overflowing waits, even in services that the request never gets to. That also goes for the file with `--fit`'s changes made, after any rounding.
- A wait or a floor overflows above Go's largest duration, about 292 years, and a request count overflows above 2^63 - 1. A deadline doesn't excuse an overflow. A floor's is only mentioned if `--fit` refuses its line.
- Any duration with a minus sign is refused, even `-0`.
- Lines end with LF or CR LF. Anything else that an editor may show as a line break, such as a lone carriage return or U+2028, is refused if there's text after it on its line.
- Outside a comment, a no-break space or any other unusual space is refused.
- A `service` line that's indented under another is refused, since it was most likely meant as a `call`. The whole file may be indented.
- A `pause` with no `retries` or `attempts` is refused. A listed pause that no retry uses is ignored, since lowering retries leaves some.
- There's no way to write "retry forever". A large number under a `deadline` gives the right wait.

### The report
- A service takes only its steps' time.
- A step that ends exactly at a limit fits within it.
- Of steps that are equally slow, the chain follows the first. It goes on below a timeout, to show what uses that timeout up.
- If several services tie for deepest, each has a headline. A service that's less deep has none, even if it gets more requests.
- Requests are counted as if nothing is canceled: every retry is sent, whatever deadline has passed.
- A service that the request never gets to is only mentioned at the end, even if it's another place to start.

### `--fit`
- `needs 0` is a need of nothing, so it replaces the default need. `needs none` is a bad duration.
- Unknown time is still unknown under a deadline.
- If several of a line's limits are too short, the refusal gives the first of its timeout, its deadline and the duration to fit in.
- In the list of changes, a count has no commas, so that it can be copied into the file.
