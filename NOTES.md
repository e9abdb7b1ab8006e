# Notes

## Open questions
None.

## Rules that must always hold
1. The wait that I'm shown is never shorter than one that my system could produce, and it's no longer than the worst of them.
2. A missing timeout is never read as zero. A wait is called unbounded exactly when nothing above or below it limits it.
3. A duration means what it means to Go, and a negative one is refused.
4. A bad duration, a circular call or an overflowing total gives me a line to look at, and no numbers.
5. No more requests can land on a service than I'm told.
6. I'm told of every retry that a deadline could cut off.
7. With the changes from `--fit` made, my request never waits longer than the duration that I gave, no retry can be cut off, and a caller gives up first only on unknown time.
8. `--fit` never raises a timeout or a retry count, and never lowers a timeout to 0 or below its floor, even with `--round`.
9. Without `--fit`, `needs` makes no difference to a report.
10. The report below the list of changes is the one that I'd get by making those changes in my file.
11. With `--round`, each changed timeout is a whole multiple, unless rounding down would have taken it below its floor. Then it isn't rounded at all.
12. Every limit that the chain cites as a cap is on the chain, and no shorter one is above that row.
13. When `--fit` names a line as too short, nothing under that line is too short.

## Other rules that a user would notice
- A step that ends exactly at a limit fits within it.
- The chain follows the slowest step at each level, and the first of equals. It goes on below a timeout, to show what uses that timeout up.
- The deepest service is the one with the most calls on a path to it. If several tie, each is reported.
- A retry that's only cut off while a caller above is retrying is marked as such.
- The whole file has to be free of mistakes, circular calls and overflowing waits, even in services that the request never gets to.
- A wait overflows above Go's largest duration, about 292 years. A request count overflows above 2^63 - 1.
- Any duration with a minus sign is refused, even `-0`.
- Lines end with LF or CR LF. Anything else that an editor may show as a line break, such as a lone carriage return or U+2028, is refused if there's text after it on its line.
- Outside a comment, a no-break space or any other unusual space is refused.
- A `service` line that's indented under another is refused, since it was most likely meant as a `call`. The whole file may be indented.
- A `pause` with no `retries` or `attempts` is refused. A listed pause that no retry uses is ignored, since lowering retries leaves some.
- There's no way to write "retry forever". A large number under a `deadline` gives the right wait, but every one of those retries counts as a request, and a total that overflows is refused even there.
- Requests are counted as if nothing is canceled: every retry is sent, whatever deadline has passed.
- A service takes only its steps' time.
- `needs 0` is a need of nothing, so it replaces the default need. `needs none` is a bad duration.
- For `--fit`, unknown time is still unknown under a deadline.
- A floor above Go's largest duration can't be written, so a refusal may give it as an overflow.
- If several of a line's limits are too short, the refusal gives the first of its timeout, its deadline and the duration to fit in.
- In the list of changes, a count has no commas, so that it can be copied into the file.
- `--fit` is refused if its changes would make a total overflow, even in a service that the request never gets to. With `--round`, it's the rounded changes that count.
- `--round` takes any duration above 0, even one that's under 1ms or longer than the duration to fit in.
