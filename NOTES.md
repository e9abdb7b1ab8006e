# Notes

## Open questions
SPEC.md leaves these open. Each is decided for now in the way that's given.

- **Does a timeout of 0 mean "no limit" or "give up at once"?** Go's own libraries use both. It's read as no limit, which can't make the wait too short, and the report says so.
- **Does work stop when its caller gives up?** The file doesn't say, so requests are counted as if it never does: every retry is sent, whatever deadline has passed. The count can be too high for a system that cancels, but not too low.
- **Does a service take time of its own between its calls?** Only what its `work` lines say. But a service with no steps at all is unknown, and may hang.
- **Should a total that overflows be refused even if a deadline cuts it short?** It is, as SPEC.md says of any overflowing total. So `timeout 30s retries 2147483647 deadline 2m`, which is how some clients say "retry forever", gets no report. The alternative is to report 2m and give no figure for the uncut total.
- **Should a listed pause that no retry uses be refused?** It's ignored, since a configuration may list more than it needs. But someone who writes `attempts 3 pause 1s, 2s, 30s` and means `retries 3` isn't told, and gets too short a wait. The alternatives are a refusal or a note in the report.

## Rules that must always hold
1. The wait that I'm shown is never shorter than one that my system could produce, and it's no longer than the worst of them.
2. A missing timeout is never read as zero. A wait is called unbounded exactly when nothing above or below it limits it.
3. A duration means what it means to Go, and a negative one is refused.
4. A bad duration, a circular call or an overflowing total gives me a line to look at, and no numbers.
5. No more requests can land on a service than I'm told.
6. I'm told of every retry that a deadline could cut off.

## Other rules that a user would notice
- A step that ends exactly at a limit fits within it.
- The chain follows the slowest step at each level, and the first of equals. It goes on below a timeout, to show what uses that timeout up.
- The deepest service is the one with the most calls on a path to it. If several tie, each is reported.
- A retry that's only cut off while a caller above is retrying is marked as such.
- The whole file has to be free of mistakes, circular calls and overflowing waits, even in services that the request never gets to.
- A wait overflows above Go's largest duration, about 292 years. A request count overflows above 2^63 - 1.
- Any duration with a minus sign is refused, even `-0`.
- Lines end with LF or CR LF. Anything else that an editor may show as a line break, such as a lone carriage return or U+2028, is refused if there's text after it on its line.
- Outside a comment, a no-break space or any other unusual space is refused.
- A `service` line that's indented under another is refused, since it was most likely meant as a `call`. The whole file may be indented.
- A `pause` with no `retries` or `attempts` is refused.
- There's no way to write "retry forever". A large number under a `deadline` gives the right wait if its total doesn't overflow, but every one of those retries counts as a request.
