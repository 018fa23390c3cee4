# Notes

## Open questions
- The spec doesn't say what a warning is. Here it's a line with a word such as "warning", "error" or "failed" in it.
- The spec doesn't say which clock stamps the log. Here it's the time since the command started.

## Rules that must always hold
1. Every ordinary line appears exactly once, in order.
2. Every progress line's final state is kept, with how long its task took.
3. A warning that is later painted over still reaches the log.
4. A change in the spinner character alone never earns a new line.
5. The log is plain text, and comes while the command is still running.
6. The wrapper ends as the command did, so a failed build still fails.
