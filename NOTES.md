# Notes

## Open questions
- **What is a warning?** The spec doesn't say. Here it's a line with one of the English words or
  phrases in src/warnings.stet. Any other message that's painted over is kept as a line's final
  state, unless it's taken for a passing frame of the task that it's on.
- **May a spinner earn the line with its duration?** In a block, a task's first frame looks like an
  ordinary line and is logged as one. If only its spinner then turns, it still gets a final line,
  since the spec asks for each task's duration. Further turns add nothing.
- **When is a repainted line a new task?** When its words change, or its figures start again. But a
  row that has had three short-lived wordings, such as file names, is one task from then on, so only
  the last of its later wordings counts as a final state, along with any that lasts 2 seconds.
- **Which clock stamps the log?** Here it's the time since the command started.

## Rules that must always hold
1. Every ordinary line appears exactly once, in order.
2. Every progress line's final state is kept, with how long its task took.
3. A warning that is later painted over still reaches the log.
4. A change in the spinner character alone never earns a new line.
5. The log is plain text, and comes while the command is still running.
6. The wrapper ends as the command did, so a failed build still fails.

## Other rules
- When a task seems to end, the log waits up to a second to see whether it's drawn again. One that
  comes back later than that gets a second final line.
- A line that's half written for 5 seconds is shown as progress. It's logged again when it's
  finished, unless nothing was added.
- A row of a block that keeps its first word, as in "a1b2: Waiting" and "a1b2: Done", keeps its task.
- A warning that only changes in a percentage, a size, a fraction or a time is logged once, unless
  the line begins with the warning word and a colon. A tally such as "2 failed" is logged for each count.
- Lines read as a terminal would show them, so short text over longer text keeps the old tail.
- Lines never wrap, tabs are kept, trailing blanks are dropped, and bytes that aren't UTF-8 become �.
- Standard output and standard error share the terminal, so both are in the log.
- The terminal has 100 rows, and answers no queries. A read of /dev/tty finds the end of its input,
  so a password prompt fails instead of hanging.
- The command gets TERM=xterm, PAGER=cat and GIT_PAGER=cat. It doesn't get COLUMNS, LINES or
  variables that begin with STET_.
- SIGINT, SIGTERM, SIGHUP, SIGQUIT, SIGUSR1 and SIGUSR2 go to the command's process group. Ctrl-Z
  stops only the wrapper.
- If the log can't be written, the command gets SIGTERM, and is killed 2 seconds later.
- What the command leaves running is logged for half a second more, and isn't waited for.
