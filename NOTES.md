# Notes

## Open questions
- In a block, is "worker 3 40%" on the row of "worker 1 60%" a new row, or a percentage that
  wobbles? It has the form of "step 3 acc 40%" after "step 1 acc 60%". unspin goes by whether that
  number has moved before, as README.md's "Figures that fall" says.

## Rules that must always hold
1. Every ordinary line appears exactly once, in order. A line that's printed once and never
   repainted is logged as an ordinary line. README.md's "Limits" has the exceptions.
2. Every progress line's final state is kept, with how long its task took. Every step, by the rule
   in README.md, has exactly one final line, with its last state and its own duration. A line
   whose figures only move on is one task, with one final line and its whole duration. README.md's
   "Figures that fall", "Limits" and "Units" say where two tasks read as one, or one as two, and
   where a final line comes early.
3. A warning that is later painted over still reaches the log, also when it appears on a bar with a
   moving metric. A metric's movement alone never earns a second `!` line. README.md's "Metrics",
   "Tallies" and "Limits" say what counts as a metric and as a warning.
4. A change in the spinner character alone never earns a new line. A spinner's final line is
   earned by its task. README.md's "Limits" says what reads as a spinner.
5. The log is plain text, and comes while the command is still running.
6. The wrapper ends as the command did, so a failed build still fails. But if it stops the command
   for idleness, it exits with 124.
7. A command that keeps advancing is never stopped, however slowly the log is read. README.md's
   "Quiet and hung commands" says what counts as an advance.
8. A command that's stopped for idleness always fails, and its log loses no ordinary line, final
   state or warning.
9. Heartbeats come whether or not a spinner turns, and add, remove or reorder no other line.
10. With --no-progress, no line of the log has the mark `~`. The other rules still hold, so no
    ordinary line, final state or warning goes missing with the `~` lines.
11. No process of the command waits for typing at unspin's terminal, or is suspended for using it.
    README.md's "The terminal" has the limits.

## Other rules
- When a task seems to end, the log waits up to a second to see whether it's drawn again. One that
  comes back later than that gets a second final line.
- A line that's half written for 5 seconds is shown as progress. It's logged again when it's
  finished, unless nothing was added. With --no-progress it's only logged when it's finished,
  whether or not anything was added.
- With --no-progress, `!` and `=` lines come when they would without it, so --interval still says
  how soon a warning that stays on show may be logged.
- A wording that comes back after another has been shown is a new task, unless it has a percentage
  or a count. A passing warning doesn't end it, and nor does anything shown for under 10 ms.
- A row's first three brief wordings each get a line before the rest are folded, and so does one
  that lasts 2 seconds.
- A line that takes the place of folded wordings in a block waits up to 2 seconds to be logged. On
  the cursor's row, one whose newline comes later may be logged as their final state.
- A label's colon has a space or the line's end after it, so "std::io" and "http://a" have none.
- A row of a block keeps its task when it gains a percentage or a count.
- A line's first percentage, or else its first count, is a new task when it starts again under the
  same words, even with a label.
  That's when it drops to zero, from 100%, or by 50 points. But a percentage that drops to zero
  beside a count that doesn't is only a new task if a word or a plain number changes too.
- A count that stands still has run on if it has gone up earlier in its task.
- A bar at 100% is a new task when any of its words or plain numbers are replaced, as in
  "100% a.zip" and "100% b.zip". It isn't when a metric moves, or when it only gains words, or loses
  a warning, at its end. Nor is "Epoch 3/3" while another of its counts goes up.
- Two frames' counts are paired from the left. A size, as in "0.4/9.5 MB", drops to 0 or 1 when the
  figure that's shown is 1 or less, and the size has at least halved.
- A task in a block is timed until a new wording replaces it. If it has finished, or is only removed
  or left behind, it's timed to its last change. But a new line on its row within 0.3 seconds of its
  removal may count as replacing it.
- Percentages, sizes, fractions and times are measurements on any line. A place such as "a.c:3:15"
  isn't a time.
- A metric's name has a letter in it, so there's no metric in "a.c:3: 1.2" or "libfoo==1.2". Nor is
  there in "version=1.2-rc1". Any percentage will do for the rule, even 250%.
- A line that begins with a phrase or a mark, as "timed out:" and "⚠ warning:" do, is logged at each
  change of a metric too. One that begins "val_error:" or "ValueError:" isn't.
- Rows of a block that differ only in a metric that stands still, such as "lr=0.1", are told apart.
- A tally such as "2 failed" is logged for each count. Besides the number that README.md's "Tallies"
  gives, one with a colon after it tells two apart, as in "shard 2: 1 failed".
- A warning's word is found where it runs into other text, unless both arrive at the same instant.
  On a line that already warns, one that reads as a unit, as in "error=0.5timeout", is a new
  warning.
- A line that replaces a spinner and begins with all of its words, as "Compiling a" does "⠋ Compiling",
  is its final state, unless the spinner is drawn again at once.
- Lines read as a terminal would show them, so short text over longer text keeps the old tail.
- Tabs are kept, trailing blanks are dropped, and bytes that aren't UTF-8 become �.
- A line that's wider than the terminal is logged whole, and a carriage return goes to its very start.
  But a move up or down counts its wrapped rows, as a terminal does. So a block that's drawn with no
  regard to the width needs a larger --columns.
- Lines that are padded to the edge in place of a newline are logged a row at a time. If the last
  of them does end in a newline, they're logged as one line.
- Standard output and standard error share the terminal, so both are in the log.
- The terminal has 100 rows, and answers no queries. Its echo is off. unspin puts back its line mode
  and its control characters within 0.1 seconds of a change, and leaves its output modes alone.
- Insert mode, tab stops and the line-drawing character set are ignored.
- A row that scrolls off the terminal has ended. So the top of a block of 100 rows or more is logged
  each time that it's drawn.
- The command gets TERM=xterm, PAGER=cat and GIT_PAGER=cat. It doesn't get COLUMNS, LINES or
  variables that begin with STET_.
- SIGINT, SIGTERM, SIGHUP, SIGQUIT, SIGUSR1 and SIGUSR2 go to the command's process group. Ctrl-Z
  stops only the wrapper.
- If the log can't be written, the command gets SIGTERM, and is killed 2 seconds later.
- The log's quiet is measured from the stamp of the last line that was written. A heartbeat that has
  waited behind a held line is left out if that line turns out to have broken the quiet.
- A suspended command gets SIGCONT after the stall limit's SIGTERM, so that it can clean up.
  Heartbeats go on until it has ended. If it ends within the 2 seconds, the rest of its group gets
  no SIGKILL. If the log then can't be written, the exit code is 125 or 141, and not 124.
- A suspension of unspin that's shorter than 0.2 seconds, or a wait for the reader that's shorter
  than 10 ms, may count as idle time. Any longer delay in unspin itself is taken for a suspension.
- For idleness, "120it" is a count, and a figure with a unit such as "rows/s", "Mbps", "fps" or
  "hours" is a rate or a time. A row that's repainted with more dots has been added to. A row's
  length leaves out its blanks, and starts afresh when a new line takes its place.
- What the command leaves running is logged for half a second more, or up to 1 MB. It isn't waited
  for or killed, but its later writes to the terminal fail.
- Two more copies of unspin stand between it and the command, and `ps` shows them as `exe`. So /proc
  has to be there.
