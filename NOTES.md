# Notes

## Open questions
- **Does a figure run on when the words before it change?** Here it does, so "Building f7.o [7/40]"
  is one task. The cost is that "get a.zip 40%" followed on its row by "get b.zip 60%" is one too.
- **What is like "warning:"?** Here it's any label that reads as a warning, and note, info, hint,
  help, tip, debug and trace.
- **How long may a step in a block stand still?** When a new line is printed below it, the log has
  to guess whether it has ended. It waits a second, or twice the time between the step's frames up to
  5 seconds. A step that moves again after that has had its final line too early.
- **What is a spinner character?** Here it's any symbol but a mark such as ✔ or one in quotes, or a
  lone o, O or v. Other letters, as in "dqpb" or "Workingo", read as words, and "[==  ]" as a bar.
  Such a spinner earns up to three more lines, and one in each interval. And a bar of other symbols,
  such as "[***  ]", reads as a spinner, so it has no second final line if it moves after its first.
  Taking every letter for a spinner would make "drive C" and "drive D" one task.
- **Should a message with no warning word be kept when it's painted over?** Here it may be folded
  away, as "disk is nearly full" is among file names. Keeping each one would log every file name.
- **Should a task with a warning word be logged at every change?** Here it is, since "retry 1" and
  "retry 2" may be two warnings. So "Resolving missing files: 7" or "1 failed; testing t7.py" fills
  the log. A limit on their rate would keep it short, but could lose a warning.
- **Does a plain number begin a new task?** Here it doesn't, since it may be a counter or a gauge. So
  "⠋ Migrating shard 1" and "⠋ Migrating shard 2" are one task, and so are "8000 rows" and "0 rows".
  Only the last state is kept.

## Rules that must always hold
1. Every ordinary line appears exactly once, in order. A line that's printed once and never
   repainted is logged as an ordinary line.
2. Every progress line's final state is kept, with how long its task took. Every step, by the rule
   in README.md, has exactly one final line, with its last state and its own duration.
3. A warning that is later painted over still reaches the log.
4. A change in the spinner character alone never earns a new line. A spinner's final line is
   earned by its task.
5. The log is plain text, and comes while the command is still running.
6. The wrapper ends as the command did, so a failed build still fails.

## Other rules
- When a task seems to end, the log waits up to a second to see whether it's drawn again. One that
  comes back later than that gets a second final line.
- A line that's half written for 5 seconds is shown as progress. It's logged again when it's
  finished, unless nothing was added.
- A wording that comes back after another has been shown is a new task, unless it has a percentage
  or a count. A passing warning doesn't end it, and nor does anything shown for under 10 ms.
- A row's first three brief wordings each get a line before the rest are folded, and so does one
  that lasts 2 seconds.
- A line that takes the place of folded wordings in a block waits up to 2 seconds to be logged. On
  the cursor's row, one whose newline comes later may be logged as their final state.
- A label's colon has a space or the line's end after it, so "std::io" and "http://a" have none.
- A row of a block keeps its task when it gains a percentage or a count.
- A percentage or a count that starts again under the same words is a new task, even with a label.
  That's when it drops to zero, from 100%, or by 50 points.
- A bar at 100% is a new task when any of its words are replaced, as in "100% a.zip" and
  "100% b.zip". It isn't when it only gains words, or loses a warning, at its end.
- A task in a block is timed until a new wording replaces it. If it has finished, or is only removed
  or left behind, it's timed to its last change.
- A warning that only changes in a percentage, a size, a fraction or a time is logged once, unless
  the line begins with the warning word and a colon. A place such as "a.c:3:15" isn't a time.
- A tally such as "2 failed" is logged for each count, but not as the line's other numbers change,
  unless a colon follows one, as in "shard 2: 1 failed".
- A warning's word is found where it runs into other text, unless both arrive at the same instant.
- A line that replaces a spinner and begins with all of its words, as "Compiling a" does "⠋ Compiling",
  is its final state, unless the spinner is drawn again at once.
- Lines read as a terminal would show them, so short text over longer text keeps the old tail.
- Tabs are kept, trailing blanks are dropped, and bytes that aren't UTF-8 become �.
- A line that's wider than the terminal is logged whole, and a carriage return goes to its very start.
  But a move up or down counts its wrapped rows, as a terminal does. So a block that's drawn with no
  regard to the width needs a larger --columns.
- Lines that are padded to the edge in place of a newline are logged a row at a time. If the last
  of them does end in a newline, they're logged as one line.
- Standard output and standard error share the terminal, so both are in the log.
- The terminal has 100 rows, and answers no queries. A read of /dev/tty finds the end of its input,
  so a password prompt fails instead of hanging.
- Insert mode, tab stops and the line-drawing character set are ignored.
- A row that scrolls off the terminal has ended. So the top of a block of 100 rows or more is logged
  each time that it's drawn.
- The command gets TERM=xterm, PAGER=cat and GIT_PAGER=cat. It doesn't get COLUMNS, LINES or
  variables that begin with STET_.
- SIGINT, SIGTERM, SIGHUP, SIGQUIT, SIGUSR1 and SIGUSR2 go to the command's process group. Ctrl-Z
  stops only the wrapper.
- If the log can't be written, the command gets SIGTERM, and is killed 2 seconds later.
- What the command leaves running is logged for half a second more, or up to 1 MB. It isn't waited
  for or killed, but its later writes to the terminal fail.
- The command's parent is a second copy of unspin, which `ps` shows as `exe`. So /proc has to be there.
