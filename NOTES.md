# Notes

## Rules that must always hold
README.md defines the terms here, and gives each rule's limits and the known faults.

1. Every ordinary line appears exactly once, in order. A line that's printed once and never
   repainted is logged as an ordinary line.
2. Every progress line's final state is kept, with how long its task took. Every step has exactly
   one final line, with its last state and its own duration. A line whose figures only move on is
   one task, with one final line and its whole duration.
3. A warning that is later painted over still reaches the log, also when it appears on a bar with a
   moving metric. A metric's movement alone never earns a second `!` line.
4. A change in the spinner character alone never earns a new line. A spinner's final line is earned
   by its task.
5. The log is plain text, and comes while the command is still running.
6. unspin ends as the command did, so a failed build still fails. But a command that's stopped for
   idleness always fails, with 124, and its log loses no ordinary line, final state or warning.
7. A command that keeps advancing is never stopped, however slowly the log is read.
8. Heartbeats come whether or not a spinner turns, and add, remove or reorder no other line.
9. With --no-progress, no line of the log has the mark `~`, and no ordinary line, final state or
   warning goes missing.
10. No process of the command waits for typing at unspin's terminal, or is suspended for using it.

## Other rules
These are the rules that neither SPEC.md nor README.md gives.

### Tasks and their lines
- A wording that comes back after another has been shown is a new task, unless it has a percentage
  or a count. A passing warning doesn't end it, and nor does anything shown for under 10 ms.
- A line that takes the place of folded wordings in a block waits up to 2 seconds to be logged. On
  the cursor's row, one whose newline comes later may be logged as their final state.
- A task in a block is timed until a new wording replaces it. If it has finished, or is only removed
  or left behind, it's timed to its last change. But a new line on its row within 0.3 seconds of its
  removal may count as replacing it.
- A line that replaces a spinner and begins with all of its words, as "Compiling a" does
  "⠋ Compiling", is its final state, unless the spinner is drawn again at once.
- Rows of a block that differ only in a metric that stands still, such as "lr=0.1", are told apart.
- A warning's word is found where it runs into other text, unless both arrive at the same instant.
  On a line that already warns, one that reads as a unit, as in "error=0.5timeout", is a new
  warning.

### The screen
- Lines read as a terminal would show them, so short text over longer text keeps the old tail.
- Tabs are kept, trailing blanks are dropped, and bytes that aren't UTF-8 become �.
- A line that's wider than the terminal is logged whole, and a carriage return goes to its very
  start. But a move up or down counts its wrapped rows, as a terminal does. So a block that's drawn
  with no regard to the width needs a larger --columns.
- Lines that are padded to the edge in place of a newline are logged a row at a time. If the last of
  them does end in a newline, they're logged as one line.
- The terminal has 100 rows, and answers no queries. Its echo is off. unspin puts back its line mode
  and its control characters within 0.1 seconds of a change, and leaves its output modes alone.
- Insert mode, tab stops and the line-drawing character set are ignored.
- A row that scrolls off the terminal has ended. So the top of a block of 100 rows or more is logged
  each time that it's drawn.

### The command's processes
- The command gets TERM=xterm, PAGER=cat and GIT_PAGER=cat. It doesn't get COLUMNS, LINES or
  variables that begin with STET_.
- If the log can't be written, the command gets SIGTERM, and is killed 2 seconds later.
- What the command leaves running is logged for half a second more, or up to 1 MB. It isn't waited
  for or killed, but its later writes to the terminal fail.
- Two more copies of unspin stand between it and the command, and `ps` shows them as `exe`. So /proc
  has to be there.
