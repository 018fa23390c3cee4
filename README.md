# unspin

Runs a command on a pseudo-terminal, so that it prints promptly, and reduces its spinners and
progress bars to a short, timestamped log. It's for Linux.

Build it with `stet release -o out/unspin`. Then put it in front of any command:

    out/unspin sh -c 'echo start
      for i in $(seq 100); do
        printf "\r\033[Kfetching %d%%" $i
        [ $i = 40 ] && printf "\rwarning: slow mirror"
        sleep 0.06
      done
      printf "\ndone\n"'

The log goes to standard output, and looks like this:

    00:00:00.0 | start
    00:00:02.0 ~ fetching 34%
    00:00:02.3 ! warning: slow mirror
    00:00:04.0 ~ fetching 67%
    00:00:06.1 = fetching 100% (took 6.1s)
    00:00:06.1 | done

The stamp is the time since the command started. The mark after it says what the line is:

| Mark | Line |
|-|-|
| `\|` | An ordinary line, without its colors |
| `~` | A task's progress: after its first 2 seconds, at each quarter, at a new stage, or else once in each interval if it has changed |
| `!` | A warning that was part of the animation, and not an ordinary line |
| `=` | A task's final state, and how long it took |

Each bar in a block of several is its own task, and stays so when lines are printed above it. In a
block, a task's first frame looks like an ordinary line, and is usually logged as one too.

Warnings are recognized by their words: the English ones in src/warnings.stet, such as "warning",
"failed" and "timed out". A message without one may be lost if it's painted over.

## Steps
**A wording that stays for a quarter of a second or more, and is repainted in that time (its spinner
turns or a figure moves), is a task of its own.** It gets one final line with its last state and its
own duration, on the cursor's row and in a block alike, however many wordings came before it and
whatever word the next one begins with.

These still count as one task:
- a line whose percentage or count of a total runs on while its words change, as in
  "[7/40] Building f7.o";
- a row of a block that keeps its label before a colon, as in "a1b2: Waiting" and
  "a1b2: Pull complete". "warning:" and its like aren't labels;
- a line that only gains a mark or words at its end, as in "⠋ Linking" and "✔ Linking".

Wordings that are briefer, or are painted only once, can't be told from animation, and may be folded
together into one final line. So a line that names thousands of files in turn takes a few lines of
the log. Their time is never added to a step.

A wording that leaves one row of a block just as another row takes it up counts as one line that
moved.

## Running it
Options go before the command:

    -i, --interval TIME  how often to show a task that's between milestones (30s)
    -w, --columns N      how wide the command's terminal is (120)

Standard input goes straight to the command, and signals such as Ctrl-C are passed on. The exit code
is the command's, or 128 plus the signal that killed it. unspin's own are 2 for a wrong option, 125
if the log couldn't be written, 126 if the command can't be run, 127 if it isn't found, and 141 if
the log's reader has gone. NOTES.md has the finer rules.

## What's proved
These are about one line at a time (src/lines.stet), and the queue of entries (src/journal.stet).
"What a line says" is its words and figures, without decoration such as a spinner.
- A finished ordinary line is given an entry with its exact text, unless it has one, and once that's
  recorded it isn't given another.
- A line is let go without a final entry only if what it says is already recorded as logged, and for
  a task, with a duration. A final entry has the line's last text.
- When a line is painted over, its warning is still in it, or is given an entry, or already had one.
- While a line says the same as when it was last logged, it earns no progress line. If it says
  something else, it earns an entry once the interval has passed.
- A `~` line comes at least 2 seconds after the same task's previous entry, or the interval if that's
  shorter.
- A wording that has been repainted and has stayed a quarter of a second isn't chosen for folding
  into the next one, unless its figure runs on. One that's parted from those before it is timed from
  its own start, and gives back their final entry. When to part it is only tested.
- Entries leave the queue once each and in order. Only one that was on hold can be withdrawn.

## What's only tested
Everything that feeds those rules and acts on their answers: decoding the terminal, deciding which
line a frame belongs to and when a line has ended, recognizing spinners, figures and warnings, the
durations, and running the command. So the spec's promises are tested, and not proved, from end to
end. src/rules.tests tries them on generated output, and beside another terminal emulator, and
src/steps.tests tries the rule for steps on generated output. The scripts in test/ use real
terminals, real signals and large outputs.
