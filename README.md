# unspin

Runs a command on a pseudo-terminal, so that it prints promptly, and reduces its spinners and
progress bars to a short, timestamped log. It's for Linux.

Build it with `stet release -o out/unspin`. Then put it in front of any command:

    out/unspin sh -c 'echo start
      for i in $(seq 100); do
        printf "\r\033[Kfetching %d%%" $i
        [ $i = 40 ] && printf "\rwarning: slow mirror"
        sleep 0.06
      done
      printf "\ndone\n"'

The log goes to standard output, and looks like this:

    00:00:00.0 | start
    00:00:02.0 ~ fetching 34%
    00:00:02.3 ! warning: slow mirror
    00:00:04.0 ~ fetching 67%
    00:00:06.1 = fetching 100% (took 6.1s)
    00:00:06.1 | done

The stamp is the time since the command started. The mark after it says what the line is:

| Mark | Line |
|-|-|
| `\|` | An ordinary line, without its colors |
| `~` | A task's progress: after its first 2 seconds, at each quarter, at a new stage, or else once in each interval if it has changed |
| `!` | A warning that was part of the animation, and not an ordinary line |
| `=` | A task's final state, and how long it took |

Each bar in a block of several is its own task, and stays so when lines are printed above it. In a
block, a task's first frame looks like an ordinary line, and is usually logged as one too.

Warnings are recognized by their words: the English ones in src/warnings.stet, such as "warning",
"failed" and "timed out". A message without one may be lost if it's painted over. A task whose own
wording has one, as in "Resolving missing files: 7", gets a `!` line whenever its words or a plain
number change.

## Steps
**A wording that stays for a quarter of a second or more, and is repainted in that time (its spinner
turns or a figure moves), is a task of its own.** It gets one final line with its last state and its
own duration, on the cursor's row and in a block alike, however many wordings came before it and
whatever word the next one begins with.

These still count as one task:
- a line whose percentage or count of a total runs on while its words change, as in
  "[7/40] Building f7.o";
- a row of a block that keeps its label before a colon, as in "a1b2: Waiting" and
  "a1b2: Pull complete". "warning:" and its like aren't labels;
- a line that only gains a mark or words at its end, as in "⠋ Linking" and "✔ Linking".

Wordings that are briefer, or are painted only once, can't be told from animation, and may be folded
together into one final line. So a line that names thousands of files in turn takes a few lines of
the log. Their time is never added to a step.

A wording that leaves one row of a block just as another row takes it up counts as one line that
moved.

## Running it
Options go before the command:

    -i, --interval TIME  how often to show a task that's between milestones (30s)
    -w, --columns N      how wide the command's terminal is (120)

Standard input goes straight to the command, and signals such as Ctrl-C are passed on. The exit code
is the command's, or 128 plus the signal that killed it. unspin's own are 2 for a wrong option, 125
if the log couldn't be written or the terminal couldn't be set up, 126 if the command can't be run,
127 if it isn't found, and 141 if the log's reader has gone. NOTES.md has the finer rules.

## What's proved
Most of the proofs begin once a frame has been read and given to a line, and all end where an entry
leaves the queue to be written. "What a line says" is its words and figures, without decoration such
as a spinner.

**Ordinary lines**
- An ordinary line is queued with its exact text as soon as it's given its row, and isn't given a
  second ordinary entry for that text. So it's never folded away before it's logged. That leaves out
  a line that's itself folded into the wordings before it, which is only tested.

**Final states**
- Closing a line queues its last text, with a duration if it's a task, unless the log already has
  what it says, and its duration. No line is recorded as logged without its entry, and an entry on
  hold always has its line's present text.
- The compiler refuses code that drops a line, or that neither confirms nor withdraws an entry on
  hold. A line that isn't closed is folded, or gives way to a longer frame before it's ever repainted.
- A duration runs from the task's start to its end. If the task says it's finished, or the cursor has
  left it, it runs to its last change, or until it was replaced. Which of those two is only tested.
- A step isn't folded into the next wording, unless both have a figure of the same total that goes
  up, or stays level after going up. One that's parted from those before it is timed from its own
  start, and gives back their final entry. When to part it is only tested.

**Warnings**
- When a line is painted over, its warning is still in it, or is queued, or already was. Two warnings
  count as one only if they say the same or have the same key. Working out those keys is only tested,
  and so is a line that's added to and not painted over.
- A wording with a warning is never folded away.

**Spinners and progress**
- What a line says is all of its tokens, in order. Where a token would begin, an ASCII spinner's
  symbol, such as `|/-\`, is dropped and takes nothing with it. A figure or an ASCII word there is
  never taken for decoration, but for a lone o, O or v. That whole frames then say the same, or
  don't, is only tested.
- A frame that says the same as a line counts as a match for it, unless they say nothing at all.
- While a line says the same as when it was last logged, it earns no progress line. If it says
  something else, it earns an entry once the interval has passed.
- A `~` line comes at least 2 seconds after the same task's previous entry, or the interval if that's
  shorter.

**The queue**
- Entries leave once each and in order. Only a hold keeps them waiting, and only one that was on hold
  can be withdrawn.

## What's checked at run time
That a row has one line, that a line has one hold and one fold at most, and that no line is left once
the command has ended. If a bug broke one of those, unspin would panic, and not lose a line silently.

## What's only tested
Decoding the terminal, working out what a line says, recognizing figures and warnings, choosing among
the lines that a frame matches, deciding when to close a line and whether to confirm or withdraw a
hold, writing the entries, and running the command. So the spec's promises are tested, and not
proved, from end to end. These tests in src/ generate their output:

| File | What it checks |
|-|-|
| bars.tests | A tool's block of bars: their marks, durations and final lines, and its messages and warnings |
| mixes.tests | Any mix of tickers, bars and messages: nothing is lost, and the log doesn't stall |
| spinners.tests | A spinner doesn't change what a line says or earn a line, and a word or a figure does change it |
| steps.tests | The rule for steps |
| warnings.tests | A warning isn't lost to one about something else, or to the text that it runs into |
| wraps.tests | A tool that counts on its long lines wrapping |
| condenser.tests | A frame that comes in many small writes |
| rules.tests | Any cursor moves, beside another terminal emulator, and any bytes |

The scripts in test/ use real terminals, real signals, leftover processes and large outputs.
