# unspin

unspin turns a command's spinners and progress bars into a short, timestamped log. It's for build
logs, which otherwise stay silent for minutes or fill with thousands of frames. It runs the command
on a pseudo-terminal, so that the command prints promptly. The log has the ordinary lines, a little
progress, any warnings that were painted over, and each task's final state and duration. unspin runs
on Linux.

## A first run
Build it from this folder:

    stet release -o out/unspin

Then put it in front of any command. This one draws a bar for six seconds, and paints over a
warning:

    out/unspin sh -c 'echo start
      for i in $(seq 100); do
        printf "\r\033[Kfetching %d%%" $i
        [ $i = 40 ] && printf "\rwarning: slow mirror"
        sleep 0.06
      done
      printf "\ndone\n"'

The log goes to standard output. Its times, and the percentages in its `~` lines, vary a little from
run to run.

    00:00:00.0 | start
    00:00:02.0 ~ fetching 34%
    00:00:02.3 ! warning: slow mirror
    00:00:04.0 ~ fetching 67%
    00:00:06.1 = fetching 100% (took 6.1s)
    00:00:06.1 | done

The stamp is the time since the command started. The mark after it says what the line is:

| Mark | Line |
|-|-|
| `\|` | An ordinary line, without its colors |
| `~` | A task's progress: after its first 2 seconds, at each quarter, at a new stage, or else once in each interval if it has changed |
| `!` | A warning that was part of the animation, and not an ordinary line |
| `=` | A task's final state, and how long it took |
| `*` | A line of unspin's own, from `--heartbeat` or `--stall` |

## Options
Options go before the command, as in `out/unspin --heartbeat 5m --stall 30m make`.

    -i, --interval TIME  how often to show a task that's between milestones (30s)
    -w, --columns N      how wide the command's terminal is (120)
    --no-progress        leave out the ~ lines
    --heartbeat TIME     log a line whenever the log has been quiet this long
    --stall TIME         stop the command once it has been idle this long

TIME is more than zero, and has a unit, as in 1.5s or 10m. The last three options are off unless
they're given, and they work together.

Use `--no-progress` for a log that's read once the job is over. Use `--heartbeat` so that a build
service doesn't kill a long, healthy step, and `--stall` to stop one that has hung. Their lines look
like these:

    00:05:02.0 * still running (idle for 5m02s): ⠼ Linking
    00:10:31.4 * stopping (idle for 10m00s): get 40%

## Input, signals and exit codes
Standard input goes straight to the command. SIGINT (Ctrl-C), SIGTERM, SIGHUP, SIGQUIT, SIGUSR1 and
SIGUSR2 are passed on to its process group. Ctrl-Z stops only unspin.

The exit code is the command's, or 128 plus the signal that killed it. These codes are unspin's own:

| Code | Meaning |
|-|-|
| 2 | An option is wrong. |
| 124 | `--stall` stopped the command. |
| 125 | The log couldn't be written, or the terminal couldn't be set up. |
| 126 | The command can't be run. |
| 127 | The command wasn't found. |
| 141 | The log's reader has gone. |

## How far to trust it
unspin has to guess whether each thing that's drawn is a new line, or an earlier one drawn again.
**That guess is only tested, and so is running the command.** What's proved is the bookkeeping that
follows the guess. For example, a line that's judged to have ended has its last state queued for the
log, and entries leave that queue once each and in order.

That's all that a first run needs. The rest of this page gives [the finer rules](#the-finer-rules)
with their limits, the [known faults](#known-faults), and [just what's proved and
tested](#whats-proved). NOTES.md has the rules that must always hold, and a few smaller ones.

## The finer rules
A *frame* is one drawing of a line, and a *task* is a line that's drawn again as it changes. A
line's *wording* is the words that it shows for the moment. A *count* is a figure with a total, such
as "3/10". A *block* is several rows that are drawn again together.

Each bar in a block is its own task, and stays so when lines are printed above it. In a block, a
task's first frame looks like an ordinary line, and is usually logged as one too.

### Steps
**A wording that stays for a quarter of a second or more, and is repainted in that time (its spinner
turns or a figure moves), is a task of its own.** It gets one final line with its last state and its
own duration, on the cursor's row and in a block alike, however many wordings came before it and
whatever word the next one begins with.

Several wordings still count as one task in these cases:
- The line's percentage or count runs on while its words change, as in "[7/40] Building f7.o". A
  figure that stands still has run on if it has gone up earlier in its task. The words before the
  figure may change too. So "get a.zip 40%" and then "get b.zip 60%" are one task, and only the
  second has a final line.
- A row of a block keeps its label before a colon, as in "a1b2: Waiting" and "a1b2: Pull complete".
  The colon has a space or the line's end after it, so "std::io" and "http://a" have no label. What
  begins a message isn't a label either. That's anything that reads as a warning, and note, info,
  hint, help, tip, debug and trace.
- A row of a block gains a percentage or a count.
- A line only gains a mark or words at its end, as in "⠋ Linking" and "✔ Linking".

Wordings that are briefer, or are painted only once, can't be told from animation, and may be folded
together into one final line. A row's first three brief wordings each get a line before the rest are
folded, and so does one that lasts 2 seconds. So a line that names thousands of files in turn takes
a few lines of the log. Their time is never added to a step.

A wording that leaves one row of a block just as another row takes it up counts as one line that
moved.

The output can't always show where a task begins or ends:
- Except at 100%, a plain number alone doesn't begin a new task. So "⠋ Migrating shard 1" and
  "⠋ Migrating shard 2" are one task, and so is a counter that starts again. Only the last state is
  kept.
- Rows that differ only in plain numbers or marks, each begun as the last one ends, may be logged as
  ordinary lines, with all their time given to the last.
- When a task seems to end, the log waits up to a second to see whether it's drawn again. One that
  comes back later than that gets a second final line. That can also happen to a step that rests in
  a block while a line is printed below it. For such a step the log waits a second, or twice the
  time between its frames, up to 5 seconds.
- Lines after `clear` are taken for a repaint, so one that's like a line before it may be left out.

### Figures that fall
A line's progress is its first percentage, or else its first count. **A new task begins when that
drops to zero, from 100%, or by 50 points,** even on a row that keeps its label and its words. But a
percentage that drops to zero beside a count that doesn't is a smaller fall, unless it's also from
100% or by 50 points.

**A smaller fall begins a new task only if a word or a plain number changes with it, and it isn't a
wobble.** So "3/9 files, this one 40%" and then "4/9 files, this one 0%" are one task.
"3/9 a.zip 40%" and then "4/9 b.zip 0%" are two, and so are "get a.zip 60%" and then
"get b.zip 40%".

A percentage wobbles if it stays above zero while its line's words stay the same, or its count runs
on. So "120 files, cpu 93%" and "[7/300] cache hits 93% f7.o" are each one task while that figure
wobbles, and on the cursor's row "part 1 60%" and then "part 2 40%" are one.

In a block, though, a number or a word that has never changed in its task is taken to name the row.
So "worker 1 60%" and then "worker 3 40%" are two tasks, unless the first was drawn only once, on
the same row. A count that first moves just as the percentage falls may begin a new task there too.
The same goes for a frame that comes with its newline, since it may be an ordinary line.

**Whichever of a line's counts drops to 0 or 1 from half its total or more, a new task begins,** on
the same row or the next. So each epoch of "Epoch 1/3: batch 50/50" gets its own final line and
duration, while "[7/300] jobs 6/8" is one task as long as its jobs don't fall that far. Two frames'
counts are paired from the left. A size, as in "0.4/9.5 MB", drops to 0 or 1 when the figure that's
shown is 1 or less, and the size has at least halved.

A countdown from "100/100" is therefore split where it leaves 100, and where it reaches 1 or 0.

### Bars at 100%
**A bar at 100% is a new task when any of its words or plain numbers are replaced.** So "100% a.zip"
and "100% b.zip" each keep a final line, and so do "100% frame=900" and "100% frame=901". A bar
that's drawn again at 100% with another "19.5batch/s" is logged twice.

It stays one task when a metric moves, or when it only gains words, or loses a warning, at its end.
So does "Epoch 3/3" while another of its counts goes up.

### Numbers with units
**After "=", with or without spaces, a number that ends in a unit of letters, and perhaps "/s",
counts as the bare number would.** So an encode is one task while "speed=1.11x" or
"bitrate= 411.4kbits/s" moves. Sizes and times, such as "256kB" and "3s", keep their meaning.

- "3fa9bc" has a digit among its letters, so it's still a word, and a new one is a new wording. But
  a hash such as "commit=3fabcd" reads as a number with a unit, and doesn't begin a new task.
- Other forms are still words: "speed 1.11x", "speed: 1.11x", "rate=9img/sec", and anything after
  "==". So is a bare number with an exponent, as in "lr=1e-05", unless it's a measurement, as under
  "Warnings". So "step=100 lr=8.99e-05", which has no percentage or count, is logged as several
  tasks while it moves.

### Spinners
A spinner is any symbol but a mark such as ✔ or one in quotes, or a lone o, O or v. Its turning
earns no line.

- One that's made of other letters, as in "dqpb" or "Workingo", reads as words. It earns up to three
  more lines, and one in each interval.
- A bar that fills with ▇, ▒ or *, such as "[***  ]", reads as a spinner, unlike "[===  ]" or
  "[###  ]". So its movement alone earns no line.

### Warnings
Warnings are recognized by their words, which are the English ones in src/warnings.stet, such as
"warning", "failed" and "timed out". A message with no such word, such as "disk is nearly full" or
"ECONNREFUSED db", may be lost when it's painted over.

A long log is better than a lost warning. So a task with a warning word, such as "Resolving missing
files: 7" or "ok: 7, failed: 0, test_7", is logged at every change of its words or a plain number.
Measurements and tallies are the exceptions.

**A warning that only changes in measurements is logged once, unless the line begins with the
warning word and a colon.** A line that begins with a phrase or a mark, as "timed out:" and
"⚠ warning:" do, is logged at each change of a metric too. One that begins "val_error:" or
"ValueError:" isn't.

Percentages, sizes, counts and times are measurements on any line. A place such as "a.c:3:15" isn't
a time. **On a line that has a percentage or a count, a metric is a measurement too.** Any
percentage will do, even 250%. A metric is a number with one decimal point or an exponent, and
perhaps a sign, that follows "name=" or "name: ". The name has a letter in it, so there's no metric
in "a.c:3: 1.2" or "libfoo==1.2". Nor is there in "version=1.2-rc1".

So "train 7/200 error=0.893" gets one `!` line while its metric moves, and so do bars with
"mean_absolute_error: 0.6991" or "err=8.99e-05". A real warning that appears on such a bar gets its
own line, and the bar may get one more `!` line after it.

- Whole numbers ("code=403"), dotted ones (10.0.0.1) and numbers anywhere else ("libfoo 1.2") still
  tell two warnings apart, except beside a tally. So a metric called "error" is logged at every
  change if its line has no percentage or count, if it's a whole number, if it's spaced another way,
  as in "error= 0.5", or if the line begins "error: ".
- The log knows only the commonest units of time. So "retrying in 4 minutes" is logged once as it
  counts down, and "retrying in 4 hours" at each change.
- Whatever has a measurement's form is taken for one. Of "[3/9] failed version=1.2" and
  "[4/9] failed version=1.3", one may be left out of the log. The same goes for "part 3/9 failed"
  and "[WARN] disk at 91%" as their figures move. And "lr=0.1 40%" followed on its row by
  "lr=0.2 60%" is one task.

A tally, such as "2 failed" or "errors=2", is logged each time that it changes, and not as the
numbers around it move. **But a number that follows a tally, with one or more words and nothing else
between them, tells two warnings apart, unless it's a measurement or the tally is zero.** That holds
on a moving bar too. A number with a colon after it also tells two apart, as in "shard 2: 1 failed".

So "attempt 1 failed for 10.0.0.1" and the same for 10.0.0.2 are both logged, and so are two pages'
"HTTP 500 error on page 3". "2 failed, test 7", "failed=2 ok=7" and "2 failed in 7s" are logged
once.

- A number that moves in that place, as in "2 errors in 40 files", may be logged at each change.
- A number anywhere else is taken for one that only moves. Of "job 7 step 1 failed" and the same for
  job 8, or "1 failed on host 3 port 80" and port 81, one may be left out of the log.

### Half-written lines and --no-progress
A line that stays half written for 5 seconds, such as a question, is shown as progress. It's logged
again when it's finished, unless nothing was added. One with a warning word is shown as `!`.

With `--no-progress`, the `!` and `=` lines still come while the command runs, just when they would
without that option. So `--interval` brings no `~` line back, but it still says how soon a warning
that stays on show may be logged.

A half-written line with no warning word then isn't shown while it waits. It's logged as an ordinary
line once it's finished, whether or not anything was added. A bar that moves unseen is still
advancing, and `*` lines still name it.

### Heartbeats
A heartbeat names the tasks that have no final line yet, and any half-written line, from top to
bottom. After three, the rest are counted, as in "(+2 more)". The quiet is measured from the stamp
of the last line that was really written. A heartbeat may wait its turn for a few seconds, behind a
line that the log is holding back, and is left out if that line turns out to have broken the quiet.

### The stall limit
When the limit is reached, the command's process group gets SIGTERM, and SIGKILL 2 seconds later if
the command hasn't ended. If it has, the rest of its group is spared. A suspended command also gets
SIGCONT, so that it can clean up. A late advance doesn't call the stop off. What the command prints
meanwhile is logged, heartbeats go on, and open tasks get their final lines. unspin then exits with
124, whatever the command's own code, or with 125 or 141 if the log can't be written.

**Idle time** runs from the command's last advance, or else from its start. These are advances:
- a new ordinary line, even one that's blank or repeats the last;
- a new line of the display, or a change in a line's words, figures, marks or filled bar, whether or
  not it's logged;
- a row that's added to, or repainted with more dots, and so becomes longer than it has ever been,
  as with a test runner's dots. Its length leaves out its blanks, and starts afresh when a new line
  takes its place.

These aren't: a spinner turning, a row or a block drawn again as it was, and a change only in times
or rates, such as "0:00:12", "ETA 3s" or "1.2 MB/s". Idle time knows more of those than the rest of
the log does, such as a figure with "rows/s", "Mbps", "fps" or "hours". But here "120it" is a count.

Time that unspin spends suspended, or waiting for the log's reader, isn't idle time. A suspension
that's shorter than 0.2 seconds, or a wait that's shorter than 10 ms, may still count. Any longer
delay in unspin itself is taken for a suspension.

The output can't always tell work from a hang:
- A healthy step that shows only a spinner, or nothing, is idle. So set the limit above the longest
  such step.
- A loop that prints "retrying" isn't idle, and is never stopped. Nor is one whose spinner reads as
  words or as a filled bar, or whose row shows other words between its frames.
- Whatever has the form of a time is taken for one, so a step in which only "time=00:01:07", "5m",
  "5 h/w" or "offset 3:70" moves is idle. The number in "5 s3 objects", "5 sms" or "5 h.264 files"
  is a figure, and so is a rate with no unit after it, as in "fps=30" or "speed=1.11x".
- A step is idle if only a bar that reads as a spinner moves in it. "Spinners" says which bars do.
- `--stall` may miss a stuck download under curl's default meter, whose speeds have no units and
  keep changing. It does catch one under `curl -#`.
- A row that's erased for over a second is a new line when it's drawn again.

### The terminal
**No process waits for typing at the command's terminal, or is suspended for using it,** in any
process group and with any modes. A read ends with an error, or with the end of input within 0.1
seconds. So a password prompt fails, or reads standard input.

- Standard output and standard error share the terminal, so both are in the log. But **/dev/tty
  can't be opened, so what's written there isn't logged.** Linux would suspend a process that used
  it under `timeout`. For the same reason the terminal has no foreground group, and a program that
  asks for one, as scp does, may hide its progress.
- A process that opens the terminal again, as /dev/stderr, and reads it a key at a time, may get
  NULs or a Ctrl-D before the end. It may even go on waiting, if another process changes the modes
  just as its read begins.
- A pager that's called by name shows only its first page. `less` then fails, and `more` tries its
  read again for ever.

## Known faults
- Ordinary lines with a percentage or a count may be logged late, out of order and as tasks, if the
  bars below them are only drawn again a moment later.
- Text that's made bold or underlined by overstriking, as man's is, is logged as tasks, a letter at
  a time.
- A bar with a decimal comma, as in "57,5%", may be split in two, with a false final line.
- A bar that runs past 100% or its total, or seems to, as at "1020 KiB/1.0 MiB", is split too.
- A row of tens of thousands of dots with a spinner at its end takes minutes, and holds the command
  up.
- unspin types Ctrl-D every 50 ms to end any read. If a process changes the terminal's control
  characters at that very instant, the key takes its new meaning. So it may be read as data, or
  interrupt the command if it has been made the interrupt key. On a busy machine, test/terminal.py
  sometimes fails for that reason.

## What's proved
unspin reads each frame, gives it to a line that it's following, and queues that line's entries for
the log. Most of the proofs cover only the last of those jobs. A wrong guess about a frame's line
can lose an ordinary line, a final state or a duration, with all the rules below still true.

"What a line says" is its words and figures, without decoration such as a spinner. A wording is
"folded" when it shares the next one's final line, as under "Steps". An entry is "on hold" while
unspin waits to see whether its line is drawn again.

**Ordinary lines**
- A line that's taken for ordinary is queued once, with its exact text, before anything can fold it
  away. That's only tested for a line that's printed in the place of folded wordings.

**Final states**
- When a line is judged to have ended, its last text is queued, with a duration if it's a task,
  unless the log already has what it says and its duration.
- No line is recorded as logged without its entry, and an entry on hold always has its line's
  present text.
- The compiler refuses code that forgets a line, or an entry on hold. A line can only end as above,
  be folded, or turn out to be the first half of a longer frame.
- A duration runs from the task's start to its end. If the task says it's finished, or the cursor
  has left it, it runs to its last change, or until it was replaced. Which of those two is only
  tested, and so is that folded wordings are timed from the first of them.
- A step isn't folded into the next wording, unless both have a figure of the same total that goes
  up, or stays level after going up.
- When a wording is parted from those that were folded before it, it's timed from its own start, and
  their last state is queued if the log is missing it, with a duration if it's a task. When to part
  it is only tested.

**Warnings**
- When a line is painted over, its warning is still in it, or is queued, or already was. That's only
  tested for a line that's added to and not painted over.
- A wording with a warning is never folded away.
- While a line shows the same warning as in its last entry, its repaints earn no `!` line, whatever
  else moves there.

Which lines are warnings, and which two are the same warning, are only tested. Two that differ only
in their figures may count as the same, and then one of them may be lost.

**Spinners and progress**
- An ASCII spinner's symbol, such as `|/-\`, is read as decoration, unless it's inside a word, a
  figure or quotes. A figure or an ASCII word never is, but for a lone o, O or v. That's proved for
  one piece of a line at a time. That two whole frames then say the same, or don't, is only tested.
- A frame that says the same as a line always resembles it, unless they say nothing at all. That
  it's then given to that line is only tested.
- While a line says the same as when it was last logged, it earns no progress line. If it says
  something else, it earns an entry once the interval has passed.
- A `~` line comes at least 2 seconds after the same task's previous entry, or the interval if
  that's shorter.

**Leaving progress out**
- When progress is left out, no entry with the mark `~` is written, and the rule for leaving it out
  takes no other entry. That the option turns this on, and that the rest of the log is the same, are
  only tested.
- A finished ordinary line never has only a `~` entry, apart from one in the place of folded
  wordings, as above. A `~` entry is never the first to show a warning.

**Heartbeats and the stall limit**
- A command is only judged to have stalled if a stall limit was given, every frame has been looked
  at, and that much idle time has passed since the last advance that was noticed.
- Making a heartbeat adds one entry to the queue at most, and changes no line, screen row or idle
  time. When it comes, what it names and that the written log is otherwise the same are only tested.

Noticing advances, and time that unspin spends suspended or waiting, is only tested. So it isn't
proved that a working command is never stopped. Nor is it proved that an idle one is, or with which
signals and exit code.

**The queue**
- Entries leave once each and in order. They only wait behind one that's on hold, and only one
  that's on hold can be taken back.

## What's checked at run time
unspin checks as it runs that a row has one line, that a line has one hold and one fold at most, and
that no line is left once the command has ended. If a bug broke one of those, unspin would panic,
and not lose a line silently.

## What's only tested
These jobs are only tested: decoding the terminal, working out what a line says, recognizing
figures, metrics, units and warnings, deciding which line a frame belongs to, when a line has ended
and whether an entry on hold is kept, writing the entries, and running the command. So the spec's
promises are tested, and not proved, from end to end. These tests in src/ generate their output:

| File | What it checks |
|-|-|
| advances.tests | A count is an advance before any word that only looks like units of time, and a real time isn't |
| bars.tests | A tool's block of bars: their marks, durations and final lines, and its messages and warnings |
| metrics.tests | The rule for metrics: any metric on any bar is one task with one `!` line at most, and a warning on it is kept |
| mixes.tests | Any mix of tickers, bars and messages: nothing is lost, and the log doesn't stall. Heartbeats come on time and change no other line, and the stall limit loses none. Leaving progress out loses and changes no other line |
| restarts.tests | The rules for figures that fall |
| spinners.tests | A spinner doesn't change what a line says or earn a line, and a word or a figure does change it |
| steps.tests | The rule for steps |
| units.tests | The rule for units: the log is the same as with the bare number |
| warnings.tests | A warning isn't lost to one about something else, or to the text that it runs into. The rule for tallies |
| watch.tests | A stuck display is stopped on time, whatever moves in it, and one that advances just in time isn't |
| wraps.tests | A tool that counts on its long lines wrapping |
| condenser.tests | A frame that comes in many small writes |
| rules.tests | Any cursor moves, beside another terminal emulator, and any bytes |

The scripts in test/ use real terminals, real signals, slow readers, leftover processes and large
outputs. terminal.py reads the terminal and sets its modes, from any process group and by any route.
It also checks that /dev/tty can't be opened. `stet prove --thorough` runs the proofs, and
`stet test --thorough --scripts` runs all the tests.
