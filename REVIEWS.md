# Reviews

## 2027-01-07, at 1a5793c
I ran the built program on git, cargo, curl, wget, node, man, rich and password prompts, and on
scripted bars, blocks, steps and warnings. I also tried odd arguments and limits, nohup, unspin inside
itself, a full disk, a slow non-blocking pipe, lines of several MB, and 1,500 random runs of cursor
moves. Nothing panicked, and no run with --no-progress had a `~` line. I found six bugs.

### Bugs, worst first
**1. --stall kills a command whose count is rising.**

    unspin --stall 1s sh -c 'for i in $(seq 30); do printf "\rUploaded $i s3 objects"; sleep 0.1; done'

It should run to its end and exit with 0. A figure changes ten times a second, and is no time or
rate (NOTES.md, rule 7). It logs `* stopping (idle for 1.0s): Uploaded 10 s3 objects`, and exits with
124. So do "Sent N sms", "Converted N h5 files" and "Checked N ssh hosts", but not "Uploaded N objects".

**2. Warnings that name different hosts, pages or versions are lost.**

    unspin sh -c 'for i in 1 2 3; do printf "\r\033[Kattempt 1 failed for 10.0.0.$i"; sleep 0.5; done
      printf "\r\033[Kdone\n"'

All three should be logged. SPEC.md keeps a warning that's painted over, and README.md's "Metrics"
says that whole and dotted numbers tell two warnings apart. Only 10.0.0.3 is in the log. Without the
"1", all three are. "HTTP 500 error on page N" and "download failed: 404 for libfoo 1.N" are lost
likewise, and so is the first of those on a moving bar. NOTES.md excuses a tally such as "2 failed",
but none of these counts failures.

**3. Bars with two counts lose their durations, and the last is charged for them all.**

    import time
    for e in 1, 2, 3:
        for b in range(51):
            if b: time.sleep(0.02)
            print(f"\rEpoch {e}/3: batch {b}/50", end="", flush=True)
        print()

Each bar has its own row, and its count starts again from zero. So each should get a `=` line that
says 1.0s (NOTES.md, rule 2 and "starts again"), as it does with "Epoch {e}:". The log is:

    00:00:01.1 | Epoch 1/3: batch 50/50
    00:00:02.1 | Epoch 2/3: batch 50/50
    00:00:02.1 ~ Epoch 3/3: batch 0/50
    00:00:03.1 = Epoch 3/3: batch 50/50 (took 3.0s)

If the bars share one row, the first two final states aren't logged at all.

**4. A prompt that reads a key at a time hangs.**

    unspin bash -c 'read -s -n1 -p "Password: " c </dev/tty'

It should fail at once, as it does with no terminal. NOTES.md says that a read of /dev/tty finds the
end of its input. It logged `~ Password:`, and was still waiting when I stopped it after 20 seconds.
Without -n1 it does fail at once.

**5. Text that's bold or underlined by overstriking, as man's is, is logged as tasks.**

    unspin printf 'N\bNA\bAM\bME\bE\n'

That's how man prints the heading NAME on this terminal. It's an ordinary line, so the log should be
the one line `| NAME` (SPEC.md). Before that come `= N`, `= NA` and `= NAM`, each with a duration.
`unspin man git-log` gave 584 `=` lines, and 91 `!` lines that grow a letter at a time. Only 1,701
of its 2,265 lines were logged as ordinary, though the text of each was there.

**6. A long row of dots with a spinner at its end takes minutes, and holds the command up.**

    unspin python3 -c 'for i in range(40000): print("." + "|/-\\"[i % 4], end="\b", flush=True)'

It should take about as long as the dots alone, which is 0.4 seconds. It took 28 seconds. The same
output with 80,000 dots, which is 240 KB, took 109 seconds.

### For the owner to decide
I saw each of these. README.md or NOTES.md allows most of them, but they could hurt a user.

- **Should lines after `clear` be ordinary?** Now they're taken for a repaint, which suits a dashboard
  and not a script's stages. `echo suite 1 passed; sleep 1; clear; echo suite 2 passed; sleep 3; clear;
  echo suite 3 passed` logs nothing of suite 2. A stage's "all tests passed" is also left out if the
  stage before said the same. Neither file names this limit.
- **Should any growing bar be an advance?** --stall kills a command that shows only "[▇▇▇░░░]",
  "[▒▒▒░░░]" or "[***---]" filling up, since those read as spinners. It also kills one that shows
  only "offset 3:70" rising, which reads as a time.
- **Should a measurement tell warnings apart when they aren't on a bar?** Of "upload of part 3/9
  failed", then 4/9 and 5/9, only the last is logged. So is only the second of "[WARN] disk at 91%"
  and 99%, and of "job 7 step 1 failed" and job 8, which reads as a tally.
- **Are the warning words enough?** Among several brief messages, "ECONNREFUSED db" and
  "E: no space left" were painted over and lost.
- **Should a numbered step have its own duration?** Three rows "table N: 1000 rows", each counted up
  and ended, give two `|` lines and one `=` line with the time of all three. So do three spinners
  that each end as "✔ Waiting".
- **Should any rate be a measurement?** A bar that's drawn again at 100% with "19.11batch/s" in place
  of "19.50batch/s", as tqdm's is when it closes, gets a `=` line and then a `|` line.
- **Is a question with a warning word an ordinary line?** With --no-progress, "Build failed. Retry? "
  is logged as `!` after 5 seconds, and not as `|` when its newline comes. README.md says that a
  half-written line isn't shown while it waits, and also that `!` lines stay the same.

## 2027-01-07, again, at 325331e
I looked where the review above didn't, and its bugs aren't repeated here. I ran the built program on
aws s3, xz, zstd, dd, mke2fs, e2fsck, tar, openssl, click, watch, top, less and more. I checked what
the command inherits: its signals, limits, files and environment, a relative PATH, and arguments that
aren't UTF-8. I timed 25 large outputs, such as a million lines and a block of 90 bars, and none took
2 seconds. In 2,100 random runs, messages were printed above bars that they may resemble. No
message was lost in them, but some came out of order. Nothing panicked. I found five more bugs, which
are numbered on from those above.

### Bugs, worst first
**7. Ordinary lines are logged late and out of order, as tasks.**

    unspin sh -c 'for i in 1 2 3 4 5 6 7 8; do printf "web: ${i}0%%\ndb: ${i}0%%\n"; sleep 0.2
      printf "\033[2A\033[J${i}0%% of rows checked\n${i}0%% of keys checked\n"; sleep 0.25; done'

This erases two bars, prints two messages, and draws the bars again a moment later. No message is
ever repainted, so all 16 should be `|` lines, in order (SPEC.md, and NOTES.md, rule 1). They are
without the second sleep. With it, the last six "rows" lines come at the very end, after all the
"keys" lines, and two of them also get a `~` line:

    00:00:02.9 | 70% of keys checked
    00:00:03.1 ~ 30% of rows checked
    00:00:03.3 | 80% of keys checked
    00:00:03.5 ~ 40% of rows checked
    00:00:03.6 = 30% of rows checked (took 0.2s)
    00:00:03.6 = 40% of rows checked (took 0.2s)

I also saw "[40/100] built item1006" logged after "[40/100] built item1007", above such bars.

**8. A percentage that wobbles, such as a CPU load or a hit rate, floods the log.**

    unspin sh -c 'for i in $(seq 600); do printf "\r$i files, cpu $((90 + i * 7 % 10))%%"; sleep 0.005; done'

It should be one task with one `=` line, as it is with a steady "cpu 95%". The figure stays between
90% and 99%, and NOTES.md says that one only starts again when it drops to zero, from 100%, or by 50
points. The 3.6 seconds gave 241 `=` lines, such as `= 599 files, cpu 93% (took 0.0s)`, and the last
state was logged as an ordinary line. "[N/600] cache hits 97% fN.o" gave 241 too, though its count of
a total runs on.

**9. A prompt hangs under `timeout` in a script, or after `stty sane`.**

    unspin sh -c 'timeout 10 sh -c "read x </dev/tty"; echo $?'
    unspin sh -c 'stty sane </dev/tty; read x </dev/tty; echo $?'

Each read should find the end of its input at once (NOTES.md), as it does by itself. With no terminal,
both scripts end at once. The first waited for its whole 10 seconds, and the second was still waiting
when I stopped it after 20. Python's getpass hangs under `timeout` too, and so does a read after
`reset` or `tput reset`. These read whole lines, unlike bug 4.

It isn't only prompts. `unspin sh -c 'timeout 5 watch -g -n1 date; echo $?'` had logged nothing after
20 seconds. It ends in a second without `timeout`, or with no terminal.

**10. A bar with a decimal comma gets a false final line, and the wrong duration.**

    unspin sh -c 'for i in $(seq 0 5 1000); do printf "\rLade $((i / 10)),$((i % 10))%%"; sleep 0.02; done'

That's how a German or French locale writes 57.5%. Its figure only moves on, so it should have one
`=` line that says 4.2s (NOTES.md, rule 2), as it does with a point. The log is:

    00:00:00.4 = Lade 10,0% (took 0.4s)
    00:00:02.4 ~ Lade 57,5%
    00:00:04.2 = Lade 100,0% (took 3.8s)

"Lade 0,0/20 MB" is split likewise, at 2,0.

**11. A bar that overruns its estimate is split in two.**

    unspin sh -c 'for i in $(seq 120); do printf "\rcopy $i%%"; sleep 0.02; done'

It should have one `=` line that says 2.5s, by the same rule. It logs `= copy 100% (took 2.1s)`, and
then `= copy 120% (took 0.4s)`. So does a count that runs to "120/100". A bar that's still short of
its total is split too, at "1020 KiB/1.0 MiB".

### For the owner to decide
I saw each of these too.

- **Should a pager that's called by name be kept from waiting?** `unspin sh -c 'seq 500 | less'` logs
  99 lines and then hangs, and so does `more`. With no terminal, less prints all 500 and ends. Only
  PAGER and GIT_PAGER are set, and neither file names this limit.
- **Should a line that's replaced by its result be folded?** A script prints "Installing a", waits 1.5
  seconds, moves up and writes "Installed a" over it, and so on to f. "Installing d" and "Installing e"
  aren't logged, and `= Installing f (took 4.5s)` has the time of all three. README.md's "Steps" allows
  it, since each is painted only once.
- **Should a counter that runs on at 100% be one task?** "100% N rows" gets a `=` line for every frame,
  which was 201 lines in 2 seconds. README.md's "Limits" allows it, but sets no bound.
- **Is "failed: 0" a warning?** "[N/300] ok: N, failed: 0, test_N" gave 299 lines, with the mark `!`,
  for a run in which nothing failed.
- **Should a countdown be one task?** "100/100 remaining", counted down, gets `=` lines at 100 and at
  1, and its last state is logged as an ordinary line. NOTES.md takes both drops for a new start.
