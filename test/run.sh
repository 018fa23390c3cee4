#!/bin/sh
# Runs real commands under the built program, $PROGRAM. It runs in an empty folder.
set -eu

# Runs a command, saves what it prints in the files out and err, and checks its exit code.
expect_exit() {
  expected_code=$1
  shift
  code=0
  "$@" > out 2> err || code=$?
  if [ "$code" != "$expected_code" ]; then
    echo "$*: expected exit code $expected_code, but got $code: $(cat err)"
    exit 1
  fi
}

expect_text() {
  grep -qF -- "$2" "$1" || { echo "expected '$2' in $1, but got: $(cat "$1")"; exit 1; }
}

# Prints the last log without its stamps.
entries() {
  cut -d ' ' -f 2- out
}

# Both outputs are on a terminal of the size that was asked for, and it starts no pager.
expect_exit 0 "$PROGRAM" -w 77 sh -c 'test -t 1 && test -t 2 && stty size <&1 && echo "$PAGER"'
expect_text out '100 77'
expect_text out 'cat'

# The command isn't in the background, where git and others would hide their progress. Its terminal
# has no job control, and it doesn't lead a session.
expect_exit 1 "$PROGRAM" python3 -c 'import os; os.tcgetpgrp(1)'
expect_text out 'Inappropriate ioctl'
expect_exit 0 "$PROGRAM" python3 -c 'import os; os.setpgrp()'

# It can't open /dev/tty, so a question there fails before it reads.
expect_exit 1 timeout 20 "$PROGRAM" bash -c 'read answer < /dev/tty'
expect_text out '/dev/tty: No such device or address'

# It can open its terminal again by other names.
expect_exit 0 timeout 20 "$PROGRAM" stty -F /dev/stdout -echo
expect_exit 0 "$PROGRAM" sh -c 'echo again > /dev/stderr'
expect_text out '| again'

# It gets unspin's environment, with a few changes, and none of the variables that mark its copies.
expect_exit 0 env COLUMNS=50 LINES=9 TERM=dumb GIT_PAGER=less KEPT=yes "$PROGRAM" env
changed=$(entries | grep -E '^\| ((COLUMNS|LINES|TERM|GIT_PAGER|KEPT)=|UNSPIN_)' | sort | tr '\n' ' ')
test "$changed" = '| GIT_PAGER=cat | KEPT=yes | TERM=xterm '

# It gets unspin's other open files.
expect_exit 0 "$PROGRAM" sh -c 'echo side >&3; echo main' 3> side
test "$(entries)" = '| main'
echo side | cmp - side

# It may be unspin.
expect_exit 0 "$PROGRAM" "$PROGRAM" printf '[%s]\n' -- -w
expect_text out '| 00:00:'
expect_text out '[--]'

# An option after the command is the command's.
expect_exit 0 "$PROGRAM" echo --no-progress
test "$(entries)" = '| --no-progress'

# Input reaches the command untouched, and a question on the terminal doesn't hang.
printf 'a\003\004\r\nb' > in
expect_exit 0 "$PROGRAM" sh -c 'cat > copy' < in
cmp in copy
expect_exit 1 timeout 20 "$PROGRAM" bash -c 'read answer < /dev/stderr'
expect_exit 1 timeout 20 "$PROGRAM" bash -c 'read -s -n1 answer < /dev/stderr'

expect_exit 3 "$PROGRAM" sh -c 'echo oops >&2; exit 3'
expect_text out oops
expect_exit 137 "$PROGRAM" sh -c 'kill -9 $$'
expect_exit 127 "$PROGRAM" no-such-command
expect_text err 'command not found'
expect_exit 126 "$PROGRAM" ./in
chmod +x in
expect_exit 126 "$PROGRAM" ./in
expect_text err 'has no #! line'
expect_exit 125 sh -c '"$PROGRAM" echo hello > /dev/full'
expect_text err 'the log is incomplete'

# A command that closes its output is still waited for.
expect_exit 4 "$PROGRAM" sh -c 'exec >&- 2>&-; sleep 0.3; exit 4'

# A process that the command leaves running is neither waited for nor killed.
expect_exit 0 timeout 20 "$PROGRAM" sh -c 'sleep 30 & echo $! > pid'
grep -q '^State:.*sleeping' "/proc/$(cat pid)/status"
kill "$(cat pid)"

# Nor is one that never stops printing.
chatter='import os, time
while True: os.write(1, b"."); time.sleep(0.0001)'
expect_exit 0 timeout -s KILL 10 "$PROGRAM" sh -c 'trap "" HUP; python3 -c "$1" 2>&- & sleep 0.5' sh "$chatter"

# A script that prints through tee loses nothing when it ends first.
expect_exit 0 "$PROGRAM" bash -c 'exec > >(tee copy); seq 20000; echo last'
expect_text out '| last'
expect_text copy last
