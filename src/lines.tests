import ./frames { paced, spinning }
import ./logs { with_mark }
import ./playback { log_of, no_progress_log, stamped_log, timed_log }

test "a bar gets a line at each quarter" {
  expect log_of(List.filled_by(101, n => "\rget {n}% (eta {100 - n}s)^[K"), 200ms) == [
    "~ get 9% (eta 91s)",
    "~ get 25% (eta 75s)",
    "~ get 50% (eta 50s)",
    "~ get 75% (eta 25s)",
    "= get 100% (eta 0s) (took 20.0s)",
  ]
}

test "a bar that's never at rest gets a line at each quarter" {
  log = log_of(List.filled_by(1001, n => "\rget {n / 10}%"), 20ms)
  expect log == ["~ get 10%", "~ get 25%", "~ get 50%", "~ get 75%", "= get 100% (took 20.0s)"]
}

test "a quick bar gets only its final line" {
  expect log_of(List.filled_by(101, n => "\rget {n}%"), 10ms) == ["= get 100% (took 1.0s)"]
}

test "a counter is shown once in each interval" {
  expect stamped_log(List.filled_by(70, n => ("\rread {n} rows", 1s))) == [
    "00:00:02.0 ~ read 1 rows",
    "00:00:32.0 ~ read 31 rows",
    "00:01:02.0 ~ read 61 rows",
    "00:01:10.0 = read 69 rows (took 1m10s)",
  ]
}

test "a spinner earns nothing, however long it spins" {
  expect timed_log(spinning("Linking", 3000)) == ["~ | Linking", "= \\ Linking (took 5m00s)"]
}

test "a step that lasts is a milestone, and a file name after a large count isn't" {
  steps = spinning("1/4 fetch", 32) + spinning("2/4 skip", 4) + spinning("3/4 link", 32)
  expect timed_log(steps).size == 3
  expect timed_log(spinning("[1/9] fetch", 32) + spinning("[2/9] link", 32))
    == ["~ | [1/9] fetch", "~ | [2/9] link", "= \\ [2/9] link (took 6.4s)"]
  expect timed_log(spinning("[1/90] a.c", 32) + spinning("[2/90] b.c", 32))
    == ["~ | [1/90] a.c", "= \\ [2/90] b.c (took 6.4s)"]
}

test "a task in a block is logged when it finishes, and only then" {
  last = each("✔ a", "a finished")
  pieces: List<(Text, Duration)> = [
    ("⠋ a\nb 0%\n", 1s),
    ("^[2A⠙ a\n\n", 1s),
    ("^[2A{last}^[K\n\n", 10s),
    ("^[Ab 100%\n", 10s),
  ]
  expect stamped_log(pieces)[2..]
    == ["00:00:04.0 = {last} (took 2.0s)", "00:00:14.0 = b 100% (took 12.0s)"]
}

test "a line that stays half written is shown, and then logged whole" {
  expect log_of(["checking... ", "yes\n"], 4s) == ["| checking... yes"]
  expect log_of(["checking... ", "yes\n"], 6s) == ["~ checking...", "| checking... yes"]
  expect log_of(["waiting", "\n"], 6s) == ["~ waiting"]
  expect timed_log([("Linking", 6s), ("\rDone   \n", 0s)])
    == ["~ Linking", "= Linking (took 6.0s)", "| Done"]
}

test "with progress left out, a half-written line is logged when it ends, even with nothing added" {
  expect no_progress_log([("checking... ", 6s), ("yes\n", 0s)]) == ["06.0 | checking... yes"]
  expect no_progress_log([("waiting", 6s), ("\nnext\n", 0s)]) == ["06.0 | waiting", "06.0 | next"]
  expect no_progress_log([("waiting", 6s)]) == ["06.0 | waiting"]
  expect no_progress_log([("waiting", 6s), ("\n", 1s), ("^[Awaiting\n", 1s)]) == ["06.0 | waiting"]
  expect no_progress_log([("waiting", 6s), ("\r^[K", 2s)]) == ["06.0 = waiting (took 6.0s)"]
}

test "with progress left out, a task in a block is still logged when it finishes" {
  frames = List.filled_by(100, n => (copy "^[2Aa {min(n * 4, 100)}%\nb {n}%\n", 100ms))
  expect no_progress_log(frames)
    == ["00.0 | a 0%", "00.0 | b 0%", "04.5 = a 100% (took 2.5s)", "10.0 = b 99% (took 9.9s)"]
}

test "a line that names each file in turn becomes one task" {
  expect log_of(List.filled_by(500, n => "\r^[Kf{n}.js"), 10ms) == [
    "= f0.js (took 0.0s)",
    "= f1.js (took 0.0s)",
    "= f2.js (took 0.0s)",
    "~ f203.js",
    "= f499.js (took 4.9s)",
  ]
}

test "a ticker becomes one task in a block, with a bar, or with lines printed above it" {
  expect log_of(List.filled_by(100, n => "^[Af{n}.js\n")).size == 5
  expect log_of(List.filled_by(100, n => "\r^[Kf{n}.js {n}%")) == ["= f99.js 99% (took 0.0s)"]
  log = log_of(List.filled_by(100, n => "\r^[Kok\nf{n}.js"))
  expect log.count(line => line == "| ok") == 100 and log.size == 104
}

test "a ticker keeps a warning, and a wording that lasts" {
  names = List.filled_by(10, n => "\r^[Kf{n}.js")
  expect log_of(names + ["\rwarning: x"] + names).has("! warning: x")
  expect timed_log(paced(names, 100ms) + spinning("Linking", 30) + paced(names, 100ms))
    .any(line => line.starts_with("= / Linking"))
}

test "slow stages are each a task, however many there are" {
  stages = ["Resolving", "Fetching", "Linking", "Building", "Packing"]
  log = timed_log(stages.flat_map(stage => spinning(stage, 24)))
  expect with_mark(log, "=") == stages.map(stage => "= \\ {stage} (took 2.4s)")
}

test "a row of a block keeps its task while it keeps its subject" {
  states = ["Waiting", "Downloading 1MB/9MB", "Downloading 8MB/9MB", "Verifying", "Pull complete"]
  pieces = states.map(state => "^[2A^[2K\ra1b2: {state}\r^[2B")
  expect log_of(["a1b2: Pulling\nc3d4: Exists\n"] + pieces + ["Done\n"], 200ms)
    == ["| a1b2: Pulling", "| c3d4: Exists", "= a1b2: Pull complete (took 1.0s)", "| Done"]
}

test "the last row of a block is timed to its own finish, though the cursor stays on it" {
  frames = List.filled_by(100, n => "^[A\ra {n}%\nb {min(n * 10, 100)}%")
  expect log_of(["a 0%\n"] + frames, 100ms).filter(line => line.starts_with("= b"))
    == ["= b 100% (took 1.0s)"]
}

test "bars that come and go at 0% aren't taken for a ticker" {
  expect log_of(List.filled_by(10, n => "\rget f{n} 0%")).size == 10
  expect log_of(List.filled_by(10, n => "\rget f{n} 0% {n + 1}/5000"))
    == ["= get f9 0% 10/5000 (took 0.0s)"]
}
