// Tries the rule that makes a wording a step: it stays for a quarter of a second, and is repainted.
import ./playback { log_of, timed_log }

fn spinner(turn: Size) -> Char { Char(`|/-\`[turn % 4]) }

// Frames that spin on the cursor's row, 100ms apart.
fn spinning(text: Str, frames: Size) -> List<(Text, Duration)> {
  List.filled_by(frames, n => ("\r^[K{spinner(n)} {text}", 100ms))
}

fn without_progress(log: [Text]) -> List<Text> { log.filter(line => not line.starts_with("~")) }

test "each of six short steps gets its own final line" {
  steps = ["fetch", "unpack", "configure", "compile", "link", "install"]
  expect timed_log(steps.flat_map(step => spinning(step, 10)) + [("\n", 0s)])
    == steps.map(step => "= / {step} (took 1.0s)")
}

test "each of six counters keeps its total" {
  tables = ["users", "orders", "items", "carts", "prices", "stock"]
  frames = tables.flat_map(name => List.filled_by(10, n => "\r^[K{name}: {n + 1}00 rows"))
  expect log_of(frames + ["\n"], 100ms) == tables.map(name => "= {name}: 1000 rows (took 1.0s)")
}

test "the steps after a run of file names aren't charged for it" {
  files = List.filled_by(500, n => ("\r^[K{spinner(n)} reading f{n}.py", 10ms))
  log = timed_log(files + spinning("linking", 10) + spinning("packing", 10) + [("\n", 0s)])
  expect without_progress(log) == [
    "= | reading f0.py (took 0.0s)",
    "= / reading f1.py (took 0.0s)",
    "= - reading f2.py (took 0.0s)",
    "= \\ reading f499.py (took 4.9s)",
    "= / linking (took 1.0s)",
    "= / packing (took 1.0s)",
  ]
}

test "a count that runs on is one task, while its words change" {
  frames = List.filled_by(40, n => n + 1).flat_map(n => spinning("[{n}/40] Building f{n}.o", 3))
  expect without_progress(timed_log(frames + [("\n", 0s)]))
    == ["= - [40/40] Building f40.o (took 12.0s)"]
}
