import ./logs { without_progress }
import ./playback { live_log, log_of, stamped_log, timed_log }

test "a repainted line leaves its final state and its duration" {
  expect stamped_log([("\r| Working", 500ms), ("\r/ Working", 700ms), ("\r✔ Working\nnext\n", 0s)])
    == ["00:00:01.2 = ✔ Working (took 1.2s)", "00:00:01.2 | next"]
}

test "a final state is kept, however the line ends" {
  ending = each("", "\n", "\r", "\r^[K", "\r       \r", "^[2J", "^[?1049l")
  expect timed_log([("\rget 10%", 300ms), ("\rget 60%{ending}", 0s)]) == ["= get 60% (took 0.3s)"]
}

test "a line that's written in pieces is still ordinary" {
  expect log_of(["chec", "king... ", "yes", "\r", "\n"], 500ms) == ["| checking... yes"]
}

test "a line that's written on a row that was left blank for it is ordinary" {
  expect log_of(["\n^[A", "^[2Cone\n"], 200ms) == ["|", "|   one"]
}

test "a line that's reused for other work is another task" {
  expect log_of(
    ["\rget 0%", "\rget 100%", "\r^[Kget 0%", "\rget 70%", "\r^[Kunpack", "\rDone  \n"],
    500ms,
  ) == ["= get 100% (took 0.5s)", "= get 70% (took 1.0s)", "= unpack (took 0.5s)", "| Done"]
}

test "a bar that starts again before it's half way is another task" {
  expect log_of(["\rget 20%", "\rget 40%", "\r^[Kget 0%", "\rget 100%\n"], 200ms)
    == ["= get 40% (took 0.4s)", "= get 100% (took 0.2s)"]
}

test "a bar stays one task while lines are printed above it" {
  pieces: List<Text> = [
    "Building 1/3: a\r",
    "^[Kok\nBuilding 2/3: b\r",
    "^[Kok\n",
    "Building 3/3: c\r",
    "^[KFinished\n",
  ]
  expect log_of(pieces, 300ms) == ["| ok", "| ok", "= Building 3/3: c (took 1.2s)", "| Finished"]
}

test "a bare spinner doesn't take the lines that are printed over it" {
  expect log_of(["⠋", "\r^[K\{\n", "⠙", "\r^[K-----\n", "⠹", "\r^[K"], 200ms)
    == ["| \{", "| -----", "= ⠹ (took 1.0s)"]
}

test "each line of a block is its own task, and its headings appear once" {
  pieces: List<Text> = [
    "Files\n\na 0%\nb 0%\n",
    "^[4AFiles\n\na 100%\nb 30%\n",
    "^[4AFiles\n\na 100%\nb 100%\nDone\n",
  ]

  expect log_of(pieces, 400ms) == [
    "| Files",
    "|",
    "| a 0%",
    "| b 0%",
    "= a 100% (took 0.4s)",
    "= b 100% (took 0.8s)",
    "| Done",
  ]
}

test "tasks are followed as their block moves down and shrinks" {
  erase = each("^[J", "")
  pieces: List<Text> = [
    "worker 1 0%\nworker 2 0%\n",
    "^[2A{erase}note^[K\nworker 1 50%\nworker 2 10%\n",
    "^[2A{erase}note^[K\nworker 1 90%\nworker 2 20%\n",
    "^[2A{erase}worker 2 95%\n^[K",
    "^[1A{erase}worker 2 100%\n",
  ]

  expect log_of(pieces, 200ms) == [
    "| worker 1 0%",
    "| worker 2 0%",
    "| note",
    "| note",
    "= worker 1 90% (took 0.4s)",
    "= worker 2 100% (took 0.8s)",
  ]
}

test "a status line at the bottom isn't ended by the lines that scroll above it" {
  status = "^7^[100;1HProgress: "
  expect timed_log([
    ("^[1;99r{status}1%^8", 100ms),
    ("{status}9%^8" + "x\n".repeat(150), 1.5s),
    ("{status}12%^8", 0s),
  ]).filter(line => line != "| x") == ["| Progress: 1%", "= Progress: 12% (took 1.6s)"]
}

test "a task that scrolls out of reach is logged in its place" {
  log = log_of(["a 0%\n", "^[Aa 5%\n" + "x\n".repeat(300)], 100ms)
  expect log == ["| a 0%", "= a 5% (took 0.1s)"] + List<Text>.filled(300, "| x")
}

test "thousands of tasks at once all leave their final states" {
  output = List.filled_by(1000, n => "\rget f{n} 0%\rget f{n} 100%").join("")
  expect log_of([output]) == List.filled_by(1000, n => "= get f{n} 100% (took 0.0s)")
}

test "a pause in the middle of a frame doesn't split its task" {
  rest = "\r^[KBuilding 1200/2000: b\r^[KBuilding 2000/2000: c"
  cut = each(0..rest.size)
  expect timed_log([("Building 1100/2000: a" + rest[..cut], 300ms), (rest[cut..], 0s)])
    == ["= Building 2000/2000: c (took 0.3s)"]
}

test "a warning that's printed once isn't taken for one that was painted over" {
  (first, second) = each(
    ("warning: slow mirror", "warning: unused x"),
    ("warning: slow mirror", "warning: slow mirror"),
    ("warning: disk 91% full", "warning: disk 92% full"),
  )

  expect timed_log([
    ("get 10%\n{first}\n", 500ms),
    ("^[2A^[Jget 20%\n", 200ms),
    ("^[A^[Jok\n{second}\nget 30%\n", 500ms),
    ("^[A^[Jget 100%\n", 0s),
  ]) == ["| get 10%", "| {first}", "| ok", "| {second}", "= get 100% (took 1.2s)"]
}

test "a message that's printed once isn't taken for one with its level whose row it takes" {
  level = each("warning", "error[E1]", "npm WARN x", "DeprecationWarning", "note", "INFO")
  expect log_of(["{level}: slow mirror\n", "^[A^[K{level}: unused x\n"], 200ms)
    == ["| {level}: slow mirror", "| {level}: unused x"]
}

test "a warning that's printed again after another on its row is logged again" {
  texts = ["warning: slow mirror", "warning: unused x", "warning: slow mirror"]
  expect log_of(texts.map(text => "^[A^[K{text}\n"), 200ms) == texts.map(text => "| {text}")
}

test "a line that's printed in place of a ticker in a block is ordinary" {
  files = List.filled_by(9, n => "^[A^[Kf{n}.js\n")
  expect log_of(files + ["^[A^[KDone\n", "next\n"], 100ms).last_items(3)
    == ["= f8.js (took 0.6s)", "| Done", "| next"]
}

test "a line that's printed in place of a bar in a block is ordinary, though its figure is higher" {
  bar: List<Text> = ["get 10%\n", "^[Aget 30%\n", "^[A^[Kcoverage 80%\n"]
  expect log_of(bar, 200ms) == ["| get 10%", "= get 30% (took 0.4s)", "| coverage 80%"]
  expect log_of(bar + ["get 100%\n"], 200ms)
    == ["| get 10%", "| coverage 80%", "= get 100% (took 0.6s)"]
}

test "what's added to a line that took a ticker's place isn't lost" {
  files = List.filled_by(9, n => "^[A^[Kf{n}.js\n")
  expect log_of(files + ["^[A^[Klink\n", "^[Alink", " failed\n"], 200ms).last_items(2)
    == ["= f8.js (took 1.2s)", "| link failed"]
}

test "a folded line that finishes while it stands doesn't hold up the log" {
  files = List.filled_by(9, n => (copy "^[A^[Kf{n}.js\n", 100ms))
  rest: List<(Text, Duration)> = [
    ("^[A^[Klink\n", 200ms),
    ("^[Alink", 200ms),
    (" ✔", 3s),
    ("\nnext\n", 2s),
  ]
  expect live_log(files + rest).last() == "| next"
}

test "a folded line that's drawn again and left half written doesn't hold up the log" {
  files = List.filled_by(9, n => (copy "^[A^[Kf{n}.js\n", 100ms))
  rest: List<(Text, Duration)> = [("^[A^[Klink\n", 200ms), ("^[Alink", 200ms), (" more", 40s)]
  expect live_log(files + rest).last_items(2) == ["= f8.js (took 0.6s)", "~ link more"]
}

test "a ticker in a block stays short while lines are printed above it" {
  pause = each(0s, 150ms)
  pieces =
    List.filled_by(100, n => n).flat_map(n => [(copy "^[A^[Jok\n", pause), ("f{n}.js\n", 50ms)])
  log = timed_log([("start\n", 0s)] + pieces + [("^[A^[JDone\n", 0s)])
  expect log.count(line => line == "| ok") == 100 and log.last() == "| Done"
  expect log.count(line => line.contains(".js")) <= 5
  expect log.any(line => line.starts_with("= f99.js"))
}

test "a row of a block is one task while its count runs on" {
  (frames, took) = each((1, "3.9s"), (3, "11.9s"))
  pieces = List.filled_by(40 * frames, n => {
    "^[A^[K{if n % 2 == 0 { "|" } else { "/" }} f{n / frames}.o {n / frames + 1}/90\n"
  })

  expect without_progress(log_of(pieces, 100ms))
    == ["| | f0.o 1/90", "= / f39.o 40/90 (took {took})"]
}
