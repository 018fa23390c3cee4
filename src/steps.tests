// Tries the rule that makes a wording a step: it stays for a quarter of a second, and is repainted.
import ./frames { Place, spinner, spinning }
import ./logs { final_line, text_of, with_mark, without_progress }
import ./playback { log_of, timed_log }

test "each of six short steps gets its own final line" {
  steps = ["fetch", "unpack", "configure", "compile", "link", "install"]
  expect timed_log(steps.flat_map(step => spinning(step, 10)) + [("\n", 0s)])
    == steps.map(step => "= / {step} (took 1.0s)")
}

test "each of six counters keeps its total" {
  tables = ["users", "orders", "items", "carts", "prices", "stock"]
  frames = tables.flat_map(name => List.filled_by(10, n => "\r^[K{name}: {n + 1}00 rows"))
  expect log_of(frames + ["\n"], 100ms) == tables.map(name => "= {name}: 1000 rows (took 1.0s)")
}

test "the steps after a run of file names aren't charged for it" {
  files = List.filled_by(500, n => ("\r^[K{spinner(n)} reading f{n}.py", 10ms))
  log = timed_log(files + spinning("linking", 10) + spinning("packing", 10) + [("\n", 0s)])
  expect without_progress(log) == [
    "= | reading f0.py (took 0.0s)",
    "= / reading f1.py (took 0.0s)",
    "= - reading f2.py (took 0.0s)",
    "= \\ reading f499.py (took 4.9s)",
    "= / linking (took 1.0s)",
    "= / packing (took 1.0s)",
  ]
}

test "a count that runs on is one task, while its words change" {
  frames = List.filled_by(40, n => n + 1).flat_map(n => spinning("[{n}/40] Building f{n}.o", 3))
  expect without_progress(timed_log(frames + [("\n", 0s)]))
    == ["= - [40/40] Building f40.o (took 12.0s)"]
}

test "a figure that runs on is one task, wherever it stands and however long each wording stays" {
  figure = each("[N/90]", "N%", "0% N/90")
  (frames, took) = each((1, "4.0s"), (3, "12.0s"), (30, "2m00s"))
  texts = List.filled_by(40, n => "Building fN.o {figure}".replace("N", "{n + 1}"))
  expect without_progress(timed_log(texts.flat_map(text => spinning(text, frames))))
    == ["= {spinner(frames - 1)} {texts[39]} (took {took})"]
}

test "a bar that's gone doesn't run on into one that's later drawn on its row" {
  pieces: List<Text> = ["a 1%\n", "^[Aa 9%\n", "^[Ab 0%\n", "^[Ab 100%\n", "^[A^[Kc 20%\n"]
  expect log_of(pieces).has("= a 9% (took 0.0s)")
}

test "a bar that's gone doesn't run on into one that moves up to its row" {
  pieces: List<Text> = [
    "a 0%\nb 0%\n",
    "^[2Aa 9%\nb 100% error\n",
    "^[2A^[Jb 100%\n",
    "^[Ab 100% done\n",
  ]

  expect log_of(pieces).has("= a 9% (took 0.0s)")
}

test "a bar that's gone doesn't run on into one that's added below the bars that were below it" {
  message = each("", "ok\n")
  pieces: List<Text> = [
    "a 0%\nb 0%\n",
    "^[2Aa 20%\nb 0%\n",
    "^[2A^[J{message}b 0%\nc 30%\n",
    "^[2Ab 0%\nc 40%\n",
  ]

  expect with_mark(log_of(pieces, 200ms), "=") == ["= a 20% (took 0.4s)", "= c 40% (took 0.2s)"]
}

test "a figure that stands still, starts again or has another total doesn't run on" {
  (first, second) = each(("50%", "50%"), ("50%", "10%"), ("3/5", "4/9"), ("5/5", "5/5"))
  expect timed_log(spinning("fetch {first}", 10) + spinning("unpack {second}", 10))
    == ["= / fetch {first} (took 1.0s)", "= / unpack {second} (took 1.0s)"]
}

test "a bar that goes back to zero keeps its final state, wherever it had got to" {
  (figure, reached) = (each("N%", "N/100", "N MB/100 MB", "N% (N/100)"), each(2..=100))
  (name, place) = (each("get", "a1b2:"), each(Place.on_row, :in_block))
  texts = [1, reached, 0, 100].map(n => "{name} {figure.replace("N", "{n}")}")
  log = log_of(place.drawing(texts), 200ms)
  expect with_mark(log, "=").map(line => text_of(line)) == [texts[1], texts[3]]
}

test "a percentage that has moved runs on through the wordings that share a figure" {
  frames = List.filled_by(40, n => n).flat_map(n => spinning("f{n}.o {(n + 3) / 4 + 1}%", 3))
  expect without_progress(timed_log(frames)) == ["= - f39.o 11% (took 12.0s)"]
}

test "a wording that comes back isn't charged for the step in between" {
  expect timed_log(spinning("link", 10) + spinning("check", 5) + spinning("link", 10))
    == ["= / link (took 1.0s)", "= | check (took 0.5s)", "= / link (took 1.0s)"]
}

test "a step goes on after a warning, or a frame too brief to be seen" {
  between = each((copy "\r^[Kwarning: slow", 500ms), (copy "\r^[K|", 1ms))
  log = timed_log(spinning("link", 10) + [between] + spinning("link", 10))
  expect log.count(line => line.contains("link") and line.starts_with("=")) == 1
}

// Blocks

// A block whose rows all spin, 100ms a frame. Each phase has a number of frames, and the rows.
fn block(phases: [(Size, List<Text>)]) -> List<(Text, Duration)> {
  frames = phases.flat_map(((count, rows)) => List.filled(count, rows))
  List.filled_by(frames.size, n => {
    rows = frames[n].map(row => "^[K{spinner(n)} {row}\n").join("")
    (if n == 0 { rows } else { "^[{frames[n - 1].size}A{rows}" }, 100ms)
  })
}

test "a step in a block isn't charged to the next one with the same verb" {
  pieces = block([
    (50, ["Compiling parser", "Testing lexer"]),
    (10, ["Compiling codegen", "Testing lexer"]),
  ])

  expect with_mark(timed_log(pieces), "=") == [
    "= / Compiling parser (took 5.0s)",
    "= \\ Compiling codegen (took 0.9s)",
    "= \\ Testing lexer (took 5.9s)",
  ]
}

test "a row that keeps its label is one task" {
  downloads = List.filled_by(9, n => ("^[A^[Ka1b2: Downloading {n + 1}0%\n", 100ms))
  expect timed_log([("a1b2: Waiting\n", 500ms)] + downloads + [("^[A^[Ka1b2: Pull complete\n", 0s)])
    == ["| a1b2: Waiting", "= a1b2: Pull complete (took 1.4s)"]
}

test "a label is the name before a colon, whatever comes after it" {
  (first, second) = each(
    ("worker 1: fetching", "worker 1: building"),
    ("a1b2: Downloading 90%", "a1b2: Extracting 10%"),
    ("a1b2: Downloading 90%", "a1b2:"),
    ("Downloading", "Downloading 10%"),
  )

  expect with_mark(timed_log(block([(5, [first]), (5, [second])])), "=")
    == ["= / {second} (took 0.9s)"]
}

test "a row is a new task if it has no label or another one, or if its bar starts again" {
  (first, second) = each(
    ("step 1: fetching", "step 2: building"),
    ("get http://a", "get http://b"),
    ("test std::io", "test std::net"),
    (":: fetching", ":: building"),
    ("epoch: 90%", "epoch: 10%"),
  )

  expect with_mark(timed_log(block([(5, [first]), (5, [second])])), "=")
    == ["= | {first} (took 0.5s)", "= / {second} (took 0.4s)"]
}

test "two rows that go through the same step each keep their own time" {
  (before, together, after) = (each(3..6), each(3..6), each(3..6))
  rows = each((0, 1), (1, 0))
  phases: List<(Size, List<Text>)> = [
    (before, ["fetch", "wait"]),
    (together, ["fetch", "fetch"]),
    (after, ["build", "fetch"]),
    (1, ["build", "pack"]),
  ]

  log = timed_log(block(phases.map(((count, texts)) => (count, [texts[rows.0], texts[rows.1]]))))
  expect with_mark(log, "=").filter(line => line.contains("fetch")) == [
    final_line("{spinner(before + together - 1)} fetch", 100ms * (before + together)),
    final_line("{spinner(before + together + after - 1)} fetch", 100ms * (together + after)),
  ]
}

test "a counter that rests in a block isn't charged for the wait" {
  frames = List.filled_by(30, n => "^[2Aa: {min(n, 5)} rows\nb: {n} rows\n")
  expect with_mark(log_of(frames + ["^[2A^[JDone\n"], 100ms), "=")
    == ["= a: 5 rows (took 0.5s)", "= b: 29 rows (took 2.9s)"]
}

test "a resting counter isn't charged for the time until a warning covers it, if it comes back" {
  frames: List<Text> = ["a: 1 rows", "a: 5 rows", "a: 5 rows", "warning: slow", "a: 5 rows"]
  expect with_mark(log_of(frames.map(frame => "^[A^[K{frame}\n"), 500ms), "=")
    == ["= a: 5 rows (took 0.5s)"]
}

// Any run of wordings on one row

table Name | text: Str {
  parser   | "Compiling parser"
  codegen  | "Compiling codegen"
  link     | "link"
  file     | "f#.c"
}

table Pace | length: Duration {
  blur     | 10ms
  usual    | 100ms
  eighth   | 125ms
  slow     | 400ms
  crawl    | 2.5s
}

type Motion = spins | counts
type Frames = Int where 1 <= it <= 5
data Wording { name: Name, motion: Motion, frames: Frames, pace: Pace }

fn Wording.stay(self) -> Duration { @pace.length * @frames }

fn Wording.is_step(self) -> Bool { @frames > 1 and @stay() >= 250ms }

// Every frame of the wording at this index has its tag, and no other frame does.
fn Wording.tag(self, index: Size) -> Text { "{@name.text} (#)".replace("#", "{index}") }

fn Wording.frame(self, index: Size, turn: Size) -> Text {
  match @motion {
    :spins => "{spinner(turn)} {@tag(index)}"
    :counts => "{@tag(index)} {turn}"
  }
}

// A name that's drawn twice running would be one wording, so the second is left out.
fn row_of(files_before: Bool, drawn: [Wording]) -> List<Wording> {
  file = Wording { name: :file, motion: :spins, frames: 1, pace: :blur }
  var row = List.filled(if files_before { 6 } else { 0 }, file)
  for wording in drawn {
    if wording.name is :file or row.last()?.name != wording.name { row.push(wording) }
  }

  row
}

// What's printed for a frame, which is put in place of the "@".
table Layout  | frame: Str {
  plain       | "\r^[K@"
  below_lines | "\r^[Kok\n@"
  in_halves   | "\r^[K@"
}

fn Layout.pieces(self, text: Str, pause: Duration) -> List<(Text, Duration)> {
  output = @frame.replace("@", text)
  if self is not :in_halves { return [(output, pause)] }

  half = output.size - text.size / 2
  [(output[..half], 0s), (output[half..], pause)]
}

test "every step has one final line, with its last state and its own duration" (
  layout: Layout,
  files_before: Bool,
  drawn: List<Wording>,
) {
  wordings = row_of(files_before, drawn)
  var pieces = List<(Text, Duration)>(), expected = List<Text>(), tags = List<Text>()
  for index, wording in wordings {
    for turn in 0..wording.frames {
      pieces += layout.pieces(wording.frame(index, turn), wording.pace.length)
    }

    if wording.is_step() {
      tags.push(wording.tag(index))
      expected.push(final_line(wording.frame(index, wording.frames - 1), wording.stay()))
    }
  }

  expect with_mark(timed_log(pieces), "=").filter(line => tags.any(tag => line.contains(tag)))
    == expected
}

test "a step is kept whole when its ticker's progress falls due in the middle of a frame" {
  files = List.filled_by(20, n => (copy "\r^[Kf{n}.c", 100ms))
  step: List<(Text, Duration)> = [
    ("\r^[K| linking", 50ms),
    ("\r^[K/ linking", 50ms),
    ("\r^[K- lin", 300ms),
    ("king", 100ms),
  ]

  expect timed_log(files + step).last() == "= - linking (took 0.5s)"
}

// The same in each row of a block

table Redraw  | start: Str {
  overwrite   | ""
  erase_below | "^[J"
}

// Each row has names of its own, since a wording that two rows share may be one line that moved.
fn in_row(text: Str, row: Size) -> Text { text.replace(" (", " row{row} (") }

// The frames of each row, and the tag and the final line of each step.
data Block { rows: List<List<Text>> = [], tags: List<Text> = [], finals: List<Text> = [] }

fn Block.new(pace: Pace, files_before: Bool, drawn: [List<Wording>]) -> Block {
  var made = Block {}
  for row, wordings in drawn {
    var frames = List<Text>()
    for index, drawn_wording in row_of(files_before, wordings) {
      wording = Wording { ..drawn_wording, pace }
      frames += List.filled_by(wording.frames, turn => in_row(wording.frame(index, turn), row))
      if wording.is_step() {
        made.tags.push(in_row(wording.tag(index), row))
        made.finals.push(final_line(frames[frames.size - 1], wording.stay()))
      }
    }

    made.rows.push(frames + ["end of row{row}"])
  }

  made
}

fn Block.length(self) -> Size { max(@rows[0].size, @rows[1].size) }

fn Block.frame(self, n: Size) -> Text {
  @rows.map(row => "^[K{row[min(n, row.size - 1)]}\n").join("")
}

fn Block.expect_steps_in(self, log: [Text]) {
  expect with_mark(log, "=").filter(line => @tags.any(tag => line.contains(tag))).sorted()
    == @finals.sorted()
}

test "every step in a block has one final line, with its last state and its own duration" (
  redraw: Redraw,
  pace: Pace,
  files_before: Bool,
  drawn: [List<Wording>; 2],
) {
  shown = Block(pace, files_before, drawn)
  var pieces = List<(Text, Duration)>()
  for n in 0..shown.length() {
    if n > 0 { pieces.push(("^[2A{redraw.start}", 0s)) }
    pieces.push((shown.frame(n), pace.length))
  }

  shown.expect_steps_in(timed_log(pieces))
}

// Ordinary lines around such a block

table Message | text: Str {
  plain       | "said"
  same_verb   | "Compiling said"
  measured    | "said 80%"
  note        | "note: said"
  warning     | "warning: said"
}

// What's printed with a frame. A line above the block stays, and the next frame wipes out the
// warning below it.
type Extra = nothing | above(Message) | warning_below

test "a line that's printed once appears once, in order, as an ordinary line" (
  pace: Pace,
  files_before: Bool,
  drawn: [List<Wording>; 2],
  extras: List<Extra>,
) {
  shown = Block(pace, files_before, drawn)
  var pieces = List<(Text, Duration)>(), expected = List<Text>(), height = 0
  for n in 0..shown.length() {
    var output = shown.frame(n)
    erase = "^[A".repeat(height) + "^[J"
    height = 2
    match extras.get(n) else :nothing {
      :nothing => {}
      :above(message) => {
        expected.push(message.text.replace("said", "said{n}"))
        output = "{expected[expected.size - 1]}\n{output}"
      }
      :warning_below => {
        expected.push("warning: said{n}")
        output += "warning: said{n}\n"
        height = 3
      }
    }

    pieces.push((erase + output, pace.length))
  }

  log = timed_log(pieces)
  expect log.filter(line => line.contains("said")) == expected.map(text => "| {text}")
  shown.expect_steps_in(log)
}

// A fold keeps entries on hold, and one that was never settled would stop the log for good.
table Stroke  | text: Str {
  file        | "\r^[Kf#.c"
  block_file  | "^[A^[Kf#.c\n"
  block_files | "^[2A^[Jf#.c\ng#.c\n"
  running_on  | "^[A^[Kf#.c #/999\n"
  label       | "^[A^[Ka1b2: f#\n"
  count       | "^[A^[Klink #\n"
  same        | "^[A^[Klink\n"
  unfinished  | "^[A^[Kf#.c"
  more        | " #"
  warning     | "^[A^[Kwarning: #\n"
  newline     | "\n"
  erase       | "^[A^[J"
}

test "the log goes on after any mix of wordings" (strokes: List<(Stroke, Pace)>) {
  pieces = List.filled_by(strokes.size, n => {
    (strokes[n].0.text.replace("#", "{n}"), strokes[n].1.length)
  })

  log = timed_log(pieces + [("\n^[Jthe end\n", 10s), ("later\n", 0s)])
  expect log.count(line => line == "| the end") == 1
  expect log.count(line => line == "| later") == 1
}
