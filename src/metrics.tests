// Tries the rule that makes a metric on a bar a measurement, whatever the metric is called.
import ./frames { LonePlace, Place }
import ./logs { final_line, text_of, with_mark }
import ./playback { Pause, log_of, log_of_frames }

// For the frames of a bar that runs for 4 seconds.
fn expect_short_log(frames: [Text]) {
  log = log_of_frames(frames, 20ms)
  expect log.size <= 4 and with_mark(log, "!").size <= 1
  expect with_mark(log, "=") == [final_line(frames[199], 4s)]
}

fn training() -> List<Text> {
  List.filled_by(200, n => "train {n + 1}/200 error=0.{899 - n}")
}

test "a bar with a metric called \"error\" has a short log" { expect_short_log(training()) }

test "a bar with several metrics after colons has a short log" {
  expect_short_log(List.filled_by(200, n => {
    "{n + 1}/200 - loss: 0.{8993 - 7 * n} - mean_absolute_error: 0.{6991 - 9 * n}"
  }))
}

test "a bar whose metric has an exponent has a short log" {
  expect_short_log(List.filled_by(200, n => {
    "train {(n + 1) / 2}% [err={(899 - n) / 100}.{((899 - n) % 100).zero_pad(2)}e-05]"
  }))
}

test "a warning on a bar with a moving metric is logged once" {
  var frames = training()
  frames[69] = "train 70/200 error=0.830 warning: loss is NaN"
  log = log_of_frames(frames, 20ms)
  expect log.filter(line => line.contains(frames[69])) == ["! {frames[69]}"]
  expect log.size <= 6
  expect with_mark(log, "=") == ["= train 200/200 error=0.700 (took 4.0s)"]
}

test "codes, versions, hosts and a message's own figures tell warnings apart" {
  warnings: List<Text> = [
    "[1/9] upload failed code=403",
    "[2/9] upload failed code=500",
    "[3/9] libfoo 1.2 is deprecated",
    "[4/9] libfoo 1.3 is deprecated",
    "[5/9] unreachable: 10.0.0.1",
    "[6/9] unreachable: 10.0.0.2",
    "warning: 7/9 drift=0.5",
    "warning: 7/9 drift=0.6",
  ]

  log = log_of_frames(warnings + ["done"], 50ms)
  expect log.map(line => text_of(line)) == warnings + ["done"]
  expect log.last() == "| done"
}

// Any metric on any bar

// "#" is the progress, which ends at 100, and "@" is the metric.
table Bar      | frame: Str {
  percent      | "train #% [@]"
  count        | "#/100 - @ - 3ms/step"
  spelled      | "batch # of 100, @, done soon"
  sizes        | "# MB/100 MB @"
  metric_leads | "@ #%"
  with_others  | "#% acc=0.#1 @ val_error: 1.#"
  with_warning | "#% @ (mirror failed)"
  error_leads  | "error=0.# #/100 @ val_error: 1.#"
  with_tally   | "#% 2 failed @"
}

table Name | text: Str {
  error    | "error="
  plural   | "errors="
  spaced   | "train error: "
  compound | "mean_absolute_error: "
  calm     | "loss="
  numbered | "top5: "
  ranked   | "acc@1="
  letter   | "v="
  greek    | "ε="
}

table Notation | text: Str {
  decimal      | "0.#"
  large        | "#,000.25"
  no_zero      | ".#"
  negative     | "-#.5"
  positive     | "+#.0"
  small        | "8.#e-05"
  huge         | "#e+12"
  bare_point   | "#.e-3"
  unsigned     | "#E5"
}

type Value = Int where 0 <= it <= 999

data Run { bar: Bar, name: Name, notation: Notation, values: [Value; 12] }

// The bar rests for three frames at each figure, even at 100, while its metric goes on moving.
fn Run.frames(self) -> List<Text> {
  List.filled_by(12, n => {
    metric = @name.text + @notation.text.replace("#", "{@values[n]}")
    @bar.frame.replace("#", "{(n / 3 + 1) * 25}").replace("@", metric)
  })
}

test "a moving metric earns one warning line at most, and doesn't end its task" (
  run: Run,
  place: LonePlace,
) {
  frames = run.frames()
  log = log_of(place.drawing(frames), each(20ms, 400ms))
  expect with_mark(log, "!").size <= 1
  expect with_mark(log, "=").map(line => text_of(line)) == [frames[11]]
}

test "a task with a moving metric is timed from its first frame" (run: Run) {
  frames = run.frames()
  if frames[10] == frames[11] { return }  // A finished bar is timed to its last change.
  expect log_of_frames(frames, 200ms).last() == final_line(frames[11], 2.2s)
}

type Turn = Int where 0 <= it <= 10

test "a warning that passes over a moving metric is logged once" (
  run: Run,
  turn: Turn,
  place: LonePlace,
  pause: Pause,
) {
  var frames = run.frames()
  frames[turn] += each(" warning: loss is NaN", " timeout", " (retry 2)")
  log = log_of(place.drawing(frames), pause.length)
  shown = log.filter(line => text_of(line) == frames[turn])
  if pause is :long and turn >= 9 {
    // A bar that rests at 100% gets a final line there too.
    expect not shown.is_empty() and shown.size - with_mark(shown, "=").size <= 1
  } else {
    expect shown.size == 1
  }

  if pause is not :long {
    expect with_mark(log, "=").map(line => text_of(line)) == [frames[11]]
  }
}

// Warnings with a number that the rule leaves out, at the "#".
table Lookalike   | text: Str {
  whole           | "45% failed code=#"
  full_stop       | "45% failed code=#."
  thousands       | "45% failed bytes=#,000"
  dotted          | "45% unreachable: 10.0.0.#"
  version         | "45% failed version=1.#-rc1"
  file            | "45% missing: 1.#.tar"
  hash            | "45% failed commit=3e#abc"
  no_name         | "45% libfoo 1.# is deprecated"
  after_place     | "45% a.c:3: 1.# is deprecated"
  after_count     | "4/9: 1.# is deprecated"
  pinned          | "45% libfoo==1.# is deprecated"
  unspaced        | "45% failed libfoo:1.#"
  padded          | "45% failed drift= 1.#"
  no_bar          | "failed drift=0.#"
  no_bar_exponent | "2 failed drift=#e-05"
  message         | "error: 0.# at 45%"
  phrase_message  | "timed out: 4/9 after=0.#"
  marked_message  | "⚠ Warning: 4/9 drift=0.#"
}

test "any number that only looks like a metric tells two warnings apart" {
  (lookalike, place) = (each(Lookalike.all), each(Place.on_row, :in_block))
  texts = [1, 2, 3].map(n => lookalike.text.replace("#", "{n}"))
  logged =
    log_of(place.drawing(texts + ["done"]), each(Pause.all).length).map(line => text_of(line))
  for text in texts { expect logged.has(text) }
}

test "rows that differ only in a metric keep their own final lines when one of them goes" {
  pieces: List<Text> = [
    "lr=0.1 10%\nlr=0.2 10%\n",
    "^[2Alr=0.1 40%\nlr=0.2 50%\n",
    "^[2A^[Jlr=0.2 60%\n",
    "^[Alr=0.2 100%\n",
  ]

  expect with_mark(log_of(pieces, 200ms), "=")
    == ["= lr=0.1 40% (took 0.2s)", "= lr=0.2 100% (took 0.6s)"]
}

test "rows that differ only in a metric keep their own final lines when one is added below" {
  pieces: List<Text> = [
    "lr=0.1 10%\nlr=0.2 10%\n",
    "^[2Alr=0.1 20%\nlr=0.2 30%\n",
    "^[2Alr=0.1 30%\nlr=0.2 40%\nlr=0.3 5%\n",
    "^[3Alr=0.1 40%\nlr=0.2 50%\nlr=0.3 9%\n",
  ]

  expect with_mark(log_of(pieces, 200ms), "=")
    == ["= lr=0.1 40% (took 0.6s)", "= lr=0.2 50% (took 0.6s)", "= lr=0.3 9% (took 0.2s)"]
}

test "rows with moving metrics keep their names when one of them goes" {
  pieces: List<Text> = [
    "fold 1 10% error=0.9\nfold 2 10% error=0.8\n",
    "^[2Afold 1 40% error=0.7\nfold 2 50% error=0.6\n",
    "^[2A^[Jfold 2 60% error=0.5\n",
    "^[Afold 2 100% error=0.4\n",
  ]

  expect log_of(pieces, 200ms)[2..]
    == ["= fold 1 40% error=0.7 (took 0.2s)", "= fold 2 100% error=0.4 (took 0.6s)"]
}
