// Tries the rule that a number with a unit, after "=", counts as the bare number would.
import ./frames { LonePlace, spinner }
import ./logs { final_line, text_of, with_mark, without_progress }
import ./playback { Pause, log_of, log_of_frames }

// For ten frames that stay for half a second each.
fn expect_one_task(frames: [Text]) {
  log = log_of_frames(frames, 500ms)
  expect without_progress(log) == [final_line(frames[9], 5s)]
}

test "an encode is one task while its speed moves" {
  expect_one_task(List.filled_by(10, n => "frame={n + 1}00 speed=1.{11 + n}x"))
}

test "an encode is one task while its padded figures all move" {
  expect_one_task(List.filled_by(10, n => {
    (frame, size) = ("{120 * (n + 1)}".pad_start(5), "{256 * (n + 1)}".pad_start(6))
    "frame={frame} size={size}kB bitrate= {411 + n}.4kbits/s speed=  {11 + n}x"
  }))
}

test "a hash after an equals sign is a word, so a new one begins a new task" {
  frames = List.filled_by(20, n => {
    "{spinner(n)} fetch commit={if n < 10 { "3fa9bc" } else { "7de210" }}"
  })

  expect with_mark(log_of_frames(frames, 100ms), "=")
    == [final_line(frames[9], 1s), final_line(frames[19], 1s)]
}

// Any unit on any line

// "#" is the frame's number, and "@" is the figure.
table Wording      | frame: Str {
  alone            | "speed=@"
  counter          | "frame=# speed=@ q=28.0"
  padded           | "frame=# speed=   @, eta 0:0#"
  bar              | "encode #0% speed=@"
  finished         | "encode 100% speed=@"
  bar_with_warning | "#/20 error=@"
  warning          | "upload failed code=@"
  tally            | "2 failed speed=@"
}

table Notation | text: Str {
  whole        | "#"
  decimal      | "1.#"
  negative     | "-#.5"
  thousands    | "#,000"
}

table Unit         | text: Str {
  times            | "x"
  bits             | "kbits/s"
  frames           | "fps"
  tokens           | "tok/s"
  capitals         | "MHz"
  foreign          | "µs"
  like_a_time      | "msg"
  like_an_exponent | "ev/s"
}

type Value = Int where 1 <= it <= 99

test "a number with a unit after an equals sign gives the same log as the bare number" (
  wording: Wording,
  notation: Notation,
  unit: Unit,
  place: LonePlace,
  pause: Pause,
  values: [Value; 9],
) {
  bare = logged_with("", wording, notation, place, pause, values)
  log = logged_with(unit.text, wording, notation, place, pause, values)
  expect log.map(line => line.replace(unit.text, "")) == bare
}

fn logged_with(
  unit: Str,
  wording: Wording,
  notation: Notation,
  place: LonePlace,
  pause: Pause,
  values: [Value],
) -> List<Text> {
  texts = List.filled_by(values.size, n => {
    figure = notation.text.replace("#", "{values[n]}") + unit
    wording.frame.replace("#", "{n + 1}").replace("@", figure)
  })

  log_of(place.drawing(texts), pause.length)
}

test "a tally of none is no warning, whatever its unit, and a code in hexadecimal still is" {
  (tally, warnings) = each(("0", 0), ("0x", 0), ("0pkts/s", 0), ("2pkts", 1), ("0xff", 1))
  frames = List.filled_by(9, n => "sent={n} errors={tally}")
  expect with_mark(log_of_frames(frames, 500ms), "!").size == warnings
}

test "a speed may grow until it has an exponent" {
  speeds = [
    "990", "993", "996", "999", "1e+03", "1.01e+03", "1.02e+03", "1.1e+03", "2e+03", "3e+03",
  ]
  expect_one_task(speeds.map(speed => "size=9kB speed={speed}x"))
}

test "a figure with letters is a word that begins a new task, unless they're a unit after =" {
  wording = each(
    "commit=#fa9bc",
    "commit=#e4abc",
    "id=x#",
    "out=#p.mp4",
    "pass=#nd-try",
    "model #x",
    "model: #x",
    "=== #th run",
  )
  frames = List.filled_by(10, n => "{spinner(n)} {wording.replace("#", "{n / 5 + 4}")}")
  expect with_mark(log_of_frames(frames, 100ms), "=")
    == [final_line(frames[4], 500ms), final_line(frames[9], 500ms)]
}

test "a warning that runs into a number isn't lost as its unit" {
  wording = each("45% error=0.#", "45% error=0.#x", "45% 2 failed n=#", "2 failed n=#")
  var frames = List.filled_by(9, n => wording.replace("#", "{n + 1}"))
  frames[4] += each("timeout", "WARN", "retrying")
  expect log_of_frames(frames, each(Pause.all).length).any(line => text_of(line) == frames[4])
}

// Units that the log and idle time read differently

test "a warning's minutes are a time to the log, and its hours are a number that tells two apart" {
  expect log_of_frames([4, 3, 2].map(n => "retrying in {n} minutes"), 500ms)
    == ["= retrying in 2 minutes (took 1.5s)"]
  expect log_of_frames([4, 3, 2].map(n => "retrying in {n} hours"), 500ms)
    == ["! retrying in 4 hours", "! retrying in 3 hours", "= retrying in 2 hours (took 1.5s)"]
}
