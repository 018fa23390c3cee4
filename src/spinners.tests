// Tries the rule for spinners on generated lines, with the spinner anywhere in them.
import ./frames { LonePlace, Place }
import ./logs { with_mark, without_mark }
import ./playback { Pause, log_of, timed_log }
import ./readings

table Part   | text: Str {
  word       | "Compiling"
  other_word | "Linking"
  letter     | "a"
  foreign    | "größe"
  path       | "src/a.c"
  label      | "a1b2:"
  alarm      | "retrying"
  tally      | "2 failed"
  low        | "3"
  high       | "25"
  version    | "1.2.3"
  count      | "[4/10]"
  wide_count | "5 / 10"
  spelled    | "6 of 10"
  percent    | "45%"
  complete   | "100%"
  size       | "1.5 MB"
  time       | "0:07"
  bar        | "[==>  ]"
  mark       | "✔"
}

table Spinner | frames: Str {
  line        | `|/-\`
  dots        | "⠋⠙⠹⠸⠼⠴"
  moon        | "🌑🌒🌓🌔"
  pulse       | ".oO@*"
  arrow       | "v<>"
  bars        | "▁▃▅▇█"
}

data Wording { before: List<Part>, after: List<Part> } where before.size <= 4 and after.size <= 4

fn Wording.frame(self, spinner: Spinner, turn: Size) -> Text {
  frames = spinner.frames.char_list()
  @around("{frames[turn % frames.size]}")
}

fn Wording.around(self, middle: Str) -> Text {
  (@before.map(part => part.text) + [middle] + @after.map(part => part.text)).join(" ")
}

fn gist(line: Str) -> Text { readings.read(line).gist }

test "frames that differ only in a spinner say the same" (wording: Wording, spinner: Spinner) {
  for turn in 1..6 {
    expect gist(wording.frame(spinner, turn)) == gist(wording.frame(spinner, 0))
  }
}

// A dot or a letter there can't be told from part of the word, so this leaves out two spinners.
test "a spinner that touches a word and a percentage doesn't change what a frame says" {
  word = each(Part.word, :letter, :foreign, :path, :label, :alarm)
  figure = each("0%", "45%", "4.5%", "100%")
  for turn in each(Spinner.line, :dots, :moon, :bars).frames.chars {
    expect gist("{word.text}{turn}{figure}") == gist("{word.text} {figure}")
    expect gist("{figure}{turn}{word.text}") == gist("{figure} {word.text}")
  }
}

test "frames that differ in a word or a figure don't say the same" (wording: Wording) {
  gists = Part.all.map(part => gist(wording.around(part.text))) + [gist(wording.around("|"))]
  expect Set.of(gists).size == gists.size
}

fn expect_two_lines_at_most(wording: Wording, spinner: Spinner, place: Place, pause: Pause) {
  frames = List.filled_by(9, turn => wording.frame(spinner, turn))
  log = log_of(place.drawing(frames), pause.length)
  expect with_mark(log, "=").size == 1
  expect log.size <= 2
}

test "a spinner earns no line, wherever it stands" (
  wording: Wording,
  spinner: Spinner,
  place: LonePlace,
  pause: Pause,
) {
  expect_two_lines_at_most(wording, spinner, place, pause)
}

test "a spinner's slash earns no line, between any two parts" {
  wording = Wording { before: [each(Part.all)], after: [each(Part.all), each(Part.word, :alarm)] }
  expect_two_lines_at_most(wording, :line, :on_row, :frame)
}

test "a count beside a spinner is one task, and isn't taken for a date" {
  layout = each("[N/90] S Compiling", "N/90 S 25 files", "worker 2 S N/90", "N of 90 S 3s")
  frames =
    List.filled_by(12, n => layout.replace("N", "{n + 1}").replace("S", `|/-\`[n % 4..n % 4 + 1]))
  expect log_of(Place.on_row.drawing(frames), 100ms) == ["= {frames[11]} (took 1.2s)"]
}

test "a spinner may stand between a word and its percentage with no space" {
  frames = List.filled_by(8, n => (copy "\rget{Char(`|/-\`[n % 4])}45%", 100ms))
  expect timed_log(frames) == ["= get\\45% (took 0.8s)"]
}

table Layout | frame: Str {
  before     | "\r^[KS Working"
  after      | "\r^[KWorking... S"
  alone      | "\r^[KS"
  with_bar   | "\r^[K[S] get 45%"
  in_block   | "^[2Atitle\nS Working\n"
  on_warning | "\r^[KS retrying"
}

test "a spinner gets two lines at most: one to show it, and one with its duration" (
  spinner: Spinner,
  layout: Layout,
  pauses: List<Pause>,
) {
  frames = spinner.frames.char_list()
  var pieces = List<(Text, Duration)>()
  for n, pause in pauses {
    pieces.push((layout.frame.replace("S", "{frames[n % frames.size]}"), pause.length * 5))
  }

  log = timed_log(pieces).filter(line => line != "| title")
  expect with_mark(log, "=").size <= 1
  expect without_mark(log, "=").size <= 1
}
