import ./frames { LonePlace }
import ./logs { text_of, with_mark }
import ./playback { Pause, log_of, log_of_frames, stamped_log }
import ./readings

fn key_of(line: Str) -> Text? { readings.read(line).warning }

test "a warning word makes a warning, unless it's part of a name or its tally is zero" {
  expect key_of(
    each(
      "WARN slow",
      "a.c:3: error: x",
      "DeprecationWarning: old",
      "getwarning: x",
      "⚠ slow",
      "lookup timed out",
      "worker 0 failed",
      "45% (2 errors)",
      "failed=1",
    )
  ) is not none
  expect key_of(
    each(
      "Compiling thiserror",
      "src/error.c",
      "quick-error 1.2",
      "0 errors",
      "3 passed, 0 failed",
      "ok=3 failed=0",
    )
  ) is none
}

test "a warning that a bar paints over is logged, and the bar goes on" {
  expect stamped_log([
    ("get 1%", 1s),
    ("\rwarning: slow", 50ms),
    ("\r^[Kget 2%", 500ms),
    ("\rget 100%\n", 0s),
  ]) == ["00:00:01.0 ! warning: slow", "00:00:01.5 = get 100% (took 1.5s)"]
}

test "a warning that rides on a bar is logged once" {
  pieces =
    List.filled_by(100, n => "\r^[Kget {n}%" + if 10 <= n < 20 { " (mirror failed)" } else { "" })
  expect log_of(pieces) == ["! get 19% (mirror failed)", "= get 99% (took 0.0s)"]
}

test "a finished bar is still the same task once its warning has gone" {
  expect log_of(["get 10%", "\rget 100% (mirror failed)", "\r^[Kget 100%\n"], 200ms)
    == ["! get 100% (mirror failed)", "= get 100% (took 0.4s)"]
}

test "a warning that's left as the tail of a shorter frame is logged there, once" {
  expect log_of([" get 1% mirror failed", "\rget 100%"]) == ["= get 100%mirror failed (took 0.0s)"]
}

test "a warning is kept though its word runs into the bar that it was painted on" {
  bar = "\rdownloading package"
  expect log_of(["{bar} 3%", "{bar} 4%", "\rmirror failed", "{bar} 5%"], 50ms)
    == ["! mirror failedackage 4%", "= downloading package 5% (took 0.2s)"]
}

test "warnings that differ only in a figure are each logged" {
  (first, second) = each(
    ("warning: disk 91% full", "warning: disk 92% full"),
    ("a.c:3: error: x", "a.c:4: error: x"),
    ("test 5 failed", "test 6 failed"),
    ("retry 1", "retry 2"),
  )

  expect log_of(["{first}\r{second}\r^[K"]) == ["! {first}", "= {second} (took 0.0s)"]
}

test "warnings that differ only in a place, a quoted symbol or a numbered label are each logged" {
  (first, second) = each(
    ("a.c:3:5: warning: unused x", "a.c:9:7: warning: unused x"),
    ("error: expected ';'", "error: expected ')'"),
    ("shard 1: 2 failed", "shard 2: 2 failed"),
  )

  expect log_of(["{first}\r^[K{second}\r^[K"], 200ms).any(line => line.contains(first))
}

test "a tally warns when it changes, and not with each frame" {
  pieces = List.filled_by(90, n => "\r{n} passed, {n / 40} failed")
  expect log_of(pieces) == ["! 79 passed, 1 failed", "= 89 passed, 2 failed (took 0.0s)"]
}

test "a warning in a block is kept" {
  pieces: List<Text> = ["a 1%\nb 1%\n", "^[2Aa 2% error\n\n", "^[2Aa 3%^[K\n\n"]
  expect log_of(pieces).has("! a 2% error")
}

test "a warning that stays is logged without waiting to be painted over" {
  expect log_of(["⠋ retrying", "\r⠙ retrying", "\r⠹ retrying"], 3s)
    == ["! ⠙ retrying", "= ⠹ retrying (took 9.0s)"]
}

test "an ordinary warning appears once, even if it comes in pieces or is erased later" {
  expect log_of(["error: ", "no file", "\n", "^[A^[K"], 300ms) == ["| error: no file"]
}

// Any two warnings about different things

type Figure = Int where 0 <= it <= 120
type Symbol = Int where 0 <= it <= 30

table Quotes | opening: Str | closing: Str {
  single     | "'"          | "'"
  double     | "\""         | "\""
  backticks  | "`"          | "`"
  gnu        | "`"          | "'"
  curly      | "‘"          | "’"
}

// What a warning is about.
type Subject =
  | name(Figure)
  | numbered(Figure)
  | line(Figure)
  | place(Figure, Figure)
  | quoted(Quotes, Symbol)

fn Subject.text(self) -> Text {
  match self {
    :name(n) => "pkg{n}"
    :numbered(n) => "shard {n}"
    :line(n) => "Makefile:{n}"
    :place(line, column) => "src/a.c:{line}:{column}"
    :quoted(quotes, n) => {
      "{quotes.opening}{Char(`!#$%&()*+,-./:;<=>?@[\]_{|}~oOv`[n])}{quotes.closing}"
    }
  }
}

// Another subject of the same form.
fn Subject.next(self) -> Subject {
  match self {
    :name(n) => :name((n + 1) % 121)
    :numbered(n) => :numbered((n + 1) % 121)
    :line(n) => :line((n + 1) % 121)
    :place(line, column) => :place(line, (column + 1) % 121)
    :quoted(quotes, n) => :quoted(quotes, (n + 1) % 31)
  }
}

table Wording | text: Str {
  level_first | "warning: bad #"
  level_later | "#: warning: unused"
  bracketed   | "[WARN] at #"
  phrase      | "# not found"
  tally       | "#: 2 failed"
  on_bar      | "get 45% (error in #)"
}

test "a warning isn't lost to one about something else" (
  wording: Wording,
  subject: Subject,
  place: LonePlace,
  pause: Pause,
) {
  texts = [subject, subject.next()].map(about => wording.text.replace("#", about.text()))
  frames = ["get 1%"] + texts + ["get 100%"]
  logged = log_of(place.drawing(frames), pause.length).map(line => text_of(line))
  for text in texts { expect logged.has(text) }
}

// Any warning that's painted with no erasure and no space around it

table Alarm | text: Str {
  last_word | "zq failed"
  first     | "WARN zq"
  alone     | "zq.c: retrying"
}

table Backdrop | frame: Str {
  bar          | "downloading-package #%"
  bar_first    | "#% downloading"
  ticker       | "src/generated/f#.c"
  spinner      | "| Resolving-dependencies"
}

// What's written, a piece at a time. "@" is the warning, and "*" is the task's frame.
table Collision | writes: Str {
  over_frame    | "\r@"
  after_frame   | "@"
  before_frame  | "\r^[K@,*"
  between       | "@,*,*"
}

test "a warning is kept, whatever it runs into" (
  alarm: Alarm,
  backdrop: Backdrop,
  collision: Collision,
  pause: Pause,
) {
  if pause is :instant { return }  // Then nothing shows where one write ends.
  frames = List.filled_by(12, n => backdrop.frame.replace("#", "{n + 1}"))
  writes =
    collision.writes.split(',').map(text => text.replace("@", alarm.text).replace("*", frames[8]))
  painted = frames.map(frame => "\r^[K{frame}")
  log = log_of(painted[..8] + writes + painted[9..], pause.length)
  expect log.any(line => line.contains(alarm.text))
}

// A number after a tally

test "warnings with a tally that name different hosts, pages or versions are each logged" {
  wording = each(
    "attempt 1 failed for 10.0.0.#",
    "HTTP 500 error on page #",
    "download failed: 404 for libfoo 1.#",
  )

  texts = [1, 2, 3].map(n => wording.replace("#", "{n}"))
  expect log_of_frames(texts + ["done"], 500ms)
    == ["! {texts[0]}", "! {texts[1]}", "= {texts[2]} (took 1.5s)", "| done"]
}

test "a tally isn't logged again as a count or a time beside it moves" {
  (wording, most) = each(
    ("# passed, 2 failed", 1),
    ("2 failed, test #", 1),
    ("failed=2 ok=#", 1),
    ("2 failed in #s", 1),
    ("0 errors in # files", 0),
  )

  log = log_of_frames(List.filled_by(100, n => wording.replace("#", "{n + 1}")), 10ms)
  expect with_mark(log, "=").size == 1 and with_mark(log, "!").size <= most
}

table Tally     | text: Str            | is_zero: Bool {
  count_first   | "2 failed"           | false
  code          | "500 error"          | false
  plural        | "3 Warnings"         | false
  after_colon   | "get failed: 404"    | false
  after_equals  | "errors=2"           | false
  second_tally  | "1 failed, 2 errors" | false
  all_clear     | "0 errors"           | true
  numbered_zero | "worker 0 failed"    | true
  zero_last     | "1 failed, 0 errors" | true
}

// What stands between the tally and the number.
table Link   | text: Str             | is_words: Bool {
  one_word   | " for "               | true
  words      | " on  page "          | true
  of_word    | " of module "         | true
  file       | " in src/a-1.c line " | true
  apostrophe | " on Bob's page "     | true
  nothing    | " "                   | false
  comma      | ", test "             | false
  late_comma | " so far, test "      | false
  bracket    | " on page ("          | false
  name       | " ok="                | false
  number     | " of kind 7 page "    | false
  mark       | " ✔ page "            | false
}

table Number | text: Str    | is_measurement: Bool {
  whole      | "#"          | false
  negative   | "-#"         | false
  version    | "1.#"        | false
  host       | "10.0.0.#"   | false
  port       | "10.0.0.1:#" | false
  count      | "# files"    | false
  percent    | "#%"         | true
  size       | "# MB"       | true
  of_total   | "#/9"        | true
  spelled    | "# of 9"     | true
  time       | "#s"         | true
  long_time  | "# hours"    | true
  rate       | "# rows/s"   | true
}

test "a number tells two tallies apart just if words alone lead to it, and it's no measurement" {
  (tally, link, number) = (each(Tally.all), each(Link.all), each(Number.all))
  wording = each("", "get #0% ") + tally.text + link.text + number.text
  texts = [1, 2, 3].map(n => wording.replace("#", "{n}"))
  log = log_of_frames(texts, 300ms)
  if link.is_words and not tally.is_zero and not number.is_measurement {
    expect log.map(line => text_of(line)) == texts
  } else {
    expect log.size == 1
  }
}
