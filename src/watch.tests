import ./condenser { Condenser }
import ./logs { tenths_of, unstamped }
import ./playback { watched_log }

test "a heartbeat gives the time since the last advance, even one that has only just come" {
  pieces: List<(Text, Duration)> = [("1 rows", 1s), ("\r2 rows", 1s), ("\r^[K", 0.5s)]
  expect watched_log(pieces, Limits { heartbeat: 0.5s })[..3] == [
    "00.5 * still running (idle for 0.5s): 1 rows",
    "01.0 * still running (idle for 0.0s): 2 rows",
    "01.5 * still running (idle for 0.5s): 2 rows",
  ]
}

test "a heartbeat is left out if the line that it waited behind broke the quiet" {
  pieces: List<(Text, Duration)> = [("a 1%\ra 2%", 0.9s), ("\n", 1.5s)]
  expect watched_log(pieces, Limits { heartbeat: 1s })
    == ["00.9 = a 2% (took 0.9s)", "01.9 * still running (idle for 1.9s)"]
}

test "time away isn't idle time, even after an advance that hadn't been recognized yet" {
  var condenser = Condenser.new(80, 30s, Limits { heartbeat: 10s })
  condenser.leave_out(1s, 1s)
  _ = condenser.feed("half", 2s)
  condenser.leave_out(5s, 8s)
  expect condenser.check(10s) == "00:00:10.0 * still running (idle for 3.0s): half\n"
  _ = condenser.feed([], 10s)
  condenser.leave_out(2s, 20s)
  expect condenser.check(20s) == "00:00:20.0 * still running (idle for 11.0s): half\n"
  _ = condenser.finish(20s)
}

// The lines that unspin adds of its own.
fn own_lines(pieces: [(Text, Duration)], limits: Limits) -> List<Text> {
  watched_log(pieces, limits).filter(line => unstamped(line).starts_with("*"))
}

// What each heartbeat names.
fn named(pieces: [(Text, Duration)], heartbeat: Duration) -> List<Text> {
  own_lines(pieces, Limits { heartbeat }).map(line => copy line.cut(')').1 else "")
}

test "a heartbeat names no ordinary line, and no task that has its final line" {
  expect named([("title\na 1%\ra 2%", 0.1s), (each("\n", "\r^[K"), 1.6s)], 0.5s) == ["", "", ""]
}

test "a heartbeat names a half-written line, even once it has been shown as progress" {
  expect named([("ok\nContinue? ", 10s)], 4s) == [": Continue?", ": Continue?"]
}

test "a heartbeat names a task between its erasure and its next frame" {
  pieces: List<(Text, Duration)> = [("a 1%\ra 2%", 0.8s), ("\r^[K", 0.4s), ("a 2%", 0.3s)]
  expect named(pieces, 1s) == [": a 2%"]
}

test "a heartbeat names a status line that's pinned to the bottom last" {
  scrolled = "^[1;99r{"\n".repeat(120)}"
  pieces: List<(Text, Duration)> = [
    ("{scrolled}a 1%^7^[100;1Hall 1%^8", 0.1s),
    ("\ra 2%^7^[100;1Hall 2%^8", 0.1s),
    ("\ra 3%^7^[100;1Hall 3%^8", 1.3s),
  ]

  expect named(pieces, 1.4s) == [": a 3%; all 3%"]
}

test "a heartbeat names a ticker by its present wording" {
  frame = each("\r^[Kf#.c", "^[A^[Kf#.c\n")
  pieces = List.filled_by(19, n => (frame.replace("#", "{n}"), 100ms))
  expect named(pieces, 1.2s).map(text => text[..4]) == [": f1"]
}

// How a block of two bars is drawn again.
table Redraw    | output: Str {
  over          | "^[2A^[Ka #%\n^[Kb #%\n"
  erased_first  | "^[2A^[Ja #%\nb #%\n"
  deleted_first | "^[2A^[2Ma #%\nb #%\n"
  on_last_row   | "\r^[A^[Ja #%\nb #%"
}

test "a heartbeat names bars as they read at that moment" {
  redraw = each(Redraw.all)
  pace = each(20ms, 100ms, 300ms)
  last = each(1, 100)
  pieces = List.filled_by(1.8s / pace, n => (redraw.output.replace("#", "{min(n, last)}"), pace))

  // A last row with no newline is logged when the next frame begins, and the quiet begins then.
  figure = min(1.2s / pace + if redraw is :on_last_row { 1 } else { 0 }, last)
  expect named(pieces, 1.2s) == [": a {figure}%; b {figure}%"]
}

fn stops(pieces: [(Text, Duration)], stall: Duration) -> List<Text> {
  own_lines(pieces, Limits { stall })
}

// The states of something that moves without advancing.
table Restless | text: Str {
  nothing      | ""
  spinner      | "⠋|⠙|⠹"
  clock        | "ETA 9s|ETA 10s|ETA 1m 5s"
  rate         | "1.2 MB/s|987.5 kB/s|0 B/s"
  other_rate   | "120 rows/s|9 rows/s|1.5k rows/s"
}

// "@" stands for the percentage, and "#" for what's restless.
table Layout    | frame: Str {
  on_row        | "\r^[Kget @ #"
  rubbed_out    | "\r                              \rget @ #"
  painted_twice | "\r^[K- get @ #\r+"
  in_block      | "^[2A^[Ktitle #\n^[Kget @\n"
  erased_block  | "^[3A^[Jtitle\n\nget @ #\n"
  deleted_block | "^[2A^[2Mget @\nput @ #\n"
  whole_screen  | "^[H^[2Jget @\n#\nput @\n"
}

type Millis = Int where 15 <= it <= 900

// The frames count up from 1%, and then stay at `last`.
fn frames_of(
  layout: Layout,
  restless: Restless,
  pace: Millis,
  last: Int,
) -> List<(Text, Duration)> {
  states = restless.text.split('|').list()
  List.filled_by(4 + 2000 / pace, n => {
    frame = layout.frame.replace("@", "{min(n + 1, last)}%")
    (frame.replace("#", states[n % states.size]), 1ms * pace)
  })
}

test "a display that's stuck is stopped on time, whatever moves in it" (
  layout: Layout,
  restless: Restless,
  pace: Millis,
) {
  [line] = stops(frames_of(layout, restless, pace, 4), 1s) else panic("it's stopped once")
  late = tenths_of(line) * 100 - (3 * pace + 1000)
  expect -100 < late <= 100
  expect line.contains(" * stopping (idle for 1.") and line.contains("get 4%")
}

test "a display that advances just in time is never stopped, and its log is unchanged" (
  layout: Layout,
  restless: Restless,
  pace: Millis,
) {
  frames = frames_of(layout, restless, pace, 1000)
  expect watched_log(frames, Limits { stall: 1ms * pace + 1us }) == watched_log(frames, Limits {})
}

test "a display whose wordings take turns too fast to see isn't stopped" {
  expect stops(List.filled(1500, (copy "\r^[Kreading\r^[Kwriting", 1ms)), 5ms) == []
}

test "an advance that only looks like a line drawn again puts off the stall limit" {
  pieces: List<(Text, Duration)> = [("ok\n", 0.95s), ("^[A^[Jok\nok\n", 0.05s), ("", 0.5s)]
  expect stops(pieces, 1s) == []
}

test "a late advance doesn't call off a stop, or earn a second line" {
  expect stops([("a\n", 1.5s), ("b\n", 3s)], 1s) == ["01.0 * stopping (idle for 1.0s)"]
}

test "the stall limit's line does for a heartbeat that's due with it" {
  expect watched_log([("", 3.5s)], Limits { heartbeat: 1s, stall: 2s }) == [
    "01.0 * still running (idle for 1.0s)",
    "02.0 * stopping (idle for 2.0s)",
    "03.0 * still running (idle for 3.0s)",
  ]
}
