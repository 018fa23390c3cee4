// Plays scripted output through a Condenser, for the tests of the whole log.
import extra/tui
import ./condenser { Condenser }
import ./frames { Place, paced }
import ./logs { unstamped, with_short_stamp, without_stamps }
import ./screen
import ./watch { Limits }

const columns = 320

pub table Pause | length: Duration {
  instant       | 0s
  frame         | 30ms
  short         | 400ms
  long          | 3s
}

// Ordinary lines, some of which look like each other, a bar or a warning.
pub table Message | text: Str {
  ok              | "ok"
  blank           | ""
  alike           | "fetch the index"
  number          | "test 1 passed"
  another         | "test 2 passed"
  warning         | "warning: unused"
  rule            | "-----"
}

// Each piece is printed, and then the command is silent for that long. "^" stands for ESC. Returns
// what's logged while the command runs, and what's logged once it has ended.
pub fn play(
  pieces: [(Text, Duration)],
  width: Size = columns,
  limits: Limits = Limits {},
  shows_progress: Bool = true,
  interval: Duration = 30s,
) -> (Text, Text) {
  var condenser = Condenser.new(width, interval, limits, shows_progress), log = "", now = 0s
  for (text, pause) in pieces {
    log += condenser.feed(text.replace("^", "\u{1b}"), now)
    log += check_if_due(edit condenser, now)
    end = now + pause
    while now + 100ms < end {
      now += 100ms
      log += condenser.feed([], now)
      log += check_if_due(edit condenser, now)
    }

    now = end
  }

  (log, condenser.finish(now))
}

fn check_if_due(edit condenser: Condenser, now: Duration) -> Text {
  if condenser.next_check() is some(due) and now >= due { condenser.check(now) } else { "" }
}

// The log with these limits, and with only the seconds of its timestamps.
pub fn watched_log(
  pieces: [(Text, Duration)],
  limits: Limits,
  shows_progress: Bool = true,
) -> List<Text> {
  (live, rest) = play(pieces, limits: limits, shows_progress: shows_progress)
  (live + rest).lines().map(line => with_short_stamp(line))
}

// The same with --no-progress, and no limits.
pub fn no_progress_log(pieces: [(Text, Duration)]) -> List<Text> {
  watched_log(pieces, Limits {}, shows_progress: false)
}

pub fn stamped_log(pieces: [(Text, Duration)], width: Size = columns) -> List<Text> {
  (live, rest) = play(pieces, width)
  (live + rest).lines().map(line => copy line)
}

// The log without its timestamps.
pub fn timed_log(pieces: [(Text, Duration)], width: Size = columns) -> List<Text> {
  without_stamps(stamped_log(pieces, width))
}

// The same, with one pause after every piece.
pub fn log_of(pieces: [Text], pause: Duration = 0s) -> List<Text> {
  timed_log(paced(pieces, pause))
}

// The part of `timed_log` that's written before the command ends.
pub fn live_log(pieces: [(Text, Duration)]) -> List<Text> {
  play(pieces).0.lines().map(line => copy unstamped(line))
}

// The rows that another terminal emulator is left showing, apart from blank ones.
pub fn left_on_terminal(pieces: [(Text, Duration)]) -> List<Text> {
  var pane = tui.Pane.new(columns, screen.height, 0)
  for (text, _) in pieces { _ = pane.push(text.replace("^", "\u{1b}")) }
  pane.frame(0).text().lines().filter(row => not row.is_blank()).map(row => copy row.trim_end())
}

// The log of frames that each erase the cursor's row. A newline follows the last.
pub fn log_of_frames(frames: [Text], pause: Duration) -> List<Text> {
  timed_log(paced(Place.on_row.drawing(frames), pause) + [("\n", 0s)])
}
