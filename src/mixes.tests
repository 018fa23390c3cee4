// Tries the spec's rules on any mix of tickers, bars, warnings and ordinary lines. That's where
// wordings are folded and entries are held, so it's where one could be lost.
import ./logs { tenths_of, text_of, unstamped, without_mark, without_stamps }
import ./playback { Pause, left_on_terminal, live_log, play, timed_log, watched_log }
import ./watch { Limits }

// How a stroke makes room for its words.
table Move  | text: Str {
  stay      | ""
  same_row  | "\r^[K"
  up        | "\r^[A^[K"
  up_two    | "\r^[2A^[K"
  clear_one | "\r^[A^[J"
  clear_two | "\r^[2A^[J"
}

// "#" stands for the stroke's index, so only one stroke says "w7" or "said7".
table Words        | text: Str {
  nothing          | ""
  file             | "f#.c"
  running_on       | "f#.c #/999"
  label            | "a1b2: f#"
  count            | "link #"
  same             | "link"
  more             | " more#"
  bar              | "get #%"
  full_bar         | "get 100%"
  mark             | " ✔ done"
  message          | "said#"
  measured_message | "said# 80%"
  warning          | " warning: w# "
  labeled_warning  | " a1b2: w# failed "
  bar_warning      | " get #% w# failed "
  step_warning     | " link w# failed "
}

data Stroke { move: Move, words: Words, ends_line: Bool, pause: Pause }

// Where six file names are shown first, so that the next wording there is folded.
table Ticker | frame: Str {
  nowhere    | ""
  on_row     | "\r^[Kg#.c"
  in_block   | "^[A^[Kg#.c\r\n"
}

// The strokes are too few to reach the right edge, where the other emulator would wrap.
data Mix { ticker: Ticker, strokes: List<Stroke> } where strokes.size <= 15

fn Mix.pieces(self) -> List<(Text, Duration)> {
  var pieces: List<(Text, Duration)> = [("\r\n\r\n\r\n", 0s)]
  for n in 0..6 { pieces.push((@ticker.frame.replace("#", "{n}"), 10ms)) }
  for n, stroke in @strokes {
    ending = if stroke.ends_line { "\r\n" } else { "" }
    words = stroke.words.text.replace("#", "{n}")
    pieces.push(("{stroke.move.text}{words}{ending}", stroke.pause.length))
  }

  pieces
}

fn Mix.expect_warnings_in(self, log: [Text]) {
  for n, stroke in @strokes {
    if stroke.words.text.contains("w#") { expect log.any(line => "{line} ".contains("w{n} ")) }
  }
}

test "every warning in a mix reaches the log" (mix: Mix) {
  log = timed_log(mix.pieces())
  mix.expect_warnings_in(log)
}

test "whatever a mix leaves showing is in the log" (mix: Mix) {
  texts = timed_log(mix.pieces()).map(line => text_of(line))
  for line in left_on_terminal(mix.pieces()) { expect texts.has(line) }
}

test "a message that a mix never paints over is logged once, in order, as ordinary" (mix: Mix) {
  shown = left_on_terminal(mix.pieces())
  var messages = List<Text>()
  for n, stroke in mix.strokes {
    text = stroke.words.text.replace("#", "{n}")
    is_whole_line = stroke.move is not :stay and stroke.ends_line
    if text.starts_with("said") and is_whole_line and shown.has(text) { messages.push(text) }
  }

  expect timed_log(mix.pieces()).filter(line => messages.has(text_of(line)))
    == messages.map(text => "| {text}")
}

test "a line after any mix is logged within 5 seconds, while the command still runs" (mix: Mix) {
  expect live_log(mix.pieces() + [("\n^[Jthe end\n", 5.1s)]).has("| the end")
}

fn expect_logged_at_rest(mix: Mix) {
  texts = live_log(mix.pieces() + [("", 32s)]).map(line => text_of(line))
  for line in left_on_terminal(mix.pieces()) { expect texts.has(line) }
}

test "whatever a mix leaves showing is logged while the command rests" (mix: Mix) {
  expect_logged_at_rest(mix)
}

// A drawn mix seldom paints the same words twice running.
test "whatever three strokes leave of one wording is logged while the command rests" {
  strokes = List.filled_by(3, _ => Stroke {
    move: each(Move.stay, :up),
    words: each(Words.same, :more),
    ends_line: each(false, true),
    pause: :short,
  })

  expect_logged_at_rest(Mix { ticker: each(Ticker.all), strokes })
}

type Tenths = Int where 1 <= it <= 40

test "heartbeats add, remove and reorder no other line of a mix" (mix: Mix, tenths: Tenths) {
  log = without_stamps(watched_log(mix.pieces(), Limits { heartbeat: 100ms * tenths }))
  expect without_mark(log, "*") == timed_log(mix.pieces())
}

test "a mix's log is never quiet for longer than the heartbeat's time, and has none sooner" (
  mix: Mix,
  tenths: Tenths,
) {
  var last = 0
  for line in watched_log(mix.pieces(), Limits { heartbeat: 100ms * tenths }, each(true, false)) {
    stamp = tenths_of(line)
    expect stamp - last <= tenths + 1
    if unstamped(line).starts_with("*") { expect stamp - last >= tenths }
    last = stamp
  }
}

test "the stall limit loses nothing of a mix" (mix: Mix, tenths: Tenths) {
  log = without_stamps(watched_log(mix.pieces() + [("", 5s)], Limits { stall: 100ms * tenths }))
  expect log.count(line => line.starts_with("* stopping")) == 1
  texts = log.map(line => text_of(line))
  for line in left_on_terminal(mix.pieces()) { expect texts.has(line) }
  mix.expect_warnings_in(log)
}

test "a mix isn't stopped while each stroke shows new words in time" (mix: Mix) {
  var pieces = mix.pieces()
  for n, edit piece in pieces { piece = (piece.0 + " said{n} ", min(piece.1, 400ms)) }
  expect without_stamps(watched_log(pieces, Limits { stall: 401ms })) == timed_log(pieces)
}

// With progress left out

// Its pauses may be doubled or tripled, so that a half-written line can outlast the log's patience.
data SlowMix { mix: Mix, slowdown: Slowdown, interval: Pause } where interval is not :instant

type Slowdown = Int where 1 <= it <= 3

fn SlowMix.pieces(self) -> List<(Text, Duration)> {
  @mix.pieces().map(((text, pause)) => (text, pause * @slowdown))
}

// What's logged while the command runs, and once it has ended, without the timestamps.
fn SlowMix.logs(self, shows_progress: Bool, limits: Limits = Limits {}) -> List<List<Text>> {
  (live, rest) =
    play(@pieces(), limits: limits, shows_progress: shows_progress, interval: @interval.length)
  [live, rest].map(log => log.lines().map(line => copy unstamped(line)))
}

test "leaving progress out changes no other line, but may log a finished one in its place" (
  slow: SlowMix,
  stall: Pause?,
) {
  limits = Limits { stall: stall.map(pause => pause.length + 1ms) }
  (full, short) = (slow.logs(true, limits), slow.logs(false, limits))
  var unclaimed = List<Text>()  // `~` lines that no ordinary line has stood in for yet
  for part in 0..2 {
    var rest = copy full[part]
    for line in short[part] {
      expect not line.starts_with("~")
      while rest.first()?.starts_with("~") == true { unclaimed.push(text_of(rest.remove(0))) }
      if rest.first() == line {
        _ = rest.remove(0)
      } else {
        expect line.starts_with("|")
        _ = unclaimed.remove(unclaimed.find(text_of(line)) else panic("a `~` line had this text"))
      }
    }

    expect rest.all(line => line.starts_with("~"))
    unclaimed += rest.map(line => text_of(line))
  }
}

test "leaving progress out loses no warning, and nothing that a mix leaves showing" (
  slow: SlowMix,
) {
  log = slow.logs(false).flat_map(part => part)
  for line in left_on_terminal(slow.pieces()) { expect log.any(logged => text_of(logged) == line) }
  slow.mix.expect_warnings_in(log)
}
