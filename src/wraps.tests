// Tries programs that know the terminal's width, and count on long lines wrapping.
import ./logs { text_of, without_progress }
import ./playback { timed_log }

test "lines above a bar that wraps aren't lost when it's erased" {
  bar = "get a-very-long-file-name.zip"
  pieces: List<(Text, Duration)> = [
    ("ok\n{bar} 1%\n", 100ms),
    ("^[2A^[Jok\n{bar} 2%\n", 100ms),
    ("^[2A^[Jok\n{bar} 3%\n", 100ms),
  ]

  expect timed_log(pieces, 20) == ["| ok", "| {bar} 1%", "| ok", "| ok", "= {bar} 3% (took 0.2s)"]
}

test "lines that are padded to the edge in place of a newline aren't lost" {
  frames = List.filled_by(4, n => "\r^[2K" + "said{n}".pad_end(20) + "get {n + 1}%".pad_end(20))
  expect timed_log(frames.map(frame => (frame, 200ms)), 20)
    == ["| said0", "| said1", "| said2", "| said3", "= get 4% (took 0.8s)"]
}

test "a table's wide line stays whole, wherever its gaps and its end fall" {
  line = "a".pad_end(each(2..45)) + "b".repeat(each(1..45))
  ending = each("\n", "\r\n", "^[K\r\n")
  expect timed_log([(line + ending, 200ms)], 20) == ["| {line}"]
}

// Any such tool, which keeps a block of bars below its messages

const width = 20

type Length = Int where 0 <= it <= 50

type Style =
  | erase_below
  | erase_upward
  | erase_downward
  | overwrite
  | no_wrapping  // It turns wrapping off, and counts each line as one row.
  | padded       // It pads each line to the edge, and prints no newline.

fn Style.rows_of(self, lines: [Text]) -> Size {
  if self is :no_wrapping { lines.size } else { lines.sum(line => line.size.ceil_div(width)) }
}

fn Style.eraser(self, rows: Size) -> Text {
  if rows == 0 { return "" }
  match self {
    :erase_below | :no_wrapping => "^[{rows}A^[J"
    :erase_upward => "^[A^[2K".repeat(rows)
    :erase_downward => "^[{rows}A" + "^[2K^[B".repeat(rows) + "^[{rows}A"
    :overwrite => "^[{rows}A"
    :padded => "\r^[2K" + "^[A^[2K".repeat(rows - 1)
  }
}

fn Style.printed(self, line: Str) -> Text {
  match self {
    :no_wrapping => "^[?7l{line}^[?7h\n"
    :padded => line.pad_end(line.size.round_up(width))
    else => "{line}^[K\n"
  }
}

// Padding doesn't show which rows were one line, so each is logged as the terminal shows it.
fn Style.logged(self, line: Str) -> List<Text> {
  if self is not :padded { return [copy line] }
  line.bytes.chunks(width).map(row => row.utf8_lossy())
}

test "a tool's messages appear once and in order, and its bars are kept, however they wrap" (
  style: Style,
  is_at_bottom: Bool,
  lengths: [Length; 2],
  messages: List<Length?>,
) {
  var pieces: List<(Text, Duration)> = [("before\n".repeat(if is_at_bottom { 150 } else { 1 }), 0s)]
  var said = List<Text>(), bars = List<Text>()
  for n, message in messages.first_items(99) {
    var output = style.eraser(style.rows_of(bars))
    if message is some(length) {
      output += style.printed("ok" + "k".repeat(length))
      said += style.logged("ok" + "k".repeat(length))
    }

    bars = [
      "get {n + 1}% {"x".repeat(lengths[0] + 1)}",
      "put {n + 1}% {"y".repeat(lengths[1] + 1)}",
    ]
    for bar in bars { output += style.printed(bar) }

    // With no padding at all, nothing tells its rows from one long line.
    if style is :padded and not output.contains("  ") { return }
    pieces.push((output, 200ms))
  }

  log = timed_log(pieces, width)
  expect log.filter(line => text_of(line).contains("k")) == said.map(text => "| {text}")
  for bar in bars {
    own = log.filter(line => text_of(line).starts_with(bar[..3]))
    expect own.last().map(line => text_of(line)) == copy style.logged(bar)[0].trim_end()
    expect without_progress(own).size <= 2
  }
}
