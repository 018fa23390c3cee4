import ./escapes { Decoder }
import ./screen { Screen }
import ./tracker { Tracker }

// Prints the pieces 0.4 seconds apart. Returns a "+" for each that's an advance, and else a ".".
fn advances(pieces: [Str]) -> Text {
  var decoder = Decoder.new(), screen = Screen.new(80), found = ""
  var tracker = Tracker.new(30s, notices_advances: true)
  for n, piece in pieces {
    now = 400ms * (n + 1)
    decoder.feed(piece.replace("^", "\u{1b}"), action => screen.apply(action, now))
    screen.flush()
    for event in screen.take_events() { tracker.apply(event) }
    tracker.resolve()
    tracker.tick(now)
    found.push(if tracker.advanced_at == now { '+' } else { '.' })
  }

  _ = tracker.finish(1h)
  found
}

fn advances_on_row(frames: [Str]) -> Text {
  pieces = frames.map(frame => copy "\r^[K{frame}")
  advances(pieces.map(piece => piece[..]))
}

test "every ordinary line is an advance, even one that's blank or repeats the last" {
  expect advances(["ok\n", "ok\n", "\n", "\n", "half", "\n"]) == "++++++"
  expect advances(["half", "\rhalf", "\rhalf\n"]) == "+.+"
  expect advances(["⠋ a", "\r^[Kok\n⠙ a", "\r^[Kok\n⠹ a", "\r^[K\n⠸ a", "\r⠼ a"]) == "++++."
  expect advances(["a 1%\n", "^[A^[Kok\na 1%\n", "^[A^[Kok\na 1%\n", "^[Aa 1%\n"]) == "+++."
}

test "a frame is an advance if its line is new or has changed, whether or not that's logged" {
  expect advances_on_row(["⠋ a 1%", "⠙ a 1%", "⠹ a 2%", "⠸ b 2%", "⠼ c", "⠴ c", "✔ c"]) == "+.+++.+"
}

test "a line that takes turns with another is an advance" {
  expect advances_on_row(["a 40%", "b 40%", "a 40%", "b 40%", "a 40%"]) == "+++++"
  expect advances_on_row(["a 40%", "retrying", "a 40%", "retrying"]) == "++++"
}

test "a rate is no advance, even where the log takes it for a new line" {
  expect advances_on_row(["⠋ 3.25batch/s", "⠙ 3.1batch/s", "⠹ 12.5batch/s"]) == "+.."
  expect advances_on_row(["100% 120 rows/s", "100% 110 rows/s", "100% 99 rows/s"]) == "+.."
}

test "dots are an advance, until they only go round" {
  expect advances([".", ".", ".", "\r^[K.", ".", ".", "."]) == "+++...+"
  expect advances(["wait", ".", ".", "\u{8}\u{8}  \u{8}\u{8}", ".", "."]) == "+++..."
}

test "a block that's drawn again as it was is no advance, however it's cleared" {
  clear = each("^[3A", "^[3A^[J", "^[3A^[3M", "^[H^[2J", "^[A^[2K^[A^[2K^[A^[2K")
  block = "title\n\na 40%\n"
  again = "{clear}{block}"
  expect advances([block, again, again, again.replace("40", "41"), again]) == "+..++"
}

test "a block that's drawn again with the cursor left on its last row is no advance" {
  again = "\r^[A^[Jtitle\na 40%"
  expect advances(["title\na 40%", again, again, again, again]).ends_with("...")
}

test "output that shows nothing is no advance" {
  expect advances(["⠋ a", "^[31m", "^[?25l", "\r", "^[K", "\u{7}"]) == "+....."
}
