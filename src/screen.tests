import ./escapes { Decoder }

// Plays the pieces with a flush after each, and describes the events. "^" stands for ESC. In the
// answer, "$" follows a frame whose row was left, and "+" comes before an extension.
fn events_of(pieces: [Str]) -> List<Text> {
  var screen = Screen.new(20), decoder = Decoder.new()
  for piece in pieces {
    decoder.feed(piece.replace("^", "\u{1b}"), action => screen.apply(action, 0s))
    screen.flush()
  }

  screen.take_events().map(event => match event {
    :painted(frame) => {
      before = if frame.is_extension { "+" } else if frame.is_pinned { "pinned " } else { "" }
      after = if frame.is_left { "$" } else { "" }
      "{frame.row} {before}{frame.text}{after}"
    }
    :erased(row, _) => "{row} erased"
    :scrolled_away(row, _) => "{row} gone"
  })
}

test "a line is one frame, however it ends" {
  expect events_of(["a\nb\r\n\r\nc\td  \r\r\n"]) == ["0 a$", "1 b$", "2 $", "3 c\td$"]
  expect events_of(["a", "b", "\r", "\n"]) == ["0 a", "0 +ab", "0 +ab$"]
}

test "a line that's wider than the terminal stays whole" {
  expect events_of(["x".repeat(50) + "\n"]) == ["0 {"x".repeat(50)}$"]
}

test "each finished picture is a frame, and a half-painted one isn't" {
  expect events_of(["long one\rtwo^[K\r^[2Kthree"]) == ["0 long one", "0 two", "0 three"]
  expect events_of(["at 9%\u{8}\u{8}10%\rAT"]) == ["0 at 9%", "0 at 10%", "0 AT 10%"]
  expect events_of(["a^[5Gb^[999Cc"]) == ["0 a   b              c"]
  expect events_of(["go 🌑\u{8}\u{8}🌒"]) == ["0 go 🌑", "0 go 🌒"]
}

test "every way of erasing reports the text first" {
  eraser =
    each("\r^[K", "^[2K", "^[1K", "\r^[9X", "\r^[J", "^[2J", "\r   \r", "\u{8} \u{8}".repeat(3))
  expect events_of(["abc{eraser}"]) == ["0 abc", "0 erased"]
}

test "an upward move repaints an earlier row, and passing over one doesn't" {
  expect events_of(["a\nb\n^[2Ac\n\nd\n"]) == ["0 a$", "1 b$", "0 c$", "2 d$"]
  expect events_of(["a\nb\n^[2F^[J"]) == ["0 a$", "1 b$", "1 erased", "0 erased"]
}

test "a row keeps its id when others are inserted or deleted above it" {
  expect events_of(["a\n^M^[Lb\nc\r^[A^[Md"]) == ["0 a$", "100 b$", "0 c$", "100 erased", "0 d"]
}

test "rows scroll away at the top, except below the region" {
  expect events_of(["a\n".repeat(height)]).last_items(2) == ["99 a$", "0 gone"]
  expect events_of(["^[1;2r^7^[3;1H5%^8a\nb\n"]) == ["2 pinned 5%$", "0 a$", "1 b$", "0 gone"]
  expect events_of(["a^[?1049hb"]) == ["0 a$", "0 gone", "100 b"]
}

test "any actions at all leave the screen its height, and the cursor on it" (
  actions: List<Action>,
) {
  var screen = Screen.new(20)
  for action in actions { screen.apply(action, 0s) }
  expect screen.rows.size == height and screen.row < height
}
