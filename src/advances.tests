// Whether each frame after the first is an advance.
fn advances(frames: [Str], is_extension: Bool = false) -> List<Bool> {
  var shown = Appearance.of(frames[0]), found = List<Bool>()
  for frame in frames[1..] {
    next = Appearance.of(frame)
    found.push(shown.is_advanced_by(next, is_extension))
    shown = shown.followed_by(next)
  }

  found
}

fn expect_both_ways(pair: (Str, Str), is_advance: Bool) {
  layout = each("#", "⠋ # 0:00:12", "get 40% (#) ETA 3s")
  (first, second) = (layout.replace("#", pair.0), layout.replace("#", pair.1))
  expect advances([first, second, first]) == [is_advance, is_advance]
}

test "a change in words, figures, marks or a filled bar is an advance" {
  pair = each(
    ("Compiling", "Linking"),
    ("1 rows", "2 rows"),
    ("40%", "39%"),
    ("1.5 MB", "1.6 MB"),
    ("3/10", "4/10"),
    ("1% loss=0.51", "1% loss=0.49"),
    ("a.c:3:15", "a.c:4:15"),
    ("⠋ a", "✔ a"),
    ("[==>  ]", "[===> ]"),
    ("120it [00:05, 24.6it/s]", "121it [00:05, 24.6it/s]"),
    ("frame=120 fps=30", "frame=121 fps=30"),
    ("step 120 tok/s 30", "step 121 tok/s 30"),
    ("12 src/a.c", "13 src/a.c"),
  )

  expect_both_ways(pair, true)
}

test "a spinner, a time or a rate is no advance" {
  pair = each(
    ("a", "a"),
    ("⠋ a", "⠙ a"),
    ("a |", "a /"),
    ("- a", "🌑 a"),
    ("[*  ]", "[  *]"),
    ("0:00:12", "0:00:13"),
    ("ETA 9s", "ETA 10s"),
    ("59s", "1m 0s"),
    ("1m", "1m1s"),
    ("9 secs", "2 hours"),
    ("1.2 MB/s", "987.5 kB/s"),
    (" 9.9it/s", "10.15s/it"),
    ("120 rows/s", "1.2k rows/s"),
    ("3.25batch/s", "12.5batch/s"),
    ("9img/sec", "10img/sec"),
    ("99/s", "100/s"),
    ("900 kbps", "1.2Mbps"),
    ("bitrate= 411.4kbits/s", "bitrate=1411.4kbits/s"),
  )

  expect_both_ways(pair, false)
}

test "a row that grows is an advance, until it only grows back" {
  expect advances(["a", "a.", "a..", "a", "a.", "a..", "a..."], is_extension: each(false, true))
    == [true, true, false, false, false, true]
  expect advances(["..| 10s", ".../ 9s"]) == [true]
  expect advances(["1s", "1s 2s"], is_extension: true) == [true]
}

test "no text is an advance on itself" (text: Text, is_extension: Bool) {
  expect advances([text, text], is_extension) == [false]
}

// Any word that's put together from the units of time

const time_units: List<Text> = [
  "h", "m", "s", "ms", "d", "sec", "secs", "min", "mins", "second", "seconds",
]

test "a count is an advance before any word but a unit of time" {
  tail = each("", "h", "m", "s", "ms", "3", "264", "3s", ".264", "-bus", "_s")
  word = each(time_units) + each("", "h", "m", "s", "5") + tail
  line = each("Sent # @", "⠋ # @ files 0:00:12").replace("@", word)
  expect advances([line.replace("#", "9"), line.replace("#", "10")]) == [not time_units.has(word)]
}

test "a count is an advance when it's written against a word that looks like units of time" {
  word = each("sms", "ssh", "mm", "hh", "s3", "sm", "s3h", "m5m", "ms3s")
  expect advances(["Sent 8{word}", "Sent 9{word}"]) == [true]
}

test "a time is no advance, whichever units it's written in" {
  time = each("", "#h") + each("", "#m") + each("", "#s", "0#.5s") + each("", "#ms")
  line = each("@", "⠋ took @.", "[@<@]", "@/step").replace("@", time)
  expect advances([line.replace("#", "1"), line.replace("#", "2")]) == [false]
  expect advances(["1h29", "1h30", "1m05"]) == [false, false]
}
