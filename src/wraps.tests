// Tries programs that know the terminal's width, and count on long lines wrapping.
import ./playback { timed_log }

test "lines above a bar that wraps aren't lost when it's erased" {
  bar = "get a-very-long-file-name.zip"
  pieces: List<(Text, Duration)> = [
    ("ok\n{bar} 1%\n", 100ms),
    ("^[2A^[Jok\n{bar} 2%\n", 100ms),
    ("^[2A^[Jok\n{bar} 3%\n", 100ms),
  ]

  expect timed_log(pieces, 20) == ["| ok", "| {bar} 1%", "| ok", "| ok", "= {bar} 3% (took 0.2s)"]
}

test "nor are lines that are padded to the edge in place of a newline" {
  frames = List.filled_by(4, n => "\r^[2K" + "said{n}".pad_end(20) + "get {n + 1}%".pad_end(20))
  expect timed_log(frames.map(frame => (frame, 200ms)), 20)
    == ["| said0", "| said1", "| said2", "| said3", "= get 4% (took 0.8s)"]
}
