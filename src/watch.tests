import ./playback { watched_log }

test "a heartbeat gives the time since the last advance, even one that has only just come" {
  pieces: List<(Text, Duration)> = [("1 rows", 1s), ("\r2 rows", 1s), ("\r^[K", 0.5s)]
  expect watched_log(pieces, Limits { heartbeat: 0.5s })[..3] == [
    "00.5 * still running (idle for 0.5s)",
    "01.0 * still running (idle for 0.0s)",
    "01.5 * still running (idle for 0.5s)",
  ]
}

test "a heartbeat is left out if the line that it waited behind broke the quiet" {
  pieces: List<(Text, Duration)> = [("a 1%\ra 2%", 0.9s), ("\n", 1.5s)]
  expect watched_log(pieces, Limits { heartbeat: 1s })
    == ["00.9 = a 2% (took 0.9s)", "01.9 * still running (idle for 1.9s)"]
}
