// Tries the rule that a number with a unit, after "=", counts as the bare number would.
import ./playback { final_line, log_of_frames, with_mark }

// For ten frames that stay for half a second each.
fn expect_one_task(frames: [Text]) {
  log = log_of_frames(frames, 500ms)
  expect log.filter(line => not line.starts_with("~")) == [final_line(frames[9], 5s)]
}

test "an encode is one task while its speed moves" {
  expect_one_task(List.filled_by(10, n => "frame={n + 1}00 speed=1.{11 + n}x"))
}

test "and while its padded figures all move" {
  expect_one_task(List.filled_by(10, n => {
    (frame, size) = ("{120 * (n + 1)}".pad_start(5), "{256 * (n + 1)}".pad_start(6))
    "frame={frame} size={size}kB bitrate= {411 + n}.4kbits/s speed=  {11 + n}x"
  }))
}

test "a hash is still a word" {
  frames = List.filled_by(20, n => {
    "{Char(`|/-\`[n % 4])} fetch commit={if n < 10 { "3fa9bc" } else { "7de210" }}"
  })

  expect with_mark(log_of_frames(frames, 100ms), "=")
    == [final_line(frames[9], 1s), final_line(frames[19], 1s)]
}
