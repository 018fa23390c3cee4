// Tries the rule that makes a metric on a bar a measurement, whatever the metric is called.
import ./playback { final_line, log_of_frames, text_of, with_mark }

// For the frames of a bar that runs for 4 seconds.
fn expect_short_log(frames: [Text]) {
  log = log_of_frames(frames, 20ms)
  expect log.size <= 4 and with_mark(log, "!").size <= 1
  expect with_mark(log, "=") == [final_line(frames[199], 4s)]
}

fn training() -> List<Text> {
  List.filled_by(200, n => "train {n + 1}/200 error=0.{899 - n}")
}

test "a bar with a metric called \"error\" has a short log" { expect_short_log(training()) }

test "so has one with several metrics after colons" {
  expect_short_log(List.filled_by(200, n => {
    "{n + 1}/200 - loss: 0.{8993 - 7 * n} - mean_absolute_error: 0.{6991 - 9 * n}"
  }))
}

test "so has one whose metric has an exponent" {
  expect_short_log(List.filled_by(200, n => {
    "train {(n + 1) / 2}% [err={(899 - n) / 100}.{((899 - n) % 100).zero_pad(2)}e-05]"
  }))
}

test "a warning on such a bar is logged once" {
  var frames = training()
  frames[69] = "train 70/200 error=0.830 warning: loss is NaN"
  log = log_of_frames(frames, 20ms)
  expect log.filter(line => line.contains(frames[69])) == ["! {frames[69]}"]
  expect log.size <= 6
  expect with_mark(log, "=") == ["= train 200/200 error=0.700 (took 4.0s)"]
}

test "other numbers still tell warnings apart" {
  warnings: List<Text> = [
    "[1/9] upload failed code=403",
    "[2/9] upload failed code=500",
    "[3/9] libfoo 1.2 is deprecated",
    "[4/9] libfoo 1.3 is deprecated",
    "[5/9] unreachable: 10.0.0.1",
    "[6/9] unreachable: 10.0.0.2",
    "warning: 7/9 drift=0.5",
    "warning: 7/9 drift=0.6",
  ]

  log = log_of_frames(warnings + ["done"], 50ms)
  expect log.map(line => text_of(line)) == warnings + ["done"]
  expect log.last() == "| done"
}
