import ./logs { text_of }
import ./playback { log_of, stamped_log, timed_log }

test "ordinary lines are stamped, and lose only their colors" {
  expect stamped_log([("^[1;32mok^[m\r\nok\r\n", 61.5s), ("\r\n\tlast", 0s)])
    == ["00:00:00.0 | ok", "00:00:00.0 | ok", "00:01:01.5 |", "00:01:01.5 | \tlast"]
}

test "a command that prints nothing has an empty log" {
  expect log_of(["", "^[?25l\r^[K^[?25h"], 10s) == []
}

test "characters that are deleted, inserted or repeated read as they do on a terminal" {
  expect log_of(["get 100%", "\r^[8Pok\n"]) == ["= get 100% (took 0.0s)", "| ok"]
  expect log_of(["get 9%", "\r^[4C^[@10\n"]) == ["= get 10% (took 0.0s)"]
  expect log_of(["10^[5b bytes\n"]) == ["| 1000000 bytes"]
}

test "a bar that's rubbed out a character at a time isn't logged half gone" {
  rubbing = List<(Text, Duration)>.filled(8, ("\u{8} \u{8}", 2ms))
  expect timed_log([("get 10%", 200ms), ("\rget 100%", 95ms)] + rubbing + [("done\n", 0s)])
    == ["= get 100% (took 0.2s)", "| done"]
}

// How a frame, which is put in place of the "@", gets rid of a longer one.
table Repaint | output: Str {
  erase_first | "\r^[K@"
  erase_after | "\r@^[K"
  blank_out   | "\r                      \r@"
  in_block    | "^[A@^[K\n"
}

type WriteSize = Int where 1 <= it <= 12
type Millis = Int where 0 <= it <= 130

test "no half-painted frame is logged, however small its writes are" (
  repaint: Repaint,
  write_size: WriteSize,
  pauses: [Millis; 4],
) {
  frames: List<Text> = ["downloading 10%", "downloading 100%", "unpack 5%", "ok"]
  var pieces = List<(Text, Duration)>()
  for n, frame in frames {
    output = repaint.output.replace("@", frame)
    pieces += output.bytes.chunks(write_size).map(bytes => (bytes.utf8_lossy(), 1ms))
    pieces[pieces.size - 1].1 = 1ms * pauses[n]
  }

  expect timed_log(pieces).all(line => frames.has(text_of(line)))
}
