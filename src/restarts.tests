// Tries the rules for when a figure that falls begins a new task.
import ./playback { final_line, log_of_frames }

fn without_progress(log: [Text]) -> List<Text> { log.filter(line => not line.starts_with("~")) }

// A percentage that falls

test "a line whose percentage wobbles is one task" {
  wording = each("# files, cpu @%", "step # acc @%", "[#/300] cache hits @% f#.o")
  frames = List.filled_by(300, n => {
    wording.replace("#", "{n + 1}").replace("@", "{90 + (n + 1) * 7 % 10}")
  })

  expect without_progress(log_of_frames(frames, 10ms)) == [final_line(frames[299], 3s)]
}

// The last frame is first seen with its newline, a tenth of a second late.
test "one that falls as its words change is another" {
  first = List.filled_by(7, n => "get a.zip {n * 10}%")
  second = List.filled_by(7, n => "get b.zip {40 + n * 10}%")
  expect log_of_frames(first + second, 100ms)
    == ["= get a.zip 60% (took 0.7s)", "= get b.zip 100% (took 0.7s)"]
}
