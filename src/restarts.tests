// Tries the rules for when a figure that falls begins a new task.
import ./frames { Place }
import ./logs { final_line, text_of, with_mark, without_progress }
import ./playback { log_of, log_of_frames, timed_log }

// A percentage that falls

test "a line whose percentage wobbles is one task" {
  wording = each("# files, cpu @%", "step # acc @%", "[#/300] cache hits @% f#.o")
  frames = List.filled_by(300, n => {
    wording.replace("#", "{n + 1}").replace("@", "{90 + (n + 1) * 7 % 10}")
  })

  expect without_progress(log_of_frames(frames, 10ms)) == [final_line(frames[299], 3s)]
}

// The last frame is first seen with its newline, a tenth of a second late.
test "a percentage that falls as its words change begins a new task" {
  first = List.filled_by(7, n => "get a.zip {n * 10}%")
  second = List.filled_by(7, n => "get b.zip {40 + n * 10}%")
  expect log_of_frames(first + second, 100ms)
    == ["= get a.zip 60% (took 0.7s)", "= get b.zip 100% (took 0.7s)"]
}

// "#" is the frame's number, "&" is half of that, "$" is 0, 1 or 2 in turn, and "@" is the
// percentage.
table Gauge     | frame: Str {
  alone         | "cpu @%"
  counter       | "# files, cpu @%"
  counter_last  | "cpu @% after # files"
  named         | "worker 1: # files, cpu @%"
  two_figures   | "# files, load $, cpu @%"
  metric        | "step # acc @% loss=0.#"
  item_last     | "[#/900] hits @% f#.o"
  item_first    | "[#/900] f#.o hits @%"
  resting_count | "[&/900] f#.o hits @%"
}

fn Gauge.frames(self, percents: [Int]) -> List<Text> {
  List.filled_by(percents.size, n => {
    numbered = @frame.replace("#", "{n + 1}").replace("&", "{(n + 3) / 2}")
    numbered.replace("$", "{n % 3}").replace("@", "{percents[n]}")
  })
}

// The log of a line that's drawn in this place, without its progress or the lines around it.
fn own_log(place: Place, frames: [Text]) -> List<Text> {
  log = log_of(place.drawing(frames), 100ms)
  without_progress(log).filter(line => line is not "| ok" | "| title")
}

type Offset = Int where 0 <= it <= 49
type Floor = Int where 1 <= it <= 50

test "however a percentage wobbles within 49 points, its line is one task" (
  gauge: Gauge,
  place: Place,
  floor: Floor,
  offsets: [Offset; 12],
) {
  percents = offsets.map(offset => floor + offset) + [floor, floor + 1]
  frames = gauge.frames(percents)
  log = own_log(place, frames)
  if place is :in_block | :below_title | :last_in_block {
    expect log.map(line => text_of(line)) == [frames[0], frames[frames.size - 1]]
  } else {
    expect log == [final_line(frames[frames.size - 1], 100ms * frames.size)]
  }
}

type Percent = Int where 0 <= it <= 100

test "a fall begins a new task just if it's to zero, from 100% or by 50 points" (
  from: Percent,
  to: Percent,
) {
  gauge = each(Gauge.counter, Gauge.counter_last, Gauge.metric, Gauge.item_last)
  if to >= from or from == 1 { return }
  frames = gauge.frames([1, 1, from, to, to + 1])
  starts_again = to == 0 or from == 100 or from - to >= 50
  expect own_log(:on_row, frames).map(line => text_of(line))
    == if starts_again { [frames[2], frames[4]] } else { [frames[4]] }
}

test "a count that has never moved doesn't join two wordings" {
  frames: List<Text> = ["[1/3] a 50%", "[1/3] a 60%", "[1/3] b 40%", "[1/3] b 50%"]
  expect log_of_frames(frames, 200ms) == ["= [1/3] a 60% (took 0.4s)", "= [1/3] b 50% (took 0.4s)"]
}

test "a line that's printed over a bar isn't its wobble, though a bar's last frame may be" {
  expect log_of(["\rshard 5 70%", "\rshard 5 80%", "\rshard 2 60%\n", "", "shard 5 90%\n"], 200ms)
    == ["| shard 2 60%", "= shard 5 90% (took 0.8s)"]
  expect log_of(["\r1 files 97%", "\r2 files 94%", "\r3 files 91%\n"], 200ms)
    == ["= 3 files 91% (took 0.4s)"]
}

test "a row of a block that takes another's place is another task" {
  wording = each("worker # @%", "worker #: @0 files, cpu @%", "[@/90] worker # cpu @%")
  (up, ending) = each(("^[2A", "\n"), ("\r^[A", ""))
  (message, order) = (each("", "ok\n"), each([2, 3], [3, 2]))

  // Worker 3 takes over from worker 1, less far on.
  pictures = [[1, 2], [1, 2], order, order]
  percents = [[50, 60, 0, 0], [40, 45, 50, 55], [0, 0, 30, 35]]
  var pieces = List<Text>(), last_states = List.filled(3, copy "")
  for n, workers in pictures {
    for worker in workers {
      percent = percents[worker - 1][n]
      last_states[worker - 1] = wording.replace("#", "{worker}").replace("@", "{percent}")
    }

    rows = workers.map(worker => last_states[worker - 1]).join("\n")
    pieces.push("{up}^[J{if n == 2 { message } else { "" }}{rows}{ending}")
  }

  expect with_mark(log_of(pieces, 200ms), "=").map(line => text_of(line)).sorted()
    == last_states.sorted()
}

test "a percentage that drops to zero beside a rising count is a new task only under a new name" {
  figures = [("3/9", 20), ("3/9", 40), ("4/9", 0), ("4/9", 30)]
  unnamed = figures.map(((count, percent)) => "{count} files, this one {percent}%")
  expect log_of_frames(unnamed, 300ms) == ["= 4/9 files, this one 30% (took 1.2s)"]

  named: List<Text> = ["3/9 a.zip 20%", "3/9 a.zip 40%", "4/9 b.zip 0%", "4/9 b.zip 30%"]
  expect log_of_frames(named, 300ms)
    == ["= 3/9 a.zip 40% (took 0.6s)", "= 4/9 b.zip 30% (took 0.6s)"]
}

test "a small fall under a new number is a wobble on the cursor's row, and a new task in a block" {
  frames: List<Text> = ["part 1 50%", "part 1 60%", "part 2 40%", "part 2 45%"]
  expect log_of_frames(frames, 300ms) == ["= part 2 45% (took 1.2s)"]
  expect log_of(Place.in_block.drawing(frames), 300ms)
    == ["| part 1 50%", "= part 1 60% (took 0.6s)", "| part 2 40%", "= part 2 45% (took 0.3s)"]
}

// A count that falls

test "each of three bars with two counts has its own duration" {
  (first, ending) = (each(0, 1), each("\n", ""))
  var pieces = List<(Text, Duration)>()
  for epoch in 1..=3 {
    for batch in first..=50 {
      pieces.push(("\r^[KEpoch {epoch}/3: batch {batch}/50", 20ms))
    }

    pieces.push((ending, 0s))
  }

  expect without_progress(timed_log(pieces))
    == [1, 2, 3].map(epoch => "= Epoch {epoch}/3: batch 50/50 (took 1.0s)")
}

test "a second count that only wobbles begins no task" {
  frames = List.filled_by(300, n => "[{n + 1}/300] jobs {[7, 6, 8][n % 3]}/8")
  expect without_progress(log_of_frames(frames, 10ms)) == ["= [300/300] jobs 8/8 (took 3.0s)"]
}

// "#" is the round, of three, "@" is the count that falls, and "$" is 0, 1 or 2 in turn.
table Counts    | frame: Str {
  alone         | "batch @"
  second        | "Epoch #/3: batch @"
  first         | "batch @ in epoch #/3"
  third         | "fold 1/5 epoch #/3 batch @"
  after_percent | "#0% batch @"
  spelled       | "file # of 3, part @"
  metric        | "Epoch #/3: batch @ loss=0.$"
  plain_number  | "Epoch #/3: batch @ loss 0.$"
  item          | "Epoch #/3: batch @ f$.png"
}

type Total = Int where 4 <= it <= 60

// Each bar is drawn at a few of its counts, as a tool does that limits its frames.
test "whichever count drops to 0 or 1 from half its total or more, a new task begins" (
  counts: Counts,
  total: Total,
  percents: [Percent; 3],
  starts_at_one: Bool,
  has_own_row: Bool,
) {
  unit = each("", " MB")
  var pieces = List<(Text, Duration)>(), expected = List<Text>()
  for round, percent in percents {
    last = max(total * percent / 100, (total + 1) / 2)
    shown = [if starts_at_one { 1 } else { 0 }, 1, max(last / 3, 1), last]
    frames = List.filled_by(4, n => {
      numbered = counts.frame.replace("#", "{round + 1}").replace("$", "{(shown[n] + round) % 3}")
      numbered.replace("@", "{shown[n]}/{total}{unit}")
    })

    // The next bar follows at once.
    pieces += frames.map(text => (copy "\r^[K{text}", 200ms))
    pieces[pieces.size - 1].1 = 0s
    if has_own_row { pieces.push(("\n", 0s)) }
    expected.push(final_line(frames[3], 600ms))
  }

  expect without_progress(timed_log(pieces)) == expected
}

test "a second count's fall begins a new task just if it's to 0 or 1 from half its total or more" {
  (from, to) = (each(0..=8), each(0..=8))
  frames = List.filled_by(4, n => "[{n + 1}/300] jobs {if n < 2 { from } else { to }}/8")
  expect log_of_frames(frames, 200ms).size == if from >= 4 and to <= 1 { 2 } else { 1 }
}

test "a size that only seems to fall as its unit changes begins no task" {
  frames = ["1010 KiB", "1020 KiB", "1.0 MiB", "1.1 MiB"].map(size => "[1/3] {size}/1.5 MiB")
  expect log_of_frames(frames, 200ms) == [final_line(frames[3], 800ms)]
}
