// These tests run the real main on a simulated machine, with a scripted command.
import exec { Script, ScriptStep }
import unix
import server/scenarios { CommandResult, run_command, start_command }
import ./logs { stamp_of }

with scenarios

// Runs a scene in which the program `build` takes these steps and then exits with `code`. The
// script plays the keeper and the leader too, so the real ones are tried by the scripts in test/.
fn with_build(steps: List<ScriptStep>, code: Int = 0, scene: fn()) {
  scenarios.run(main, autostart: false, () => {
    Exec.only_scripts = true
    Exec.register("/proc/self/exe", Script { steps, code }, ["--", "build"])
    scene()
  })
}

test "unspin logs the command's output, and passes on its exit code" {
  with_build([:stdout("one\n"), :sleep(1s), :stdout("two\n")], 3, () => {
    expect run_command("build")
      == CommandResult { exit_code: 3, stdout: "00:00:00.0 | one\n00:00:01.0 | two\n" }
  })
}

test "options after the command are the command's" {
  with_build([], scene: () => {
    expect run_command("-w 80 build -w 5 --help") == CommandResult {}
    expect Exec.calls == [["/proc/self/exe", "--", "build", "-w", "5", "--help"]]
    expect Exec.start_settings[0].columns == 80
  })
}

test "a wrong command line, or a missing command, has its own exit code" {
  with_build([], scene: () => {
    expect run_command("").exit_code == 2
    expect run_command("-w 0 build").exit_code == 2
    expect run_command("-i 0s build").exit_code == 2
    expect run_command("--heartbeat 0s build").exit_code == 2
    expect run_command("--heartbeat 90 build").exit_code == 2
    expect run_command("--stall 0s build").exit_code == 2
    expect run_command("--stall 90 build").exit_code == 2
    expect run_command("--no-progress=yes build").exit_code == 2
    expect Exec.calls == []
    leading = run_command("UNSPIN_IS_LEADER=1 nope", has_terminal: true)
    expect leading == CommandResult { exit_code: 127, stderr: "unspin: nope: command not found\n" }
  })
}

test "the command isn't blamed if unspin can't start its own copy" {
  with_build([], scene: () => {
    expect run_command("unscripted")
      == CommandResult { exit_code: 125, stderr: "unspin: can't start /proc/self/exe\n" }
  })
}

test "a reader that goes away stops the command" {
  with_build([:sleep(1s), :stdout("one\n"), :sleep(1h)], scene: () => {
    process = start_command("build")
    process.close_output()
    expect process.wait_for_exit(1m) == 141
    expect Exec.signals.has(:term)
  })
}

test "progress is logged while the command runs, as often as was asked" {
  var steps = List<ScriptStep>()
  for count in 0..60 { steps += [:stdout("\rread {count} rows"), :sleep(1s)] }
  with_build(steps, scene: () => {
    process = start_command("--interval 10s build")
    expect process.wait_for_exit(35s) is none
    expect process.stdout().count(" ~ read ") == 4
  })
}

test "a signal goes to the command, and the bar that it interrupts is kept" {
  signal: unix.SignalKind = each(:int, :term, :hup)
  with_build([:stdout("get 1%\rget 45%"), :sleep(1h)], scene: () => {
    process = start_command("build")
    expect process.wait_for_exit(1s) is none
    process.signal(signal)
    expect process.wait_for_exit(1s) == Int(signal.exit_code())
    expect Exec.signals == [signal]
    expect process.stdout().contains(" = get 45% (took 1.")
  })
}

fn expect_log(options: Str, steps: List<ScriptStep>, exit_code: Int, lines: List<Text>) {
  with_build(steps, scene: () => {
    stdout = lines.map(line => "{line}\n").join("")
    expect run_command("{options} build") == CommandResult { exit_code, stdout }
  })
}

test "a silent command gets heartbeats" {
  expect_log("--heartbeat 2s", [:stdout("start\n"), :sleep(5s), :stdout("end\n")], 0, [
    "00:00:00.0 | start",
    "00:00:02.0 * still running (idle for 2.0s)",
    "00:00:04.0 * still running (idle for 4.0s)",
    "00:00:05.0 | end",
  ])
}

test "heartbeats are timed from the start, and don't drift with the polls" {
  expect_log("--heartbeat 1.25s", [:sleep(5.5s)], 0, [
    "00:00:01.2 * still running (idle for 1.2s)",
    "00:00:02.5 * still running (idle for 2.5s)",
    "00:00:03.7 * still running (idle for 3.7s)",
    "00:00:05.0 * still running (idle for 5.0s)",
  ])
}

// Prints each piece, and then pauses.
fn printing(pieces: [Text], pause: Duration) -> List<ScriptStep> {
  pieces.flat_map(piece => [ScriptStep.stdout(piece.replace("^", "\u{1b}")), :sleep(pause)])
}

fn braille(turn: Size) -> Char { "⠋⠙⠹⠸⠼".char_list()[turn % 5] }

// The first frame comes an instant after the start, so some of these times round down a tenth.
test "a spinner gets heartbeats, which don't put off its progress line" {
  frames = List.filled_by(45, n => copy "\r^[K{braille(n)} Linking")
  expect_log("--heartbeat 1.5s", printing(frames, 100ms) + [:stdout("\n")], 0, [
    "00:00:01.5 * still running (idle for 1.4s): ⠼ Linking",
    "00:00:02.1 ~ ⠋ Linking",
    "00:00:03.6 * still running (idle for 3.5s): ⠋ Linking",
    "00:00:04.5 = ⠼ Linking (took 4.4s)",
  ])
}

test "a heartbeat names three unfinished tasks, and counts the rest" {
  first: List<Text> = ["a 0%\nb 0%\nc 0%\nd 0%\ne 0%\n"]
  again = List<Text>.filled(69, "^[5A^[Ka 100%\n^[Kb 40%\n^[Kc 40%\n^[Kd 40%\n^[Ke 40%\n")
  with_build(printing(first + again, 100ms), scene: () => {
    var expected = run_command("build").stdout.lines().map(line => copy line)
    expected.push("00:00:05.1 * still running (idle for 5.0s): b 40%; c 40%; d 40% (+1 more)")
    expected.sort_by(line => stamp_of(line))
    expect run_command("--heartbeat 3s build").stdout.lines() == expected.map(line => line[..])
  })
}

// One more frame comes just after the limit is reached, and is the final state.
test "a download that's stuck is stopped, though its spinner, clock and rate move" {
  frames = List.filled_by(100, n => {
    copy "\r^[K{braille(n)} get {min(n * 10, 40)}% 0:00:0{n / 10} {3500 / (n + 1)}.5 kB/s"
  })

  expect_log("--stall 2s", printing(frames, 100ms), 124, [
    "00:00:02.1 ~ ⠋ get 40% 0:00:02 166.5 kB/s",
    "00:00:02.4 * stopping (idle for 2.0s): ⠸ get 40% 0:00:02 145.5 kB/s",
    "00:00:02.4 = ⠼ get 40% 0:00:02 140.5 kB/s (took 2.4s)",
  ])
}

test "dots, a counter and repeated lines each keep a command going, and it keeps its code" {
  dots = List<Text>.filled(6, ".") + ["\n"]
  counter = List.filled_by(6, n => copy "\r^[K{n + 1} rows") + ["\n"]
  with_build(printing(dots + counter + List<Text>.filled(6, "ok\n"), 400ms), 3, () => {
    unwatched = run_command("build")
    expect unwatched.exit_code == 3
    expect run_command("--stall 1s build") == unwatched
    expect Exec.signals == []
  })
}

test "a question that nobody answers is named, and then logged" {
  expect_log("--stall 1s", [:stdout("Continue? [y/N] "), :sleep(1h)], 124, [
    "00:00:01.0 * stopping (idle for 1.0s): Continue? [y/N]",
    "00:00:01.0 | Continue? [y/N]",
  ])
}

test "a command that ends just before the limit keeps its code" {
  expect_log("--stall 1s", [:sleep(0.99s)], 0, [])
}

test "a limit may be longer than any command runs" {
  expect_log("--stall 300000000h --heartbeat 300000000h", [:sleep(1m)], 0, [])
}

// Frames that each erase the row. "#" counts from 1 to `last`.
fn counting(text: Str, last: Size, pause: Duration) -> List<ScriptStep> {
  printing(List.filled_by(last, n => copy "\r^[K{text.replace("#", "{n + 1}")}"), pause)
}

// Here too the first frame comes an instant after the start, so some durations round down a tenth.
test "--no-progress leaves a bar only its final line" {
  bar = counting("fetching #%", 100, 60ms)
  expect_log("--no-progress", [ScriptStep.stdout("start\n")] + bar + [:stdout("\ndone\n")], 0, [
    "00:00:00.0 | start",
    "00:00:06.0 = fetching 100% (took 5.9s)",
    "00:00:06.0 | done",
  ])
}

test "an interval brings no progress line back, and the exit code is still the command's" {
  with_build(counting("# rows", 30, 100ms) + [:stdout("\n")], 3, () => {
    expect run_command("--no-progress -i 0.5s build")
      == CommandResult { exit_code: 3, stdout: "00:00:03.0 = 30 rows (took 2.9s)\n" }
  })
}

test "with --no-progress, each bar of a block has its own duration, and the log is still live" {
  frames = List.filled_by(50, n => copy "^[2A^[Ka {min(n * 4 + 4, 100)}%\n^[Kb {n * 2 + 2}%\n")
  with_build(printing([copy "a 0%\nb 0%\n"] + frames, 100ms), scene: () => {
    process = start_command("--no-progress build")
    expect process.wait_for_exit(4.9s) is none
    live = "00:00:00.0 | a 0%\n00:00:00.0 | b 0%\n00:00:04.5 = a 100% (took 2.4s)\n"
    expect process.stdout() == live
    expect process.wait_for_exit(1s) == 0
    expect process.stdout() == "{live}00:00:05.1 = b 100% (took 4.9s)\n"
  })
}

test "a progress line that's left out doesn't put off a heartbeat" {
  frames = List.filled_by(40, n => copy "\r^[K{braille(n)} Linking")
  expect_log("--no-progress --heartbeat 1.5s", printing(frames, 100ms) + [:stdout("\n")], 0, [
    "00:00:01.5 * still running (idle for 1.4s): ⠼ Linking",
    "00:00:03.0 * still running (idle for 2.9s): ⠼ Linking",
    "00:00:04.0 = ⠼ Linking (took 3.9s)",
  ])
}

test "a bar that moves unseen is advancing, until it stops" {
  expect_log("--no-progress --stall 1s", counting("get #%", 40, 100ms) + [:sleep(1h)], 124, [
    "00:00:04.9 * stopping (idle for 1.0s): get 40%",
    "00:00:04.9 = get 40% (took 4.9s)",
  ])
}

test "--no-progress keeps an ordinary line that begins with a tilde" {
  expect_log("--no-progress", [:stdout("~ 50% off\n")], 0, ["00:00:00.0 | ~ 50% off"])
}

test "--no-progress after the command is the command's" {
  with_build(counting("# rows", 30, 100ms), scene: () => {
    expect run_command("build --no-progress").stdout.contains(" ~ ")
    expect Exec.calls == [["/proc/self/exe", "--", "build", "--no-progress"]]
  })
}

test "--help gives --no-progress" {
  with_build([], scene: () => {
    expect run_command("--help").stdout.contains("\n  --no-progress        leave out the ~ lines\n")
  })
}

test "a rising count isn't stopped for a word that looks like units of time" {
  text = each("Uploaded # s3 objects", "Sent # sms", "Converted # h5 files", "Checked # ssh hosts")
  expect_log("--no-progress --stall 1s", counting(text, 30, 100ms) + [:stdout("\n")], 0, [
    "00:00:03.0 = {text.replace("#", "30")} (took 2.9s)",
  ])
}

test "a command in which only a time rises is stopped" {
  text = each("waiting # s", "waiting # ms", "elapsed 1h2m#s")
  with_build(counting(text, 30, 100ms), scene: () => {
    stopped = run_command("--stall 1s build")
    expect stopped.exit_code == 124 and stopped.stdout.starts_with("00:00:01.0 * stopping")
  })
}

test "a command is stopped while only its minutes or hours rise, and not while its iterations do" {
  (text, code) = each(("waiting # minutes", 124), ("waiting # hours", 124), ("waiting #it", 0))
  with_build(counting(text, 20, 100ms) + [:stdout("\n")], scene: () => {
    expect run_command("--stall 1s build").exit_code == code
  })
}
