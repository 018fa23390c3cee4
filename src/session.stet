// Runs the command on a pseudo-terminal, and logs what it prints until it ends.
import exec
import io
import net
import sockets
import tasks
import ./chain { Columns }
import ./children { Ending, Failure }
import ./condenser { Condenser }
import ./keyboard
import ./watch { Limits }

const poll_interval = 100ms

// A turn of the relay's loop that takes longer than this, apart from writing, shows that unspin was
// suspended. Unlike SIGCONT, that also catches a frozen container.
const longest_turn = 2 * poll_interval

// A write that's quicker than this hasn't waited for the log's reader.
const quick_write = 10ms

// Several times what Linux buffers for a terminal.
const max_read_bytes = 1 << 20

// How long to go on reading after the command has ended, if something that it left running still
// has the terminal open.
const linger = 500ms

// Enough to empty the terminal once that time is up, at 4 KB a read.
const max_late_reads = 64

// `itself` runs this program with the user's command. The keeper stands in here for that command,
// since it takes its signals and ends as it does. See chain.stet.
pub fn run(
  itself: Command,
  columns: Columns,
  interval: Duration,
  limits: Limits,
  shows_progress: Bool,
) -> Ending {
  sockets.receive_signals(children.forwarded_signals, signals => {
    started = Clock.monotonic()
    keeper = chain.start_keeper(itself, columns)
    terminal = Exec.stream(keeper, :output) else panic("the output is a terminal")
    has_stalled = tasks.cancel_when(
      () => relay(
        keeper,
        terminal,
        started,
        Condenser.new(columns, interval, limits, shows_progress),
      ),
      () => {
        _ = tasks.race(
          () => children.forward(signals, keeper.id()),
          () => keyboard.end_reads(terminal),
        )
      },
    ) catch failure {
      _ = exec.stop(keeper, :term, chain.cleanup_time)
      fail failure
    }

    ending = children.ending_of(keeper)
    if has_stalled { :stalled } else { ending }
  })
}

// Returns whether the command was stopped for idleness.
fn relay(
  keeper: exec.Child,
  terminal: net.ConnId,
  started: MonotonicTime,
  take condenser: Condenser,
) -> Bool {
  ended = relay_until_end(keeper, terminal, started, edit condenser) catch failure {
    // The failure says that the log is cut short.
    _ = condenser.finish(Clock.monotonic() - started)
    fail failure
  }

  has_stalled = condenser.is_stopping
  write_log(condenser.finish(ended))
  has_stalled
}

// Returns how long the command ran.
fn relay_until_end(
  keeper: exec.Child,
  terminal: net.ConnId,
  started: MonotonicTime,
  edit condenser: Condenser,
) -> Duration {
  var output = List<u8>(), next_poll = poll_interval, last_turn = 0s, writing = 0s
  while not Exec.has_ended(keeper) {
    output.clear()
    wake_at = min(next_poll, condenser.next_check() else next_poll)
    wait = max(wake_at - (Clock.monotonic() - started), 1ms)
    if read_for(wait, terminal, edit output) is :closed {
      // A command may close its output and run on.
      _ = tasks.limit_waits(wait, () => Exec.wait_without_reaping(keeper))
    }

    now = Clock.monotonic() - started
    condenser.leave_out(time_away(now - last_turn, writing), now)
    last_turn = now

    // Waking early for a check mustn't pass for a silence, which would end the frame under way.
    is_fed = not output.is_empty() or now >= next_poll
    var log = if is_fed { condenser.feed(output, now) } else { "" }
    if condenser.next_check() is some(due) and now >= due and not Exec.has_ended(keeper) {
      log += check_limits(keeper, edit condenser, now)
    }

    writing = time_writing(log)
    if is_fed { next_poll = Clock.monotonic() - started + poll_interval }
  }

  ended = Clock.monotonic() - started
  write_log(condenser.feed(read_remainder(terminal), ended))
  ended
}

// Stops the command if it has just stalled. Returns the text to add to the log.
fn check_limits(keeper: exec.Child, edit condenser: Condenser, now: Duration) -> Text {
  claim if not condenser.is_stopping or old condenser.is_stopping { chain.ask_to_stop never called }

  was_stopping = condenser.is_stopping
  log = condenser.check(now)
  if condenser.is_stopping and not was_stopping { chain.ask_to_stop(keeper.id()) }
  log
}

// How much of a turn of the relay's loop was spent suspended, or waiting for the log's reader.
fn time_away(turn: Duration, writing: Duration) -> Duration {
  if turn - writing > longest_turn { return turn }
  if writing < quick_write { 0s } else { writing }
}

expect time_away(101ms, 1ms) == 0s
expect time_away(3.1s, 3s) == 3s
expect time_away(3.1s, 1ms) == 3.1s

type Read = some_bytes | nothing | closed

// Waits up to `limit` for output, and appends it.
fn read_for(limit: Duration, terminal: net.ConnId, edit output: List<u8>) -> Read {
  match tasks.limit_waits(limit, () => Net.read(terminal, edit output, max_read_bytes)) {
    :ok(_) => :some_bytes
    :timed_out | :canceled => :nothing
    :closed => :closed
    :malformed => fail Failure.terminal_broken
  }
}

// Reads what the command left in the terminal. This writes nothing meanwhile, so that a slow reader
// of the log can't use up the time.
fn read_remainder(terminal: net.ConnId) -> List<u8> {
  var output = List<u8>()
  deadline = Clock.monotonic() + linger
  var late_reads = 0
  while output.size < max_read_bytes and late_reads < max_late_reads {
    // Past the deadline, it still takes whatever is already there.
    time_left = deadline - Clock.monotonic()
    if time_left <= 1ms { late_reads += 1 }
    if read_for(max(time_left, 1ms), terminal, edit output) is not :some_bytes { break }
  }

  output
}

fn write_log(text: [u8]) {
  if text.is_empty() { return }
  io.write_stdout(text) catch e { fail Failure.log_lost(e) }
}

// Writes to the log, and returns how long that took.
fn time_writing(text: [u8]) -> Duration {
  if text.is_empty() { return 0s }
  began = Clock.monotonic()
  write_log(text)
  Clock.monotonic() - began
}
