// Plays scripted output through a Condenser, for the tests of the whole log.
import ./condenser { Condenser }

pub const columns = 320

// Each piece is printed, and then the command is silent for that long. "^" stands for ESC.
pub fn stamped_log(pieces: [(Text, Duration)]) -> List<Text> {
  var condenser = Condenser.new(columns, 30s), log = "", now = 0s
  for (text, pause) in pieces {
    log += condenser.feed(text.replace("^", "\u{1b}"), now)
    end = now + pause
    while now + 100ms < end {
      now += 100ms
      log += condenser.feed([], now)
    }

    now = end
  }

  log += condenser.finish(now)
  log.lines().map(line => copy line)
}

// The log without its timestamps.
pub fn timed_log(pieces: [(Text, Duration)]) -> List<Text> {
  stamped_log(pieces).map(line => copy line[11..])
}

// The same, with one pause after every piece.
pub fn log_of(pieces: [Text], pause: Duration = 0s) -> List<Text> {
  timed_log(pieces.map(piece => (piece, pause)))
}
