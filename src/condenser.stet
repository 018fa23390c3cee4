// Turns a terminal's bytes into the log. It uses no ports: its caller tells it the time, measured
// from the command's start.
import ./entries { Entry }
import ./escapes { Decoder }
import ./screen { Screen }

// A repaint that has been under way for this long is taken to be finished.
const settle_time = 100ms

pub type Condenser { decoder: Decoder, screen: Screen }

pub fn Condenser.new(columns: Size) -> Condenser {
  Condenser { decoder: Decoder.new(), screen: Screen.new(columns) }
}

// Takes the next bytes, and returns the text to add to the log. While the command is silent, call
// it regularly with none.
pub fn Condenser.feed(edit self, bytes: [u8], now: Duration) -> Text {
  edit screen = @screen
  @decoder.feed(bytes, action => screen.apply(action, now))
  if @screen.unreported_since() is some(since) and now - since >= settle_time { @screen.flush() }
  @take_log()
}

// Returns the rest of the log, once the command has ended.
pub fn Condenser.finish(edit self, now: Duration) -> Text {
  edit screen = @screen
  @decoder.finish(action => screen.apply(action, now))
  @screen.leave_row(now)
  @take_log()
}

fn Condenser.take_log(edit self) -> Text {
  var log = ""
  for event in @screen.take_events() {
    :painted(frame) = event else continue
    Entry {
      at: frame.at,
      kind: if frame.is_left { :ordinary } else { :progress },
      text: frame.text,
    }.write(edit log)
  }

  log
}
