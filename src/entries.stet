// The lines of the log, and how they're written.

pub type Kind = ordinary | progress

// `at` is the time since the command started.
pub data Entry { at: Duration, kind: Kind, text: Text }

table marker(kind: Kind) -> Str {
  :ordinary => "|"
  :progress => "~"
}

pub fn Entry.write(self, edit log: Text) {
  log.add("{timestamp(@at)} {marker(@kind)}")
  if not @text.is_empty() {
    log.push(' ')
    log.add(@text)
  }

  log.push('\n')
}

fn timestamp(at: Duration) -> Text {
  seconds = at.seconds()
  hours = (seconds / 3600).zero_pad(2)
  "{hours}:{(seconds / 60 % 60).zero_pad(2)}:{(seconds % 60).zero_pad(2)}.{at.ms() / 100 % 10}"
}

expect timestamp(0s) == "00:00:00.0"
expect timestamp(1h + 2m + 3.99s) == "01:02:03.9"
expect timestamp(100h) == "100:00:00.0"
