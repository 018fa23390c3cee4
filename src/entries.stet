// The lines of the log, and how they're written.

pub type Kind =
  | ordinary
  | progress
  | repeat  // an ordinary line that a progress entry has already shown whole
  | warning
  | final(took: Duration)  // the last state of a task
  | heartbeat
  | stopping  // the stall limit has been reached

// `at` is the time since the command started.
pub data Entry { at: Duration, kind: Kind, text: Text }

table marker(kind: Kind) -> Str {
  :ordinary  => "|"
  :progress  => "~"
  :repeat    => "|"
  :warning   => "!"
  :final(_)  => "="
  :heartbeat => "*"
  :stopping  => "*"
}

// Whether such an entry goes in the log. A line that has both of these entries gets just one.
pub table is_written(kind: Kind, shows_progress: Bool) -> Bool {
  :progress | false => false
  :repeat   | true  => false
  _         | _     => true
}

// Without progress, an entry is left out just if it has that mark. With it, just if it's a repeat.
claim every kind: Kind {
  is_written(kind, false) == (marker(kind) != "~")
    and is_written(kind, true) == (kind is not :repeat)
}

pub fn Entry.write(self, edit log: Text) {
  log.add("{timestamp(@at)} {marker(@kind)}")
  if not @text.is_empty() {
    log.push(' ')
    log.add(@text)
  }

  if @kind is :final(took) { log.add(" (took {duration(took)})") }
  log.push('\n')
}

fn timestamp(at: Duration) -> Text {
  seconds = at.seconds()
  hours = (seconds / 3600).zero_pad(2)
  "{hours}:{(seconds / 60 % 60).zero_pad(2)}:{(seconds % 60).zero_pad(2)}.{at.ms() / 100 % 10}"
}

pub fn duration(took: Duration) -> Text {
  seconds = took.seconds()
  if took < 1m { return "{seconds}.{took.ms() / 100 % 10}s" }
  if took < 1h { return "{seconds / 60}m{(seconds % 60).zero_pad(2)}s" }
  "{seconds / 3600}h{(seconds / 60 % 60).zero_pad(2)}m{(seconds % 60).zero_pad(2)}s"
}

expect [0s, 59.99s, 1m, 1h + 62s].map(took => duration(took))
  == ["0.0s", "59.9s", "1m00s", "1h01m02s"]

expect timestamp(0s) == "00:00:00.0"
expect timestamp(1h + 2m + 3.99s) == "01:02:03.9"
expect timestamp(100h) == "100:00:00.0"
