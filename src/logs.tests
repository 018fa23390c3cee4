// Reads the lines of a log, for the tests. A line is a stamp, a mark and a text, parted by spaces.

// Lines with their stamps

pub fn stamp_of(line: Str) -> Str { line.cut(' ').0 }

pub fn unstamped(line: Str) -> Str { line.cut(' ').1 else panic("a line has a stamp and a mark") }

pub fn without_stamps(log: [Text]) -> List<Text> { log.map(line => copy unstamped(line)) }

// In the first minute, this leaves a stamp such as "01.5".
pub fn with_short_stamp(line: Str) -> Text { copy line.trim_prefix("00:00:") }

// The time of such a line, in tenths of a second.
pub fn tenths_of(line: Str) -> Int {
  stamp_of(line).replace(".", "").to_int() else panic("the stamp is from the first minute")
}

// Lines without them

// A line's text, without its mark or its duration.
pub fn text_of(line: Str) -> Text { copy (line.cut(' ').1 else "").cut_text(" (took ").0 }

pub fn with_mark(log: [Text], mark: Str) -> List<Text> {
  log.filter(line => line.starts_with(mark))
}

pub fn without_mark(log: [Text], mark: Str) -> List<Text> {
  log.filter(line => not line.starts_with(mark))
}

pub fn without_progress(log: [Text]) -> List<Text> { without_mark(log, "~") }

// The line for a task that took less than an hour.
pub fn final_line(text: Str, took: Duration) -> Text {
  seconds = took.seconds()
  if seconds < 60 { return "= {text} (took {seconds}.{took.ms() / 100 % 10}s)" }
  "= {text} (took {seconds / 60}m{(seconds % 60).zero_pad(2)}s)"
}
