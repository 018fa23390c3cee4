// The units that may follow a figure: of sizes, of times and of rates.
//
// A time or a rate is a *timing*. The log and idle time know different ones, on purpose.
//
// The log takes a timing for a measurement, which doesn't tell two lines or two warnings apart. A
// unit too many could lose a line, so it knows few. "retrying in 4 hours" and "retrying in 3 hours"
// are two warnings to it, though with "minutes" they're one.
//
// Idle time takes a timing's change for no advance. A unit too few could let a hung command run for
// ever, so it knows the log's timings and the *loose* ones too. But it takes "120it" for a count,
// since that's all that moves on a bar with no total.

const digit_characters = ascii_set("0123456789")

// Sizes

pub table bytes_in(unit: Str) -> F64? {
  "B" or "bytes"                               => 1.0
  "k" or "K" or "kB" or "KB" or "KiB" or "kiB" => 1e3
  "M" or "MB" or "MiB"                         => 1e6
  "G" or "GB" or "GiB"                         => 1e9
  "T" or "TB" or "TiB"                         => 1e12
  else                                         => none
}

// The log's timings

pub fn is_timing(unit: Str) -> Bool {
  unit is "d" | "h" | "m" | "s" | "ms" | "it"
    or unit is "sec" | "min" | "second" | "seconds" | "minute" | "minutes"
}

// Whether it's the rest of a time such as "1m30s" or "1h30", whose units get smaller.
pub fn ends_compound_time(text: Str) -> Bool {
  var rest = text
  for unit in ["h", "m", "s", "ms"] {
    after = rest.strip_prefix(unit) else continue
    if after.is_empty() { return true }
    if not after[0].is_digit() { continue }
    rest = after[after.skip(0, digit_characters)..]
    if rest.is_empty() { return unit is "h" | "m" }
  }

  false
}

// A size or a timing is a rate if this text follows it, as in "3 MB/s" and "2s/it". Returns how
// much of the text belongs to the rate.
pub fn rate_ending_size(text: Str) -> Size? {
  for ending in ["/s", "/it"] {
    if text.starts_with(ending) { return ending.size }
  }

  none
}

// The letters of a unit that's no size or timing, such as the "kbits" of "kbits/s".
pub fn without_rate_ending(unit: Str) -> Str { unit.trim_suffix("/s") }

// Where idle time differs

// Whether one of the log's timings, with its figure, is a count to idle time. "9it/s" isn't.
pub fn counts_iterations(timing: Str) -> Bool { timing.ends_with("it") and not timing.has('/') }

// The log's only use for these is that such a figure isn't what a tally is about, as in
// "2 failed in 3 hours".
pub fn is_loose_timing(unit: Str) -> Bool {
  if unit.cut_last('/').1 is some(period) { return is_loose_period(period) }
  unit is "secs" | "mins" | "hr" | "hrs" | "hour" | "hours" | "fps" or unit.ends_with("bps")
}

// What follows the slash of a loose rate, such as "120 rows/min" or "120/s".
pub fn is_loose_period(word: Str) -> Bool {
  word is "s" | "sec" | "second" | "min" | "minute" | "h" | "hour"
}
