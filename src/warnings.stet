// Recognizes warnings. A false alarm costs a line in the log, and a miss may lose a warning, so
// this errs toward the first.
import ./figures
import ./tokens { Token }

const alarm_words = Set<Text>.of([
  "warn", "warning", "warnings", "err", "error", "errors", "fail", "fails", "failed", "failing",
  "failure", "failures", "fatal", "critical", "panic", "panicked", "exception", "abort", "aborted",
  "deprecated", "caution", "notice", "cannot", "unable", "denied", "refused", "invalid", "corrupt",
  "mismatch", "missing", "unreachable", "timeout", "retry", "retrying", "⚠", "✖", "✗", "✘", "❌",
])

// These count even inside a word, as when a warning is printed straight after a bar's text.
const alarm_phrases: List<Text> = [
  "warning:", "error:", "exception:", "timed out", "not found", "could not", "couldn't", "can't",
]

// These begin a message as "warning:" does, though they raise no alarm.
const calm_levels = Set<Text>.of(["note", "info", "hint", "help", "tip", "debug", "trace"])

pub fn is_calm_level(word: Str) -> Bool { calm_levels.has(word.lower_ascii()) }

// Returns none unless the line is a warning. Otherwise two lines have the same key if they give the
// same warning, so that one which rides on a moving bar is logged once. `name`, `words` and
// `metrics` are as in a Reading.
pub fn key(line: Str, parts: [Token], name: Str, words: Str, metrics: Str) -> Text? {
  var key = try key_of_wording(line, parts, name, words)
  if not metrics.is_empty() and begins_with_alarm_label(parts) { key.add(metrics) }

  // A warning that runs into a number, as in "loss=0.5timeout", reads as its unit.
  for part in parts {
    unit = part.unit().lower_ascii()
    if not unit.is_empty() and alarm_words.any(word => unit.contains(word)) { key.add(unit) }
  }

  key
}

// As "error: 0.5", "timed out: a" and "⚠ Warning: a" do, but not "val_error: 0.5".
fn begins_with_alarm_label(parts: [Token]) -> Bool {
  last = parts.find_where(part => part.next_byte == ':') else return false
  unmarked = parts[..last + 1].filter(part => part.meaning is not :mark)
  label = unmarked.map(part => part.text).join(" ").lower_ascii()
  alarm_words.has(label) or alarm_phrases.has(label)
}

fn key_of_wording(line: Str, parts: [Token], name: Str, words: Str) -> Text? {
  lower = line.lower_ascii()
  is_test_summary = lower.contains("passed")
  var tallies = ""
  for index, token in parts {
    word = token.text.lower_ascii()
    if not alarm_words.has(word) { continue }

    // A line that begins "warning:" is a message, so every figure in it matters.
    if index == 0 and token.next_byte == ':' { return parts.map(part => part.text).join(" ") }
    count = find_tally(parts, index, word) else return copy name
    tally = parts[count]
    is_all_clear =
      tally.is_zero() and (word.ends_with("s") or is_test_summary or token.next_byte == '=')
    if not is_all_clear { tallies.add("{tally.text} ") }
    if not tally.is_zero() and subject_of(parts, max(index, count)) is some(subject) {
      tallies.add("({subject}) ")
    }
  }

  if alarm_phrases.any(phrase => lower.contains(phrase)) { return copy name }
  if tallies.is_empty() { return none }

  // Other numbers are taken for counts that move, but the 2 in "shard 2: 1 failed" is a name.
  labels = parts.filter(part => part.next_byte == ':' and part.meaning is :number(_))
  "{words}{tallies}{labels.map(label => label.text).join(" ")}"
}

// Finds the count in "2 errors" or "failed=2". Such a line doesn't warn again as other counts move.
fn find_tally(parts: [Token], index: Size, word: Str) -> Size? {
  if word is not "failed" | "failures" | "errors" | "warnings" | "error" | "warning" { return none }
  if parts[index].next_byte is some('=' | ':') {
    after = try parts.get(index + 1)
    is_count = after.meaning is :number(_) and word is not "error" | "warning"
    return if is_count { index + 1 } else { none }
  }

  before = try parts.get(index - 1)
  if before.meaning is :number(_) { index - 1 } else { none }
}

// The number that words alone lead to from a tally's last token, as in "1 failed on page 3", unless
// it's a measurement.
fn subject_of(parts: [Token], last: Size) -> Str? {
  var index = last + 1
  while parts.get(index) is some(part) and is_next_word(part) { index += 1 }
  number = try parts.get(index)
  is_subject = index > last + 1
    and number.meaning is :number(_)
    and number.gap.trim_start() is "" | "-" | "+"
    and not figures.is_in_count(parts, index)
    and not figures.begins_loose_timing(parts, index)
  if is_subject { number.text } else { none }
}

// An "of" after a number is no token, and an apostrophe splits its word in two.
fn is_next_word(part: Token) -> Bool {
  part.meaning is :word and (part.gap.trim() is "" | "of" or part.gap is "'" | "’")
}
