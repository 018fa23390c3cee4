// Tells a change that shows work from one that only shows time passing.
import ./tokens { Token }

// What matters about a line's text, in deciding whether the next is an advance. A length leaves out
// blanks, which come and go as padding, and is the greatest that the line has had.
pub type Appearance {
  substance: Text,  // its tokens, but for times and rates: "get 40% " for "⠋ get 40% 3s"
  length: Int,
  untimed_length: Int,  // without its times and rates
}

pub fn Appearance.of(text: Str) -> Appearance {
  parts = tokens.split(text)
  length = visible_length(text)
  var substance = "", untimed_length = length
  for index, token in parts {
    if is_timing(token) or has_timing_unit(parts, index) or has_timing_unit(parts, index - 1) {
      untimed_length -= visible_length(token.text)
    } else {
      substance.add(token.text)
      substance.push(' ')
    }
  }

  Appearance { substance, length, untimed_length }
}

// A row that's repainted may grow only because its clock needs another digit, so there the times
// aren't counted.
pub fn Appearance.is_advanced_by(self, next: Appearance, is_extension: Bool) -> Bool {
  @substance != next.substance
    or next.untimed_length > @untimed_length
    or (is_extension and next.length > @length)
}

pub fn Appearance.followed_by(self, take next: Appearance) -> Appearance {
  next.length = max(@length, next.length)
  next.untimed_length = max(@untimed_length, next.untimed_length)
  next
}

// Counts characters, by their first bytes.
fn visible_length(text: Str) -> Size {
  text.bytes.count(byte => not byte.is_space() and byte is not 0x80..=0xbf)
}

// Whether one token is a time or a rate. Besides those that the log knows, that's any like
// "3.2batch/s". But "120it" is a count, and is all that moves on a bar with no total.
fn is_timing(token: Token) -> Bool {
  if token.meaning is :timing { return token.text.has('/') or not token.text.ends_with("it") }
  token.text[0].is_digit() and is_timing_unit(token.text[token.text.skip(0, figure_characters)..])
}

const figure_characters = ascii_set("0123456789.,")

// Whether this token and the next are like "120 rows/s" or "120/s". In "frame 120 fps=30" and
// "step 120 tok/s 30", the unit names the figure after it.
pub fn has_timing_unit(parts: [Token], index: Int) -> Bool {
  figure = parts.get(index) else return false
  unit = parts.get(index + 1) else return false
  if figure.meaning is not :number(some(_)) | :amount(_, _) or unit.meaning is not :word {
    return false
  }

  if unit.is_attached { return is_period(unit.text) }
  is_name = unit.next_byte is some('=' | ':') or parts.get(index + 2)?.meaning is some(:number(_))
  is_timing_unit(unit.text) and not is_name
}

fn is_timing_unit(unit: Str) -> Bool {
  if unit.cut_last('/').1 is some(period) { return is_period(period) }
  unit is "secs" | "mins" | "hr" | "hrs" | "hour" | "hours" | "fps" or unit.ends_with("bps")
}

fn is_period(word: Str) -> Bool {
  word is "s" | "sec" | "second" | "min" | "minute" | "h" | "hour"
}
