// Tells a change that shows work from one that only shows time passing.
import ./figures
import ./tokens { Token }
import ./units

// What matters about a line's text, in deciding whether the next is an advance. A length leaves out
// blanks, which come and go as padding, and is the greatest that the line has had.
pub type Appearance {
  substance: Text,  // its tokens, but for times and rates: "get 40% " for "⠋ get 40% 3s"
  length: Int,
  untimed_length: Int,  // without its times and rates
}

pub fn Appearance.of(text: Str) -> Appearance {
  parts = tokens.split(text)
  length = visible_length(text)
  var substance = "", untimed_length = length
  for index, token in parts {
    if is_in_timing(parts, index) {
      untimed_length -= visible_length(token.text)
    } else {
      substance.add(token.text)
      substance.push(' ')
    }
  }

  Appearance { substance, length, untimed_length }
}

// A row that's repainted may grow only because its clock needs another digit, so there the times
// aren't counted.
pub fn Appearance.is_advanced_by(self, next: Appearance, is_extension: Bool) -> Bool {
  @substance != next.substance
    or next.untimed_length > @untimed_length
    or (is_extension and next.length > @length)
}

pub fn Appearance.followed_by(self, take next: Appearance) -> Appearance {
  next.length = max(@length, next.length)
  next.untimed_length = max(@untimed_length, next.untimed_length)
  next
}

// Counts characters, by their first bytes.
fn visible_length(text: Str) -> Size {
  text.bytes.count(byte => not byte.is_space() and byte is not 0x80..=0xbf)
}

// Whether a token is a time or a rate to idle time, or a part of one. See units.stet.
fn is_in_timing(parts: [Token], index: Size) -> Bool {
  token = parts[index]
  is_whole = if token.meaning is :timing {
    not units.counts_iterations(token.text)
  } else {
    figures.is_loose_timing(token)
  }

  is_whole
    or figures.begins_loose_timing(parts, index)
    or figures.begins_loose_timing(parts, index - 1)
}
