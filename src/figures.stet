// Finds the figures among a line's tokens: its percentage, its counts, such as "3/10", and its
// loose timings.
import ./tokens { Token }
import ./units

const figure_characters = ascii_set("0123456789.,")

// A count up to this many is of a job's steps, each of which is worth naming in the log.
const max_steps = 20.0

pub type Percent = Int where 0 <= it <= 100

// `figure` is `done` as it's written, without its unit.
pub data Progress {
  done: F64,
  figure: F64,
  total: F64,
  percent: Percent,
  first_token: Size,
  counts_steps: Bool,
}

pub fn find_percentage(parts: [Token]) -> Progress? {
  for index, token in parts {
    if token.meaning is :percent(done) and done.to_int(0, 100) is some(percent) {
      return Progress {
        done,
        figure: done,
        total: 100.0,
        percent,
        first_token: index,
        counts_steps: false,
      }
    }
  }

  none
}

pub fn find_counts(parts: [Token]) -> List<Progress> {
  var counts = List<Progress>()
  for index in 0..parts.size {
    if count_at(parts, index) is some(count) { counts.push(count) }
  }

  counts
}

pub fn is_in_count(parts: [Token], index: Size) -> Bool {
  count_at(parts, index) is not none or (index > 0 and count_at(parts, index - 1) is not none)
}

// Reads "3/10", "1.5/3 MB" or "900kB/3MB". A date such as 1/6/2027 isn't a count.
fn count_at(parts: [Token], index: Size) -> Progress? {
  first = parts[index]
  second = try parts.get(index + 1)
  if not second.follows_slash or parts.get(index + 2)?.is_attached == true { return none }
  is_total = first.is_attached or (first.follows_slash and not second.is_attached)
  if is_total and index > 0 and parts[index - 1].meaning is :number(_) { return none }

  (figure, done, total) = match (first.meaning, second.meaning) {
    (:number(some(a)), :number(some(b))) => (a, a, b)
    (:number(some(a)), :amount(b, unit)) => (a, a * unit, b * unit)
    (:amount(a, a_unit), :amount(b, b_unit)) => (a, a * a_unit, b * b_unit)
    else => return none
  }

  if done > total { return none }
  percent = try (done / total * 100.0).to_int(0, 100)
  Progress { done, figure, total, percent, first_token: index, counts_steps: total <= max_steps }
}

// Only figures of the same total are compared.
pub fn rises(before: Progress?, after: Progress?) -> Bool {
  before is some(a) and after is some(b) and a.total == b.total and a.done < b.done
}

pub fn is_level(before: Progress?, after: Progress?) -> Bool {
  before is some(a) and after is some(b) and a.total == b.total and a.done == b.done
}

// Whether it's a loose timing in one token, such as "3.2batch/s".
pub fn is_loose_timing(token: Token) -> Bool {
  token.text[0].is_digit()
    and units.is_loose_timing(token.text[token.text.skip(0, figure_characters)..])
}

// Whether this token and the next are one, such as "120 rows/s" or "120/s". In "frame 120 fps=30"
// and "step 120 tok/s 30", the unit names the figure after it.
pub fn begins_loose_timing(parts: [Token], index: Int) -> Bool {
  figure = parts.get(index) else return false
  unit = parts.get(index + 1) else return false
  if figure.meaning is not :number(some(_)) | :amount(_, _) or unit.meaning is not :word {
    return false
  }

  if unit.is_attached { return units.is_loose_period(unit.text) }
  is_name = unit.next_byte is some('=' | ':') or parts.get(index + 2)?.meaning is some(:number(_))
  units.is_loose_timing(unit.text) and not is_name
}
