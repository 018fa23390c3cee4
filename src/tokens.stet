// Splits a line into the parts that mean something. All the rest is decoration, which is how any
// spinner is recognized without a list of them.
import unicode
import ./units

pub type Meaning =
  | word
  | number(F64?)            // with no known unit. It has no value if it's like 1.2.3
  | amount(F64, unit: F64)  // such as 3.5 MB
  | percent(F64)
  | timing  // a time or a rate that the log knows. See units.stet
  | metric  // such as the 0.5 of "45% loss=0.5". It takes the whole line to tell
  | mark    // a symbol of success or failure
  | bar     // the filled part of a bar

// `follows_slash` is also true after "of", as in "3 of 10". `is_attached` means that nothing but
// the slash parts it from the token before, so that slash isn't a spinner. `may_be_metric` means
// that it's a metric if its line has a percentage or a count.
pub data Token {
  text: Str,
  gap: Str,  // what stands between it and the token before
  meaning: Meaning,
  follows_slash: Bool,
  is_attached: Bool,
  may_be_metric: Bool,
  next_byte: u8?,
}

table is_mark(char: Char) -> Bool {
  '✔' or '✓' or '✅' or '✖' or '✗' or '✘' or '❌' or '⚠' => true
  else => false
}

table is_bar_cell(char: Char) -> Bool {
  '#' or '=' or '█' or '▓' or '━' or '■' or '▰' => true
  else => false
}

table is_quote(char: Char) -> Bool {
  '\'' or '"' or '`' or '‘' or '’' or '“' or '”' => true
  else => false
}

// The spinners ".oOo" and "v<^>" are drawn with letters.
fn is_spinner_letter(word: Str) -> Bool { word is "o" | "O" | "v" }

const name_characters =
  ascii_set_where(c => c is 'a'..='z' | 'A'..='Z' | '0'..='9' | '.' | '_' | '-' | '/' | '@')

fn is_alphanumeric(char: Char) -> Bool {
  if char <= '~' { char is 'a'..='z' | 'A'..='Z' | '0'..='9' } else { unicode.is_letter(char) }
}

fn char_at(line: Str, at: Int) -> Char? { line.bytes.decode_char(at)?.0 }

// Where a run of characters ends. A joiner counts only between two that belong.
fn end_of_run(line: Str, start: Size, joiners: Str, belongs: fn(Char) -> Bool) -> Size {
  var at = start
  while char_at(line, at) is some(char) {
    is_joined = at > start
      and joiners.bytes.has(line[at])
      and char_at(line, at + 1) is some(next)
      and belongs(next)
    if not (belongs(char) or is_joined) { break }
    at += char.utf8_size()
  }

  at
}

fn end_of_word(line: Str, start: Size) -> Size {
  end = end_of_run(line, start, "._-/", char => is_alphanumeric(char))
  if line.get(end) != '%' or line.get(end + 1)?.is_digit() == true { return end }

  // In "get-45%" the dash is a spinner's, but not in a URL's "part-1%20b".
  last = line[start..end].bytes.find_last_where(byte => not (byte.is_digit() or byte == '.'))
  if last is some(at) and line[start + at] is '-' | '/' { start + at } else { end }
}

pub fn split(line: Str) -> List<Token> {
  var tokens = List<Token>(), at: Size = 0, last_end: Size = 0, follows_slash = false
  var metric_end: Size = 0  // A metric such as "1e+05" is more than one token.
  while char_at(line, at) is some(char) {
    (end, meaning) = read_token(line, at, char)
    if char is '0'..='9' and end_of_metric(line, at) is some(found) { metric_end = found }
    text = line[at..end]
    if text == "/"
        or (text == "of" and tokens.last()?.meaning is some(:number(_) | :amount(_, _))) {
      follows_slash = true
    } else if meaning is some(known) {
      is_attached = follows_slash and at == last_end + 1
      next_byte = line.get(end)
      may_be_metric = end <= metric_end and known is :number(_) | :word
      var token = Token {
        text,
        gap: line[last_end..at],
        meaning: known,
        follows_slash,
        is_attached,
        may_be_metric,
        next_byte,
      }

      if at == last_end + 1 and tokens.last() is some(file) and token.is_place_in(file) {
        token.meaning = :number(none)
      }

      tokens.push(token)
      last_end = end
      follows_slash = false
    } else if char != ' ' {
      follows_slash = false
    }

    at = end
  }

  tokens
}

// The letters at the end of a plain number or a metric, such as the "x" of "1.1x".
pub fn Token.unit(self) -> Str {
  if @meaning is not :number(_) | :metric { return "" }
  last = @text.bytes.find_last_where(byte => byte.is_digit()) else return ""
  @text[last + 1..]
}

// "0xff" reads as a 0 with a unit, but it's no zero.
pub fn Token.is_zero(self) -> Bool {
  unit = @unit()
  @text == "0{unit}" and not (unit.starts_with("x") and unit.size > 1)
}

// Whether what looks like a time is a line and a column, as in "a.c:3:15" or "Makefile:3:15:".
fn Token.is_place_in(self, file: Token) -> Bool {
  @meaning is :timing and file.next_byte == ':' and (@next_byte == ':' or file.text.has('.'))
}

// Returns where the token that begins with `char` ends, and its meaning unless it's decoration.
fn read_token(line: Str, start: Size, char: Char) -> (Size, Meaning?) {
  // A common spinner's character is decoration, and takes nothing else with it.
  claim if char is '|' | '/' | '-' | '\\' | '.' | '*' | '+' | '@' | '<' | '>' | '^' {
    result.1 is none and result.0 == start + 1
  }

  // A figure never is, and nor is a word, but for the three letters that spinners use.
  claim if char is '0'..='9' { result.1 is not none }
  claim if char is 'a'..='z' | 'A'..='Z' and result.1 is none {
    line[start..result.0] is "o" | "O" | "v"
  }

  if char is '0'..='9' { return read_figure(line, start) }
  if is_alphanumeric(char) {
    end = end_of_word(line, start)
    return (end, if is_spinner_letter(line[start..end]) { none } else { :word })
  }

  next = start + char.utf8_size()
  if is_quote(char) and end_of_quoted_symbol(line, next) is some(end) { return (end, :word) }
  if is_bar_cell(char) and char_at(line, next) == char {
    return (end_of_run(line, start, "", other => other == char), :bar)
  }

  (next, if is_mark(char) { :mark } else { none })
}

// A symbol in quotes, as in "expected ';'", is no spinner. Returns where its closing quote ends.
fn end_of_quoted_symbol(line: Str, start: Size) -> Size? {
  end = end_of_run(line, start, "", char => char != ' ' and not is_quote(char))
  symbol = line[start..end]
  closing = try char_at(line, end)
  is_symbol = is_spinner_letter(symbol) or not symbol.char_list().any(char => is_alphanumeric(char))
  if is_quote(closing) and is_symbol and not symbol.is_empty() {
    end + closing.utf8_size()
  } else {
    none
  }
}

fn read_figure(line: Str, start: Size) -> (Size, Meaning?) {
  end = end_of_digits(line, start)
  digits = line[start..end]
  value = digits.replace(",", "").to_float()
  unit_start = if line.get(end) == ' ' { end + 1 } else { end }
  unit_end = end_of_run(line, unit_start, "", char => is_alphanumeric(char))
  unit = line[unit_start..unit_end]

  if digits.has(':') and digits.count(".") <= 1 { return (end, :timing) }

  if value is some(number) {
    if line.get(unit_start) == '%' { return (unit_start + 1, :percent(number)) }

    // After a space, the unit has to be a whole word, unlike the "h" of "h5" or "h.264".
    is_timing = if unit_start == end {
      units.is_timing(unit) or units.ends_compound_time(unit)
    } else {
      units.is_timing(unit)
        and end_of_run(line, unit_start, "._-", char => is_alphanumeric(char)) == unit_end
    }

    bytes = units.bytes_in(unit)
    if bytes is not none or is_timing {
      if units.rate_ending_size(line[unit_end..]) is some(size) {
        return (unit_end + size, :timing)
      }

      return (unit_end, if bytes is some(size) { :amount(number, size) } else { :timing })
    }
  }

  if unit_start != end or unit.is_empty() { return (end, :number(value)) }

  // Other letters straight after the digits are a unit, or else make it a word, such as a hash.
  with_unit = end_of_unit(line, start) else return (end_of_word(line, end), :word)
  (with_unit, :number(if end_of_exponent(line, end) is none { value } else { none }))
}

// Where a number's unit ends, if it's like "= 1.1x" or "=411kbits/s". `start` is its first digit.
fn end_of_unit(line: Str, start: Size) -> Size? {
  before = before_number(line, start).trim_end()
  if not before.ends_with("=") or before.ends_with("==") { return none }

  // Only its sign tells the exponent in "1e+03x" from a part of a hash.
  digits_end = end_of_digits(line, start)
  is_signed = line.get(digits_end + 1) is some('+' | '-')
  unit_start = if is_signed {
    end_of_exponent(line, digits_end) else digits_end
  } else {
    digits_end
  }

  end = end_of_word(line, unit_start)
  unit = units.without_rate_ending(line[unit_start..end])
  if not unit.is_empty() and unit.chars.all(char => unicode.is_letter(char)) { end } else { none }
}

// Where a number ends, if it has one decimal point or an exponent, and follows "name=" or "name: ".
// `start` is its first digit.
fn end_of_metric(line: Str, start: Size) -> Size? {
  before = before_number(line, start)
  if not ends_with_name(try (before.strip_suffix("=") else before.strip_suffix(": "))) {
    return none
  }

  digits_end = end_of_digits(line, start)
  end = end_of_exponent(line, digits_end) else digits_end
  points = line[before.size..end].count(".")
  if points > 1 or (points == 0 and end == digits_end) { return none }

  // It may go on as a unit, or else as something that's no number, such as "1.2-rc1" or "3e4abc".
  is_bare = line.get(end) == '/' or end_of_word(line, end - 1) == end
  if is_bare { end } else { end_of_unit(line, start) }
}

// What comes before a number's sign, or before its point if it's like ".5".
fn before_number(line: Str, first_digit: Size) -> Str {
  before = line[..first_digit].trim_suffix(".")
  before.strip_suffix("-") else before.trim_suffix("+")
}

// A name has a letter in it, as "top5" and "acc@1" do, and the line number in "a.c:3" doesn't.
fn ends_with_name(text: Str) -> Bool {
  gap = text.bytes.find_last_where(byte => byte < 0x80 and not name_characters.has(byte))
  text[(gap else -1) + 1..].chars.any(char => unicode.is_letter(char))
}

fn end_of_digits(line: Str, start: Size) -> Size {
  end_of_run(line, start, ".,:", char => char is '0'..='9')
}

// Reads "e-05" or "E5", or the ".e-05" of "1.e-05".
fn end_of_exponent(line: Str, start: Size) -> Size? {
  letter = if line.get(start) == '.' { start + 1 } else { start }
  if line.get(letter) is not some('e' | 'E') { return none }
  first_digit = if line.get(letter + 1) is some('+' | '-') { letter + 2 } else { letter + 1 }
  if line.get(first_digit)?.is_digit() == true { end_of_digits(line, first_digit) } else { none }
}
