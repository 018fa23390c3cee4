// Decodes a terminal's byte stream into characters, cursor moves and erasures. Colors, titles and
// all else that leaves the text alone are dropped.

pub type Count = Int where 0 <= it <= 65_535  // As in xterm, a larger number means this one.

// The part of a row or of the screen that's erased. Each includes the cursor's own cell.
pub type Extent = from_cursor | to_cursor | all

// Rows and columns count from 0.
pub type Action =
  | print(Char)
  | repeat(Count)  // the last character that was printed
  | tab
  | newline
  | index          // down a row, scrolling at the bottom
  | reverse_index  // up a row, scrolling at the top
  | up(Count)
  | down(Count)
  | left(Count)
  | right(Count)
  | to_row(Count)
  | to_column(Count)
  | save_cursor
  | restore_cursor
  | erase_row(Extent)
  | erase_screen(Extent)
  | erase_cells(Count)
  | insert_cells(Count)
  | delete_cells(Count)
  | insert_rows(Count)
  | delete_rows(Count)
  | scroll_up(Count)
  | scroll_down(Count)
  | set_region(top: Count, end: Count?)  // the rows that scroll
  | set_wrapping(Bool)
  | switch_screen

type State =
  | text
  | partial_char
  | escape
  | escape_argument  // as in ESC ( B
  | control_sequence
  | control_string  // such as a window title or a link

// A control sequence so far. None that matters here has more than two numbers.
type Sequence {
  first: Count = 0,
  second: Count = 0,
  separators: Size = 0,
  is_private: Bool = false,
}

// It keeps its place between calls, so the stream may be cut anywhere.
pub type Decoder { state: State = :text, sequence: Sequence = Sequence {}, partial: List<u8> = [] }

const bell: u8 = 0x07
const backspace: u8 = 0x08
const vertical_tab: u8 = 0x0b
const form_feed: u8 = 0x0c
const cancel: u8 = 0x18
const escape: u8 = 0x1b
const replacement: Char = '\u{fffd}'

pub fn Decoder.new() -> Decoder { Decoder {} }

pub fn Decoder.feed(edit self, bytes: [u8], act: fn(Action)) {
  for byte in bytes {
    if @state is :partial_char and byte is not 0x80..=0xbf { @finish(act) }
    if byte < 0x20 {
      @read_control(byte, act)
      continue
    }

    match @state {
      :text if byte < 0x7f => act(:print(Char(byte)))
      :text | :partial_char => @read_char_byte(byte, act)
      :escape => @read_escape(byte, act)
      :escape_argument => if byte >= 0x30 { @state = :text }
      :control_sequence => @read_sequence(byte, act)
      :control_string => {}
    }
  }
}

// Gives up on whatever was cut off.
pub fn Decoder.finish(edit self, act: fn(Action)) {
  if @state is :partial_char { act(:print(replacement)) }
  @partial.clear()
  @state = :text
}

fn Decoder.read_control(edit self, byte: u8, act: fn(Action)) {
  match byte {
    escapes.escape => @state = :escape
    escapes.bell => if @state is :control_string { @state = :text }
    escapes.cancel => @state = :text
    // A newline ends any sequence, so that a damaged one can't swallow the lines after it.
    '\n' | escapes.vertical_tab | escapes.form_feed => {
      @state = :text
      act(:newline)
    }
    _ if @state is :control_string => {}
    '\r' => act(:to_column(0))
    '\t' => act(:tab)
    escapes.backspace => act(:left(1))
    else => {}
  }
}

fn Decoder.read_char_byte(edit self, byte: u8, act: fn(Action)) {
  @state = :partial_char
  @partial.push(byte)
  if @partial.decode_char(0) is some((char, _)) {
    @partial.clear()
    @state = :text
    is_control = char is '\u{7f}'..='\u{9f}'
    if not is_control { act(:print(char)) }
  } else if @partial.size == 4 or @partial[0] is not 0xc2..=0xf4 {
    @finish(act)
  }
}

fn Decoder.read_escape(edit self, byte: u8, act: fn(Action)) {
  @state = :text
  match byte {
    '[' => {
      @state = :control_sequence
      @sequence = Sequence {}
    }
    ']' | 'P' | 'X' | '^' | '_' => @state = :control_string
    0x20..=0x2f => @state = :escape_argument
    '7' => act(:save_cursor)
    '8' => act(:restore_cursor)
    'D' => act(:index)
    'E' => act(:newline)
    'M' => act(:reverse_index)
    'c' => act(:switch_screen)
    0x80..=0xff => @read_char_byte(byte, act)
    else => {}
  }
}

fn Decoder.read_sequence(edit self, byte: u8, act: fn(Action)) {
  match byte {
    '0'..='9' => @sequence.add_digit(byte - '0')
    ';' | ':' => @sequence.separators += 1
    0x20..=0x3f => @sequence.is_private = true
    0x40..=0x7e => {
      @state = :text
      @sequence.perform(byte, act)
    }
    else => @read_char_byte(byte, act)
  }
}

fn Sequence.add_digit(edit self, digit: u8) {
  if @separators > 1 { return }
  edit number = if @separators == 0 { @first } else { @second }
  number = min(number * 10 + digit, 65_535)
}

fn Sequence.perform(self, command: u8, act: fn(Action)) {
  if @is_private {
    if command is 'h' | 'l' and @first is 47 | 1047 | 1049 { act(:switch_screen) }
    if command is 'h' | 'l' and @first == 7 { act(:set_wrapping(command == 'h')) }
    return
  }

  count = max(@first, 1)
  match command {
    'A' => act(:up(count))
    'B' | 'e' => act(:down(count))
    'C' | 'a' => act(:right(count))
    'D' => act(:left(count))
    'E' => {
      act(:down(count))
      act(:to_column(0))
    }
    'F' => {
      act(:up(count))
      act(:to_column(0))
    }
    'G' | '`' => act(:to_column(count - 1))
    'd' => act(:to_row(count - 1))
    'H' | 'f' => {
      act(:to_row(count - 1))
      act(:to_column(max(@second, 1) - 1))
    }
    'J' => if extent(@first) is some(part) { act(:erase_screen(part)) }
    'K' => if extent(@first) is some(part) { act(:erase_row(part)) }
    'X' => act(:erase_cells(count))
    '@' => act(:insert_cells(count))
    'P' => act(:delete_cells(count))
    'b' => act(:repeat(count))
    'L' => act(:insert_rows(count))
    'M' => act(:delete_rows(count))
    'S' => act(:scroll_up(count))
    'T' => act(:scroll_down(count))
    'r' => act(:set_region(count - 1, if @second == 0 { none } else { @second }))
    's' => act(:save_cursor)
    'u' => act(:restore_cursor)
    else => {}
  }
}

table extent(number: Count) -> Extent? {
  0    => :from_cursor
  1    => :to_cursor
  2    => :all
  else => none
}
