// Tries the spec's rules on generated output.
import ./condenser { Condenser }
import ./playback { Message, Pause, left_on_terminal, text_of, timed_log }

// Any output at all, beside another terminal emulator

table Piece   | text: Str {
  word        | "get"
  other_word  | "put "
  low         | " 5%"
  high        | " 100%"
  wide        | "界"
  alarm       | "error"
  spaces      | "   "
  newline     | "\r\n"
  back        | "\r"
  backspace   | "\u{8}"
  up          | "^[A"
  up_three    | "^[3F"
  down        | "^[B"
  right       | "^[4C"
  home        | "^[H"
  erase_right | "^[K"
  erase_left  | "^[1K"
  erase_row   | "^[2K"
  erase_below | "^[J"
  erase_cells | "^[2X"
  save        | "^7"
  restore     | "^8"
  insert_row  | "\r^[L"
  delete_row  | "\r^[M"
}

// A task that has ended isn't logged again for a change in its blanks or in a stray symbol, which
// can't be told from a spinner's.
fn undecorated(text: Str) -> Text { text.replace(" ", "").replace("%", "") }

// Too few to reach the right edge, where the other emulator would wrap.
type Pieces = List<(Piece, Pause)> where it.size <= 60

test "whatever a real terminal is left showing is in the log" (steps: Pieces) {
  pieces = steps.map(((piece, pause)) => (copy piece.text, pause.length))
  texts = timed_log(pieces).map(line => undecorated(text_of(line)))
  for line in left_on_terminal(pieces) { expect texts.has(undecorated(line)) }
}

test "lines that are never repainted come out unchanged, however they're cut up" (
  lines: List<(Message, u8, Pause)>,
) {
  var pieces = List<(Text, Duration)>()
  for (message, cut, pause) in lines {
    text = "{message.text}\r\n"
    at = Int(cut) % text.size
    pieces += [(text[..at], pause.length / 2), (text[at..], pause.length)]
  }

  expect timed_log(pieces) == lines.map(((message, _, _)) => copy "| {message.text}".trim())
}

// Spinners

table Spinner | frames: Str {
  line        | `|/-\`
  dots        | "⠋⠙⠹⠸⠼⠴"
  moon        | "🌑🌒🌓🌔"
  pulse       | ".oO@*"
  bars        | "▁▃▅▇█"
}

table Layout | frame: Str {
  before     | "\r^[KS Working"
  after      | "\r^[KWorking... S"
  alone      | "\r^[KS"
  with_bar   | "\r^[K[S] get 45%"
  in_block   | "^[2Atitle\nS Working\n"
  on_warning | "\r^[KS retrying"
}

test "a spinner gets two lines at most: one to show it, and one with its duration" (
  spinner: Spinner,
  layout: Layout,
  pauses: List<Pause>,
) {
  frames = spinner.frames.char_list()
  var pieces = List<(Text, Duration)>()
  for n, pause in pauses {
    pieces.push((layout.frame.replace("S", "{frames[n % frames.size]}"), pause.length * 5))
  }

  log = timed_log(pieces).filter(line => line != "| title")
  expect log.count(line => line.starts_with("=")) <= 1
  expect log.count(line => not line.starts_with("=")) <= 1
}

test "any bytes give a plain log, whose stamps never run backward" (pieces: List<List<u8>>) {
  var condenser = Condenser.new(80, 1s), log = ""
  for n, piece in pieces { log += condenser.feed(piece, 70ms * n) }
  log += condenser.finish(70ms * pieces.size)
  expect log.char_list().all(char => char is '\n' | '\t' | ' '..='~' | '\u{a0}'..='\u{10ffff}')
  expect log.lines().map(line => line[..10]).is_sorted()
}
