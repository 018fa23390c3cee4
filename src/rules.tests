// Tries the spec's rules on generated output.
import ./condenser { Condenser }
import ./logs { stamp_of, text_of, without_stamps }
import ./playback { Message, Pause, left_on_terminal, no_progress_log, timed_log }

// Any output at all, beside another terminal emulator

table Piece   | text: Str {
  word        | "get"
  other_word  | "put "
  low         | " 5%"
  high        | " 100%"
  wide        | "界"
  alarm       | "error"
  spaces      | "   "
  newline     | "\r\n"
  back        | "\r"
  backspace   | "\u{8}"
  up          | "^[A"
  up_three    | "^[3F"
  down        | "^[B"
  right       | "^[4C"
  home        | "^[H"
  erase_right | "^[K"
  erase_left  | "^[1K"
  erase_row   | "^[2K"
  erase_below | "^[J"
  erase_cells | "^[2X"
  delete_two  | "^[2P"
  insert_two  | "^[2@"
  repeated    | "x^[3b"
  save        | "^7"
  restore     | "^8"
  insert_row  | "\r^[L"
  delete_row  | "\r^[M"
}

// A task that has ended isn't logged again for a change in its blanks or in a stray symbol, which
// can't be told from a spinner's.
fn undecorated(text: Str) -> Text { text.replace(" ", "").replace("%", "") }

// Too few to reach the right edge, where the other emulator would wrap.
type Pieces = List<(Piece, Pause)> where it.size <= 60

test "whatever a real terminal is left showing is in the log" (steps: Pieces) {
  pieces = steps.map(((piece, pause)) => (copy piece.text, pause.length))
  texts = timed_log(pieces).map(line => undecorated(text_of(line)))
  for line in left_on_terminal(pieces) { expect texts.has(undecorated(line)) }
}

test "lines that are never repainted come out unchanged, however they're cut up" (
  lines: List<(Message, u8, Pause)>,
) {
  var pieces = List<(Text, Duration)>()
  for (message, cut, pause) in lines {
    text = "{message.text}\r\n"
    at = Int(cut) % text.size
    pieces += [(text[..at], pause.length / 2), (text[at..], pause.length)]
  }

  expect timed_log(pieces) == lines.map(((message, _, _)) => copy "| {message.text}".trim())
}

test "with progress left out, ordinary lines are unchanged however long they stay half written" (
  lines: [(Message, u8, Pause); 5],
) {
  // A warning that stays half written is a `!` line, with or without progress.
  calm = lines.filter(((message, _, _)) => message is not :warning)
  var pieces = List<(Text, Duration)>()
  for (message, cut, pause) in calm {
    at = min(Int(cut), message.text.size)
    pieces += [(message.text[..at], pause.length * 2), ("{message.text[at..]}\r\n", 0s)]
  }

  expect without_stamps(no_progress_log(pieces))
    == calm.map(((message, _, _)) => copy "| {message.text}".trim())
}

table Indent | output: Str {
  nothing    | ""
  spaces     | "  "
  tab        | "\t"
  move       | "^[2C"
  column     | "^[3G"
}

test "lines that fill blank rows come out unchanged, however they and the rows are indented" (
  lines: [(Indent, Indent, Pause); 3],
) {
  blanks = lines.map(((blank, _, _)) => "{blank.output}\n").join("")
  var pieces: List<(Text, Duration)> = [("{blanks}^[3A", 0s)], expected = List<Text>()
  for n, line in lines {
    (_, indent, pause) = line
    pieces.push(("{indent.output}said{n}\n", pause.length))
    expected.push("|said{n}")
  }

  log = timed_log(pieces).map(line => line.replace(" ", "").replace("\t", ""))
  expect log == List<Text>.filled(3, "|") + expected
}

test "any bytes give a plain log, whose stamps never run backward" (pieces: List<List<u8>>) {
  var condenser = Condenser.new(80, 1s), log = ""
  for n, piece in pieces { log += condenser.feed(piece, 70ms * n) }
  log += condenser.finish(70ms * pieces.size)
  expect log.char_list().all(char => char is '\n' | '\t' | ' '..='~' | '\u{a0}'..='\u{10ffff}')
  expect log.lines().map(line => stamp_of(line)).is_sorted()
}
