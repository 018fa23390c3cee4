fn decode_pieces(pieces: [List<u8>]) -> List<Action> {
  var decoder = Decoder.new(), actions = List<Action>()
  for piece in pieces { decoder.feed(piece, action => actions.push(action)) }
  decoder.finish(action => actions.push(action))
  actions
}

fn decode(bytes: [u8]) -> List<Action> { decode_pieces([copy bytes]) }

fn printed(bytes: [u8]) -> Text {
  var text = ""
  for action in decode(bytes) {
    if action is :print(char) { text.push_char(char) }
  }

  text
}

test "cursor moves and erasures are decoded as actions" {
  expect decode("a\r\n\u{8}\t") == [:print('a'), :to_column(0), :newline, :left(1), :tab]
  expect decode("\u{1b}[A\u{1b}[0A\u{1b}[12B") == [:up(1), :up(1), :down(12)]
  expect decode("\u{1b}[2F") == [:up(2), :to_column(0)]
  expect decode("\u{1b}[3;7H\u{1b}[H") == [:to_row(2), :to_column(6), :to_row(0), :to_column(0)]
  expect decode("\u{1b}[K\u{1b}[1K\u{1b}[2J\u{1b}[3J")
    == [:erase_row(:from_cursor), :erase_row(:to_cursor), :erase_screen(:all)]
  expect decode("\u{1b}7\u{1b}[0;23r\u{1b}8") == [:save_cursor, :set_region(0, 23), :restore_cursor]
  expect decode("\u{1b}[99999999999999999999999C") == [:right(65_535)]
}

test "colors, titles, links and modes leave only their text" {
  expect printed("\u{1b}[1;38;2;255;0;0mred\u{1b}(B\u{1b}[m") == "red"
  expect printed("\u{1b}]0;title\u{7}a\u{1b}]8;;file:///x\u{1b}\\link\u{1b}]8;;\u{1b}\\") == "alink"
  expect decode("\u{1b}[?25l\u{1b}[?2026h\u{1b}[>1u\u{1b}[2 A\u{7}\u{7f}\u{9b}") == []
}

test "a sequence that never ends costs only the rest of its line" {
  start = each("\u{1b}]0;title", "\u{1b}[12", "\u{1b}", "\u{1b}(")
  expect decode("{start}\na") == [:newline, :print('a')]
}

test "bytes that aren't UTF-8 are replaced, and their neighbors kept" {
  expect printed("é⠋🌑") == "é⠋🌑"
  expect printed(['a', 0xff, 'b', 0xe2, 0xa0, 'c', 0x80, 0xc3])
    == "a\u{fffd}b\u{fffd}c\u{fffd}\u{fffd}"
}

test "a stream decodes the same wherever it's cut" (noise: List<u8>) {
  bytes = concat(["\u{1b}[12;3H⠋\u{1b}]0;é\u{7}\u{1b}[", noise, "🌑"])
  expect decode_pieces(bytes.map(byte => [byte])) == decode(bytes)
}
