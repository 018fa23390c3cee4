// Makes the output that the tests play. "^" stands for ESC.

// Where a line is drawn. Its text is put in place of the "@".
pub table Place | frame: Str {
  on_row        | "\r^[K@"
  in_block      | "^[A^[K@\n"
  below_lines   | "\r^[Kok\n@"
  below_title   | "^[2A^[Ktitle\n^[K@\n"
  last_in_block | "\r^[A^[Ktitle\n^[K@"
}

// The places where no other line is printed.
pub type LonePlace = Place where it is :on_row | :in_block

// What's printed to draw each text there in turn.
pub fn Place.drawing(self, texts: [Text]) -> List<Text> {
  texts.map(text => @frame.replace("@", text))
}

pub fn spinner(turn: Size) -> Char { Char(`|/-\`[turn % 4]) }

// Frames that spin on the cursor's row, 100ms apart.
pub fn spinning(text: Str, frames: Size) -> List<(Text, Duration)> {
  List.filled_by(frames, n => ("\r^[K{spinner(n)} {text}", 100ms))
}

// Puts the same pause after every piece.
pub fn paced(pieces: [Text], pause: Duration) -> List<(Text, Duration)> {
  pieces.map(piece => (piece, pause))
}
