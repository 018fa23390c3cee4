// The characters on one row of the terminal. A row has no right edge, so a long line stays whole.

// Stands in each column after the first of a wide character or a tab.
const filler: Char = '\u{0}'

pub type Cells {
  chars: List<Char> = [],
  marks: Map<Int, Text> = Map(),  // accents and other characters of no width, by their column
}

pub fn Cells.new() -> Cells { Cells {} }

pub fn Cells.width(self) -> Size { @chars.size }

pub fn Cells.put(edit self, column: Size, char: Char, width: Size) {
  require width >= 1

  if column >= @chars.size {
    @chars.grow_to(column, ' ')
    @chars.push(char)
    @chars.grow_to(column + width, filler)
    return
  }

  @blank(column, column + width)
  @chars.grow_to(column + width, ' ')
  @chars[column] = char
  for covered in column + 1..column + width { @chars[covered] = filler }
}

// Attaches a character of no width to the one in this column.
pub fn Cells.add_mark(edit self, column: Size, mark: Char) {
  @chars.grow_to(column + 1, ' ')
  @marks.get_or_insert(column, "").push_char(mark)
}

// Blanks these columns, along with the rest of any wide character that they cut.
pub fn Cells.blank(edit self, from: Size, to: Size) {
  if from >= @chars.size { return }
  var start = from, end = min(to, @chars.size)
  while start > 0 and @chars[start] == filler { start -= 1 }
  while end < @chars.size and @chars[end] == filler { end += 1 }

  for column in start..end {
    @chars[column] = ' '
    if not @marks.is_empty() { _ = @marks.swap_remove(column) }
  }

  if end == @chars.size { @chars.truncate(start) }
}

// What the row shows, without the blanks at its end.
pub fn Cells.text(self) -> Text {
  var text = ""
  for column, char in @chars {
    if char != filler { text.push_char(char) }
    if not @marks.is_empty() and @marks.get(column) is some(marks) { text.add(marks) }
  }

  text.truncate(text.trim_end().size)
  text
}

test "a wide character that's half covered is gone" {
  var cells = Cells.new()
  for column in 0..6 by 2 { cells.put(column, '界', 2) }
  cells.put(1, 'a', 1)
  cells.put(2, 'b', 1)
  expect cells.text() == " ab 界"
}

test "an accent goes with its letter" {
  var cells = Cells.new()
  cells.put(2, 'e', 1)
  cells.add_mark(2, '\u{301}')
  cells.put(3, 'x', 1)
  expect cells.text() == "  e\u{301}x"
  cells.put(2, 'a', 1)
  expect cells.text() == "  ax"
}
