// The characters on one row of the terminal. A row has no right edge, so a long line stays whole.

// Stands in each column after the first of a wide character or a tab.
const filler: Char = '\u{0}'

// `is_seam` means that it wasn't written along with the character before it.
data Cell { char: Char, is_seam: Bool = false }

const blank_cell = Cell { char: ' ' }
const filler_cell = Cell { char: filler }

pub type Cells {
  cells: List<Cell> = [],
  marks: Map<Int, Text> = Map(),  // accents and other characters of no width, by their column
}

pub fn Cells.new() -> Cells { Cells {} }

pub fn Cells.width(self) -> Size { @cells.size }

pub fn Cells.put(edit self, column: Size, char: Char, width: Size, is_seam: Bool = false) {
  require width >= 1

  if column >= @cells.size {
    @cells.grow_to(column, blank_cell)
    @cells.push(Cell { char, is_seam })
    @cells.grow_to(column + width, filler_cell)
    return
  }

  @blank(column, column + width)
  @cells.grow_to(column + width, blank_cell)
  @cells[column] = Cell { char, is_seam }
  for covered in column + 1..column + width { @cells[covered] = filler_cell }
  if edit @cells.get(column + width) is some(next) { next.is_seam = true }
}

// Attaches a character of no width to the one in this column.
pub fn Cells.add_mark(edit self, column: Size, mark: Char) {
  @cells.grow_to(column + 1, blank_cell)
  @marks.get_or_insert(column, "").push_char(mark)
}

// Blanks these columns, along with the rest of any wide character that they cut.
pub fn Cells.blank(edit self, from: Size, to: Size) {
  if from >= @cells.size { return }
  var start = from, end = min(to, @cells.size)
  while start > 0 and @cells[start].char == filler { start -= 1 }
  while end < @cells.size and @cells[end].char == filler { end += 1 }

  for column in start..end {
    @cells[column] = blank_cell
    if not @marks.is_empty() { _ = @marks.swap_remove(column) }
  }

  if end == @cells.size { @cells.truncate(start) }
}

// Pushes the text from this column on to the right.
pub fn Cells.insert_blanks(edit self, column: Size, count: Size) {
  if @cells.get(column)?.char == filler { @blank(column, column + 1) }
  if column >= @cells.size { return }
  rest = @cells.split_off(column)
  @cells.grow_by(count, blank_cell)
  @cells.append(rest)
  @move_marks(column, count)
}

// Closes a gap that `blank` has made, unless it was at the end.
pub fn Cells.remove_blanks(edit self, column: Size, count: Size) {
  if column + count > @cells.size { return }
  @cells.remove_range(column, column + count)
  @move_marks(column, -count)
}

fn Cells.move_marks(edit self, from: Size, distance: Int) {
  @marks =
    Map.of_pairs(@marks.map((at, marks) => (if at < from { at } else { at + distance }, marks)))
}

// Whether spaces lead up to this column, and more of them than there are between words.
pub fn Cells.is_padded_to(self, end: Size) -> Bool {
  @cells.get(end - 1)?.char == ' ' and @cells.get(end - 2)?.char == ' '
}

// Removes and returns the cells from this column on.
pub fn Cells.split_off(edit self, column: Size) -> Cells {
  var rest = Cells { cells: @cells.split_off(column), marks: @marks }
  @marks.retain((at, _) => at < column)
  rest.marks.retain((at, _) => at >= column)
  rest.move_marks(column, -column)
  rest
}

// What the row shows, without the blanks at its end.
pub fn Cells.text(self) -> Text { @text_with("") }

// The same with a space at each seam, if one runs two pieces of text together.
pub fn Cells.parted_text(self) -> Text? {
  for column in 1..@cells.size {
    cell = @cells[column]
    if cell.is_seam and cell.char != ' ' and @cells[column - 1].char != ' ' {
      return @text_with(" ")
    }
  }

  none
}

fn Cells.text_with(self, seam: Str) -> Text {
  var text = ""
  for column, cell in @cells {
    if cell.is_seam { text.add(seam) }
    if cell.char != filler { text.push_char(cell.char) }
    if not @marks.is_empty() and @marks.get(column) is some(marks) { text.add(marks) }
  }

  text.truncate(text.trim_end().size)
  text
}

test "a wide character that's half covered is gone" {
  var cells = Cells.new()
  for column in 0..6 by 2 { cells.put(column, '界', 2) }
  cells.put(1, 'a', 1)
  cells.put(2, 'b', 1)
  expect cells.text() == " ab 界"
}

test "an accent goes with its letter" {
  var cells = Cells.new()
  cells.put(2, 'e', 1)
  cells.add_mark(2, '\u{301}')
  cells.put(3, 'x', 1)
  expect cells.text() == "  e\u{301}x"
  cells.put(2, 'a', 1)
  expect cells.text() == "  ax"
}

test "an accent stays with its letter as the row is shifted" {
  var cells = Cells.new()
  cells.put(0, '界', 2)
  cells.put(2, 'e', 1)
  cells.add_mark(2, '\u{301}')
  cells.insert_blanks(1, 2)
  expect cells.text() == "    e\u{301}"
  cells.remove_blanks(0, 3)
  expect cells.text() == " e\u{301}"
}
