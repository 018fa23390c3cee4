// Plays a command's actions on a screen, and reports each state of each row before it's destroyed.
//
// A row is painted in several steps, and only the finished picture is a frame. So the cursor's row
// is reported when the cursor leaves it, when new text is about to be covered, or on `flush`.
//
// A line that's wider than the terminal stays in one row, so that it's logged whole. But the cursor
// takes a step for each time that it would have wrapped, since programs count those as they move.
import unicode
import ./cells { Cells }
import ./escapes { Action, Extent }

pub const height = 100
const tab_width = 8

// A row keeps its id as it scrolls, and a newer row has a higher one.
pub type RowId = Int

pub data Frame {
  row: RowId,
  text: Text,
  parted_text: Text? = none,  // with spaces where separate writes have run together, if any have
  at: Duration,
  is_left: Bool,               // The cursor has left the row, as it does at a newline.
  is_extension: Bool = false,  // The row's previous frame is still there, at the start of this one.
  is_pinned: Bool = false,     // The row is below those that scroll, as a status line is.
}

pub type Event = painted(Frame) | erased(RowId, at: Duration) | scrolled_away(RowId, at: Duration)

// What was last reported of a row.
type Reported = nothing | unfinished | left

type Row {
  id: RowId,
  cells: Cells = Cells.new(),
  reported: Reported = :nothing,
  was_blank: Bool = false,  // when it was last reported
  wraps: Size = 0,          // how often it wrapped when it was last painted
}

// What has happened to the cursor's row since it was last reported.
type Changes {
  first_at: Duration,
  last_at: Duration,
  painted_end: Size = 0,  // the column after the last visible character that was written
  covers_text: Bool = false,
}

pub type Screen {
  columns: Size,
  rows: List<Row>,
  next_id: RowId = height,
  row: Size = 0,
  column: Size = 0,
  depth: Size = 0,  // how many of its row's wraps are above the cursor
  is_wrapping: Bool = true,
  last_char: Char? = none,
  saved: (Size, Size, Size) = (0, 0, 0),
  region_top: Size = 0,
  region_end: Size = height,
  changes: Changes? = none,
  events: List<Event> = [],
}

pub fn Screen.new(columns: Size) -> Screen {
  Screen { columns, rows: List.filled_by(height, id => Row { id }) }
}

pub fn Screen.take_events(edit self) -> List<Event> { replace(edit @events, []) }

// When the oldest change that hasn't been reported was made.
pub fn Screen.unreported_since(self) -> Duration? { @changes?.first_at }

pub fn Screen.row_width(self) -> Size { @rows[@row].cells.width() }

// From top to bottom.
pub fn Screen.row_ids(self) -> List<RowId> { @rows.map(row => row.id) }

pub fn Screen.apply(edit self, action: Action, now: Duration) {
  match action {
    :print(char) => @print(char, now)
    :repeat(count) => if @last_char is some(char) {
      for _ in 0..count { @print(char, now) }
    }
    :tab => @tab(now)
    :newline => @newline(now)
    :index => @index(now)
    :reverse_index if @row == @region_top and @depth == 0 => @push_down(@region_top, 1, now)
    :reverse_index => @move_up(1, now)
    :up(count) => @move_up(count, now)
    :down(count) => @move_down(count, now)
    :left(count) => @move_to_column(@column - count)
    :right(count) => @move_to_column(@column + count)
    :to_row(row) => @move_to_row(row, now)
    :to_column(column) => @move_to_column(column)
    :save_cursor => @saved = (@row, @column, @depth)
    :restore_cursor => {
      @move_to_row(@saved.0, now)
      @column = @saved.1
      @depth = @saved.2
    }
    :erase_row(extent) => @erase_row(extent, now)
    :erase_screen(extent) => @erase_screen(extent, now)
    :erase_cells(count) => @erase_cells(@column, @column + count, now)
    :insert_cells(count) => @insert_cells(min(count, @columns), now)
    :delete_cells(count) => @delete_cells(count, now)
    :insert_rows(count) => @push_down(@row, count, now)
    :delete_rows(count) => @delete_rows(count, now)
    :scroll_up(count) => @scroll_up(count, now)
    :scroll_down(count) => @push_down(@region_top, count, now)
    :set_region(top, end) => @set_region(top, min(end else height, height), now)
    :set_wrapping(is_on) => @is_wrapping = is_on
    :switch_screen => {
      @set_region(0, height, now)
      @scroll_up(height, now)
    }
  }
}

// Reports the cursor's row as it is now, if it has changed.
pub fn Screen.flush(edit self) {
  @part_padded_row()
  if @changes is some(changes) { @report(false, changes.last_at) }
}

// What `flush` would report, without reporting it.
pub fn Screen.unreported(self) -> List<Event> {
  if @changes is none { return [] }
  var preview = copy self
  preview.flush()
  preview.take_events()
}

// Reports the cursor's row as one that the cursor has left, as at the end of the output.
pub fn Screen.leave_row(edit self, now: Duration) {
  if @changes is not none or @rows[@row].reported is :unfinished { @report(true, now) }
}

fn Screen.report(edit self, is_left: Bool, at: Duration, keeps_blank: Bool = false) {
  covers_text = @changes.take()?.covers_text else false
  edit row = @rows[@row]
  text = row.cells.text()
  if text.is_empty() and not keeps_blank {
    if row.reported is not :nothing { @events.push(:erased(row.id, at)) }
    row.reported = :nothing
    return
  }

  is_extension = row.reported is not :nothing and not covers_text and not row.was_blank
  row.was_blank = text.is_empty()
  is_pinned = @row >= @region_end
  parted_text = row.cells.parted_text()
  frame = Frame { row: row.id, text, parted_text, at, is_left, is_extension, is_pinned }
  @events.push(:painted(frame))
  row.reported = if is_left { :left } else { :unfinished }
}

// Call this before changing the cursor's row from this column on.
fn Screen.begin_change(edit self, column: Size, now: Duration) {
  if @changes is some(changes) and column < changes.painted_end { @flush() }
  covers_text = column < @row_width() or column == 0
  if edit @changes is some(changes) {
    changes.last_at = now
    changes.covers_text = changes.covers_text or covers_text
  } else {
    @changes = Changes { first_at: now, last_at: now, covers_text }
  }
}

fn Screen.print(edit self, char: Char, now: Duration) {
  width = if char <= '~' { 1 } else { unicode.char_width(char) }
  is_seam = @changes is not some(so_far) or so_far.last_at != now or so_far.painted_end != @column
  @begin_change(@column, now)
  if width == 0 {
    @rows[@row].cells.add_mark(max(@column - 1, 0), char)
    return
  }

  @rows[@row].cells.put(@column, char, width, is_seam)
  @column += width
  @last_char = char
  @depth = if @column > @columns and @is_wrapping { (@column - 1) / @columns } else { 0 }
  @rows[@row].wraps = @depth

  // Spaces are how many programs erase, and a half-erased row isn't a frame.
  if char != ' ' and edit @changes is some(changes) { changes.painted_end = @column }
}

// A tab past the end of the text is kept as a tab. Elsewhere it only moves the cursor.
fn Screen.tab(edit self, now: Duration) {
  width = tab_width - @column % tab_width
  if @column >= @row_width() {
    @begin_change(@column, now)
    @rows[@row].cells.put(@column, '\t', width)
  }

  @column += width
}

// Some programs pad each line to the edge and let it wrap, in place of a newline. That shows when
// they stop there or go back over it, and then each wrap begins a row of its own.
fn Screen.part_padded_row(edit self) {
  if @depth == 0 or @depth >= height or @row_width() != (@depth + 1) * @columns { return }
  at = @changes?.last_at else return
  cells = @rows[@row].cells
  if not (any edge in 1..=@depth + 1 { cells.is_padded_to(edge * @columns) }) { return }

  column = max(@column - @depth * @columns, 0)
  while @row_width() > @columns {
    rest = @rows[@row].cells.split_off(@columns)
    @depth = 0
    @newline(at)
    @begin_change(0, at)
    @rows[@row].cells = rest
  }

  @rows[@row].wraps = 0
  @column = column
  if edit @changes is some(changes) { changes.painted_end = @columns }
}

fn Screen.newline(edit self, now: Duration) {
  if @changes is not none or @rows[@row].reported is not :left {
    @rows[@row].wraps = @depth
    @report(true, now, keeps_blank: true)
  }

  @index(now)
  @column = 0
}

fn Screen.index(edit self, now: Duration) {
  if @row + 1 == @region_end and @depth >= @rows[@row].wraps {
    @scroll_up(1, now)
    @depth = 0
  } else {
    @move_down(1, now)
  }
}

fn Screen.move_up(edit self, count: Size, now: Duration) {
  @part_padded_row()
  var row = @row, depth = @depth - count
  while depth < 0 and row > 0 {
    row -= 1
    depth += @rows[row].wraps + 1
  }

  @move_to_row(row, now)
  @depth = max(depth, 0)
}

fn Screen.move_down(edit self, count: Size, now: Duration) {
  var row = @row, depth = @depth + count
  while depth > @rows[row].wraps and row < height - 1 {
    depth -= @rows[row].wraps + 1
    row += 1
  }

  @move_to_row(row, now)
  @depth = min(depth, @rows[row].wraps)
}

// The cursor stops at the screen's edges.
fn Screen.move_to_row(edit self, wanted: Int, now: Duration) {
  row = wanted.clamp(0, height - 1)
  @depth = 0
  if row == @row { return }
  @leave_row(now)
  @row = row
}

fn Screen.move_to_column(edit self, wanted: Int) {
  @column = wanted.clamp(0, max(@columns - 1, @row_width()))
}

fn Screen.erase_cells(edit self, from: Size, to: Size, now: Duration) {
  if from >= @row_width() { return }
  @begin_change(from, now)
  @rows[@row].cells.blank(from, to)
}

fn Screen.insert_cells(edit self, count: Size, now: Duration) {
  if @column >= @row_width() { return }
  @begin_change(@column, now)
  @rows[@row].cells.insert_blanks(@column, count)
}

fn Screen.delete_cells(edit self, count: Size, now: Duration) {
  @erase_cells(@column, @column + count, now)
  @rows[@row].cells.remove_blanks(@column, count)
}

fn Screen.erase_row(edit self, extent: Extent, now: Duration) {
  width = @row_width()
  match extent {
    :from_cursor => @erase_cells(@column, width, now)
    :to_cursor => @erase_cells(0, @column + 1, now)
    :all => @erase_cells(0, width, now)
  }
}

fn Screen.erase_screen(edit self, extent: Extent, now: Duration) {
  @erase_row(extent, now)
  from = if extent is :from_cursor { @row } else { 0 }
  to = if extent is :to_cursor { @row } else { height }
  for index in from..to {
    if index == @row { continue }
    edit row = @rows[index]
    if row.reported is not :nothing { @events.push(:erased(row.id, now)) }
    row = Row { id: row.id }
  }
}

fn Screen.set_region(edit self, top: Size, end: Size, now: Duration) {
  if top + 1 >= end { return }
  @region_top = top
  @region_end = end
  @move_to_row(0, now)
  @column = 0
}

fn Screen.scroll_up(edit self, count: Size, now: Duration) {
  for _ in 0..min(count, height) {
    if @replace_row(@region_top, @region_end - 1, now) is some(id) {
      @events.push(:scrolled_away(id, now))
    }
  }
}

fn Screen.delete_rows(edit self, count: Size, now: Duration) {
  if not (@region_top <= @row < @region_end) { return }
  for _ in 0..min(count, height) {
    if @replace_row(@row, @region_end - 1, now) is some(id) { @events.push(:erased(id, now)) }
  }
}

// Opens blank rows at `top`, which pushes others off the bottom of the region.
fn Screen.push_down(edit self, top: Size, count: Size, now: Duration) {
  if not (@region_top <= top < @region_end) { return }
  for _ in 0..min(count, height) {
    if @replace_row(@region_end - 1, top, now) is some(id) { @events.push(:erased(id, now)) }
  }
}

// Removes one row and inserts a blank one. Returns the removed row's id if it had been reported.
fn Screen.replace_row(edit self, removed: Size, inserted: Size, now: Duration) -> RowId? {
  @leave_row(now)
  row = @rows.remove(removed)
  @rows.insert(inserted, Row { id: @next_id })
  @next_id += 1
  if row.reported is :nothing { none } else { row.id }
}
