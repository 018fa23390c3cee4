// Decides which line each frame belongs to, and when each line has ended.
//
// A line isn't tied to its row, because programs print above their bars by erasing them and drawing
// them again lower down. So a line that's erased or painted over is only *displaced*, and a frame
// that resembles it takes it up again. Frames are matched a whole repaint at a time, so that it
// doesn't matter in which order the rows were painted.
import ./entries { Entry }
import ./journal { Holder, Journal }
import ./lines { Line }
import ./readings { Likeness, Reading }
import ./screen { Event, Frame, RowId }

// A line that looks ended has this long to be painted again, while the log waits for it.
const grace = 1s

// Older ones end early, which keeps matching fast when thousands of tasks end each second.
const max_displaced = 2 * screen.height

data Hold { kind: entries.Kind, at: Duration }

// `hold` is set while the line's final entry is on hold in the journal.
data Tracked { id: Holder, line: Line, hold: Hold? = none }
data Displaced { tracked: Tracked, at: Duration }

pub type Tracker {
  interval: Duration,
  standing: Map<RowId, Tracked> = Map(),
  displaced: List<Displaced> = [],  // oldest first
  unresolved: List<Frame> = [],     // the repaint that's under way
  journal: Journal = Journal.new(),
  next_id: Holder = 0,
}

pub fn Tracker.new(interval: Duration) -> Tracker { Tracker { interval } }

pub fn Tracker.take_entries(edit self) -> List<Entry> { @journal.take_ready() }

pub fn Tracker.unresolved_since(self) -> Duration? { @unresolved.first()?.at }

pub fn Tracker.apply(edit self, take event: Event) {
  match take event {
    :painted(frame) if frame.is_extension => @extend(frame)
    :painted(frame) => {
      @displace(frame.row, frame.at)
      @unresolved.push(frame)
      if @displaced.is_empty() { @resolve() }
    }
    :erased(row, at) => @displace(row, at)
    :scrolled_away(row, at) => if @take_standing(row) is some(tracked) { @close(tracked, at) }
  }
}

fn Tracker.extend(edit self, frame: Frame) {
  @resolve()
  tracked = @standing.swap_remove(frame.row) else panic("a reported row has a line")
  reading = readings.read(frame.text)

  // If the command paused in the middle of a frame, the first half may not have been recognized.
  if tracked.hold is none and tracked.line.is_untouched() {
    for likeness in Likeness.all {
      index = @find_displaced(frame, reading, likeness) else continue
      @repaint(@displaced.remove(index).tracked, Frame { ..frame, is_extension: false }, reading)
      return
    }
  }

  @repaint(tracked, frame, reading)
}

fn Tracker.take_standing(edit self, row: RowId) -> Tracked? {
  if @unresolved.any(frame => frame.row == row) { @resolve() }
  @standing.swap_remove(row)
}

fn Tracker.displace(edit self, row: RowId, at: Duration) {
  if @take_standing(row) is some(tracked) { @displaced.push(Displaced { tracked, at }) }
}

// Ends the repaint that's under way, and gives each of its frames to a line.
pub fn Tracker.resolve(edit self) {
  frames = replace(edit @unresolved, [])
  meanings = frames.map(frame => readings.read(frame.text))
  var owners = List<Tracked?>.filled_by(frames.size, _ => none)
  for likeness in Likeness.all {
    // Bars are drawn below the ordinary lines, so the last frames have the first choice.
    for i in reverse 0..frames.size {
      if owners[i] is none and @find_displaced(frames[i], meanings[i], likeness) is some(index) {
        owners[i] = @displaced.remove(index).tracked
      }
    }
  }

  @hold_displaced()
  for i, frame in frames {
    if owners[i].take() is some(tracked) {
      @repaint(tracked, frame, meanings[i])
    } else {
      @start_line(frame, meanings[i])
    }
  }
}

fn Tracker.start_line(edit self, frame: Frame, take reading: Reading) {
  replaced = @displaced.last_where(other => other.tracked.line.is_replaced_by(frame, reading))
  rewordings = if replaced is some(other) {
    other.tracked.line.rewordings_after(frame.at)
  } else {
    0
  }

  id = @next_id
  @next_id += 1
  @place(Tracked { id, line: Line.new(frame, reading, rewordings) }, frame.at)
}

// Of the displaced lines that resemble the frame, finds the one from its own row, or else the
// lowest.
fn Tracker.find_displaced(self, frame: Frame, reading: Reading, likeness: Likeness) -> Size? {
  var best: (Size, RowId)? = none
  for index, displaced in reverse @displaced {
    line = displaced.tracked.line
    if not line.resembles(frame, reading, likeness) { continue }
    if line.row == frame.row { return index }
    if best is not some((_, row)) or line.row > row { best = (index, line.row) }
  }

  best?.0
}

fn Tracker.hold_displaced(edit self) {
  var order = List.filled_by(@displaced.size, index => index)
  order.retain(index => @displaced[index].tracked.is_open())
  order.sort_by(index => @displaced[index].tracked.line.row)
  for index in order {
    edit displaced = @displaced[index]
    displaced.tracked.put_on_hold(edit @journal, displaced.at)
  }

  while @displaced.size > max_displaced { @close_oldest_displaced() }
}

fn Tracker.repaint(edit self, take tracked: Tracked, frame: Frame, take reading: Reading) {
  if tracked.hold.take() is not none { @journal.withdraw(tracked.id) }
  if tracked.line.repaint(frame, reading) is some(warning) { @journal.add(warning) }
  @place(tracked, frame.at)
}

// Puts a line that has just been painted on its row.
fn Tracker.place(edit self, take tracked: Tracked, at: Duration) {
  if tracked.line.ordinary_entry(at) is some(entry) {
    @hold_lines_above(tracked.line.row, at)
    tracked.line.mark_logged(entry.kind, at)
    @journal.add(entry)
  } else if tracked.line.is_left and not tracked.line.is_revisited and tracked.is_open() {
    @hold_lines_above(tracked.line.row, at)
    tracked.put_on_hold(edit @journal, at)
  }

  // A line that's repainted fast is displaced at every tick, so it has to be asked here too.
  tracked.log_if_due(edit @journal, at, @interval)
  @standing[tracked.line.row] = tracked
}

// When the output moves on below some tasks, they have probably ended.
fn Tracker.hold_lines_above(edit self, row: RowId, at: Duration) {
  rows = @rows_where(
    tracked => tracked.line.row < row and not tracked.line.is_pinned and tracked.is_open()
  )
  for other in rows { @standing[other].put_on_hold(edit @journal, at) }
}

// Ends the lines whose grace has run out, and logs the progress that's due.
pub fn Tracker.tick(edit self, now: Duration) {
  // A displaced line may be in the repaint that's under way, so it gets until that's resolved.
  deadline = (@unresolved_since() else now) - grace
  if @unresolved.is_empty() { @hold_displaced() }
  while @displaced.first() is some(oldest) and oldest.at <= deadline { @close_oldest_displaced() }
  for _, edit tracked in @standing {
    if tracked.hold is some(hold) and now - hold.at >= grace { tracked.confirm_hold(edit @journal) }
  }

  for row in @rows_where(tracked => tracked.is_open()) {
    @standing[row].log_if_due(edit @journal, now, @interval)
  }
}

// The rows of the standing lines that pass a test, from the top down.
fn Tracker.rows_where(self, wanted: fn(Tracked) -> Bool) -> List<RowId> {
  @standing.filter_map((row, tracked) => if wanted(tracked) { row } else { none }).sorted()
}

// Ends every line.
pub fn Tracker.finish(edit self, now: Duration) {
  @resolve()
  while not @displaced.is_empty() { @close_oldest_displaced() }
  for row in @standing.keys().sorted() {
    if @take_standing(row) is some(tracked) { @close(tracked, now) }
  }
}

fn Tracker.close_oldest_displaced(edit self) {
  Displaced { tracked, at } = @displaced.remove(0)
  @close(tracked, at)
}

fn Tracker.close(edit self, take tracked: Tracked, at: Duration) {
  if tracked.is_open() { tracked.put_on_hold(edit @journal, at) }
  tracked.confirm_hold(edit @journal)
}

fn Tracked.is_open(self) -> Bool { @hold is none and @line.is_open() }

fn Tracked.log_if_due(edit self, edit journal: Journal, now: Duration, interval: Duration) {
  if @hold is not none { return }
  entry = @line.due_entry(now, interval) else return
  @line.mark_logged(entry.kind, now)
  journal.add(entry)
}

fn Tracked.put_on_hold(edit self, edit journal: Journal, at: Duration) {
  entry = @line.final_entry(at)
  @hold = Hold { kind: entry.kind, at }
  journal.hold(entry, @id)
}

fn Tracked.confirm_hold(edit self, edit journal: Journal) {
  hold = @hold.take() else return
  journal.confirm(@id)
  @line.mark_logged(hold.kind, hold.at)
}
