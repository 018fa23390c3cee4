// Decides which line each frame belongs to, and when each line has ended.
//
// A line isn't tied to its row, because programs print above their bars by erasing them and drawing
// them again lower down. So a line that's erased or painted over is only *displaced*, and a frame
// that resembles it takes it up again. Frames are matched a whole repaint at a time, so that it
// doesn't matter in which order the rows were painted.
part activity, owners

import ./advances { Appearance }
import ./entries { Entry }
import ./holds { Repaint, Tracked }
import ./journal { Journal }
import ./lines { Line }
import ./matching { Likeness }
import ./readings { Reading }
import ./restarts
import ./screen { Event, Frame, RowId }

// A line that looks ended has this long to be painted again, while the log waits for it.
const grace = 1s

// Nobody sees what's shown for less than this, such as the first pass of a frame that's painted
// twice.
const flicker = 10ms

// Older ones end early, which keeps matching fast when thousands of tasks end each second.
const max_displaced = 2 * screen.height

// `after` is the last repaint before it disappeared. It's *outlived* when a later one, which left
// it out, is painted over in its turn.
type Displaced {
  tracked: Tracked,
  at: Duration,
  after: Repaint,
  outlived_at: Duration? = none,
  has_restarted: Bool = false,  // See `restarts.on_its_row`.
  next_row: RowId? = none,      // where the lines that were below it have been drawn again
}
  claim @tracked.line.is_logged_if_ordinary()

pub type Tracker {
  interval: Duration,
  notices_advances: Bool,
  pub readonly advanced_at: Duration = 0s,
  standing: Map<RowId, Tracked> = Map(),
  displaced: List<Displaced> = [],  // oldest first
  unresolved: List<Frame> = [],     // the repaint that's under way
  last_repaint: Repaint = 0,
  journal: Journal = Journal.new(),
}
  // An ordinary line is logged as soon as it's given its row, so nothing later can lose it.
  claim every _, tracked in @standing { tracked.line.is_logged_if_ordinary() }

// Noticing advances takes a second reading of each frame, so it's only done if it's asked for.
pub fn Tracker.new(interval: Duration, notices_advances: Bool = false) -> Tracker {
  Tracker { interval, notices_advances }
}

pub fn Tracker.take_entries(edit self) -> List<Entry> { @journal.take_ready() }

pub fn Tracker.unresolved_since(self) -> Duration? { @unresolved.first()?.at }

pub fn Tracker.apply(edit self, take event: Event) {
  match take event {
    :painted(frame) if frame.is_extension => @extend(frame)
    :painted(frame) => {
      @displace(frame.row, frame.at)
      @unresolved.push(frame)
      if @displaced.is_empty() { @resolve() }
    }
    :erased(row, at) => @displace(row, at)
    :scrolled_away(row, at) => if @take_standing(row) is some(tracked) {
      tracked.close(edit @journal, at)
    }
  }
}

fn Tracker.extend(edit self, frame: Frame) {
  require frame.is_extension

  @resolve()
  var tracked = @standing.swap_remove(frame.row) else panic("a reported row has a line")
  reading = readings.read_frame(frame)

  // If the command paused in the middle of a frame, the first half may not have been recognized.
  if tracked.may_be_half_of(frame) {
    @restore_earlier(edit tracked)
    for likeness in Likeness.all {
      index = @find_displaced(frame, reading, likeness) else continue
      var owner = @displaced.remove(index).tracked
      owner.painted_in = tracked.painted_in
      tracked.yield_to(frame)
      @repaint(owner, Frame { ..frame, is_extension: false }, reading)
      return
    }

    @follow_replaced(edit tracked, frame, reading)
  }

  @repaint(tracked, frame, reading)
}

// Undoes a fold, so that the earlier line can be taken up again.
fn Tracker.restore_earlier(edit self, edit tracked: Tracked) {
  (earlier, at) = tracked.undo_fold() else return
  restored = Displaced { tracked: earlier, at, after: @last_repaint }
  @displaced.insert(@displaced.partition_point(other => other.at <= at), restored)
}

fn Tracker.take_standing(edit self, row: RowId) -> Tracked? {
  if @unresolved.any(frame => frame.row == row) { @resolve() }
  @standing.swap_remove(row)
}

fn Tracker.displace(edit self, row: RowId, at: Duration) {
  tracked = @take_standing(row) else return
  for edit other in @displaced {
    if other.after >= tracked.painted_in { continue }
    if matching.can_outlive(tracked.line, other.tracked.line) {
      other.outlived_at = at
      if restarts.on_its_row(other.tracked.line, tracked.line) { other.has_restarted = true }
    }

    // Something else has taken its row, or been seen without it. So its return is an advance.
    if other.tracked.line.row == row or at - other.at >= flicker { other.tracked.appearance = none }
  }

  @displaced.push(Displaced { tracked, at, after: @last_repaint })
}

// Ends the repaint that's under way, and gives each of its frames to a line.
pub fn Tracker.resolve(edit self) {
  claim @unresolved_since() is none

  frames = replace(edit @unresolved, [])
  top = frames.first()?.row else return
  @notice_line_above(top)
  var pairings = pairings_for(frames)
  @take_owners(edit pairings)
  for pairing in pairings {
    if pairing.owner is some(tracked) { @notice_move(tracked.line.row, pairing.frame.row) }
  }

  @start_new_lines(edit pairings)
  @hold_displaced()
  @last_repaint += 1
  for pairing in take pairings {
    Pairing { frame, reading, owner, is_new } = take pairing
    var tracked = take owner else panic("every frame has been given a line")
    tracked.painted_in = @last_repaint
    if is_new { @place(tracked, frame.at) } else { @repaint(tracked, frame, reading) }
  }
}

// Gives a new line to each frame that has no owner yet.
fn Tracker.start_new_lines(edit self, edit pairings: [Pairing]) {
  last = pairings.find_last_where(pairing => pairing.owner is none) else return
  @time_replaced_tasks(pairings[last].frame.row)
  for edit pairing in reverse pairings {
    if pairing.owner is not none { continue }
    pairing.give_to(@start_line(pairing.frame, pairing.reading))
    pairing.is_new = true
  }
}

fn Tracker.notice_move(edit self, from: RowId, to: RowId) {
  for edit gone in @displaced {
    if gone.tracked.line.row < from { gone.next_row = min(gone.next_row else to, to) }
  }
}

// If the output goes on to a fresh row, a line just above it wasn't a ticker's next wording. It was
// printed over the ticker, which may now be drawn again.
fn Tracker.notice_line_above(edit self, row: RowId) {
  if @standing.get(row - 1)?.is_held_as_ordinary() != true or not @is_fresh(row) { return }
  var tracked = @standing.swap_remove(row - 1) else panic("it has just been found")
  @restore_earlier(edit tracked)
  tracked.confirm_hold(edit @journal)
  @stand(tracked)
}

// Whether no line has just disappeared from this row.
fn Tracker.is_fresh(self, row: RowId) -> Bool {
  @displaced.all(gone => gone.tracked.line.row != row)
}

// A task in a block is timed to its last change, since it may have rested there, finished. But if
// the block goes on, with new lines as far down as `bottom`, it was at work until it was replaced.
fn Tracker.time_replaced_tasks(edit self, bottom: RowId) {
  last = @last_repaint
  if @displaced.any(
    gone => gone.after == last and gone.tracked.line.is_task and gone.tracked.line.row > bottom
  ) {
    return
  }

  for edit gone in @displaced {
    if gone.after == last and gone.tracked.line.is_left and gone.tracked.line.is_under_way() {
      gone.tracked.work_until(edit @journal, gone.at)
    }
  }
}

fn Tracker.start_line(edit self, frame: Frame, reading: Reading) -> Tracked {
  var tracked = Tracked.new(Line.new(frame, reading))
  if @notices_advances { @notice_new_line(edit tracked, frame) }
  @follow_replaced(edit tracked, frame, reading)
  tracked
}

// Makes a new line the successor of the one whose place it takes, if there is one.
fn Tracker.follow_replaced(edit self, edit tracked: Tracked, frame: Frame, reading: Reading) {
  proved require tracked.is_settled()

  index = @find_replaced(
    frame,
    gone => frame.at - gone.at < grace
      and matching.is_next_wording(gone.tracked.line, frame, reading),
  ) else return
  replaced = @displaced[index]

  // A frame that begins like a displaced bar belongs with that one, and not with the one it covers.
  // And a bar keeps its place in its block, so one that's added below the others is a new one.
  may_run_on = replaced.outlived_at is none
    and (replaced.next_row is not some(row) or frame.row < row)
    and not @displaced.any(gone => matching.keeps_head(gone.tracked.line.reading, reading))
  if tracked.follow(replaced.tracked, replaced.at, may_run_on) {
    Displaced { tracked: earlier, at, .. } = @displaced.remove(index)
    tracked.fold_into(earlier, at, edit @journal, @interval)
  }
}

fn Tracker.hold_displaced(edit self) {
  var order = List.filled_by(@displaced.size, index => index)
  order.retain(index => @displaced[index].tracked.is_open())
  order.sort_by(index => @displaced[index].tracked.line.row)
  for index in order {
    edit displaced = @displaced[index]
    displaced.tracked.put_on_hold(edit @journal, displaced.at)
  }

  while @displaced.size > max_displaced { @close_oldest_displaced() }
}

fn Tracker.repaint(edit self, take tracked: Tracked, frame: Frame, take reading: Reading) {
  if @notices_advances { @notice_frame(edit tracked, frame) }
  tracked.repaint(edit @journal, frame, reading)
  @place(tracked, frame.at)
}

// Puts a line that has just been painted on its row.
fn Tracker.place(edit self, take tracked: Tracked, at: Duration) {
  tracked.review_fold(edit @journal, at)
  if tracked.unfolded_entry() is some(entry) {
    if tracked.held_since() is none { tracked.hold_entry(edit @journal, entry, at) }
  } else if tracked.line.ordinary_entry(at) is some(entry) {
    @hold_lines_above(tracked.line.row, at)
    tracked.log(edit @journal, entry, at)
  } else if tracked.line.is_left and not tracked.line.is_revisited and tracked.is_open() {
    @hold_lines_above(tracked.line.row, at)
    tracked.put_on_hold(edit @journal, at)
  }

  // A line that's repainted fast is displaced at every tick, so it has to be asked here too.
  tracked.log_if_due(edit @journal, at, @interval)
  @stand(tracked)
}

fn Tracker.stand(edit self, take tracked: Tracked) {
  proved require tracked.line.is_logged_if_ordinary()

  row = tracked.line.row
  if @standing.put(row, tracked) is not none { panic("a row is cleared before it's painted") }
}

// When the output moves on below some tasks, they have probably ended. But when a row of their
// block only changes its wording, those that are under way haven't.
fn Tracker.hold_lines_above(edit self, row: RowId, at: Duration) {
  is_rewording = @displaced.any(gone => gone.tracked.line.is_left and gone.tracked.line.row == row)
  rows = @rows_where(
    tracked => tracked.line.row < row and not tracked.line.is_pinned and tracked.is_open()
  )
  for other in rows {
    edit tracked = @standing[other]
    if not (is_rewording and tracked.line.is_under_way()) { tracked.put_on_hold(edit @journal, at) }
  }
}

// Ends the lines whose grace has run out, and logs the progress that's due.
pub fn Tracker.tick(edit self, now: Duration) {
  // A displaced line may be in the repaint that's under way, so it gets until that's resolved.
  deadline = (@unresolved_since() else now) - grace
  if @unresolved.is_empty() { @hold_displaced() }
  while @displaced.first() is some(oldest) and oldest.at <= deadline { @close_oldest_displaced() }
  for _, edit tracked in @standing {
    // The frame that replaces a wording may not have been reported yet, so this looks back too.
    tracked.review_fold_at_rest(edit @journal, deadline)
    if tracked.held_since() is some(since) and now - since >= max(grace, tracked.longest_rest()) {
      tracked.confirm_hold(edit @journal)
    }
  }

  for row in @rows_where(tracked => tracked.is_open()) {
    @standing[row].log_if_due(edit @journal, now, @interval)
  }
}

// The rows of the standing lines that pass a test, from the top down.
fn Tracker.rows_where(self, wanted: fn(Tracked) -> Bool) -> List<RowId> {
  @standing.filter_map((row, tracked) => if wanted(tracked) { row } else { none }).sorted()
}

// Ends every line, and returns the rest of the entries.
pub fn Tracker.finish(take self, now: Duration) -> List<Entry> {
  @resolve()
  while not @displaced.is_empty() { @close_oldest_displaced() }
  for row in @rows_where(_ => true) {
    if @take_standing(row) is some(tracked) { tracked.close(edit @journal, now) }
  }

  rest = @take_entries()
  Tracker { standing, displaced, .. } = take self
  for _, _line in take standing { panic("every row has been closed") }
  for _line in take displaced { panic("every displaced line has been closed") }
  rest
}

fn Tracker.close_oldest_displaced(edit self) {
  Displaced { tracked, at, .. } = @displaced.remove(0)
  tracked.close(edit @journal, at)
}
