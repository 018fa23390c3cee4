// Keeps a line and its entries in the journal in step, as the line ends, comes back or is folded.
import ./entries { Entry }
import ./journal { Hold, Journal }
import ./lines { Line }
import ./readings { Reading }
import ./screen { Frame }

// Repaints are numbered, since several can arrive at the same time.
pub type Repaint = Int

// A line as it was when it disappeared.
data Earlier { line: Line, hold: Hold?, at: Duration }

// `hold` is set while the line has an entry on hold in the journal: its final one, or an ordinary
// one if it's folded. `earlier` is the line that it was folded into, which is kept in case that
// turns out not to have been replaced.
//
// A line can't be dropped. It ends by `close`, by `discard`, or by being folded into another.
pub unique type Tracked {
  pub readonly line: Line,
  pub painted_in: Repaint = 0,
  hold: Hold? = none,
  earlier: Box<Earlier>? = none,  // boxed, since most lines have none and all get moved
} must finish

pub fn Tracked.new(take line: Line) -> Tracked { Tracked { line } }

pub fn Tracked.held_since(self) -> Duration? { @hold?.since }

pub fn Tracked.is_open(self) -> Bool { @hold is none and @line.is_open() }

// Whether it may be only the first half of this frame, and not a line of its own.
pub fn Tracked.may_be_half_of(self, frame: Frame) -> Bool {
  @hold is none and (@line.is_untouched() or @line.is_completed_by(frame))
}

pub fn Tracked.repaint(edit self, edit journal: Journal, frame: Frame, take reading: Reading) {
  is_redrawn = @line.shows(frame.text)
  if @line.repaint(frame, reading) is some(warning) { journal.add(warning) }

  // An ordinary line keeps its place in the log when it's drawn again.
  if not (is_redrawn and @is_held_as_ordinary()) { @withdraw_hold(edit journal) }
}

// An entry that's on hold would have the wrong duration, so this withdraws it.
pub fn Tracked.work_until(edit self, edit journal: Journal, at: Duration) {
  @withdraw_hold(edit journal)
  @line.work_until(at)
}

pub fn Tracked.log(edit self, edit journal: Journal, take entry: Entry, at: Duration) {
  if entry.kind is :final(_) { @drop_earlier(edit journal) }
  @line.mark_logged(entry.kind, at)
  journal.add(entry)
}

pub fn Tracked.log_if_due(edit self, edit journal: Journal, now: Duration, interval: Duration) {
  if @hold is not none { return }
  entry = @line.due_entry(now, interval) else return
  @log(edit journal, entry, now)
}

// See `Line.follow`.
pub fn Tracked.follow(edit self, earlier: Tracked, until: Duration, may_run_on: Bool) -> Bool {
  @line.follow(earlier.line, until, may_run_on)
}

// Folds a new line into one that disappeared at `until`.
pub fn Tracked.fold_into(
  edit self,
  take earlier: Tracked,
  until: Duration,
  edit journal: Journal,
  interval: Duration,
) {
  earlier.drop_earlier(edit journal)
  if not earlier.line.is_left or earlier.is_held_as_ordinary() {
    earlier.withdraw_hold(edit journal)
  }

  // In a block the new line may be ordinary. So it's the earlier one that shows the progress, and
  // that keeps a place in the log in case it has ended.
  if earlier.line.is_left {
    earlier.log_if_due(edit journal, until, interval)
    if earlier.is_open() { earlier.put_on_hold(edit journal, until) }
  }

  @line.fold_into(earlier.line, until)
  (line, hold) = earlier.into_parts()
  if replace(edit @earlier, Box.of(Earlier { line, hold, at: until })) is not none {
    panic("a line is folded into one other at most")
  }
}

// Leaves the earlier line folded for good.
fn Tracked.drop_earlier(edit self, edit journal: Journal) {
  if @take_earlier_hold() is some(hold) { journal.withdraw(hold) }
}

// Forgets the earlier line, and returns the entry that it had on hold.
fn Tracked.take_earlier_hold(edit self) -> Hold? {
  Earlier { hold, .. } = @earlier.take() else return none
  hold
}

// Undoes a fold. Returns the earlier line, and when it disappeared.
pub fn Tracked.take_earlier(edit self) -> (Tracked, Duration)? {
  Earlier { line, hold, at } = @earlier.take() else return none
  _ = @line.unfold()  // The earlier line will make its own final entry.
  (Tracked { line, hold }, at)
}

// Ends the earlier line, and goes on as a line of its own.
fn Tracked.unfold(edit self, edit journal: Journal) {
  entry = @line.unfold()
  if @take_earlier_hold() is some(hold) {
    journal.confirm(hold)
  } else if take entry is some(final) {
    journal.add(final)
  }
}

// Settles a fold, if the wording that has been shown until this time says how.
pub fn Tracked.review_fold(edit self, edit journal: Journal, until: Duration) {
  if @line.has_folded_step(until) { @unfold(edit journal) }
  if @line.is_running_on() { @drop_earlier(edit journal) }
}

pub fn Tracked.is_held_as_ordinary(self) -> Bool { @hold?.entry.kind is some(:ordinary) }

pub fn Tracked.put_on_hold(edit self, edit journal: Journal, at: Duration) {
  @review_fold(edit journal, at)
  @hold_entry(edit journal, @line.final_entry(at), at)
}

pub fn Tracked.hold_entry(edit self, edit journal: Journal, take entry: Entry, at: Duration) {
  if replace(edit @hold, journal.hold(entry, at)) is not none {
    panic("a line has one hold at most")
  }
}

fn Tracked.withdraw_hold(edit self, edit journal: Journal) {
  if @hold.take() is some(hold) { journal.withdraw(hold) }
}

pub fn Tracked.confirm_hold(edit self, edit journal: Journal) {
  hold = @hold.take() else return
  (kind, since) = (hold.entry.kind, hold.since)
  if kind is :ordinary { @unfold(edit journal) } else { @drop_earlier(edit journal) }
  journal.confirm(hold)
  @line.mark_logged(kind, since)
}

// Ends a line that disappeared at this time.
pub fn Tracked.close(take self, edit journal: Journal, at: Duration) {
  if @is_open() { @put_on_hold(edit journal, at) }
  @confirm_hold(edit journal)
  @drop_earlier(edit journal)
  @discard()
}

// Ends a line without another entry.
pub fn Tracked.discard(take self) {
  (_, hold) = @into_parts()
  if hold is not none { panic("the line's hold has been settled") }
}

fn Tracked.into_parts(take self) -> (Line, Hold?) {
  Tracked { line, hold, earlier, .. } = take self
  if earlier is not none { panic("the line's fold has been settled") }
  (line, hold)
}
