// Keeps a line and its entries in the journal in step, as the line ends, comes back or is folded.
part folds

import ./advances { Appearance }
import ./entries { Entry, Kind }
import ./journal { Hold, Journal }
import ./lines { Line }
import ./readings { Reading }
import ./screen { Frame }
import ./wordings

// Repaints are numbered, since several can arrive at the same time.
pub type Repaint = Int

// `hold` is set while the line has an entry on hold in the journal: its final one, or an ordinary
// one if it's folded. `appearance` is only kept if idle time is wanted.
//
// A line can't be dropped. It ends by `close`, by `yield_to`, or by being folded into another.
pub unique type Tracked {
  pub readonly line: Line,
  pub painted_in: Repaint = 0,
  pub appearance: Appearance? = none,
  hold: Hold? = none,
  fold: Box<Fold>? = none,  // boxed, since most lines have none and all get moved
} must finish
  claim if @fold is not none { @line.is_task }
  claim if @hold is some(hold) { stands_for(hold.entry, @line) }

// An entry that's on hold is never out of date or mere progress, and a task's is never just a
// warning.
pub spec fn stands_for(entry: Entry, line: Line) -> Bool {
  entry.text == line.reading.text
    and entry.kind is not :progress
    and (entry.kind is :ordinary | :final(_) or not line.is_task)
}

pub fn Tracked.new(take line: Line) -> Tracked { Tracked { line } }

pub fn Tracked.held_since(self) -> Duration? { @hold?.since }

pub fn Tracked.held_stamp(self) -> Duration? { @hold?.entry.at }

pub fn Tracked.is_open(self) -> Bool { @hold is none and @line.is_open() }

// Whether it may be only the first half of this frame, and not a line of its own.
pub fn Tracked.may_be_half_of(self, frame: Frame) -> Bool {
  // A wording may have been folded in when it was half painted.
  may_be_folded_half = @is_folded() and not @line.is_animated and frame.text != @line.reading.text
  @hold is none and (@line.is_untouched() or may_be_folded_half)
}

// How long it may go unchanged and still be an animation.
pub fn Tracked.longest_rest(self) -> Duration {
  if @may_be_ordinary() { lines.glance } else { @line.longest_rest() }
}

// Whether painting this frame in its place would be an advance.
pub fn Tracked.is_advanced_by(self, frame: Frame, next: Appearance) -> Bool {
  shown = @appearance else return true
  ends_ordinary_line = frame.is_left and @line.is_half_written()
  ends_ordinary_line or shown.is_advanced_by(next, frame.is_extension)
}

pub fn Tracked.repaint(edit self, edit journal: Journal, frame: Frame, take reading: Reading) {
  claim identical(@line.reading, old reading)

  // A warning that this wipes out goes in the log, unless it's there already.
  claim if (old @line).has_unlogged_warning() and not frame.is_extension {
    @line.reading.warns_as(old @line.reading) or journal.has(:warning, old @line.reading.text)
  }

  // An ordinary line keeps its place in the log when it's drawn again.
  is_redrawn = reading.text == @line.reading.text
  if not (is_redrawn and @is_held_as_ordinary()) { @withdraw_hold(edit journal) }
  if @line.repaint(frame, reading) is some(warning) { journal.add(warning) }
}

// An entry that's on hold would have the wrong duration, so this withdraws it.
pub fn Tracked.work_until(edit self, edit journal: Journal, at: Duration) {
  @withdraw_hold(edit journal)
  @line.work_until(at)
}

pub fn Tracked.log(edit self, edit journal: Journal, take entry: Entry, at: Duration) {
  proved require entry.text == @line.reading.text

  // An ordinary line gets one entry of its own, even if the line before it was the same.
  proved require if entry.kind is :ordinary { @line.ordinary_entry(at) is not none }
  claim if old entry.kind is :ordinary { journal.adds_only(old journal, old entry) }

  kind = entry.kind
  if kind is :final(_) { @drop_fold(edit journal) }
  journal.add(entry)
  @line.mark_logged(kind, at, proof_only(journal))
}

pub fn Tracked.log_if_due(edit self, edit journal: Journal, now: Duration, interval: Duration) {
  if @hold is none and @line.due_entry(now, interval) is some(entry) {
    @log(edit journal, entry, now)
  }

  @repeat_if_due(edit journal, now)
}

// See `Line.repeat`.
fn Tracked.repeat_if_due(edit self, edit journal: Journal, at: Duration) {
  claim identical(@line, old @line)
    or journal.adds_only(old journal, Entry { at, kind: :repeat, text: @line.reading.text })

  if @line.repeat(at) is some(entry) { journal.add(entry) }
}

pub fn Tracked.is_held_as_ordinary(self) -> Bool { @hold?.entry.kind is some(:ordinary) }

pub fn Tracked.put_on_hold(edit self, edit journal: Journal, at: Duration) {
  require @held_since() is none

  @review_fold(edit journal, at)
  @hold_entry(edit journal, @line.final_entry(at), at)
}

pub fn Tracked.hold_entry(edit self, edit journal: Journal, take entry: Entry, at: Duration) {
  proved require @held_since() is none and stands_for(entry, @line)

  if replace(edit @hold, journal.hold(entry, at)) is not none {
    panic("a line has one hold at most")
  }
}

fn Tracked.withdraw_hold(edit self, edit journal: Journal) {
  if @hold.take() is some(hold) { journal.withdraw(hold) }
}

pub fn Tracked.confirm_hold(edit self, edit journal: Journal) {
  claim @held_since() is none
  claim if old @hold is some(held) { journal.has(held.entry.kind, @line.reading.text) }

  hold = @hold.take() else return
  (kind, since) = (hold.entry.kind, hold.since)
  if kind is :ordinary { @unfold(edit journal) } else { @drop_fold(edit journal) }
  journal.confirm(hold)
  @line.mark_logged(kind, since, proof_only(journal))
}

// Ends a line that disappeared at this time.
pub fn Tracked.close(take self, edit journal: Journal, at: Duration) {
  // If the log is missing its last state, that's logged. A task's entry has a duration.
  claim if (old @line).is_open() {
    any kind: Kind {
      journal.has(kind, old @line.reading.text)
        and (kind is :final(_) or not old @line.is_task or (old self).is_held_as_ordinary())
    }
  }

  if @is_open() { @put_on_hold(edit journal, at) }
  @confirm_hold(edit journal)
  @drop_fold(edit journal)
  @discard()
}

// Ends a line with no entry, since it was only the first half of this frame.
pub fn Tracked.yield_to(take self, frame: Frame) {
  proved require frame.is_extension and not @line.is_animated and @is_settled()

  @discard()
}

// Whether it has nothing on hold, for itself or for an earlier line.
pub spec fn Tracked.is_settled(self) -> Bool { @hold is none and not @can_undo_fold() }

fn Tracked.discard(take self) {
  proved require @is_settled()

  @discard_fold()
  Tracked { hold, fold, .. } = take self
  if hold is not none or fold is not none { panic("the line's hold has been settled") }
}
