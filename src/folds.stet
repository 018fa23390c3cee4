// Folds a new wording into the line that it replaces, so that they share one final entry.
// wordings.stet says when to do that.
//
// The earlier line is kept whole, in the new one's Fold, until that ends in one of three ways:
// - `unfold`: the new wording is a step or an ordinary line after all. The earlier line gets its
//   final entry then, and nothing else here gives it one.
// - `undo_fold`: the earlier line hadn't been replaced after all, so it's followed again.
// - `drop_fold`: the new line gets a final entry, which stands for both.
part of holds

// `earlier` disappeared at `until`. It's *committed* once the earlier line can no longer come back.
// That line then keeps no place in the log, but it can still be unfolded.
type Fold { earlier: Tracked, until: Duration, is_committed: Bool = false }
  claim @earlier.line.is_logged_if_ordinary() and not @earlier.can_undo_fold()
  claim if @is_committed { @earlier.hold is none } else { not @earlier.is_held_as_ordinary() }

pub fn Tracked.is_folded(self) -> Bool { @fold is not none }

pub fn Tracked.can_undo_fold(self) -> Bool { @fold is some(fold) and not fold.is_committed }

// Whether it's folded in a block, and has been painted only once. If it stays so, it's ordinary.
pub fn Tracked.may_be_ordinary(self) -> Bool {
  not @line.is_animated and @fold is some(fold) and fold.earlier.line.is_left
}

// The entry for a finished line that would be ordinary if it were unfolded.
pub fn Tracked.unfolded_entry(self) -> Entry? {
  if not (@line.is_left and @may_be_ordinary()) { return none }
  Entry { at: @line.timeline.worded_at, kind: :ordinary, text: @line.reading.text }
}

// See `wordings.follow`.
pub fn Tracked.follow(edit self, earlier: Tracked, until: Duration, may_run_on: Bool) -> Bool {
  wordings.follow(edit @line, earlier.line, until, may_run_on)
}

// Folds a new line into one that disappeared at `until`.
pub fn Tracked.fold_into(
  edit self,
  take earlier: Tracked,
  until: Duration,
  edit journal: Journal,
  interval: Duration,
) {
  proved require @is_settled()
  proved require wordings.may_be_folded(earlier.line, @line.reading, until)

  // A line that's printed in the place of a block's row is still taken to be ordinary.
  claim if old earlier.line.is_left and not @line.is_animated { @may_be_ordinary() }

  // The earlier line's last state can still be logged.
  claim @fold is some(fold) and fold.earlier.line.reading.text == old earlier.line.reading.text

  earlier.commit_fold(edit journal)
  if not earlier.line.is_left or earlier.is_held_as_ordinary() {
    earlier.withdraw_hold(edit journal)
  }

  // In a block the new line may be ordinary. So it's the earlier one that shows the progress, and
  // that keeps a place in the log in case it has ended.
  if earlier.line.is_left {
    earlier.log_if_due(edit journal, until, interval)
    if earlier.is_open() { earlier.put_on_hold(edit journal, until) }
  }

  earlier.appearance = none  // If it comes back, that's an advance.
  @line.stand_for(earlier.line)
  @discard_fold()
  if replace(edit @fold, Box.of(Fold { earlier, until })) is not none {
    panic("a line is folded into one other at most")
  }
}

// Unfolds or commits, if the wording that has been shown until this time says which.
pub fn Tracked.review_fold(edit self, edit journal: Journal, until: Duration) {
  if not @is_folded() { return }
  if @line.motion.has_run_on {
    // It has been repainted like a bar, so it's no ordinary line with a figure in it.
    if @line.is_animated { @commit_fold(edit journal) }
  } else if wordings.is_step(@line, until) {
    @unfold(edit journal)
  }
}

// The same for a line that's standing still. If it's on hold, confirming that settles the fold.
pub fn Tracked.review_fold_at_rest(edit self, edit journal: Journal, until: Duration) {
  if @hold is not none { return }

  // In a block, it has been half written for too long to be part of a ticker.
  if @may_be_ordinary() and not @line.is_left and until - @line.timeline.worded_at >= lines.glance {
    @unfold(edit journal)
  }

  @review_fold(edit journal, until)
}

fn Tracked.commit_fold(edit self, edit journal: Journal) {
  // The earlier line's last state can still be logged.
  claim if old @fold is some(before) {
    @fold is some(after) and identical(after.earlier.line, before.earlier.line)
  }

  if edit @fold is some(fold) and not fold.is_committed {
    fold.earlier.withdraw_hold(edit journal)
    fold.earlier.discard_fold()  // Otherwise a ticker would keep every one of its wordings.
    fold.is_committed = true
  }
}

// Ends the earlier line, and goes on as a line of its own.
fn Tracked.unfold(edit self, edit journal: Journal) {
  // It's charged none of the earlier line's time.
  claim if old @fold is not none { @line.timeline.started_at == old @line.timeline.worded_at }

  // If the log is missing that line's last state, that's logged. A task's entry has a duration.
  claim if old @fold is some(fold) and fold.earlier.line.is_open() {
    any kind: Kind {
      journal.has(kind, fold.earlier.line.reading.text)
        and (kind is :final(_) or not fold.earlier.line.is_task)
    }
  }

  Fold { earlier, until, .. } = @fold.take() else return
  @line.stand_alone()
  var ended = take earlier
  if ended.hold.take() is some(hold) {
    journal.confirm(hold)
  } else if ended.line.is_open() {
    journal.add(ended.line.final_entry(until))
  }

  ended.discard()
}

// Returns the earlier line, and when it disappeared. It will make its own final entry.
pub fn Tracked.undo_fold(edit self) -> (Tracked, Duration)? {
  claim if result is not none { @line.timeline.started_at == old @line.timeline.worded_at }

  if not @can_undo_fold() { return none }
  Fold { earlier, until, .. } = @fold.take() else panic("it has just been found")
  @line.stand_alone()
  (earlier, until)
}

// Ends the earlier line with no entry.
fn Tracked.drop_fold(edit self, edit journal: Journal) {
  @commit_fold(edit journal)
  @discard_fold()
}

fn Tracked.discard_fold(edit self) {
  proved require not @can_undo_fold()

  Fold { earlier, is_committed, .. } = @fold.take() else return
  if not is_committed { panic("the line's fold has been settled") }
  earlier.discard()
}
