// Decides which of a line's states go in the log, and makes their entries.
part of lines

const milestone_percent = 25

// The state of a line that was last put in the log.
data Logged { kind: Kind, at: Duration, reading: Reading }

pub fn Line.has_final_entry(self) -> Bool { @logged?.kind is some(:final(_)) }

pub fn Line.has_unlogged_warning(self) -> Bool {
  @reading.warning is not none
    and (@logged is not some(logged) or not logged.reading.warns_as(@reading))
}

// Returns the entry for a warning that this frame would wipe out, and records it as logged.
fn Line.rescue_warning(edit self, frame: Frame, next: Reading) -> Entry? {
  if not @has_unlogged_warning() or next.warns_as(@reading) or frame.is_extension { return none }
  @logged = Logged { kind: :warning, at: frame.at, reading: @reading }
  Entry { at: @timeline.changed_at, kind: :warning, text: @reading.text }
}

// The entry for an ordinary line, once the cursor has left it.
pub fn Line.ordinary_entry(self, at: Duration) -> Entry? {
  // The line goes in the log unchanged, unless it's there already.
  claim if result is some(entry) { entry.text == @reading.text and entry.kind is :ordinary }
  claim if @is_left and not @is_task and result is none {
    @logged is some(logged) and logged.reading.text == @reading.text
  }

  if @is_task or not @is_left or @logged?.reading.text == @reading.text { return none }
  Entry { at, kind: :ordinary, text: @reading.text }
}

// Returns an entry for a finished ordinary line that has only been shown as progress, since the log
// may leave that out. What the line earns later, and when, stays the same.
pub fn Line.repeat(edit self, at: Duration) -> Entry? {
  claim if result is some(entry) {
    entry == Entry { at, kind: :repeat, text: @reading.text }
      and old @logged?.kind is some(:progress)
  }

  // It's only recorded as repeated along with that entry, and so it isn't repeated twice.
  claim if result is none { identical(self, old self) } else { @logged?.kind is some(:repeat) }

  if @is_task or not @is_left { return none }
  edit logged = @logged else return none
  if logged.kind is not :progress or logged.reading.text != @reading.text { return none }
  logged.kind = :repeat
  Entry { at, kind: :repeat, text: @reading.text }
}

// A progress entry isn't enough, since the log may leave it out.
pub spec fn Line.is_logged_if_ordinary(self) -> Bool {
  @is_task
    or not @is_left
    or (@logged is some(logged)
      and logged.reading.text == @reading.text
      and logged.kind is not :progress)
}

// Whether the log would be missing this line's state, or its duration, if it ended now.
pub fn Line.is_open(self) -> Bool {
  // A line may end in silence only if what it says is in the log, and for a task, with a duration.
  claim if not result {
    @logged is some(logged)
      and logged.reading.gist == @reading.gist
      and (not @is_task or logged.kind is :final(_))
  }

  logged = @logged else return true
  if logged.reading.gist != @reading.gist { return true }
  match logged.kind {
    :ordinary | :warning => @is_task
    :progress | :repeat => @is_task or not @is_left
    :final(_) => false
    :heartbeat | :stopping => true  // Those are unspin's own lines.
  }
}

// The entry for an open line that ends at this time.
pub fn Line.final_entry(self, at: Duration) -> Entry {
  claim result.text == @reading.text
  claim if @is_task { result.kind is :final(_) }

  // A task is timed from its start until it ends. But one that says it's finished, or that the
  // cursor has left, is timed to its last change, unless it was at work until it was replaced.
  claim if result.kind is :final(took) {
    if not @is_left and not @reading.says_finished() {
      took == at - @timeline.started_at
    } else if @timeline.replaced_at is some(replaced_at) {
      took == replaced_at - @timeline.started_at
    } else {
      took == @timeline.changed_at - @timeline.started_at
    }
  }

  if not @is_task and @reading.warning is not none {
    return Entry { at: @timeline.changed_at, kind: :warning, text: @reading.text }
  }

  // In a block, a finished task stays on the screen until the others are done.
  may_rest = @is_left or @reading.says_finished()
  Entry { at, kind: :final(@timeline.took(at, may_rest)), text: @reading.text }
}

// The entry that the line has earned by now, if any. `interval` is how often to show a change that
// isn't a milestone.
pub fn Line.due_entry(self, now: Duration, interval: Duration) -> Entry? {
  claim if result is some(entry) { entry.text == @reading.text }

  // Decoration earns nothing, and any other change is shown once the interval has passed.
  claim if @logged is some(logged) {
    if logged.reading.gist == @reading.gist {
      result is none
    } else if now - logged.at >= interval {
      result is not none
    }
  }

  // A warning that's in the log earns no second warning line, whatever else moves on its line.
  claim if @logged is some(logged) and logged.reading.warning == @reading.warning {
    result?.kind is not some(:warning)
  }

  // A progress line is never the first to show a warning.
  claim if result?.kind is some(:progress) and @reading.warning is not none {
    @logged is some(logged) and logged.reading.warns_as(@reading)
  }

  // However fast a line changes, it can't flood the log with progress.
  claim if @logged is some(logged) and result is some(entry) and entry.kind is :progress {
    now - logged.at >= min(interval, 2s)
  }

  if not @is_open() { return none }
  if @logged is some(logged) {
    if logged.reading.gist == @reading.gist { return none }
    if @looks_finished(logged.reading, now) { return @final_entry(now) }

    waited = now - logged.at
    is_milestone = waited >= glance and @has_reached_milestone(logged.reading, now)
    if waited < interval and not is_milestone { return none }
  } else if now - @timeline.started_at < (if @is_task { glance } else { patience }) {
    return none
  }

  Entry {
    at: now,
    kind: if @has_unlogged_warning() { :warning } else { :progress },
    text: @reading.text,
  }
}

// A line in a block has no newline to end it. It's done when it comes to rest at 100%, or on a new
// wording with nothing to measure.
fn Line.looks_finished(self, logged: Reading, now: Duration) -> Bool {
  has_concluded = @reading.progress is none
    and @reading.stage() != logged.stage()
    and @timeline.changed_at == @timeline.staged_at
  is_at_end = @reading.says_finished() or (@is_left and (@reading.is_complete() or has_concluded))
  @is_task and is_at_end and now - @timeline.changed_at >= glance
}

fn Line.has_reached_milestone(self, logged: Reading, now: Duration) -> Bool {
  if not @is_task { return false }
  if @has_unlogged_warning() { return true }
  if @reading.stage() != logged.stage() and now - @timeline.staged_at >= glance { return true }

  // The final entry is usually just about to show 100%.
  if @reading.is_complete() and now - @timeline.changed_at < glance { return false }
  milestones_passed(@reading) > milestones_passed(logged)
}

fn milestones_passed(reading: Reading) -> Int {
  (reading.progress?.percent else 0) / milestone_percent
}

// Records that the line's present state has been put in the log.
pub fn Line.mark_logged(edit self, kind: Kind, at: Duration, journal: ProofOnly<Journal>) {
  proved require journal.has(kind, @reading.text)

  claim @logged is some(logged)
    and identical(logged.reading, @reading)
    and identical(@reading, old @reading)

  // The same state isn't logged again as an ordinary line.
  claim @ordinary_entry(at) is none

  @logged = Logged { kind, at, reading: @reading }
}
