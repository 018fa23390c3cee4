// One line of the command's output, followed through its repaints. A line that's never repainted is
// ordinary, and any other is a task.
part logging

import ./entries { Entry, Kind }
import ./figures { Progress }
import ./journal { Journal }
import ./motions { Motion }
import ./readings { Reading }
import ./restarts
import ./screen { Frame, RowId }
import ./timelines { Timeline }

// What lasts less than this is animation, unless it's a step. A task also gets no progress lines
// closer together.
pub const glance = 2s

// How long a line that's only half written may wait for its end before it's shown anyway.
const patience = 5s

// A wording that stays this long, and is repainted meanwhile, is a *step*: a task of its own.
const step_time = 250ms

// A line that has replaced this many fleeting wordings is a *ticker*, such as one that names each
// file in turn. From then on a new wording is folded into it, until it turns out to be a step.
const ticker_rewordings = 3

pub type Line {
  pub readonly row: RowId,
  pub readonly is_left: Bool,
  pub readonly is_pinned: Bool,
  pub readonly is_task: Bool = false,
  // The cursor has come back to it, so leaving it again doesn't mean that it has ended.
  pub readonly is_revisited: Bool = false,
  pub readonly is_animated: Bool = false,  // Its present wording has been repainted.
  pub readonly motion: Motion = Motion.new(),
  rewordings: Size = 0,
  pub readonly reading: Reading,
  pub readonly timeline: Timeline,
  logged: Logged? = none,
}
  claim if @is_animated { @is_task }

pub fn Line.new(frame: Frame, take reading: Reading) -> Line {
  claim result.timeline.started_at == frame.at
    and result.timeline.worded_at == frame.at
    and result.timeline.changed_at == frame.at
  claim result.logged is none and not result.is_task and not result.motion.has_risen

  Line {
    row: frame.row,
    is_left: frame.is_left,
    is_pinned: frame.is_pinned,
    reading,
    timeline: Timeline.new(frame.at),
  }
}

// Whether its percentage or count goes on in the next wording. A figure that has never moved may be
// about something else.
pub fn Line.runs_on_to(self, next: Reading) -> Bool {
  claim result == @figure_goes_on_in(next)

  @reading.rises_to(next)
    or (@motion.has_risen and @reading.is_level_with(next))
    or (@motion.has_count_risen
      and @reading.count_is_level_with(next)
      and restarts.may_wobble(@reading, next))
}

// The rule for `runs_on_to`: both wordings have a figure of the same total, and it's higher in the
// next. It may be level, if it has gone up before.
spec fn Line.figure_goes_on_in(self, next: Reading) -> Bool {
  goes_on(@reading.progress, next.progress, @motion.has_risen)
    or goes_on(
      @reading.first_count(),
      next.first_count(),
      @motion.has_count_risen and restarts.may_wobble(@reading, next),
    )
}

spec fn goes_on(from: Progress?, to: Progress?, may_be_level: Bool) -> Bool {
  before = from else return false
  after = to else return false
  before.total == after.total
    and (before.done < after.done or (may_be_level and before.done == after.done))
}

// Whether the cursor has been on it all along, as it isn't on a row of a block.
pub fn Line.has_kept_cursor(self) -> Bool { not @is_left and not @is_revisited }

// Whether it has been neither repainted nor logged.
pub fn Line.is_untouched(self) -> Bool { not @is_task and @logged is none }

// Whether it's the start of an ordinary line that hasn't been ended yet.
pub fn Line.is_half_written(self) -> Bool { not @is_task and @has_kept_cursor() }

// Whether it's a task that has no final line yet, or is half written.
pub fn Line.is_unfinished(self) -> Bool { @is_open() or @is_half_written() }

// Whether its present wording is a step, if it stays until this time.
pub fn Line.is_step(self, until: Duration) -> Bool {
  @is_animated and until - @timeline.worded_at >= step_time
}

fn Line.is_fleeting(self, until: Duration) -> Bool {
  not @is_step(until) and until - @timeline.staged_at < glance
}

// Whether it was last seen at work, and not coming to an end.
pub fn Line.is_under_way(self) -> Bool {
  @is_animated
    and @timeline.changed_at > @timeline.staged_at
    and not @reading.is_complete()
    and not @reading.says_finished()
}

// How long it may go unchanged and still be an animation.
pub fn Line.longest_rest(self) -> Duration {
  if @is_revisited and @is_under_way() { min(@timeline.pace * 2, patience) } else { 0s }
}

// Records that a task in a block was at work until this time, though it had stopped moving.
pub fn Line.work_until(edit self, at: Duration) { @timeline.work_until(at) }

// Makes this new line the successor of one that disappeared at `until`. Returns whether it should
// be folded into that one.
pub fn Line.follow(edit self, earlier: Line, until: Duration, may_run_on: Bool) -> Bool {
  // A step isn't folded into the next wording, unless its figure runs on.
  claim if result and earlier.is_animated and until - earlier.timeline.worded_at >= 250ms {
    earlier.figure_goes_on_in(@reading)
  }

  // So a step is never lost to a wording that has no percentage or count.
  claim if earlier.is_animated
      and until - earlier.timeline.worded_at >= 250ms
      and @reading.progress is none
      and @reading.first_count() is none {
    not result
  }

  is_fleeting = earlier.is_fleeting(until)
  @rewordings = min(earlier.rewordings + if is_fleeting { 1 } else { 0 }, ticker_rewordings)
  runs_on = may_run_on and earlier.runs_on_to(@reading)
  @motion.follow(earlier.motion, earlier.reading, @reading, runs_on)

  // A block logs a wording as it appears and not as it ends, so there this one is counted too.
  count = if earlier.is_left { @rewordings } else { earlier.rewordings }
  is_ticker = is_fleeting and count == ticker_rewordings
  (is_ticker or runs_on) and earlier.logged?.kind is not some(:final(_))
}

// Whether it may be folded into the next wording, which can leave it with no entry of its own.
pub spec fn Line.may_be_folded(self, next: Reading, until: Duration) -> Bool {
  is_step = @is_animated and until - @timeline.worded_at >= 250ms
  @reading.warning is none
    and @is_logged_if_ordinary()
    and (not is_step or @figure_goes_on_in(next))
}

// Makes this new line stand for an earlier one too, as it's folded into that one.
pub fn Line.stand_for(edit self, earlier: Line) {
  // Its own start isn't forgotten.
  claim @timeline.worded_at == old @timeline.worded_at

  @is_task = true
  @is_revisited = earlier.is_left or earlier.is_revisited
  @timeline.start_with(earlier.timeline)
  @logged = earlier.logged
}

// Makes the present wording a line of its own again.
pub fn Line.stand_alone(edit self) {
  // It's charged none of the earlier wordings' time.
  claim @timeline.started_at == old @timeline.worded_at

  @is_task = @is_animated
  @timeline.start_with_wording()
  if @logged is some(logged)
      and (logged.at < @timeline.worded_at or logged.reading.words != @reading.words) {
    @logged = none
  }
}

// Returns the entry for a warning that this frame would otherwise wipe out.
pub fn Line.repaint(edit self, frame: Frame, take reading: Reading) -> Entry? {
  claim identical(@reading, old reading)

  // A warning is still in the line afterward, or else it's been logged, now or before.
  claim if old @reading.warning is not none and not frame.is_extension {
    @reading.warns_as(old @reading)
      or (result is some(entry) and entry.text == old @reading.text)
      or (old @logged is some(logged) and logged.reading.warns_as(old @reading))
  }

  claim if @reading.warning == old @reading.warning { result is none }

  // A turn of its spinner doesn't log a warning, either.
  claim if @reading.gist == old @reading.gist and @reading.warning is not none { result is none }

  // Its start stays, and a change is timed by its frame. Drawing a resting row again adds no time.
  claim @timeline.started_at == old @timeline.started_at
    and @timeline.worded_at == old @timeline.worded_at
    and @timeline.replaced_at is none
  claim if @reading.text != old @reading.text { @timeline.changed_at == frame.at }
  claim if @reading.text == old @reading.text and old @is_left {
    @timeline.changed_at == old @timeline.changed_at
  }

  // A line becomes a task when it changes, unless it's still being written.
  claim @is_task
    == (old @is_task
      or (@reading.text != old @reading.text and (old @is_left or not frame.is_extension)))

  rescued = @rescue_warning(frame, reading)
  is_changed = reading.text != @reading.text
  is_still_being_written = frame.is_extension and not @is_left
  if is_changed and not is_still_being_written {
    @is_task = true
    @is_animated = true
  }

  if @is_left { @is_revisited = true }
  @motion.add(@reading, reading)
  is_ended = frame.is_left and not @is_revisited and not reading.says_finished()
  is_new_stage = reading.stage() != @reading.stage()
  @timeline.add_frame(frame.at, is_changed, is_ended, is_new_stage)

  @row = frame.row
  @is_left = frame.is_left
  @is_pinned = frame.is_pinned
  @reading = reading
  rescued
}
