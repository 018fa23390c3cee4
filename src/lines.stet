// One line of the command's output, followed through its repaints. A line that's never repainted is
// ordinary, and any other is a task.
//
// This file keeps a line's state, and each question about a line has a file of its own:
// - matching.stet: is a frame this line again?
// - restarts.stet: does a figure that falls begin a new task?
// - wordings.stet and folds.stet: does a new wording share this line's final entry?
// - timelines.stet: how long did it take?
// - logging.stet: which of its states go in the log?
part logging

import ./entries { Entry, Kind }
import ./journal { Journal }
import ./motions { Motion }
import ./readings { Reading }
import ./screen { Frame, RowId }
import ./timelines { Timeline }

// What lasts less than this is animation, unless it's a step. A task also gets no progress lines
// closer together.
pub const glance = 2s

// How long a line that's only half written may wait for its end before it's shown anyway.
const patience = 5s

pub type Line {
  pub readonly reading: Reading,

  // Where it is, as in its last Frame.
  pub readonly row: RowId,
  pub readonly is_left: Bool,
  pub readonly is_pinned: Bool,
  // The cursor has come back to it, so leaving it again doesn't mean that it has ended.
  pub readonly is_revisited: Bool = false,

  // What it has been through.
  pub readonly is_task: Bool = false,
  pub readonly is_animated: Bool = false,  // Its present wording has been repainted.
  pub readonly rewordings: Size = 0,       // how many fleeting wordings came before it
  pub readonly motion: Motion = Motion.new(),
  pub readonly timeline: Timeline,
  logged: Logged? = none,
}
  claim if @is_animated { @is_task }

pub fn Line.new(frame: Frame, take reading: Reading) -> Line {
  claim result.timeline.started_at == frame.at
    and result.timeline.worded_at == frame.at
    and result.timeline.changed_at == frame.at
  claim result.logged is none and not result.is_task and not result.motion.has_risen

  Line {
    row: frame.row,
    is_left: frame.is_left,
    is_pinned: frame.is_pinned,
    reading,
    timeline: Timeline.new(frame.at),
  }
}

// Whether the cursor has been on it all along, as it isn't on a row of a block.
pub fn Line.has_kept_cursor(self) -> Bool { not @is_left and not @is_revisited }

// Whether it has been neither repainted nor logged.
pub fn Line.is_untouched(self) -> Bool { not @is_task and @logged is none }

// Whether it's the start of an ordinary line that hasn't been ended yet.
pub fn Line.is_half_written(self) -> Bool { not @is_task and @has_kept_cursor() }

// Whether it's a task that has no final line yet, or is half written.
pub fn Line.is_unfinished(self) -> Bool { @is_open() or @is_half_written() }

// Whether it was last seen at work, and not coming to an end.
pub fn Line.is_under_way(self) -> Bool {
  @is_animated
    and @timeline.changed_at > @timeline.staged_at
    and not @reading.is_complete()
    and not @reading.says_finished()
}

// How long it may go unchanged and still be an animation.
pub fn Line.longest_rest(self) -> Duration {
  if @is_revisited and @is_under_way() { min(@timeline.pace * 2, patience) } else { 0s }
}

// Records that a task in a block was at work until this time, though it had stopped moving.
pub fn Line.work_until(edit self, at: Duration) { @timeline.work_until(at) }

// Makes this new line the next wording after an earlier one. See `wordings.follow`.
pub fn Line.come_after(edit self, earlier: Line, rewordings: Size, runs_on: Bool) {
  @rewordings = rewordings
  @motion.follow(earlier.motion, earlier.reading, @reading, runs_on)
}

// Makes this new line stand for an earlier one too, as it's folded into that one.
pub fn Line.stand_for(edit self, earlier: Line) {
  // Its own start isn't forgotten.
  claim @timeline.worded_at == old @timeline.worded_at

  @is_task = true
  @is_revisited = earlier.is_left or earlier.is_revisited
  @timeline.start_with(earlier.timeline)
  @logged = earlier.logged
}

// Makes the present wording a line of its own again.
pub fn Line.stand_alone(edit self) {
  // It's charged none of the earlier wordings' time.
  claim @timeline.started_at == old @timeline.worded_at

  @is_task = @is_animated
  @timeline.start_with_wording()
  if @logged is some(logged)
      and (logged.at < @timeline.worded_at or logged.reading.words != @reading.words) {
    @logged = none
  }
}

// Returns the entry for a warning that this frame would otherwise wipe out.
pub fn Line.repaint(edit self, frame: Frame, take reading: Reading) -> Entry? {
  claim identical(@reading, old reading)

  // A warning is still in the line afterward, or else it's been logged, now or before.
  claim if old @reading.warning is not none and not frame.is_extension {
    @reading.warns_as(old @reading)
      or (result is some(entry) and entry.text == old @reading.text)
      or (old @logged is some(logged) and logged.reading.warns_as(old @reading))
  }

  claim if @reading.warning == old @reading.warning { result is none }

  // A turn of its spinner doesn't log a warning, either.
  claim if @reading.gist == old @reading.gist and @reading.warning is not none { result is none }

  // Its start stays, and a change is timed by its frame. Drawing a resting row again adds no time.
  claim @timeline.started_at == old @timeline.started_at
    and @timeline.worded_at == old @timeline.worded_at
    and @timeline.replaced_at is none
  claim if @reading.text != old @reading.text { @timeline.changed_at == frame.at }
  claim if @reading.text == old @reading.text and old @is_left {
    @timeline.changed_at == old @timeline.changed_at
  }

  // A line becomes a task when it changes, unless it's still being written.
  claim @is_task
    == (old @is_task
      or (@reading.text != old @reading.text and (old @is_left or not frame.is_extension)))

  rescued = @rescue_warning(frame, reading)
  is_changed = reading.text != @reading.text
  is_still_being_written = frame.is_extension and not @is_left
  if is_changed and not is_still_being_written {
    @is_task = true
    @is_animated = true
  }

  if @is_left { @is_revisited = true }
  @motion.add(@reading, reading)
  is_ended = frame.is_left and not @is_revisited and not reading.says_finished()
  is_new_stage = reading.stage() != @reading.stage()
  @timeline.add_frame(frame.at, is_changed, is_ended, is_new_stage)

  @row = frame.row
  @is_left = frame.is_left
  @is_pinned = frame.is_pinned
  @reading = reading
  rescued
}
