// Times a line: when it began and changed, and so how long its task took.

pub type Timeline {
  pub readonly started_at: Duration,
  pub readonly worded_at: Duration,  // when its present wording appeared
  pub readonly staged_at: Duration,  // when its present stage began
  pub readonly changed_at: Duration,
  pub readonly pace: Duration = 0s,  // the time between its last two changes
  // When it seemed to be replaced, unless it has come back since.
  pub readonly replaced_at: Duration? = none,
}

pub fn Timeline.new(at: Duration) -> Timeline {
  Timeline { started_at: at, worded_at: at, staged_at: at, changed_at: at }
}

// `is_ended` means that a newline has ended the line, which was at work until then.
pub fn Timeline.add_frame(
  edit self,
  at: Duration,
  is_changed: Bool,
  is_ended: Bool,
  is_new_stage: Bool,
) {
  if is_changed { @pace = at - @changed_at }
  if is_changed or is_ended { @changed_at = at }
  if is_new_stage { @staged_at = at }
  @replaced_at = none
}

pub fn Timeline.work_until(edit self, at: Duration) { @replaced_at = at }

// Charges it for the wordings before it too.
pub fn Timeline.start_with(edit self, earlier: Timeline) { @started_at = earlier.started_at }

// Charges it for its present wording alone.
pub fn Timeline.start_with_wording(edit self) { @started_at = @worded_at }

// How long a task took, if it ends at this time. One that may have been resting on the screen isn't
// charged for that.
pub fn Timeline.took(self, until: Duration, may_rest: Bool) -> Duration {
  ended_at = if may_rest { @replaced_at else @changed_at } else { until }
  ended_at - @started_at
}
