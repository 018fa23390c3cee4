// Follows when the command last advanced.
part of tracker

// A line that's new to the log may not be new to the eye, as when a rate in it reads as a word.
fn Tracker.notice_new_line(edit self, edit tracked: Tracked, frame: Frame) {
  if @displaced.find_last_where(gone => gone.tracked.line.row == frame.row) is some(index) {
    replaced = @displaced[index].tracked
    if replaced.line.is_left == frame.is_left
        and not replaced.is_advanced_by(frame, Appearance.of(frame.text)) {
      tracked.appearance = replaced.appearance
    }
  }

  @notice_frame(edit tracked, frame)
}

// Call this before the line is repainted.
fn Tracker.notice_frame(edit self, edit tracked: Tracked, frame: Frame) {
  next = Appearance.of(frame.text)
  if tracked.is_advanced_by(frame, next) { @advanced_at = max(@advanced_at, frame.at) }
  tracked.appearance = if tracked.appearance is some(shown) {
    shown.followed_by(next)
  } else {
    next
  }
}
