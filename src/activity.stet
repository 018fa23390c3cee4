// Follows when the command last advanced.
//
// A frame is given to its line a moment after it's painted, and hurrying that could change the log.
// So what's asked here takes the screen's unreported events, and only looks ahead.
part of tracker

// A line that's new to the log may not be new to the eye, as when a rate in it reads as a word.
fn Tracker.notice_new_line(edit self, edit tracked: Tracked, frame: Frame) {
  if @displaced.find_last_where(gone => gone.tracked.line.row == frame.row) is some(index) {
    replaced = @displaced[index].tracked
    if replaced.line.is_left == frame.is_left
        and not replaced.is_advanced_by(frame, Appearance.of(frame.text)) {
      tracked.appearance = replaced.appearance
    }
  }

  @notice_frame(edit tracked, frame)
}

// Call this before the line is repainted.
fn Tracker.notice_frame(edit self, edit tracked: Tracked, frame: Frame) {
  next = Appearance.of(frame.text)
  if tracked.is_advanced_by(frame, next) { @advanced_at = max(@advanced_at, frame.at) }
  tracked.appearance = if tracked.appearance is some(shown) {
    shown.followed_by(next)
  } else {
    next
  }
}

// When the command last advanced, if each frame that's waiting is what it seems.
pub fn Tracker.last_advance(self, unreported: [Event]) -> Duration {
  frames = @waiting_frames(unreported)
  var last = @advanced_at
  for frame in frames {
    if @find_redrawn(frame, frames) is none { last = max(last, frame.at) }
  }

  last
}

fn Tracker.waiting_frames(self, unreported: [Event]) -> List<Frame> {
  @unresolved + unreported.filter_map(event => if event is :painted(frame) { frame } else { none })
}

// A line that a waiting frame would only draw again, with no advance.
fn Tracker.find_redrawn(self, frame: Frame, waiting: [Frame]) -> read Line? {
  next = Appearance.of(frame.text)
  for covering in waiting {
    if @standing.get(covering.row) is some(tracked) and not tracked.is_advanced_by(frame, next) {
      return tracked.line
    }
  }

  index = try @find_nearest(frame, gone => not gone.tracked.is_advanced_by(frame, next))
  @displaced[index].tracked.line
}

// Queues a line of unspin's own.
pub fn Tracker.announce(edit self, take entry: Entry) { @journal.add(entry) }
