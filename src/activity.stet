// Follows when the command last advanced, and what it's in the middle of.
//
// A frame is given to its line a moment after it's painted, and hurrying that could change the log.
// So what's asked here takes the screen's unreported events, and only looks ahead.
part of tracker

// A line that's new to the log may not be new to the eye, as when a rate in it reads as a word.
fn Tracker.notice_new_line(edit self, edit tracked: Tracked, frame: Frame) {
  if @displaced.find_last_where(gone => gone.tracked.line.row == frame.row) is some(index) {
    replaced = @displaced[index].tracked
    if replaced.line.is_left == frame.is_left
        and not replaced.is_advanced_by(frame, Appearance.of(frame.text)) {
      tracked.appearance = replaced.appearance
    }
  }

  @notice_frame(edit tracked, frame)
}

// Call this before the line is repainted.
fn Tracker.notice_frame(edit self, edit tracked: Tracked, frame: Frame) {
  next = Appearance.of(frame.text)
  if tracked.is_advanced_by(frame, next) { @advanced_at = max(@advanced_at, frame.at) }
  tracked.appearance = if tracked.appearance is some(shown) {
    shown.followed_by(next)
  } else {
    next
  }
}

// When the command last advanced, if each frame that's waiting is what it seems.
pub fn Tracker.last_advance(self, unreported: [Event]) -> Duration {
  claim result >= @advanced_at
  claim if unreported.is_empty() and @unresolved_since() is none { result == @advanced_at }

  frames = @waiting_frames(unreported)
  var last = @advanced_at
  for frame in frames {
    if @find_redrawn(frame, frames) is none { last = max(last, frame.at) }
  }

  last
}

// How each unfinished line reads now. One that seems to have ended after `doubtful_since` may only
// be between two frames, so it's included.
pub fn Tracker.unfinished_rows(
  self,
  unreported: [Event],
  doubtful_since: Duration,
) -> Map<RowId, Text> {
  frames = @waiting_frames(unreported)
  var texts = Map<RowId, Text>()
  for gone in @displaced {
    // Any frames that are waiting stand for these.
    if frames.is_empty() and gone.tracked.held_stamp() is some(at) and at > doubtful_since {
      texts[gone.tracked.line.row] = gone.tracked.line.reading.text
    }
  }

  for row, tracked in @standing {
    has_ended = tracked.held_stamp() is some(at) and at <= doubtful_since
    is_named = tracked.line.is_unfinished() and not has_ended
    texts[row] = if is_named { tracked.line.reading.text } else { "" }
  }

  for frame in frames {
    texts[frame.row] = if @looks_unfinished(frame, frames) { frame.text } else { "" }
  }

  texts.retain((_, text) => not text.is_empty())
  texts
}

fn Tracker.looks_unfinished(self, frame: Frame, waiting: [Frame]) -> Bool {
  if @find_redrawn(frame, waiting) is some(line) {
    return line.is_unfinished() or (not line.is_task and line.reading.text != frame.text)
  }

  // Once the cursor has left it, a new line is ordinary, unless it's a ticker's next wording.
  reading = readings.read_frame(frame)
  not frame.is_left
    or Likeness.all.any(likeness => @find_displaced(frame, reading, likeness) is not none)
    or @displaced.any(gone => gone.tracked.line.row == frame.row and gone.tracked.may_be_ordinary())
}

fn Tracker.waiting_frames(self, unreported: [Event]) -> List<Frame> {
  @unresolved + unreported.filter_map(event => if event is :painted(frame) { frame } else { none })
}

// A line that a waiting frame would only draw again, with no advance.
fn Tracker.find_redrawn(self, frame: Frame, waiting: [Frame]) -> read Line? {
  next = Appearance.of(frame.text)
  for covering in waiting {
    if @standing.get(covering.row) is some(tracked) and not tracked.is_advanced_by(frame, next) {
      return tracked.line
    }
  }

  index = try @find_nearest(frame, gone => not gone.tracked.is_advanced_by(frame, next))
  @displaced[index].tracked.line
}

// Queues a line of unspin's own.
pub fn Tracker.announce(edit self, take entry: Entry) { @journal.add(entry) }

// Whether it's as it was before, but for one more entry at most.
pub spec fn Tracker.only_queues_after(self, before: Tracker) -> Bool {
  identical(self, Tracker { ..before, journal: @journal })
    and (identical(@journal, before.journal)
      or any entry: Entry { @journal.adds_only(before.journal, entry) })
}
