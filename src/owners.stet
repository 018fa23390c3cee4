// Finds the displaced line that each frame of a repaint continues, which is its *owner*.
part of tracker

// One frame of a repaint, what it says, and its owner once it has one. `is_new` means that it
// continues no displaced line, and has been given a new one.
type Pairing { frame: Frame, reading: Reading, owner: Tracked? = none, is_new: Bool = false }

// Where a frame's owner may come from.
type Reach = own_row | any_row

fn pairings_for(take frames: List<Frame>) -> List<Pairing> {
  var pairings = List<Pairing>()
  pairings.reserve(frames.size)
  for frame in take frames {
    reading = readings.read_frame(frame)
    pairings.push(Pairing { frame, reading })
  }

  pairings
}

fn Pairing.give_to(edit self, take owner: Tracked) {
  if replace(edit @owner, owner) is not none { panic("a frame has one line") }
}

// Gives displaced lines to the frames that continue them. When matches compete, the winner is:
// 1. the closer likeness;
// 2. then a line on the frame's own row, unless the block has grown and may have pushed it down;
// 3. then the later frame, since bars are drawn below the ordinary lines.
//
// `find_nearest` says which line a frame takes if several match it.
fn Tracker.take_owners(edit self, edit pairings: [Pairing]) {
  keeps_rows = pairings.size > 1 and not @is_fresh(pairings[pairings.size - 1].frame.row)
  for likeness in Likeness.all {
    if keeps_rows { @take_owners_by(edit pairings, likeness, :own_row) }
    @take_owners_by(edit pairings, likeness, :any_row)
  }
}

fn Tracker.take_owners_by(edit self, edit pairings: [Pairing], likeness: Likeness, reach: Reach) {
  for i in reverse 0..pairings.size {
    if pairings[i].owner is none
        and @find_owner(pairings[i], pairings, likeness, reach) is some(index) {
      pairings[i].give_to(@displaced.remove(index).tracked)
    }
  }
}

// Finds the displaced line that one frame of a repaint would take.
fn Tracker.find_owner(
  self,
  pairing: Pairing,
  repaint: [Pairing],
  likeness: Likeness,
  reach: Reach,
) -> Size? {
  index = try @find_displaced(pairing.frame, pairing.reading, likeness)
  tracked = @displaced[index].tracked
  if tracked.line.row == pairing.frame.row { return index }
  if reach is :own_row or is_next_bar(tracked, pairing.reading, repaint) { none } else { index }
}

// Whether the cursor's line ends on its own row in this repaint, and `next`, on another row, is its
// next bar.
fn is_next_bar(tracked: Tracked, next: Reading, repaint: [Pairing]) -> Bool {
  if not tracked.line.has_kept_cursor() { return false }
  last = repaint.find_where(pairing => pairing.frame.row == tracked.line.row) else return false
  restarts.on_another_row(tracked.line, repaint[last].reading, next)
    and matching.is_same_line(tracked, repaint[last].frame, repaint[last].reading, :similar)
}

fn Tracker.find_displaced(self, frame: Frame, reading: Reading, likeness: Likeness) -> Size? {
  if likeness is :remeasured and reading.metrics.is_empty() { return none }  // This saves a search.
  if likeness is :reworded {
    return @find_replaced(frame, gone => gone.can_return_as(frame, reading, likeness))
  }

  @find_nearest(frame, gone => gone.can_return_as(frame, reading, likeness))
}

// A new wording in a block replaces a line from its own row, if there was one.
fn Tracker.find_replaced(self, frame: Frame, wanted: fn(Displaced) -> Bool) -> Size? {
  claim if result is some(index) { index < @displaced.size and wanted(@displaced[index]) }

  is_tied_to_row = frame.is_left and not @is_fresh(frame.row)
  @find_nearest(
    frame,
    gone => (not is_tied_to_row or gone.tracked.line.row == frame.row) and wanted(gone),
  )
}

// Of the displaced lines that pass a test, finds the one from the frame's own row, or else the
// lowest.
fn Tracker.find_nearest(self, frame: Frame, wanted: fn(Displaced) -> Bool) -> Size? {
  claim if result is some(index) { index < @displaced.size and wanted(@displaced[index]) }

  var best: (Size, RowId)? = none
  for index, displaced in reverse @displaced {
    if not wanted(displaced) { continue }
    row = displaced.tracked.line.row
    if row == frame.row { return index }
    if best is not some((_, best_row)) or row > best_row { best = (index, row) }
  }

  best?.0
}

fn Displaced.can_return_as(self, frame: Frame, reading: Reading, likeness: Likeness) -> Bool {
  if @outlived_at is some(outlived_at) {
    has_ended = outlived_at - @at >= flicker and not matching.can_resume(@tracked.line)
    if has_ended or @has_restarted or likeness is :reworded { return false }
  }

  matching.is_same_line(@tracked, frame, reading, likeness)
}
