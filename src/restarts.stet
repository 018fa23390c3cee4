// Decides whether a figure that falls begins a new task. If it does, the line *restarts*. The whole
// rule is here, and README.md's "Figures that fall" gives examples.
//
// Two frames' figures usually settle it, in `by_figures`. Where that finds no restart, there are
// two more ways to have one:
// - `despite_wobble`: what looks like a wobble is another row of a block, or an ordinary line.
// - `on_its_row` and `on_another_row`: the line has been seen to restart in another frame, so the
//   next bar's frames don't continue it, however like it they are.
import ./lines { Line }
import ./readings { Reading }
import ./screen { Frame }

// A fall of this many percentage points is never a wobble, or an estimate that has improved.
const big_fall = 50

pub fn by_figures(before: Reading, after: Reading) -> Bool {
  from = before.progress else return false
  to = after.progress else return false
  if any_count_restarts(before, after) { return true }
  if to.done >= from.done { return false }
  if before.is_complete() or after.is_at_zero or from.percent - to.percent >= big_fall {
    return true
  }

  before.name != after.name and not may_wobble(before, after)
}

// Whether any count drops to 0 or 1 from half its total or more.
fn any_count_restarts(before: Reading, after: Reading) -> Bool {
  before.has_counts_where(after, (from, to) => {
    // The last part leaves out a change of unit, as from 1020 KiB to 1.0 MiB.
    from.done * 2.0 >= from.total and to.figure <= 1.0 and to.done * 2.0 <= from.done
  })
}

// Whether a percentage falls, but not to zero, while its words stay the same or its count doesn't
// fall. A load or a hit rate does that.
pub fn may_wobble(before: Reading, after: Reading) -> Bool {
  from = before.percentage() else return false
  to = after.percentage() else return false
  0.0 < to.done < from.done
    and (before.words == after.words
      or before.count_rises_to(after)
      or before.count_is_level_with(after))
}

// Whether a fall that may be a wobble is a restart after all, by how the line has moved so far.
pub fn despite_wobble(line: Line, frame: Frame, next: Reading) -> Bool {
  shown = line.reading
  if not may_wobble(shown, next) { return false }

  // A count that has never risen doesn't join two wordings.
  is_count_still = not line.motion.has_count_risen and shown.count_is_level_with(next)
  if is_count_still and shown.words != next.words { return true }

  // What stays on the cursor's row can't be another row of a block, or an ordinary line.
  if line.has_kept_cursor() and not frame.is_left { return false }

  // Until a block is drawn again, nothing but the row tells "2 files" from "worker 2".
  is_drawn_once = line.is_left and not line.is_task and not line.is_revisited
  if is_drawn_once and frame.row == line.row { return false }
  line.motion.is_new_renaming(shown, next)
}

// Whether a later line on this line's row is its next bar.
pub fn on_its_row(line: Line, later: Line) -> Bool {
  later.row == line.row
    and later.reading.head == line.reading.head
    and any_count_restarts(line.reading, later.reading)
}

// Whether the cursor's line goes on to `last` on its own row, and `next`, on another row of the
// same repaint, is its next bar. Only that last frame may show that it got half way.
pub fn on_another_row(line: Line, last: Reading, next: Reading) -> Bool {
  line.reading.any_count_rises_to(last) and any_count_restarts(last, next)
}
