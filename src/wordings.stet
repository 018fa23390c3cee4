// Decides whether a line's new wording is a task of its own, or is folded into the one before it.
// README.md's "Steps" gives the rule, and folds.stet carries it out.
import ./figures { Progress }
import ./lines { Line }
import ./readings { Reading }
import ./restarts

// A wording that stays this long, and is repainted meanwhile, is a *step*: a task of its own.
const step_time = 250ms

// A line that has replaced this many fleeting wordings is a *ticker*, such as one that names each
// file in turn. From then on a new wording is folded into it, until it turns out to be a step.
const ticker_rewordings = 3

// Whether a line's present wording is a step, if it stays until this time.
pub fn is_step(line: Line, until: Duration) -> Bool {
  line.is_animated and until - line.timeline.worded_at >= step_time
}

fn is_fleeting(line: Line, until: Duration) -> Bool {
  not is_step(line, until) and until - line.timeline.staged_at < lines.glance
}

// Makes a new line the successor of one that disappeared at `until`. Returns whether it should be
// folded into that one.
pub fn follow(edit line: Line, earlier: Line, until: Duration, may_run_on: Bool) -> Bool {
  // A step isn't folded into the next wording, unless its figure runs on.
  claim if result and earlier.is_animated and until - earlier.timeline.worded_at >= 250ms {
    figure_goes_on(earlier, line.reading)
  }

  // So a step is never lost to a wording that has no percentage or count.
  claim if earlier.is_animated
      and until - earlier.timeline.worded_at >= 250ms
      and line.reading.progress is none
      and line.reading.first_count() is none {
    not result
  }

  was_fleeting = is_fleeting(earlier, until)
  rewordings = min(earlier.rewordings + if was_fleeting { 1 } else { 0 }, ticker_rewordings)
  has_run_on = may_run_on and runs_on(earlier, line.reading)
  line.come_after(earlier, rewordings, has_run_on)

  // A block logs a wording as it appears and not as it ends, so there this one is counted too.
  counted = if earlier.is_left { rewordings } else { earlier.rewordings }
  is_ticker = was_fleeting and counted == ticker_rewordings
  (is_ticker or has_run_on) and not earlier.has_final_entry()
}

// Whether a line may be folded into the next wording, which can leave it with no entry of its own.
pub spec fn may_be_folded(line: Line, next: Reading, until: Duration) -> Bool {
  was_step = line.is_animated and until - line.timeline.worded_at >= 250ms
  line.reading.warning is none
    and line.is_logged_if_ordinary()
    and (not was_step or figure_goes_on(line, next))
}

// Whether a line's percentage or count goes on in the next wording. A figure that has never moved
// may be about something else.
pub fn runs_on(line: Line, next: Reading) -> Bool {
  claim result == figure_goes_on(line, next)

  line.reading.rises_to(next)
    or (line.motion.has_risen and line.reading.is_level_with(next))
    or (line.motion.has_count_risen
      and line.reading.count_is_level_with(next)
      and restarts.may_wobble(line.reading, next))
}

// The rule for `runs_on`: both wordings have a figure of the same total, and it's higher in the
// next. It may be level, if it has gone up before.
spec fn figure_goes_on(line: Line, next: Reading) -> Bool {
  goes_on(line.reading.progress, next.progress, line.motion.has_risen)
    or goes_on(
      line.reading.first_count(),
      next.first_count(),
      line.motion.has_count_risen and restarts.may_wobble(line.reading, next),
    )
}

spec fn goes_on(from: Progress?, to: Progress?, may_be_level: Bool) -> Bool {
  before = from else return false
  after = to else return false
  before.total == after.total
    and (before.done < after.done or (may_be_level and before.done == after.done))
}
