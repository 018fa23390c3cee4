// Judges whether a frame is an earlier line, painted again.
import ./holds { Tracked }
import ./lines { Line }
import ./readings { Reading }
import ./restarts
import ./screen { Frame }
import ./warnings
import ./wordings

// How alike two lines have to be, to count as one line that was repainted.
pub type Likeness =
  | same_name   // only decoration and measurements differ, and no metric does
  | remeasured  // metrics differ too. They may be all that tells two rows apart, as "lr=0.1" does
  | similar     // plain numbers or trailing details differ too
  | reworded    // any words differ, but the figures don't rule it out

// By a line's place and its past

// Whether a frame, painted after this line disappeared, is this line again.
pub fn is_same_line(tracked: Tracked, frame: Frame, next: Reading, likeness: Likeness) -> Bool {
  claim if likeness is :same_name and tracked.line.reading.gist == next.gist and next.gist != "" {
    result or tracked.line.reading.text == "" or next.text == ""
  }

  line = tracked.line

  // A bare spinner is like any line of symbols, such as a rule that's printed in its place.
  if line.reading.gist.is_empty()
      and frame.is_left != line.is_left
      and frame.text.size != line.reading.text.size {
    return false
  }

  if likeness is not :reworded { return is_alike(line, frame, next, likeness) }
  if not is_in_place_of(line, frame) { return false }
  if line.is_left and (keeps_label(line.reading, next) or gains_progress(line.reading, next)) {
    return true
  }

  // In a block, the first rewording may be an ordinary line with a figure in it, so it's only
  // folded.
  is_animation = not line.is_left or line.motion.has_run_on or tracked.is_folded()
  is_animation and is_alike(line, frame, next, :reworded) and wordings.runs_on(line, next)
}

// Whether a frame could be the next wording of this line.
pub fn is_next_wording(line: Line, frame: Frame, next: Reading) -> Bool {
  is_in_place_of(line, frame) and is_alike(line, frame, next, :reworded)
}

fn is_alike(line: Line, frame: Frame, next: Reading, likeness: Likeness) -> Bool {
  resembles(line.reading, next, likeness)
    and (likeness is :same_name | :remeasured or not restarts.despite_wobble(line, frame, next))
}

// The cursor's line stays with the cursor, and a block moves down as lines are printed above it.
fn is_in_place_of(line: Line, frame: Frame) -> Bool {
  is_pushed_down = frame.row > line.row and not frame.is_pinned
  frame.is_left == line.is_left and (frame.row == line.row or is_pushed_down or not line.is_left)
}

// Whether a line is still the same task if it comes back after others have been shown without it.
pub fn can_resume(line: Line) -> Bool {
  line.reading.progress is not none and not is_passing_warning(line)
}

// A passing warning interrupts a task without ending it, but does end a warning that was printed.
pub fn can_outlive(line: Line, other: Line) -> Bool {
  not is_passing_warning(line) or (other.is_left and is_passing_warning(other))
}

fn is_passing_warning(line: Line) -> Bool { not line.is_task and line.reading.warning is not none }

// By what two frames say

fn resembles(before: Reading, after: Reading, likeness: Likeness) -> Bool {
  // Two frames that say the same thing always match, and a warning is never just another wording.
  claim if likeness is :same_name
      and before.gist == after.gist
      and before.text != ""
      and after.text != "" {
    result
  }

  claim if likeness is :reworded and result { before.warning is none and after.warning is none }

  if likeness is :reworded and (before.warning is not none or after.warning is not none) {
    return false
  }

  if before.text.is_empty() or after.text.is_empty() { return before.text == after.text }

  // This comes first, since a spinner's slash can make two figures look like a count.
  if likeness is :same_name and before.gist == after.gist { return true }

  is_measured = before.progress is not none
  if is_measured != (after.progress is not none) { return false }
  if restarts.by_figures(before, after) or is_renamed_when_complete(before, after) { return false }
  match likeness {
    :same_name => before.name == after.name and before.metrics == after.metrics
    :remeasured => before.name == after.name
    :similar if is_measured => before.head_words == after.head_words
    :similar if before.words.is_empty() =>
      after.words.is_empty() and before.name.is_empty() == after.name.is_empty()
    :similar => after.words.starts_with(before.words)
    :reworded => not before.is_complete() and not after.is_at_zero
  }
}

// Whether a bar at 100% goes on to other work, as from "100% a.zip" to "100% b.zip".
fn is_renamed_when_complete(before: Reading, after: Reading) -> Bool {
  if not before.is_complete() or before.progress?.done != after.progress?.done { return false }

  // The last epoch shows "3/3" all the while that its batches run.
  if before.percentage() is none and before.any_count_rises_to(after) { return false }
  not after.name.starts_with(before.name) and not only_loses_warning(before, after)
}

fn only_loses_warning(before: Reading, after: Reading) -> Bool {
  // A bar with a metric such as "error=0.5" still reads as a warning once a real one has gone.
  may_be_calm = after.warning is none or not after.metrics.is_empty()
  before.warning is not none and may_be_calm and before.name.starts_with(after.name)
}

// Whether both have the same words before their progress.
pub fn keeps_head(before: Reading, after: Reading) -> Bool {
  not after.head_words.is_empty() and before.head_words == after.head_words
}

// Whether two wordings report on one thing, as "a1b2: Waiting" and "a1b2: Pull complete" do.
fn keeps_label(before: Reading, after: Reading) -> Bool {
  label = label_of(before) else return false

  // A label only joins different wordings. A bar that keeps its words is left to its figures.
  label_of(after) == label
    and (before.words != after.words or before.progress is none or after.progress is none)
}

// The name before the first colon that ends a word. So "std::io" and "http://a" have none. Nor
// does a message, such as "warning: x", since the next one is about something else.
fn label_of(reading: Reading) -> Text? {
  end = try "{reading.text} ".find_bytes(": ")
  label = readings.read(reading.text[..end + 1])
  is_message = label.warning is not none or warnings.is_calm_level(label.words.trim())
  if label.name.is_empty() or is_message { none } else { label.name }
}

// Whether `after` only adds a percentage or a count, and perhaps some words at the end.
fn gains_progress(before: Reading, after: Reading) -> Bool {
  before.progress is none and not before.words.is_empty() and after.words.starts_with(before.words)
}
