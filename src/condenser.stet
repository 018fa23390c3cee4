// Turns a terminal's bytes into the log. It uses no ports: its caller tells it the time, measured
// from the command's start.
import ./entries { Entry }
import ./escapes { Decoder }
import ./screen { Event, Screen }
import ./stopwatch { Stopwatch }
import ./tracker { Tracker }
import ./watch { Limits }

// A repaint that has been under way for this long is taken to be finished.
const settle_time = 100ms

// It gets longer while bytes are still coming, since they may be half of the next frame. By then a
// frame that's being animated has been ended by the next, or by a silence.
const busy_settle_time = 3 * settle_time

// Settling reads the cursor's whole row. A huge line that's still arriving waits longer, or it
// would be read again so often that the time grew with the square of its length.
const settle_time_per_column = 1us

pub type Condenser {
  decoder: Decoder,
  screen: Screen,
  tracker: Tracker,
  limits: Limits,
  shows_progress: Bool,
  stopwatch: Stopwatch = Stopwatch.new(),
  last_stamp: Duration = 0s,
  checked_at: Duration = 0s,
  pub readonly is_stopping: Bool = false,  // The stall limit has been reached.
}

pub fn Condenser.new(
  columns: Size,
  interval: Duration,
  limits: Limits = Limits {},
  shows_progress: Bool = true,
) -> Condenser {
  tracker = Tracker.new(interval, notices_advances: limits.is_any_set())
  Condenser { decoder: Decoder.new(), screen: Screen.new(columns), tracker, limits, shows_progress }
}

// Takes the next bytes, and returns the text to add to the log. While the command is silent, call
// it regularly with none.
pub fn Condenser.feed(edit self, bytes: [u8], now: Duration) -> Text {
  edit screen = @screen
  @decoder.feed(bytes, action => screen.apply(action, now))
  @pass_events()

  since = min(@screen.unreported_since() else now, @tracker.unresolved_since() else now)
  wait = if bytes.is_empty() { settle_time } else { busy_settle_time }
  if now - since >= max(wait, settle_time_per_column * @screen.row_width()) { @settle() }

  @tracker.tick(now)
  write_all(@tracker.take_entries(), edit @last_stamp, @limits, @shows_progress)
}

// Records time that isn't idle time, since unspin wasn't watching. Call it before `feed`.
pub fn Condenser.leave_out(edit self, away: Duration, now: Duration) {
  if away <= 0s or not @limits.is_any_set() { return }
  @stopwatch.forget_before(@tracker.advanced_at)
  @stopwatch.leave_out(away, now)
}

// When to call `check`, unless more output puts that off.
pub fn Condenser.next_check(self) -> Duration? {
  due = try earlier(@limits.heartbeat_due(@last_stamp), @stall_due())

  // While the log is held back, nobody knows which heartbeats it will need. So they're queued
  // often, and `write_all` keeps those that are due. The stall limit waits likewise for a frame.
  wanted = if due > @checked_at { due } else { @checked_at + settle_time }

  // A check reads the cursor's row as settling does, so it too waits longer for a huge line.
  columns = if @screen.unreported_since() is none { 0 } else { @screen.row_width() }
  max(wanted, @checked_at + settle_time_per_column * columns)
}

fn earlier(a: Duration?, b: Duration?) -> Duration? {
  if a is some(first) and b is some(second) { min(first, second) } else { a else b }
}

// When the stall limit will be reached, unless there's an advance or more time away.
fn Condenser.stall_due(self) -> Duration? {
  if @is_stopping { return none }
  start = @tracker.advanced_at
  start + @stopwatch.away_since(start) + (try @limits.stall)
}

// Applies the limits, and returns the text to add to the log. Only call it while the command runs.
pub fn Condenser.check(edit self, now: Duration) -> Text {
  claim if @is_stopping and not old @is_stopping { @has_surely_stalled(now) }

  // Nothing calls that off.
  claim if old @is_stopping { @is_stopping }

  @checked_at = now
  if @stall_due() is some(due) and now >= due { @stop_if_idle(now) }
  @beat_if_quiet(now)
  write_all(@tracker.take_entries(), edit @last_stamp, @limits, @shows_progress)
}

// Whether a stall limit was given and has been reached, with every frame judged, so that no advance
// is still waiting to be noticed.
spec fn Condenser.has_surely_stalled(self, now: Duration) -> Bool {
  start = @tracker.advanced_at
  @limits.stall is some(limit)
    and now - start - @stopwatch.away_since(start) >= limit
    and @screen.unreported_since() is none
    and @tracker.unresolved_since() is none
}

fn Condenser.stop_if_idle(edit self, now: Duration) {
  claim if @is_stopping and not old @is_stopping { @has_surely_stalled(now) }

  unreported = @screen.unreported()
  if not @limits.is_stalled(@idle_time(unreported, now)) { return }
  tasks = @unfinished_lines(unreported, now - settle_time)

  // So far the latest frames only look like no advance. That isn't enough to stop a command on.
  @settle()
  idle = @idle_time([], now)
  if not @limits.is_stalled(idle) { return }
  @tracker.announce(watch.stopping(now, idle, tasks))
  @is_stopping = true
}

fn Condenser.beat_if_quiet(edit self, now: Duration) {
  // A heartbeat changes nothing but the queue, so it's no advance and puts off no other line.
  claim identical(self, Condenser { ..old self, tracker: @tracker })
  claim @tracker.only_queues_after(old @tracker)

  quiet = @limits.heartbeat else return
  if not @limits.wants_heartbeat(@last_stamp, now) { return }
  unreported = @screen.unreported()

  // If a line has really ended within that time, this heartbeat won't be needed.
  tasks = @unfinished_lines(unreported, now - quiet)
  @tracker.announce(watch.heartbeat(now, @idle_time(unreported, now), tasks))
}

fn Condenser.idle_time(self, unreported: [Event], now: Duration) -> Duration {
  start = @tracker.last_advance(unreported)
  now - start - @stopwatch.away_since(start)
}

// From top to bottom.
fn Condenser.unfinished_lines(self, unreported: [Event], doubtful_since: Duration) -> List<Text> {
  var texts = @tracker.unfinished_rows(unreported, doubtful_since)
  @screen.row_ids().filter_map(row => texts.swap_remove(row))
}

// Returns the rest of the log, once the command has ended.
pub fn Condenser.finish(take self, now: Duration) -> Text {
  edit screen = @screen
  @decoder.finish(action => screen.apply(action, now))
  @screen.flush()
  @screen.leave_row(now)
  @pass_events()
  var last_stamp = @last_stamp
  Condenser { tracker, limits, shows_progress, .. } = take self
  write_all(tracker.finish(now), edit last_stamp, limits, shows_progress)
}

// Takes the repaint that's under way to be finished.
fn Condenser.settle(edit self) {
  claim @screen.unreported_since() is none and @tracker.unresolved_since() is none

  @screen.flush()
  @pass_events()
  @tracker.resolve()
}

fn Condenser.pass_events(edit self) {
  for event in @screen.take_events() { @tracker.apply(event) }
}

fn write_all(
  take ready: List<Entry>,
  edit last_stamp: Duration,
  limits: Limits,
  shows_progress: Bool,
) -> Text {
  claim before Entry.write(entry, _) { entries.is_written(entry.kind, shows_progress) }

  var log = ""
  for edit entry in ready {
    // Progress is only left out here, at the end, so that every other line comes as it would have.
    if not entries.is_written(entry.kind, shows_progress) { continue }

    // A heartbeat only goes in if the lines before it have left the log quiet.
    if entry.kind is :heartbeat and not limits.wants_heartbeat(last_stamp, entry.at) { continue }

    // A frame is judged a moment after it's painted, and the stamps must never run backward.
    entry.at = max(entry.at, last_stamp)
    last_stamp = entry.at
    entry.write(edit log)
  }

  log
}
