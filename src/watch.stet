// The rules for a quiet log and an idle command: when unspin adds a line, and what it says.
import ./entries { Entry }

const max_named = 3

// Each is off unless it's given.
pub data Limits { heartbeat: Duration? = none, stall: Duration? = none }

pub fn Limits.is_any_set(self) -> Bool { @heartbeat is not none or @stall is not none }

// When the next heartbeat is due, if the log's last line has this stamp.
pub fn Limits.heartbeat_due(self, last_stamp: Duration) -> Duration? { last_stamp + try @heartbeat }

pub fn Limits.wants_heartbeat(self, last_stamp: Duration, now: Duration) -> Bool {
  @heartbeat_due(last_stamp) is some(due) and now >= due
}

pub fn Limits.is_stalled(self, idle: Duration) -> Bool { @stall is some(limit) and idle >= limit }

pub fn heartbeat(at: Duration, idle: Duration, tasks: [Text]) -> Entry {
  Entry { at, kind: :heartbeat, text: "still running {describe(idle, tasks)}" }
}

pub fn stopping(at: Duration, idle: Duration, tasks: [Text]) -> Entry {
  Entry { at, kind: :stopping, text: "stopping {describe(idle, tasks)}" }
}

fn describe(idle: Duration, tasks: [Text]) -> Text {
  var text = "(idle for {entries.duration(idle)})"
  if not tasks.is_empty() { text.add(": {tasks.first_items(max_named).join("; ")}") }
  if tasks.size > max_named { text.add(" (+{tasks.size - max_named} more)") }
  text
}
