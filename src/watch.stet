// The rules for a quiet log: when a heartbeat is due, and what it says.
import ./entries { Entry }

// Each is off unless it's given.
pub data Limits { heartbeat: Duration? = none }

pub fn Limits.is_any_set(self) -> Bool { @heartbeat is not none }

// When the next heartbeat is due, if the log's last line has this stamp.
pub fn Limits.heartbeat_due(self, last_stamp: Duration) -> Duration? { last_stamp + try @heartbeat }

pub fn Limits.wants_heartbeat(self, last_stamp: Duration, now: Duration) -> Bool {
  @heartbeat_due(last_stamp) is some(due) and now >= due
}

pub fn heartbeat(at: Duration, idle: Duration) -> Entry {
  Entry { at, kind: :heartbeat, text: "still running (idle for {entries.duration(idle)})" }
}
