// Starts a child process, passes signals on to it, and finds out how it ended.
import exec
import io
import sockets
import system
import tasks
import unix

// `stalled` means that it was stopped for idleness, however it then ended.
pub type Ending = exited(Int) | killed(Int) | stalled

pub type Failure =
  | not_started(system.FsError)
  | not_runnable
  | copy_not_started  // the keeper or the leader
  | terminal_broken
  | log_lost(io.Error)

// How long the log's reader gets, after a signal that comes when the command has ended.
const last_read_time = 2s

// The command has a session of its own, so these only reach it if they're passed on.
pub const forwarded_signals: List<unix.SignalKind> = [:int, :term, :hup, :quit, :usr1, :usr2]

pub fn start(command: Command, options: exec.Start) -> exec.Child {
  match exec.start(command, options) {
    :started(child) => child
    :not_runnable => fail Failure.not_runnable
    :failed(cause) => fail Failure.not_started(cause)
  }
}

// The command decides what a signal means, and its last words are logged like any others. Once it
// has ended, another signal limits the wait for the log, in case its reader is stuck.
pub fn forward(signals: sockets.SignalQueue, child: exec.ChildId) {
  while signals.next() is some(signal) and not Exec.has_ended(child) {
    // This only fails if the command has just ended, or has become another user's, as under sudo.
    _ = Exec.signal(child, signal, group: true)
  }

  _ = tasks.sleep(last_read_time)
}

pub fn ending_of(child: exec.Child) -> Ending {
  match exec.wait_for_end(child) {
    :exited(code) => :exited(code)
    :killed(signal) => :killed(signal)
    :gone | :timed_out => panic("the command has ended, and nothing else waits for it")
  }
}
