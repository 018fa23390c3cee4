// The chain of processes from unspin to the command. Each starts the next:
//
// 1. unspin makes the terminal, reads it and writes the log. That's in session.stet.
// 2. The *keeper* has the terminal as its controlling terminal, so that it's never the command's.
//    Linux suspends a process that reads its controlling terminal, or sets its modes, from outside
//    the foreground group. And a terminal that no session has goes to the first one that opens it.
// 3. The *leader* leads a new session, which has no controlling terminal, so that the command
//    doesn't have to. A session's leader can't change its process group, and is tied to the first
//    terminal that it opens.
// 4. The command runs in that session as a job, in a process group of its own.
//
// The keeper and the leader are copies of this program. Signals go down the chain, and so does a
// request to stop, which the leader carries out. The command's ending comes back up, since main
// makes each copy end as its child did.
import exec
import sockets { SignalQueue }
import tasks
import unix
import ./children { Ending, Failure }
import ./keyboard
import ./screen

pub type Columns = Int where 1 <= it <= 65_535  // A terminal keeps its size in 16 bits.

// How long the command gets between SIGTERM and SIGKILL, once it has stalled or the log is lost.
pub const cleanup_time = 2s

// It isn't one of the signals that are passed on to the command.
const stop_request: unix.SignalKind = :rt0

// A variable in its environment tells a copy its role. It isn't handed down.
pub table Role | variable: Literal {
  leader       | "UNSPIN_IS_LEADER"
  keeper       | "UNSPIN_IS_KEEPER"
}

fn Role.marker(self) -> exec.EnvVar { exec.EnvVar { name: "{@variable}", value: "1" } }

// This is none in the unspin that the user started.
pub fn own_role() -> Role? {
  Role.all.first_where(role => Env.get(role.variable) is not none)
}

// Starts the keeper on a new terminal. `itself` runs this program with the user's command.
pub fn start_keeper(itself: Command, columns: Columns) -> exec.Child {
  options = exec.Start {
    input: :inherit,
    output: :terminal,
    error: :inherit,  // for the keeper's and the leader's own messages
    rows: screen.height,
    columns,
    terminal_modes: keyboard.initial_modes(),
    passes_inherited_fds: true,
    parent_death_signal: :hup,
    settings: [
      Role.keeper.marker(),
      exec.EnvVar { name: "TERM", value: "xterm" },
      exec.unset("COLUMNS"),
      exec.unset("LINES"),
      // A terminal makes git and others start a pager, which would wait for a key forever.
      exec.EnvVar { name: "PAGER", value: "cat" },
      exec.EnvVar { name: "GIT_PAGER", value: "cat" },
    ],
  }

  start_copy(itself, options)
}

pub fn run_as_keeper(itself: Command) -> Ending {
  :ok(input) = Exec.open_stream("/dev/tty", :reads) else fail Failure.terminal_broken

  // A read of this fails, whatever the modes. If it were opened as /dev/tty, the command couldn't
  // open it again to write, as in `echo > /dev/stderr`.
  :ok(output) = Exec.open_stream("/proc/self/fd/1", :writes) else fail Failure.terminal_broken
  options = exec.Start {
    input: :inherit,
    output: :conn(output.id()),
    error: :inherit,  // for the leader's own messages
    group: :new_session,
    passes_inherited_fds: true,
    settings: [exec.unset(Role.keeper.variable), Role.leader.marker()],
  }

  look_after(
    () => start_copy(itself, options),
    (leader, requests) => {
      _ = tasks.race(
        () => while requests.next() is not none { ask_to_stop(leader) },
        () => keyboard.discard_unread(input.id()),
      )
    },
  )
}

pub fn run_as_leader(command: Command) -> Ending {
  options = exec.Start {
    input: :inherit,
    output: :inherit,
    error: :same_as_output,
    group: :new_group,
    passes_inherited_fds: true,
    settings: [exec.unset(Role.leader.variable)],
  }

  look_after(() => children.start(command, options), stop_when_asked)
}

fn start_copy(itself: Command, options: exec.Start) -> exec.Child {
  children.start(itself, options) catch _ { fail Failure.copy_not_started }
}

// Starts the next process in the chain, and passes signals on to it until it ends. `meanwhile` gets
// that process and the requests to stop, and is canceled then.
fn look_after(
  start: fn() -> exec.Child fails Failure,
  meanwhile: concurrent fn(exec.ChildId, SignalQueue),
) -> Ending {
  sockets.receive_signals(children.forwarded_signals, signals => {
    sockets.receive_signals([stop_request], requests => {
      child = start()
      _ = tasks.race(
        () => { _ = Exec.wait_without_reaping(child) },
        () => children.forward(signals, child.id()),
        () => meanwhile(child.id(), requests),
      )

      children.ending_of(child)
    })
  })
}

// Asks the keeper or the leader to have the command stopped. The leader keeps the time for that
// itself, so a stuck log can't delay it.
pub fn ask_to_stop(next_copy: exec.ChildId) {
  // These only fail if it has just ended. It may have been suspended along with the command.
  _ = Exec.signal(next_copy, stop_request, group: false)
  _ = Exec.signal(next_copy, :cont, group: false)
}

// This is canceled when the command ends. Unlike `exec.stop`, it then spares the rest of the group.
fn stop_when_asked(command: exec.ChildId, requests: SignalQueue) {
  if requests.next() is none { return }

  // These fail as a signal that's passed on does. A suspended command needs SIGCONT to clean up.
  _ = Exec.signal(command, :term, group: true)
  _ = Exec.signal(command, :cont, group: true)
  if tasks.sleep(cleanup_time) is :woke and not Exec.has_ended(command) {
    _ = Exec.signal(command, :kill, group: true)
  }

  _ = tasks.sleep(forever)
}
