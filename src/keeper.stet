// Keeps the terminal as its own controlling terminal, so that it's never the command's.
//
// Linux suspends a process that reads its controlling terminal, or sets its modes, from outside the
// foreground group. And a terminal that no session has goes to the first one that opens it. So a
// copy of this program stays in the terminal's session, and runs the leader in another. It passes
// on signals and the request to stop, and main makes it end as the leader did.
import exec
import sockets
import tasks
import ./children { Ending, Failure }
import ./keyboard
import ./leader

// Tells a copy of this program that it's the keeper.
pub fn marker() -> exec.EnvVar { exec.EnvVar { name: "UNSPIN_IS_KEEPER", value: "1" } }

pub fn is_this_process() -> Bool { Env.get("UNSPIN_IS_KEEPER") is not none }

// `command` starts the leader.
pub fn run(command: Command) -> Ending {
  :ok(input) = Exec.open_stream("/dev/tty", :reads) else fail Failure.terminal_broken

  // A read of this fails, whatever the modes. If it were opened as /dev/tty, the command couldn't
  // open it again to write, as in `echo > /dev/stderr`.
  :ok(output) = Exec.open_stream("/proc/self/fd/1", :writes) else fail Failure.terminal_broken
  options = exec.Start {
    input: :inherit,
    output: :conn(output.id()),
    error: :inherit,  // for the leader's own messages
    group: :new_session,
    passes_inherited_fds: true,
    settings: [exec.unset("UNSPIN_IS_KEEPER"), leader.marker()],
  }

  sockets.receive_signals(children.forwarded_signals, signals => {
    sockets.receive_signals([leader.stop_request], requests => {
      child = children.start(command, options) catch _ { fail Failure.no_leader }
      _ = tasks.race(
        () => { _ = Exec.wait_without_reaping(child) },
        () => children.forward(signals, child.id()),
        () => while requests.next() is not none { leader.ask_to_stop(child.id()) },
        () => keyboard.discard_unread(input.id()),
      )

      children.ending_of(child)
    })
  })
}
