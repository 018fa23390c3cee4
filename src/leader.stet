// Leads the command's session, which has no controlling terminal, so that the command doesn't.
//
// A session's leader can't change its process group, and is tied to the first terminal that it
// opens. So a copy of this program does what a shell does, and runs the command as a job. It also
// passes on signals, and main makes it end as the command did.
import exec
import sockets
import tasks
import unix
import ./children { Ending }

// Asks the leader to stop the command. It isn't one of the signals that are passed on.
pub const stop_request: unix.SignalKind = :rt0

// Tells a copy of this program that it's the leader.
pub fn marker() -> exec.EnvVar { exec.EnvVar { name: "UNSPIN_IS_LEADER", value: "1" } }

pub fn is_this_process() -> Bool { Env.get("UNSPIN_IS_LEADER") is not none }

// Has the leader stop the command. It keeps the time for that itself, so a stuck log can't delay
// it. Asking the keeper does as well.
pub fn ask_to_stop(leader: exec.ChildId) {
  // These only fail if it has just ended. It may have been suspended along with the command.
  _ = Exec.signal(leader, stop_request, group: false)
  _ = Exec.signal(leader, :cont, group: false)
}

pub fn run(command: Command) -> Ending {
  options = exec.Start {
    input: :inherit,
    output: :inherit,
    error: :same_as_output,
    group: :new_group,
    passes_inherited_fds: true,
    settings: [exec.unset("UNSPIN_IS_LEADER")],
  }

  sockets.receive_signals(children.forwarded_signals, signals => {
    sockets.receive_signals([stop_request], requests => {
      child = children.start(command, options)
      _ = tasks.race(
        () => { _ = Exec.wait_without_reaping(child) },
        () => children.forward(signals, child.id()),
        () => stop_when_asked(requests, child.id()),
      )

      children.ending_of(child)
    })
  })
}

// This is canceled when the command ends. Unlike `exec.stop`, it then spares the rest of the group.
fn stop_when_asked(requests: sockets.SignalQueue, child: exec.ChildId) {
  if requests.next() is none { return }

  // These fail as a signal that's passed on does. A suspended command needs SIGCONT to clean up.
  _ = Exec.signal(child, :term, group: true)
  _ = Exec.signal(child, :cont, group: true)
  if tasks.sleep(children.stop_grace) is :woke and not Exec.has_ended(child) {
    _ = Exec.signal(child, :kill, group: true)
  }

  _ = tasks.sleep(forever)
}
