// unspin COMMAND [ARGUMENT...]
//
// Reads the command line, runs the command on a terminal, and ends as the command did, unless it
// stalled.
import cli
import exec
import io
import sockets { Signals }
import unix
import ./chain
import ./children { Ending, Failure }
import ./session
import ./watch { Limits }

// These are the codes of env(1) and timeout(1), so a script can tell them from the command's.
const stalled_code: u8 = 124
const own_failure_code: u8 = 125
const not_runnable_code: u8 = 126
const not_found_code: u8 = 127

// A shell gives this for a program that SIGPIPE has killed, as under `| head`.
const reader_gone_code: u8 = 141

type Interval = Duration where it > 0s, "has to be more than 0s"

// Runs a command on a terminal, and turns its spinners and progress bars into a short log.
data Options {
  interval: Interval = 30s,      // how often to show a task that's between milestones
  columns: chain.Columns = 120,  // how wide the command's terminal is
  no_progress: Bool,             // leave out the ~ lines
  heartbeat: Interval?,          // log a line whenever the log has been quiet this long
  stall: Interval?,              // stop the command once it has been idle this long
  command: cli.Setting,
  arguments: cli.Rest,
}

Options is cli.Cli {
  interval as "-i --interval TIME",
  columns as "-w --columns N",
  heartbeat as "--heartbeat TIME",
  stall as "--stall TIME",
  command as "COMMAND",
  arguments as "ARGUMENT"
}

fn report_failure(failure: Failure, program: Str) -> u8 {
  match failure {
    :not_started(:missing) => io.report(not_found_code, "unspin: {program}: command not found")
    :not_started(cause) => io.report(not_runnable_code, "unspin: {program}: {cause}")
    :not_runnable =>
      io.report(not_runnable_code, "unspin: {program}: not a program, and has no #! line")
    :copy_not_started => io.report(own_failure_code, "unspin: can't start /proc/self/exe")
    :terminal_broken => io.report(own_failure_code, "unspin: can't read the command's terminal")
    :log_lost(e) if e.reason is :closed => reader_gone_code
    :log_lost(e) => io.report(own_failure_code, "unspin: the log is incomplete: {e}")
  }
}

fn run(options: Options) -> Ending {
  arguments = options.arguments.texts()
  itself = exec.any_program("/proc/self/exe", ["--", options.command.text()] + arguments)
  match chain.own_role() {
    none => session.run(
      itself,
      options.columns,
      options.interval,
      Limits { heartbeat: options.heartbeat, stall: options.stall },
      shows_progress: not options.no_progress,
    )
    some(:keeper) => chain.run_as_keeper(itself)
    some(:leader) => chain.run_as_leader(exec.any_program(options.command.setting(), arguments))
  }
}

fn main() -> u8 {
  options = cli.read<Options>("unspin") catch e { return cli.report(e) }
  ending = run(options) catch failure { return report_failure(failure, options.command.text()) }

  match ending {
    :exited(code) => u8(code)
    :stalled => stalled_code
    :killed(number) => {
      // A shell only leaves its loop or script at Ctrl-C if the program ends by that signal.
      if unix.SignalKind.of_number(number) is some(signal) and signal is :int | :term | :hup {
        Signals.exit_with_signal(signal)
      }

      u8(128 + number)
    }
  }
}
