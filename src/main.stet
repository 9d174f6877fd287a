// safepoint --window TIME COMMAND [ARGUMENT...]
import cli
import io
import sockets { SignalQueue }
import system
import ./job { Job, Notices }
import ./notices { StandardError }
import ./outcome
import ./process
import ./report
import ./run { Run }
import ./supervisor { Stopwatch }

// The supervisor's claims cover every signal that the command is sent.
claim never uses ProcessControl.signal_group except [supervisor.supervise]
claim never uses Exec.signal

// Fits a stepwise command into a window of time, and stops it only at safe points.
data Options {
  window: Window,  // how long the command has, such as 45m or 1h30m
  program: cli.Setting,
  arguments: cli.Rest,
}

Options is cli.Cli { program as "COMMAND", arguments as "ARGUMENT" }

type Window = Duration where it > 0s, "has to be longer than 0s"

// The exit code when the command was never started. The others are in outcome.Outcome.
const not_started: u8 = 2

fn wrap(options: Options, signals: SignalQueue) -> u8 {
  stopwatch = Stopwatch.start()
  var run = Run.new(options.window)
  child = process.start(options.program.setting(), options.arguments.texts()) catch e {
    reason = system.unquoted_line(e.reason)
    return io.report(not_started, "safepoint: can't start {options.program.text()}: {reason}")
  }

  with Job = take child, Notices = StandardError.open() {
    supervisor.supervise(edit run, stopwatch, signals)
  }

  io.print_error(report.text(run, stopwatch.elapsed()))
  outcome.of(run).exit_code
}

fn main() -> u8 {
  options = cli.read<Options>("safepoint") catch e { return cli.report(e) }
  sockets.receive_signals(supervisor.caught_signals, signals => wrap(options, signals))
}
