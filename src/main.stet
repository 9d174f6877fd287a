// safepoint --window TIME [--journal FILE [--inspected]] COMMAND [ARGUMENT...]
import cli
import io
import sockets { SignalQueue }
import system
import ./blocked { BlockedSignals, PendingSignals }
import ./job { Job, Notices }
import ./journal { Damage, Entry, History, Journal }
import ./notices { StandardError }
import ./outcome { Outcome }
import ./process
import ./report
import ./run { Run }
import ./supervisor { Stopwatch }

// The supervisor's claims cover every signal that the command is sent.
claim never uses ProcessControl.signal_group except [supervisor.supervise]
claim never uses Exec.signal

// Fits a stepwise command into a window of time, and stops it only at safe points.
data Options {
  window: Window,      // how long the command has, such as 45m or 1h30m
  journal: cli.File?,  // record progress here, and skip the steps that it has as done
  inspected: Bool,     // go on although the journal has an unfinished section
  program: cli.Setting,
  arguments: cli.Rest,
} where journal is not none or not inspected, "--inspected needs --journal"

Options is cli.Cli { program as "COMMAND", arguments as "ARGUMENT" }

type Window = Duration where it > 0s, "has to be longer than 0s"

// The exit code when the command was never started. The others are in outcome.Outcome.
const not_started: u8 = 2

// Begins where the journal left off, if there is one.
fn resume(options: Options, signals: SignalQueue) -> u8 {
  stopwatch = Stopwatch.start()
  file = options.journal else return wrap(options, none, History {}, stopwatch, signals)
  opened = journal.open(file.path()) catch e {
    return match e {
      io.Error { reason: :busy, .. } => refuse("{file} is in use by another run or its command")
      io.Error(cause) => refuse("{cause}")
      Damage(:not_a_journal) => refuse("{file} isn't a journal")
      Damage(:bad_line(number)) => refuse("{file} is damaged at line {number}")
    }
  }

  var log = take opened.0
  history = opened.1
  if not history.sections.is_empty() and not options.inspected {
    io.print_error(report.uninspected(history.sections))
    return Outcome.needs_inspection.exit_code
  }

  // This clears the sections that have been inspected.
  log.add(Entry {}) catch e { return refuse("{e}") }
  wrap(options, log, history, stopwatch, signals)
}

fn refuse(reason: LogLine) -> u8 { io.report(not_started, "safepoint: {reason}") }

fn wrap(
  options: Options,
  take log: Journal?,
  history: History,
  stopwatch: Stopwatch,
  signals: SignalQueue,
) -> u8 {
  proved require if log is some(file) { file.sections.size == 0 }

  var run = Run.new(options.window, history.steps)
  child = process.start(options.program.setting(), options.arguments.texts(), log?.locked) catch e {
    return refuse("can't start {options.program.text()}: {system.unquoted_line(e.reason)}")
  }

  with Job = take child, Notices = StandardError.open(), BlockedSignals = PendingSignals.new() {
    supervisor.supervise(edit run, edit log, stopwatch, signals)
  }

  if log is some(file) {
    file.unlock() catch e { Log.line("safepoint: {e}") }
  }

  io.print_error(report.text(run, stopwatch.elapsed()))
  outcome.of(run).exit_code
}

fn main() -> u8 {
  // The exit code is the run's outcome, so it's 4 if a section was left open or interrupted.
  claim every supervisor.supervise(ended, _, _, _) returned _ {
    result == outcome.of(ended).exit_code
      and (result == 4) == (ended.sections.size > 0 or ended.interrupted.size > 0)
  }

  claim supervisor.supervise called or result == 2 or result == 4 or cli.read failed _
  claim after process.start(_, _, _) returned _ { supervisor.supervise called }

  // An earlier run's unfinished section gives 4 too, and stays in the journal, until it's
  // inspected.
  claim every cli.read<Options>(_, _, _, _, _) returned given {
    every journal.open(_) returned opened {
      if opened.1.sections.size > 0 and not given.inspected {
        result == 4 and process.start never called and Journal.add never called
      }
    }
  }

  // The run gets the window and the journal that were asked for.
  claim before supervisor.supervise(begun, log, _, _) {
    any cli.read<Options>(_, _, _, _, _) returned given {
      begun.window == given.window and (log is none) == (given.journal is none)
    }
  }

  claim before supervisor.supervise(begun, _, _, _) {
    every journal.open(_) returned opened { identical(begun.earlier, opened.1.steps) }
  }

  options = cli.read<Options>("safepoint") catch e { return cli.report(e) }
  blocked.restart_with_signals_blocked()
  sockets.receive_signals(supervisor.caught_signals, signals => resume(options, signals))
}
