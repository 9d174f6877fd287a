// safepoint --window TIME [--kill-after TIME] [--journal FILE [--inspected]] COMMAND [ARGUMENT...]
import cli
import io
import sockets { SignalQueue }
import system
import ./blocked { BlockedSignals, PendingSignals }
import ./job { Job, Notices }
import ./journal { Damage, Entry, History, Journal }
import ./notices { StandardError }
import ./outcome { Outcome }
import ./process
import ./relay
import ./report
import ./run { Run }
import ./supervisor { Stopwatch }

// The supervisor's claims cover every signal that the command is sent.
claim never uses ProcessControl.signal except [supervisor.supervise]
claim never uses ProcessControl.signal except [process.Child.signal, process.Child.is_session_over]
claim never uses Exec.signal
claim never uses Exec.signal_adopted

// Those of `resume` and `wrap` cover every run.
claim never uses process.start except [wrap]
claim never uses supervisor.supervise except [wrap]
claim never uses wrap except [resume]
claim never uses Journal.add except [clear_inspected, supervisor.supervise]

// Fits a stepwise command into a window of time, and stops it only at safe points.
data Options {
  window: TimeLimit,       // how long the command has, such as 45m or 1h30m
  kill_after: TimeLimit?,  // kill it, outside any section, if a stop takes this plus rollback time
  journal: cli.File?,      // record progress here, and skip the steps that it has as done
  inspected: Bool,         // go on although the journal has an unfinished section
  program: cli.Setting,
  arguments: cli.Rest,
} where journal is not none or not inspected, "--inspected needs --journal"

Options is cli.Cli { program as "COMMAND", arguments as "ARGUMENT" }

type TimeLimit = Duration where it > 0s, "has to be longer than 0s"

// The exit code when the command was never started. The others are in outcome.Outcome.
const not_started: u8 = 2

// Begins where the journal left off, if there is one.
fn resume(options: Options, signals: SignalQueue) -> u8 {
  claim every wrap(_, _, _, _, _) returned code { result == code }
  claim wrap called or result == 2 or result == 4

  // An earlier run's unfinished section gives 4, and stays in the journal, until it's inspected.
  claim every journal.open(_) returned found {
    if found.1.sections.size > 0 and not options.inspected {
      result == 4 and wrap never called and clear_inspected never called
    }
  }

  // The run gets the options and the journal that were asked for.
  claim before wrap(passed, kept, earlier, _, _) {
    identical(passed, options)
      and (kept is none) == (options.journal is none)
      and every journal.open(_) returned found { identical(earlier, found.1) }
  }

  stopwatch = Stopwatch.start()
  file = options.journal else return wrap(options, none, History {}, stopwatch, signals)
  opened = journal.open(file.path()) catch e {
    return match e {
      io.Error { reason: :busy, .. } => refuse("{file} is in use by another run or its command")
      io.Error(cause) => refuse("{cause}")
      Damage(:not_a_journal) => refuse("{file} isn't a journal")
      Damage(:bad_line(number)) => refuse("{file} is damaged at line {number}")
    }
  }

  var log = take opened.0
  history = opened.1
  if not history.sections.is_empty() and not options.inspected {
    io.print_error(report.uninspected(history))
    return Outcome.needs_inspection.exit_code
  }

  clear_inspected(edit log) catch e { return refuse("{e}") }
  wrap(options, log, history, stopwatch, signals)
}

fn clear_inspected(edit log: Journal) {
  claim if succeeds { log.sections.size == 0 }

  log.add(Entry {})
}

fn refuse(reason: LogLine) -> u8 { io.report(not_started, "safepoint: {reason}") }

fn wrap(
  options: Options,
  take log: Journal?,
  history: History,
  stopwatch: Stopwatch,
  signals: SignalQueue,
) -> u8 {
  proved require if log is some(file) { file.sections.size == 0 }

  // The exit code is the run's outcome, so it's 4 if a section was left open or interrupted.
  claim every supervisor.await_output(ended, _, _) returned _ {
    result == outcome.of(ended).exit_code
  }

  claim every supervisor.supervise(ended, _, _, _) returned _ {
    (result == 4) == (ended.sections.size > 0 or ended.interrupted.size > 0)
      and (result != 0 or outcome.of(ended) is :finished)
      and (not ended.is_killed() or result is 1 | 4)
  }

  claim after supervisor.supervise(_, _, _, _) returned _ { supervisor.await_output called }

  claim supervisor.supervise called or result == 2
  claim after process.start(_, _, _) returned _ { supervisor.supervise called }
  claim before supervisor.supervise(begun, kept, _, _) {
    begun.window == options.window
      and begun.countdown == (if options.kill_after is some(time) { :idle(time) } else { :off })
      and identical(begun.earlier, history.steps)
      and (kept is none) == (old log is none)
  }

  var run = Run.new(options.window, history.steps, options.kill_after)
  child = process.start(options.program.setting(), options.arguments.texts(), log?.locked) catch e {
    return refuse("can't start {options.program.text()}: {system.unquoted_line(e.reason)}")
  }

  with Job = take child, Notices = StandardError.open(), BlockedSignals = PendingSignals.new() {
    supervisor.supervise(edit run, edit log, stopwatch, signals)
    elapsed = stopwatch.elapsed()
    if log is some(file) {
      file.unlock() catch e { Log.line("safepoint: {e}") }
    }

    supervisor.await_output(edit run, stopwatch, signals)
    io.print_error(report.text(run, elapsed))
  }

  outcome.of(run).exit_code
}

fn main() -> u8 {
  claim every resume(_, _) returned code { result == code }
  claim resume called or cli.read failed _ or relay.requested_stream returned some(_)
  claim before resume(passed, _) {
    any cli.read<Options>(_, _, _, _, _) returned given { identical(passed, given) }
  }

  if relay.requested_stream() is some(stream) { return relay.serve(stream) }
  options = cli.read<Options>("safepoint") catch e { return cli.report(e) }
  blocked.restart_with_signals_blocked()
  sockets.receive_signals(supervisor.caught_signals, signals => resume(options, signals))
}
