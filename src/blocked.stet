// The signals that would end the wrapper, and that Stet can neither catch nor block. So the wrapper
// starts again under `env --block-signal`, and then looks in /proc for any that are waiting. A real
// fault still ends it, and the command starts with nothing blocked.
import exec
import io
import unix { Process, SignalKind }

pub table BlockedSignal | number: Int {
  ill                   | 4
  trap                  | 5
  abrt                  | 6
  bus                   | 7
  fpe                   | 8
  segv                  | 11
  stkflt                | 16
  sys                   | 31
}

// These would suspend the wrapper in the background. They're blocked too, and then ignored.
const suspending_signals: List<SignalKind> = [:ttin, :ttou]

const blocked_numbers: List<Int> =
  BlockedSignal.all.map(signal => signal.number) + suspending_signals.map(kind => Int(kind.number))

const blocked_mask = blocked_numbers.sum(number => 1 << (number - 1))

pub port BlockedSignals {
  // Doesn't wait for a signal, though reading /proc counts as a wait. One stays pending for good,
  // so each is only returned once.
  next() within forever -> BlockedSignal?
}

// Returns only if they're blocked already, or can't be on this machine.
pub fn restart_with_signals_blocked() {
  own = own_status() else return
  if (mask_in(own, "SigBlk") & blocked_mask) == blocked_mask { return }
  :ok(program) = Process.program_path() else return
  if not can_block() { return }

  var words: List<Text> = [program]
  for argument in Env.args() { words.push("{argument}") }
  _ = exec.replace(blocking(words), exec.Start { passes_inherited_fds: true })
}

// There's no way back from a replacement, so this tries the machine's env on another program first.
fn can_block() -> Bool {
  trial = blocking(["grep", "-q", "^SigBlk:.*{blocked_mask.hex(8)}$", "/proc/self/status"])
  :started(id) = exec.start_detached(trial, exec.Start {}) else return false
  exec.wait_for_end(id) is :exited(0)
}

// Without `nice`, which changes nothing here, env would take a path with an = in it for a variable.
// SIGTERM is reset because the command would otherwise ignore it whenever the wrapper's caller
// does.
fn blocking(words: [Text]) -> exec.Command {
  numbers = blocked_numbers.map(number => "{number}").join(",")
  prefix: List<Text> = ["--block-signal={numbers}", "--default-signal=TERM", "nice", "-n", "0"]
  exec.any_program("env", prefix + words)
}

fn own_status() -> Text? {
  io.open("/proc/self/status").read_all().utf8_lossy() catch _ { none }
}

// Reads a line such as "SigBlk: 0000000000000020", whose lowest bit is signal 1.
fn mask_in(status: Str, field: Str) -> Int {
  for line in status.lines() {
    digits = line.strip_prefix("{field}:") else continue
    if digits.trim().last_bytes(8).parse_digits(16) is some(mask) { return Int(mask) }
  }

  0
}

fn signals_in(status: Str, field: Str) -> List<BlockedSignal> {
  mask = mask_in(status, field)
  BlockedSignal.all.filter(signal => ((mask >> (signal.number - 1)) & 1) == 1)
}

// Reading /proc for every request would slow a command that has many short steps.
const look_interval = 10ms

pub type PendingSignals {
  next_look: MonotonicTime = MonotonicTime.distant_past(),
  returned: List<BlockedSignal> = [],
}

pub fn PendingSignals.new() -> PendingSignals { PendingSignals {} }

pub PendingSignals is BlockedSignals {
  fn next(edit self) -> BlockedSignals.next { :ok(@poll()) }
}

fn PendingSignals.poll(edit self) -> BlockedSignal? {
  now = Clock.monotonic()
  if now < @next_look { return none }
  @next_look = now + look_interval

  pending = signals_in(try own_status(), "ShdPnd")
  signal = try pending.first_where(each => not @returned.has(each))
  @returned.push(signal)
  signal
}
