// Signals all of a session as if at one instant. Linux can only do that for a process group, and
// the groups change while they're being looked for, so the session is suspended first.
import system { FsError }
import tasks
import unix { ProcessControl, SignalKind }
import ./procfs { Census, Stat }

pub type Pid = Int where it > 1

// These keep a process from holding up the signal if it can't be suspended, keeps starting others
// or is never ready for SIGTERM.
const longest_wait = 1s
const longest_fork = 250ms
const most_looks = 100
const most_tries = 40

// Returns why the signal couldn't be sent, if any group refused it or none was left.
pub fn signal(session: Pid, kind: SignalKind) -> FsError? {
  found = suspend(session)
  members = ancestors_first(found.filter_map(pid => procfs.member(pid, session)))

  // Its first group is known even if /proc doesn't show it.
  groups = Set.of([session] + members.filter_map(member => Pid.of(member.group))).keys()
  var failure: FsError? = none, is_sent = false
  for group in reverse groups {
    match ProcessControl.signal_group(group, kind) {
      :done => is_sent = true
      :failed(:missing) => {}
      :failed(cause) => failure = cause
    }
  }

  wake(members)

  // One may have left the session just before it was suspended, and /proc may hide one that someone
  // else suspended.
  for pid in found { _ = ProcessControl.signal(pid, :cont) }
  for group in groups { _ = ProcessControl.signal_group(group, :cont) }
  if is_sent { failure } else { failure else :missing }
}

// Returns every live process that it found, even if that couldn't be suspended. Parents go first,
// since one such as a shell with job control would act on seeing its child suspended.
fn suspend(session: Pid) -> List<Pid> {
  // The first look takes longest, and the command could start much more work during it.
  if procfs.member(session, session) is not none {
    suspend_each([session], Clock.monotonic() + longest_wait)
  }

  var census = Census.new(session), found = List<Pid>()
  var newcomers = census.newcomers()
  give_up = Clock.monotonic() + longest_wait
  for _ in 0..most_looks {
    if newcomers.is_empty() { break }
    for generation in generations(newcomers.filter(member => not member.has_ended)) {
      pids = generation.filter_map(member => Pid.of(member.pid))
      suspend_each(pids, give_up)
      found.extend(pids)
    }

    newcomers = census.newcomers()
  }

  found
}

// A shell blocks SIGTERM while it starts a process, and only runs a trap between commands. If it
// were signaled on its way to starting one, that would miss the signal. So a process gets a moment
// more if it has SIGTERM blocked, or has a handler for it and is busy.
fn suspend_each(pids: [Pid], give_up: MonotonicTime) {
  var left = copy pids
  for tries in 1..=most_tries {
    // Half of the time is kept for suspending the rest.
    is_last = tries == most_tries or Clock.monotonic() + longest_wait / 2 >= give_up
    var stopped = List<Pid>(), put_off = List<Pid>()
    for pid in left {
      if not is_last and is_busy_with_handler(pid) {
        put_off.push(pid)
      } else if ProcessControl.signal(pid, :stop) is :done {
        stopped.push(pid)
      }
    }

    await_stillness(stopped, give_up)
    if is_last { return }
    blocking = stopped.filter(pid => procfs.process(pid)?.blocks_term == true)
    for pid in blocking { _ = ProcessControl.signal(pid, :cont) }
    left = put_off + blocking
    if left.is_empty() { return }
    _ = tasks.sleep(1ms)
  }
}

fn is_busy_with_handler(pid: Pid) -> Bool {
  procfs.process(pid) is some(stat) and stat.catches_term and stat.state is :running | :in_kernel
}

// A thread that's waiting in the kernel will stop before it does any more. But it may be in the
// middle of a fork, so it's only passed over once that would have been done.
fn await_stillness(pids: [Pid], give_up: MonotonicTime) {
  forks_done = Clock.monotonic() + longest_fork
  for pid in pids {
    wait_while(pid, give_up, thread => match thread.state {
      :running | :asleep => true
      :in_kernel => Clock.monotonic() < forks_done
      :still => false
    })
  }
}

// Ancestors wake last, so that none sees its child suspended, or ends while a group that it started
// still is, to which Linux would then send SIGHUP.
fn wake(members: [Stat]) {
  give_up = Clock.monotonic() + longest_wait
  timeouts = Set.of(members.filter(member => member.is_timeout).map(member => member.pid))
  for member in reverse members {
    pid = Pid.of(member.pid) else continue
    if not timeouts.has(member.group) {
      _ = ProcessControl.signal(pid, :cont)
    } else if pid == member.group {
      // `timeout` passes SIGTERM on to the group that it leads. While the others are suspended,
      // that merges with the one they have, and can't land in a rollback.
      _ = ProcessControl.signal(pid, :cont)
      wait_while(pid, give_up, thread => thread.state is :running | :in_kernel)
      _ = ProcessControl.signal_group(pid, :cont)
    }
  }
}

fn wait_while(pid: Pid, give_up: MonotonicTime, is_busy: fn(Stat) -> Bool) {
  while Clock.monotonic() < give_up and procfs.has_thread(pid, is_busy) { _ = tasks.sleep(1ms) }
}

// The members whose parent isn't among them, then their children, and so on.
fn generations(members: [Stat]) -> List<List<Stat>> {
  var left = copy members, sorted = List<List<Stat>>()
  while not left.is_empty() {
    pids = Set.of(left.map(member => member.pid))
    eldest = left.filter(member => not pids.has(member.parent))

    // A pid that was reused during the look could make a cycle.
    if eldest.is_empty() { return sorted + [left] }
    left.retain(member => pids.has(member.parent))
    sorted.push(eldest)
  }

  sorted
}

// An orphan no longer shows who started it, but it's younger than they are. So each tree of
// processes goes by the age of its root.
fn ancestors_first(members: [Stat]) -> List<Stat> {
  parents_first = generations(members).flat_map(generation => generation)
  var root_birth = Map<Int, (Int, Int)>()
  for member in parents_first {
    root_birth[member.pid] = root_birth.get(member.parent) else (member.start_tick, member.pid)
  }

  parents_first.sorted_by(member => root_birth[member.pid])
}
