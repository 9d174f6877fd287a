// Suspends a session while it's signaled, and wakes it again, so that none of it notices.
import tasks
import unix { ProcessControl }
import ./procfs { Census, Pid, Stat }

// A process that can't be suspended holds up the signal for this long at most. The command's own
// gets that much, and then all the others share as much again.
const suspend_limit = 1s

// Only the first part of that is spent on processes that aren't ready, to leave time for the rest.
const readiness_limit = 500ms

// A process that's never ready, such as one that keeps SIGTERM blocked, is put off this many times.
const most_put_offs = 39

// A process that stays in the kernel for longer than this is taken not to be forking.
const longest_fork = 250ms

// A process that can't be suspended may keep starting others, so the search ends after this many.
const most_looks = 100

// How long all the `timeout` processes together get to pass a signal on.
const pass_on_limit = 1s

pub type Suspended {
  found: List<Pid>,                // each process that was seen in the session
  members: List<Stat>,             // those that are still in it, ancestors first
  pub readonly groups: List<Pid>,  // their process groups, in the same order
}

pub fn suspend(session: Pid) -> Suspended {
  found = find_and_suspend(session)
  members = ancestors_first(found.filter_map(pid => procfs.member(pid, session)))

  // Its first group is known even if /proc doesn't show it.
  groups = Set.of([session] + members.filter_map(member => Pid.of(member.group))).keys()
  Suspended { found, members, groups }
}

// Returns every live process that it found, even if that couldn't be suspended. Parents go first,
// since one such as a shell with job control would act on seeing its child suspended.
fn find_and_suspend(session: Pid) -> List<Pid> {
  // The first look takes longest, and the command could start much more work during it.
  if procfs.member(session, session) is not none {
    suspend_each([session], Clock.monotonic() + suspend_limit)
  }

  var census = Census.new(session), found = List<Pid>()
  var newcomers = census.newcomers()
  give_up = Clock.monotonic() + suspend_limit
  for _ in 0..most_looks {
    if newcomers.is_empty() { break }
    for generation in generations(newcomers.filter(member => not member.has_ended)) {
      pids = generation.filter_map(member => Pid.of(member.pid))
      suspend_each(pids, give_up)
      found.extend(pids)
    }

    newcomers = census.newcomers()
  }

  found
}

// Gives each process a moment to become ready for SIGTERM, and then suspends it anyway.
fn suspend_each(pids: [Pid], give_up: MonotonicTime) {
  ready_by = give_up - suspend_limit + readiness_limit
  var unready = copy pids
  for _ in 0..most_put_offs {
    if Clock.monotonic() >= ready_by { break }
    unready = suspend_if_ready(unready, give_up)
    if unready.is_empty() { return }
    _ = tasks.sleep(1ms)
  }

  await_stillness(unready.filter(pid => send_stop(pid)), give_up)
}

// Returns those that aren't ready, and leaves them running. A shell blocks SIGTERM while it starts
// a process, and only runs a trap between commands. If it were signaled on its way to starting one,
// that would miss the signal.
fn suspend_if_ready(pids: [Pid], give_up: MonotonicTime) -> List<Pid> {
  var stopped = List<Pid>(), busy = List<Pid>()
  for pid in pids {
    if is_busy_with_handler(pid) { busy.push(pid) } else if send_stop(pid) { stopped.push(pid) }
  }

  await_stillness(stopped, give_up)
  busy + release_if_blocking(stopped)
}

// Returns those that have SIGTERM blocked. That can only be trusted once they're suspended.
fn release_if_blocking(stopped: [Pid]) -> List<Pid> {
  blocking = stopped.filter(pid => procfs.process(pid)?.blocks_term == true)
  for pid in blocking { _ = ProcessControl.signal(pid, :cont) }
  blocking
}

fn send_stop(pid: Pid) -> Bool { ProcessControl.signal(pid, :stop) is :done }

fn is_busy_with_handler(pid: Pid) -> Bool {
  procfs.process(pid) is some(stat) and stat.catches_term and stat.state is :running | :in_kernel
}

// A thread that's waiting in the kernel will stop before it does any more. But it may be in the
// middle of a fork, so it's only passed over once that would have been done.
fn await_stillness(pids: [Pid], give_up: MonotonicTime) {
  forks_done = Clock.monotonic() + longest_fork
  for pid in pids {
    wait_while(pid, give_up, thread => match thread.state {
      :running | :asleep => true
      :in_kernel => Clock.monotonic() < forks_done
      :still => false
    })
  }
}

// Ancestors wake last, so that none sees its child suspended, or ends while a group that it started
// still is, to which Linux would then send SIGHUP.
pub fn Suspended.wake(self) {
  give_up = Clock.monotonic() + pass_on_limit
  timeouts = Set.of(@members.filter(is_timeout).map(member => member.pid))
  for member in reverse @members {
    pid = Pid.of(member.pid) else continue
    if not timeouts.has(member.group) {
      _ = ProcessControl.signal(pid, :cont)
    } else if pid == member.group {
      wake_timeout_group(pid, give_up)
    }
  }

  // One may have left the session just before it was suspended.
  for pid in @found { _ = ProcessControl.signal(pid, :cont) }

  // And /proc may hide one that someone else suspended.
  for group in @groups { _ = ProcessControl.signal_group(group, :cont) }
}

fn is_timeout(member: Stat) -> Bool { member.name == "timeout".bytes }

// The program `timeout` passes SIGTERM on to the group that it leads, so it wakes ahead of that.
// While the others are suspended, its copy merges with the one they have, and can't land in a
// rollback.
fn wake_timeout_group(leader: Pid, give_up: MonotonicTime) {
  _ = ProcessControl.signal(leader, :cont)
  wait_while(leader, give_up, thread => thread.state is :running | :in_kernel)
  _ = ProcessControl.signal_group(leader, :cont)
}

fn wait_while(pid: Pid, give_up: MonotonicTime, is_busy: fn(Stat) -> Bool) {
  while Clock.monotonic() < give_up and procfs.has_thread(pid, is_busy) { _ = tasks.sleep(1ms) }
}

// The members whose parent isn't among them, then their children, and so on.
fn generations(members: [Stat]) -> List<List<Stat>> {
  var left = copy members, sorted = List<List<Stat>>()
  while not left.is_empty() {
    pids = Set.of(left.map(member => member.pid))
    eldest = left.filter(member => not pids.has(member.parent))

    // A pid that was reused during the look could make a cycle.
    if eldest.is_empty() { return sorted + [left] }
    left.retain(member => pids.has(member.parent))
    sorted.push(eldest)
  }

  sorted
}

// An orphan no longer shows who started it, but it's younger than they are. So each tree of
// processes goes by the age of its root.
fn ancestors_first(members: [Stat]) -> List<Stat> {
  parents_first = generations(members).flat_map(generation => generation)
  var root_birth = Map<Int, (Int, Int)>()
  for member in parents_first {
    root_birth[member.pid] = root_birth.get(member.parent) else (member.start_tick, member.pid)
  }

  parents_first.sorted_by(member => root_birth[member.pid])
}
