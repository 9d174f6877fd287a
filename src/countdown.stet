// The count for --kill-after. Run says when it moves on, and every `now` is the time since the
// window opened.
import ./protocol { NonNegative, Positive }

// The kill is repeated, since it can miss work that's started by a process that the wrapper
// couldn't suspend: one that it may not signal, that /proc hides, or that it gave up waiting for.
const kill_interval = 1s

// Unless it's off, it goes through these stages in order.
pub type Countdown =
  | off
  | idle(kill_after: Positive)      // No request to stop has reached a safe point.
  | set(time_to_stop: NonNegative)  // One has, but the command has yet to be told.
  | running(kill_at: NonNegative)
  | killed(kill_at: NonNegative, last_kill: NonNegative)  // An override's kill doesn't count.

pub fn Countdown.new(kill_after: Positive?) -> Countdown {
  if kill_after is some(time) { :idle(time) } else { :off }
}

// Gives the command this long to roll back, and `kill_after` more.
pub fn Countdown.set_time(edit self, rollback: NonNegative) {
  if self is :idle(kill_after) { self = :set(rollback + kill_after) }
}

pub fn Countdown.begin(edit self, now: NonNegative) {
  if self is :set(time_to_stop) { self = :running(now + time_to_stop) }
}

// When the command's time is up, if the count has begun.
pub fn Countdown.kill_at(self) -> NonNegative? {
  if self is :running(time) | :killed(time, _) { time } else { none }
}

// Whether to kill what's left of the command now.
pub fn Countdown.is_kill_due(self, now: NonNegative) -> Bool {
  match self {
    :off | :idle(_) | :set(_) => false
    :running(kill_at) => now >= kill_at
    :killed(kill_at, last_kill) => now >= kill_at and now >= last_kill + kill_interval
  }
}

pub fn Countdown.record_kill(edit self, now: NonNegative) {
  if @kill_at() is some(time) { self = :killed(time, now) }
}
