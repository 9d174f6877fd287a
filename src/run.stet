// The state of one run, and when its command may be stopped. What the command may do is in the
// parts. Nothing here touches the system, and every `now` is the time since the window opened.
import unix { SignalKind }
import ./blocked { BlockedSignal }
import ./countdown { Countdown }
import ./pace { Pace, allows_for, allows_for_total, is_no_quicker }
import ./plan {
  Departure, Plan, have_own_names, time_to_back_out, time_to_finish, time_to_undo, totals_agree,
}
import ./protocol { Answer, NonNegative, Positive, Request, Step, Unreadable }

part run/requests, run/fitting, run/terms

pub type Progress =
  | listed  // by a planned section, and not asked for yet
  | running
  | done(estimate: Duration, took: Duration)
  | skipped
  | undone
  | refused

// How earlier runs left a step.
pub type Standing = done | undone

// The step in progress. `reserve` is its corrected rollback time.
pub data Current { step: Step, started: NonNegative, reserve: NonNegative }

pub type StopRequest =
  | signal(SignalKind)
  | blocked_signal(BlockedSignal)
  | deadline
  | emergency
  | journal_failed
  | output_lost

// How the command's own process ended: its exit code, or the number of the signal that killed it.
pub type Exit = exited(Int) | killed(Int)

pub type Run {
  pub readonly window: Positive,
  pub readonly pace: Pace = Pace {},
  // The steps in the journal when this run began, in the order that they first reached it.
  pub readonly earlier: Map<Text, Standing> = Map(),
  // Each step that this run has announced, in the order that they were first announced.
  pub readonly steps: Map<Text, Progress> = Map(),
  // The steps that are done and haven't been undone since. That includes earlier runs'.
  pub readonly completed: Set<Text> = Set(),
  pub readonly current: Current? = none,
  // The protected sections that are open, outermost first.
  pub readonly sections: List<Text> = [],
  // The one among them that's planned, if any.
  pub readonly plan: Plan? = none,
  // The sections that were open when the command died or was overridden. Leaving them afterward
  // doesn't clear this, since their work was still interrupted.
  pub readonly interrupted: List<Text> = [],
  pub readonly exit: Exit? = none,
  pub readonly stop_request: StopRequest? = none,  // only the first
  pub readonly countdown: Countdown = :off,
  pub readonly is_signaled: Bool = false,
  pub readonly is_overridden: Bool = false,
  pub readonly shortfall: Shortfall? = none,
  pub readonly mistake: Mistake? = none,  // only the first, since others tend to follow from it
  pub readonly journal_error: Text? = none,
  pub readonly has_lost_output: Bool = false,
}
  claim if @is_overridden { @is_signaled }

  // Lost output asks for a stop, and stays on record.
  claim if @has_lost_output { @stop_request is not none }
  claim every method except [record_lost_output] { @has_lost_output == old @has_lost_output }

  // A step shows as done or skipped just while it's complete.
  claim every name, progress in @steps {
    (progress is :done(_, _) | :skipped) == @completed.has(name)
  }

  // One that an earlier run did can only be refused after its rollback, which is what it shows.
  claim every name, progress in @steps {
    if progress is :refused { @earlier.get(name) != :done }
  }
  claim if @current is some(current) { @steps.get(current.step.name) == :running }

  // The time that's kept for a rollback is enough at the present pace, and no more.
  claim if @current is some(current) {
    allows_for(@pace, current.step.rollback, current.reserve.micros())
      and not allows_for(@pace, current.step.rollback, current.reserve.micros() - 1)
  }

  // A plan is an open section's, and knows which of its steps are complete.
  claim if @plan is some(plan) { plan.depth < @sections.size and plan.agrees_with(@completed) }
  claim every method except [answer, enter_planned] {
    if old @plan is none { @plan is none }
  }

  // A planned section keeps its list while it's open, and never closes half done.
  claim every method {
    if old @plan is some(was) {
      if @sections.size > was.depth {
        @plan is some(plan) and plan.steps == was.steps and plan.depth == was.depth
      } else {
        @plan is none and is_all_or_nothing(self, was.steps)
      }
    }
  }

  claim every method { @window == old @window }
  claim every method except [record_exit] { @exit == old @exit }

  // Neither a refusal nor a signal is ever forgotten.
  claim every method {
    if (old self).is_halted() { @is_halted() }
  }
  claim every method {
    if old @is_signaled { @is_signaled }
  }
  claim every method except [take_stop_signal, override] { @is_signaled == old @is_signaled }

  // A request to stop is never withdrawn.
  claim every method {
    if old @stop_request is not none { @stop_request == old @stop_request }
  }

  // The time to stop is set at the first safe point at or after the first request, to the corrected
  // rollback time of the step that's running there and `kill_after` more. It never changes.
  claim @countdown is :off
    or (@countdown is not :idle(_)) == (@stop_request is not none and @sections.size == 0)
  claim every method except [begin_count, record_kill] {
    if old @countdown is :idle(kill_after) and @countdown is :set(time) {
      rollback: Duration = if @current is some(current) { current.reserve } else { 0s }
      time == rollback + kill_after
    } else {
      @countdown == old @countdown
    }
  }

  // It isn't counted until the command has been told to stop.
  claim if @countdown is :running(_) | :killed(_, _) { @is_signaled }

  // Nothing clears the need for an inspection.
  claim every method {
    if old @interrupted.size > 0 { @interrupted == old @interrupted }
  }

  // Only a death or an override inside a section calls for one.
  claim every method except [override, record_exit, note_interruption] {
    @interrupted == old @interrupted
  }
  claim every method {
    @interrupted == old @interrupted or @interrupted == old @sections
  }

  // Only the command's own requests open and close sections.
  claim every method except [answer, enter, enter_planned, leave] { @sections == old @sections }

  // Only they start, finish and undo steps, too.
  claim every method except [answer, finish_step, undo_step] {
    identical(@completed, old @completed) and @pace == old @pace
  }
  claim every method except [answer, start_step, finish_step, undo_step, end_step] {
    @current == old @current
  }

  // No step is forgotten, or loses its place.
  claim every method { identical(@earlier, old @earlier) }
  claim every method except [answer, start_step, skip, refuse, enter_planned, announce] {
    @steps.keys() == (old @steps).keys()
  }

pub fn Run.new(
  window: Positive,
  take earlier: Map<Text, Standing> = Map(),
  kill_after: Positive? = none,
) -> Run {
  claim result.window == window and identical(result.earlier, old earlier)
  claim result.countdown == if kill_after is some(time) { :idle(time) } else { :off }
  claim result.pace.estimated == 0s and result.pace.taken == 0s
  claim result.steps.is_empty() and result.sections.is_empty() and not result.is_halted()
  claim every name: Text {
    result.completed.has(name) == ((old earlier).get(name) == :done)
  }

  var completed = Set<Text>()
  for name, standing in earlier {
    if standing is :done { completed.add(name) }
  }

  Run { window, earlier, completed, countdown: Countdown.new(kill_after) }
}

pub fn Run.is_protected(self) -> Bool { not @sections.is_empty() }

// Whether new work is refused. That's final, because later steps may depend on one that was
// refused. A stop request doesn't count inside a section, which may need more steps to end.
pub fn Run.is_halted(self) -> Bool {
  @shortfall is not none
    or @mistake is not none
    or @is_signaled
    or not @interrupted.is_empty()
    or (@stop_request is not none and not @is_protected())
}

pub fn Run.request_stop(edit self, request: StopRequest) {
  claim @stop_request is not none

  if @stop_request is not none { return }

  // This is the request's safe point, unless it has to wait for `leave`. The command's time is set
  // here, since the step that's running may end before the signal is sent.
  if not @is_protected() { @countdown.set_time(@reserve()) }
  @stop_request = request
}

// Begins the count for --kill-after, if the command has been told to stop and is at a safe point.
pub fn Run.begin_count(edit self, now: NonNegative) {
  claim if old @countdown is :set(time) and @is_signaled {
    @countdown is :running(time_up) and time_up == now + time
  } else {
    @countdown == old @countdown
  }

  if @is_signaled { @countdown.begin(now) }
}

pub fn Run.record_kill(edit self, now: NonNegative) {
  proved require @countdown is :running(_) | :killed(_, _)
  claim old @countdown is :running(time_up) | :killed(time_up, _)
    and @countdown == :killed(time_up, now)

  @countdown.record_kill(now)
}

// Whether --kill-after has cut the run short, even if the signal couldn't be sent.
pub fn Run.is_killed(self) -> Bool { @countdown is :killed(_, _) }

// A run that can't be recorded stops, since the next one wouldn't know what it had done.
pub fn Run.record_journal_error(edit self, reason: Str) {
  @journal_error = reason
  @request_stop(:journal_failed)
}

pub fn Run.record_lost_output(edit self) {
  claim @has_lost_output

  @request_stop(:output_lost)
  @has_lost_output = true
}

// The time that's kept for undoing the step in progress, if any.
fn Run.reserve(self) -> NonNegative { @current?.reserve else 0s }

// The last moment at which a stop leaves time to undo the step in progress.
pub fn Run.deadline(self) -> Duration {
  claim if @current is some(current) {
    left = @window.micros() - result.micros()
    allows_for(@pace, current.step.rollback, left)
      and not allows_for(@pace, current.step.rollback, left - 1)
  } else {
    result == @window
  }

  @window - @reserve()
}

pub fn Run.check_deadline(edit self, now: NonNegative) {
  claim if now >= (old self).deadline() { @stop_request is not none }
  claim if now < (old self).deadline() { @stop_request == old @stop_request }

  if now >= @deadline() { @request_stop(:deadline) }
}

// Whether to send the stop signal now. It's only sent once, since another could interrupt the
// rollback.
pub fn Run.take_stop_signal(edit self) -> Bool {
  claim if result {
    @sections.size == 0 and @is_signaled and not old @is_signaled
  }

  // A request waits only for as long as a section is open.
  claim if @stop_request is not none and @sections.size == 0 { result or old @is_signaled }
  claim if result { @stop_request is not none }

  if @stop_request is none or @is_protected() or @is_signaled { return false }
  @is_signaled = true
  true
}

// Records an emergency override, and returns the signal that it sends. The first lets the command
// clean up, and any other doesn't.
pub fn Run.override(edit self) -> SignalKind {
  claim @is_signaled
  claim if @sections.size > 0 { @interrupted.size > 0 }

  signal: SignalKind = if @is_overridden { :kill } else { :term }
  @request_stop(:emergency)
  @is_signaled = true
  @is_overridden = true
  @note_interruption()
  signal
}

pub fn Run.record_exit(edit self, exit: Exit) {
  claim @exit == exit
  claim if @sections.size > 0 { @interrupted.size > 0 }

  @exit = exit
  @note_interruption()
}

fn Run.note_interruption(edit self) {
  if @interrupted.is_empty() { @interrupted = @sections }
}

// The sections to inspect if the run were to end now.
pub fn Run.unfinished_sections(self) -> [Text] {
  if @interrupted.is_empty() { @sections } else { @interrupted }
}

// The steps that were done when this run began, and aren't now.
pub fn Run.taken_back(self) -> List<Text> {
  var names = List<Text>()
  for name, standing in @earlier {
    if standing is :done and not @completed.has(name) { names.push(name) }
  }

  names
}

// The steps that earlier runs undid, and that this one hasn't announced.
pub fn Run.passed_over(self) -> List<Text> {
  @earlier.filter_map((name, standing) => if standing is :undone and not @steps.has(name) {
    name
  } else {
    none
  })
}
