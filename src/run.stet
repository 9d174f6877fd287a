// The rules of one run: what the command may do, and when it may be stopped. Nothing here touches
// the system, and every `now` is the time since the window opened.
import unix { SignalKind }
import ./blocked { BlockedSignal }
import ./countdown { Countdown }
import ./pace { Pace, allows_for, allows_for_total, is_no_quicker }
import ./plan {
  Departure, Plan, have_own_names, time_to_back_out, time_to_finish, time_to_undo, totals_agree,
}
import ./protocol { Answer, NonNegative, Positive, Request, Step, Unreadable }

pub type Progress =
  | listed  // by a planned section, and not asked for yet
  | running
  | done(estimate: Duration, took: Duration)
  | skipped
  | undone
  | refused

// How earlier runs left a step.
pub type Standing = done | undone

// The step in progress. `reserve` is its corrected rollback time.
pub data Current { step: Step, started: NonNegative, reserve: NonNegative }

// Why a step or a planned section didn't fit. The times are corrected ones, and none is longer than
// any window.
pub data Shortfall {
  name: Text,
  is_section: Bool = false,
  duration: Duration?,
  rollback: Duration?,
  left: Duration,
}

// A request that breaks the protocol.
pub type Mistake =
  | unreadable(Unreadable)
  | overlapping_step(name: Text, running: Text)
  | repeated_step(Text)
  | not_running(Text)
  | not_innermost(Text)
  | not_listening
  | listed_twice(Text)
  | plan_in_step(section: Text, running: Text)
  | plan_in_plan(section: Text, outer: Text)
  | off_plan(name: Text, section: Text, Departure)
  | half_done(Text)

pub type StopRequest =
  | signal(SignalKind)
  | blocked_signal(BlockedSignal)
  | deadline
  | emergency
  | journal_failed
  | output_lost

// How the command's own process ended: its exit code, or the number of the signal that killed it.
pub type Exit = exited(Int) | killed(Int)

pub type Run {
  pub readonly window: Positive,
  pub readonly pace: Pace = Pace {},
  // The steps in the journal when this run began, in the order that they first reached it.
  pub readonly earlier: Map<Text, Standing> = Map(),
  // Each step that this run has announced, in the order that they were first announced.
  pub readonly steps: Map<Text, Progress> = Map(),
  // The steps that are done and haven't been undone since. That includes earlier runs'.
  pub readonly completed: Set<Text> = Set(),
  pub readonly current: Current? = none,
  // The protected sections that are open, outermost first.
  pub readonly sections: List<Text> = [],
  // The one among them that's planned, if any.
  pub readonly plan: Plan? = none,
  // The sections that were open when the command died or was overridden. Leaving them afterward
  // doesn't clear this, since their work was still interrupted.
  pub readonly interrupted: List<Text> = [],
  pub readonly exit: Exit? = none,
  pub readonly stop_request: StopRequest? = none,  // only the first
  pub readonly countdown: Countdown = :off,
  pub readonly is_signaled: Bool = false,
  pub readonly is_overridden: Bool = false,
  pub readonly shortfall: Shortfall? = none,
  pub readonly mistake: Mistake? = none,  // only the first, since others tend to follow from it
  pub readonly journal_error: Text? = none,
  pub readonly has_lost_output: Bool = false,
}
  claim if @is_overridden { @is_signaled }

  // Lost output asks for a stop, and stays on record.
  claim if @has_lost_output { @stop_request is not none }
  claim every method except [record_lost_output] { @has_lost_output == old @has_lost_output }

  // A step shows as done or skipped just while it's complete.
  claim every name, progress in @steps {
    (progress is :done(_, _) | :skipped) == @completed.has(name)
  }

  // One that an earlier run did can only be refused after its rollback, which is what it shows.
  claim every name, progress in @steps {
    if progress is :refused { @earlier.get(name) != :done }
  }
  claim if @current is some(current) { @steps.get(current.step.name) == :running }

  // The time that's kept for a rollback is enough at the present pace, and no more.
  claim if @current is some(current) {
    allows_for(@pace, current.step.rollback, current.reserve.micros())
      and not allows_for(@pace, current.step.rollback, current.reserve.micros() - 1)
  }

  // A plan is an open section's, and knows which of its steps are complete.
  claim if @plan is some(plan) { plan.depth < @sections.size and plan.agrees_with(@completed) }
  claim every method except [answer, enter_planned] {
    if old @plan is none { @plan is none }
  }

  // A planned section keeps its list while it's open, and never closes half done.
  claim every method {
    if old @plan is some(was) {
      if @sections.size > was.depth {
        @plan is some(plan) and plan.steps == was.steps and plan.depth == was.depth
      } else {
        @plan is none and is_all_or_nothing(self, was.steps)
      }
    }
  }

  claim every method { @window == old @window }
  claim every method except [record_exit] { @exit == old @exit }

  // Neither a refusal nor a signal is ever forgotten.
  claim every method {
    if (old self).is_halted() { @is_halted() }
  }
  claim every method {
    if old @is_signaled { @is_signaled }
  }
  claim every method except [take_stop_signal, override] { @is_signaled == old @is_signaled }

  // A request to stop is never withdrawn.
  claim every method {
    if old @stop_request is not none { @stop_request == old @stop_request }
  }

  // The time to stop is set at the first safe point at or after the first request, to the corrected
  // rollback time of the step that's running there and `kill_after` more. It never changes.
  claim @countdown is :off
    or (@countdown is not :idle(_)) == (@stop_request is not none and @sections.size == 0)
  claim every method except [begin_count, record_kill] {
    if old @countdown is :idle(kill_after) and @countdown is :set(time) {
      rollback: Duration = if @current is some(current) { current.reserve } else { 0s }
      time == rollback + kill_after
    } else {
      @countdown == old @countdown
    }
  }

  // It isn't counted until the command has been told to stop.
  claim if @countdown is :running(_) | :killed(_, _) { @is_signaled }

  // Nothing clears the need for an inspection.
  claim every method {
    if old @interrupted.size > 0 { @interrupted == old @interrupted }
  }

  // Only a death or an override inside a section calls for one.
  claim every method except [override, record_exit, note_interruption] {
    @interrupted == old @interrupted
  }
  claim every method {
    @interrupted == old @interrupted or @interrupted == old @sections
  }

  // Only the command's own requests open and close sections.
  claim every method except [answer, enter, enter_planned, leave] { @sections == old @sections }

  // Only they start, finish and undo steps, too.
  claim every method except [answer, finish_step, undo_step] {
    identical(@completed, old @completed) and @pace == old @pace
  }
  claim every method except [answer, start_step, finish_step, undo_step, end_step] {
    @current == old @current
  }

  // No step is forgotten, or loses its place.
  claim every method { identical(@earlier, old @earlier) }
  claim every method except [answer, start_step, skip, refuse, enter_planned, announce] {
    @steps.keys() == (old @steps).keys()
  }

pub fn Run.new(
  window: Positive,
  take earlier: Map<Text, Standing> = Map(),
  kill_after: Positive? = none,
) -> Run {
  claim result.window == window and identical(result.earlier, old earlier)
  claim result.countdown == if kill_after is some(time) { :idle(time) } else { :off }
  claim result.pace.estimated == 0s and result.pace.taken == 0s
  claim result.steps.is_empty() and result.sections.is_empty() and not result.is_halted()
  claim every name: Text {
    result.completed.has(name) == ((old earlier).get(name) == :done)
  }

  var completed = Set<Text>()
  for name, standing in earlier {
    if standing is :done { completed.add(name) }
  }

  Run { window, earlier, completed, countdown: Countdown.new(kill_after) }
}

pub fn Run.is_protected(self) -> Bool { not @sections.is_empty() }

// Whether new work is refused. That's final, because later steps may depend on one that was
// refused. A stop request doesn't count inside a section, which may need more steps to end.
pub fn Run.is_halted(self) -> Bool {
  @shortfall is not none
    or @mistake is not none
    or @is_signaled
    or not @interrupted.is_empty()
    or (@stop_request is not none and not @is_protected())
}

pub fn Run.request_stop(edit self, request: StopRequest) {
  claim @stop_request is not none

  if @stop_request is not none { return }

  // This is the request's safe point, unless it has to wait for `leave`. The command's time is set
  // here, since the step that's running may end before the signal is sent.
  if not @is_protected() { @countdown.set_time(@reserve()) }
  @stop_request = request
}

// Begins the count for --kill-after, if the command has been told to stop and is at a safe point.
pub fn Run.begin_count(edit self, now: NonNegative) {
  claim if old @countdown is :set(time) and @is_signaled {
    @countdown is :running(time_up) and time_up == now + time
  } else {
    @countdown == old @countdown
  }

  if @is_signaled { @countdown.begin(now) }
}

pub fn Run.record_kill(edit self, now: NonNegative) {
  proved require @countdown is :running(_) | :killed(_, _)
  claim old @countdown is :running(time_up) | :killed(time_up, _)
    and @countdown == :killed(time_up, now)

  @countdown.record_kill(now)
}

// Whether --kill-after has cut the run short, even if the signal couldn't be sent.
pub fn Run.is_killed(self) -> Bool { @countdown is :killed(_, _) }

// A run that can't be recorded stops, since the next one wouldn't know what it had done.
pub fn Run.record_journal_error(edit self, reason: Str) {
  @journal_error = reason
  @request_stop(:journal_failed)
}

pub fn Run.record_lost_output(edit self) {
  claim @has_lost_output

  @request_stop(:output_lost)
  @has_lost_output = true
}

// The time that's kept for undoing the step in progress, if any.
fn Run.reserve(self) -> NonNegative { @current?.reserve else 0s }

// The last moment at which a stop leaves time to undo the step in progress.
pub fn Run.deadline(self) -> Duration {
  claim if @current is some(current) {
    left = @window.micros() - result.micros()
    allows_for(@pace, current.step.rollback, left)
      and not allows_for(@pace, current.step.rollback, left - 1)
  } else {
    result == @window
  }

  @window - @reserve()
}

pub fn Run.check_deadline(edit self, now: NonNegative) {
  claim if now >= (old self).deadline() { @stop_request is not none }
  claim if now < (old self).deadline() { @stop_request == old @stop_request }

  if now >= @deadline() { @request_stop(:deadline) }
}

// Whether to send the stop signal now. It's only sent once, since another could interrupt the
// rollback.
pub fn Run.take_stop_signal(edit self) -> Bool {
  claim if result {
    @sections.size == 0 and @is_signaled and not old @is_signaled
  }

  // A request waits only for as long as a section is open.
  claim if @stop_request is not none and @sections.size == 0 { result or old @is_signaled }
  claim if result { @stop_request is not none }

  if @stop_request is none or @is_protected() or @is_signaled { return false }
  @is_signaled = true
  true
}

// Records an emergency override, and returns the signal that it sends. The first lets the command
// clean up, and any other doesn't.
pub fn Run.override(edit self) -> SignalKind {
  claim @is_signaled
  claim if @sections.size > 0 { @interrupted.size > 0 }

  signal: SignalKind = if @is_overridden { :kill } else { :term }
  @request_stop(:emergency)
  @is_signaled = true
  @is_overridden = true
  @note_interruption()
  signal
}

pub fn Run.record_exit(edit self, exit: Exit) {
  claim @exit == exit
  claim if @sections.size > 0 { @interrupted.size > 0 }

  @exit = exit
  @note_interruption()
}

fn Run.note_interruption(edit self) {
  if @interrupted.is_empty() { @interrupted = @sections }
}

// The sections to inspect if the run were to end now.
pub fn Run.unfinished_sections(self) -> [Text] {
  if @interrupted.is_empty() { @sections } else { @interrupted }
}

// The steps that were done when this run began, and aren't now.
pub fn Run.taken_back(self) -> List<Text> {
  var names = List<Text>()
  for name, standing in @earlier {
    if standing is :done and not @completed.has(name) { names.push(name) }
  }

  names
}

// The steps that earlier runs undid, and that this one hasn't announced.
pub fn Run.passed_over(self) -> List<Text> {
  @earlier.filter_map((name, standing) => if standing is :undone and not @steps.has(name) {
    name
  } else {
    none
  })
}

pub fn Run.answer(edit self, request: Request, now: NonNegative) -> Answer {
  // A step is admitted only if its corrected times fit the rest of the window.
  claim if request is :step(step) and result is :go { fits(old self, step, now) }

  // So even by the command's own figures, it can be finished and undone in time.
  claim if request is :step(step) and result is :go {
    now.micros() + step.estimate.micros() + step.rollback.micros() <= @window.micros()
  }

  // A new step that fits is admitted, unless the run is stopping or is busy with another, or a
  // planned section's rules keep it out.
  claim if request is :step(step)
      and fits(old self, step, now)
      and is_ready_for(old self, step, now) {
    result is :go
  }

  // A planned section is entered only if there's time to finish all of it and then undo all of it.
  claim if request is :plan(_, steps) and result is :go {
    section_fits(old self, steps, now)
      and @plan is some(plan)
      and plan.steps == steps
      and plan.depth == old @sections.size
  }

  // So even by the command's own figures, backing out from its very end wouldn't overrun.
  claim if request is :plan(_, steps) and result is :go {
    now.micros() + time_to_finish(steps, @completed) + time_to_undo(steps) <= @window.micros()
  }

  // No other section is held to a list.
  claim if old @plan is none and @plan is not none { request is :plan(_, _) and result is :go }

  // A proper list is skipped just if it's all complete. Otherwise it's admitted if it fits.
  claim if request is :plan(_, steps) {
    (result is :skip) == (is_ready_for_list(old self, steps) and are_complete(self, steps))
  }

  claim if request is :plan(_, steps) {
    (result is :go)
      == (is_ready_for_list(old self, steps)
        and not are_complete(self, steps)
        and not (old self).is_halted()
        and section_fits(old self, steps, now))
  }

  // Inside, a step is admitted only as listed and in its turn, and only while the section fits or
  // going on is the shorter way out.
  claim if request is :step(step) and result is :go and old @plan is some(plan) {
    is_in_turn(old self, plan.steps, step) and may_go_on(old self, plan.steps, now)
  }

  // The section can be left just when it's not half done.
  claim if request is :leave(name)
      and old @plan is some(plan)
      and old @sections.size == plan.depth + 1 {
    (result is :ok) == ((old @sections).last() == name and is_all_or_nothing(old self, plan.steps))
  }

  // A step is skipped only if it's complete, and is never admitted again while it is.
  claim if request is :step(step) and result is :skip { (old @completed).has(step.name) }
  claim if request is :step(step) and result is :go { not (old @completed).has(step.name) }

  // A step is complete from its own accepted `done` until its `undone`, and no other is affected.
  claim every name: Text {
    @completed.has(name) == match request {
      :done(ended) if result is :ok and ended == name => true
      :undone(ended) if ended == name => false
      else => (old @completed).has(name)
    }
  }

  // A rollback stays on record until its step is admitted again.
  claim every name, progress in old @steps {
    if progress is :undone and not is_running(self, name) { @steps.get(name) == :undone }
  }

  // Only the step in progress can be done. That's the last one admitted, until it's ended.
  claim if request is :done(name) { (result is :ok) == is_running(old self, name) }
  claim if request is :undone(name) {
    (result is :ok) == (is_running(old self, name) or (old @completed).has(name))
  }

  claim match request {
    :step(step) if result is :go =>
      @current is some(current) and current.step == step and current.started == now
    :done(name) | :undone(name) if is_running(old self, name) => @current is none
    else => @current == old @current
  }

  // Each finished step adds its estimate and its real time to the pace. One that's undone counts
  // only if it outlasted its corrected estimate and rollback time together, and nothing else
  // counts.
  claim match (request, old @current) {
    (:done(name), some(current)) if name == current.step.name =>
      has_added(@pace, old @pace, current.step.estimate, now - current.started)
    (:undone(name), some(current)) if name == current.step.name => {
      allowed = current.step.estimate + current.step.rollback
      took = now - current.started
      if allows_for(old @pace, allowed, took.micros() - 1) {
        has_added(@pace, old @pace, allowed, took)
      } else {
        @pace == old @pace
      }
    }
    else => @pace == old @pace
  }

  // Only finished work can show that the command is quicker than it seemed. That leaves out a total
  // of 36,000 years, where a Duration stops growing.
  claim if request is not :done(_) and @pace.taken.micros() < (1 << 60) {
    is_no_quicker(@pace, old @pace)
  }

  // Each step goes on record in the order announced, until a mistake puts that order in doubt.
  claim if request is :step(step) and not (old @steps).has(step.name) and @mistake is none {
    @steps.keys() == (old @steps).keys() + [step.name]
  } else if request is :plan(_, steps) and @mistake is none {
    @steps.keys() == (old @steps).keys() + new_names(old @steps, steps)
  } else {
    @steps.keys() == (old @steps).keys()
  }

  // No step follows one that was refused.
  claim if request is :step(_) | :plan(_, _) and result is :stop { @is_halted() }
  claim if request is :step(_) | :plan(_, _) and (old self).is_halted() { result is not :go }

  // A section is open from the answer that lets the command in, until the command leaves it.
  claim match request {
    :enter(name) | :plan(name, _) if result is :go => @sections == old @sections + [name]
    :leave(name) if result is :ok => old @sections == @sections + [name]
    else => @sections == old @sections
  }

  // A signal that's on its way can't land inside a section.
  claim if request is :enter(_) and old @is_signaled { result is :stop }
  claim if request is :plan(_, _) and old @is_signaled { result is not :go }

  // No outermost section starts once the deadline has come.
  claim if request is :enter(_) and old @sections.size == 0 and now >= (old self).deadline() {
    result is :stop
  }

  // A refusal isn't a request to stop. Only the deadline, if it has come, can make one here.
  claim if now < (old self).deadline() { @stop_request == old @stop_request }

  // A stop that was deferred lets no new work start at a safe point.
  claim if old @stop_request is not none and old @sections.size == 0 { result is not :go }

  match request {
    :step(step) => @start_step(step, now)
    :done(name) => @finish_step(name, now)
    :undone(name) => @undo_step(name, now)
    :enter(name) => @enter(name, now)
    :plan(name, steps) => @enter_planned(name, steps, now)
    :leave(name) => @leave(name)
  }
}

// Whether what's left of the window can be split into enough for the step and enough to undo it.
pub spec fn fits(run: Run, step: Step, now: Duration) -> Bool {
  left = run.window.micros() - now.micros()
  any doing: Int {
    allows_for(run.pace, step.estimate, doing) and allows_for(run.pace, step.rollback, left - doing)
  }
}

spec fn has_added(pace: Pace, previous: Pace, estimate: Duration, took: Duration) -> Bool {
  pace.estimated == previous.estimated + estimate and pace.taken == previous.taken + took
}

spec fn is_running(run: Run, name: Str) -> Bool {
  run.current is some(current) and current.step.name == name
}

spec fn is_ready_for(run: Run, step: Step, now: Duration) -> Bool {
  not run.is_halted()
    and run.current is none
    and not run.completed.has(step.name)
    and if run.plan is some(plan) {
      is_in_turn(run, plan.steps, step) and may_go_on(run, plan.steps, now)
    }
}

// Whether what's left of the window can be split into enough for these steps, apart from the
// complete ones, and enough to undo them all.
spec fn section_fits(run: Run, steps: [Step], now: Duration) -> Bool {
  left = run.window.micros() - now.micros()
  any doing: Int {
    allows_for_total(run.pace, time_to_finish(steps, run.completed), doing)
      and allows_for_total(run.pace, time_to_undo(steps), left - doing)
  }
}

spec fn may_go_on(run: Run, steps: [Step], now: Duration) -> Bool {
  section_fits(run, steps, now)
    or time_to_finish(steps, run.completed) <= time_to_back_out(steps, run.completed)
}

spec fn is_in_turn(run: Run, steps: [Step], step: Step) -> Bool {
  any at, listed in steps { listed == step and are_complete(run, steps[..at]) }
}

spec fn are_complete(run: Run, steps: [Step]) -> Bool {
  every step in steps { run.completed.has(step.name) }
}

spec fn is_all_or_nothing(run: Run, steps: [Step]) -> Bool {
  run.current is none
    and (are_complete(run, steps) or every step in steps { not run.completed.has(step.name) })
}

spec fn is_ready_for_list(run: Run, steps: [Step]) -> Bool {
  run.mistake is none
    and run.current is none
    and run.plan is none
    and (every step in steps {
      not (run.steps.has(step.name) and run.completed.has(step.name))
    })
    and have_own_names(steps)
}

spec fn new_names(announced: Map<Text, Progress>, steps: [Step]) -> [Text] {
  steps.filter(step => not announced.has(step.name)).map(step => step.name)
}

// Notes a mistake, after which the command can't be trusted with new work.
pub fn Run.reject(edit self, take mistake: Mistake) -> Answer {
  if @mistake is none { @mistake = mistake }
  :stop
}

fn Run.start_step(edit self, step: Step, now: NonNegative) -> Answer {
  // A mistake may have lost a step, so recording a later one could move the resume point past it.
  if @mistake is not none { return :stop }
  if @mistake_in_starting(step) is some(mistake) { return @reject(mistake) }
  if @completed.has(step.name) { return @skip(step) }
  if @is_halted() { return @refuse(step) }

  reserve = @fit_step(step, now) catch shortfall {
    @shortfall = shortfall
    return @refuse(step)
  }

  @steps[step.name] = :running
  @current = Current { step, started: now, reserve }
  :go
}

fn Run.mistake_in_starting(self, step: Step) -> Mistake? {
  if @current is some(current) { return :overlapping_step(step.name, current.step.name) }
  plan = try @plan
  departure = try plan.departure(step)
  :off_plan(step.name, plan.section, departure)
}

// If this run has seen the name before, two steps share it, and skipping would lose one of them.
fn Run.skip(edit self, step: Step) -> Answer {
  proved require @completed.has(step.name)

  is_only_listed = if edit @plan is some(plan) { plan.take_skip(step.name) } else { false }
  if @steps.has(step.name) and not is_only_listed { return @reject(:repeated_step(step.name)) }

  @steps[step.name] = :skipped
  :skip
}

fn Run.refuse(edit self, step: Step) -> Answer {
  proved require @current is none and not @completed.has(step.name)

  @steps[step.name] = @unless_undone(step.name, :refused)
  :stop
}

// A step that this run has undone goes on showing that, whichever run had done it.
fn Run.unless_undone(self, name: Str, progress: Progress) -> Progress {
  if @steps.get(name) == :undone or @earlier.get(name) == :done { :undone } else { progress }
}

fn Run.finish_step(edit self, name: Str, now: NonNegative) -> Answer {
  current = @end_step(name) else return @reject(:not_running(name))
  took = now - current.started
  @pace.record(current.step.estimate, took)
  @steps[name] = :done(current.step.estimate, took)
  @completed.add(name)
  if edit @plan is some(plan) { plan.record_done(name) }
  :ok
}

// A completed step can be undone too, as when the command backs out of a transaction.
fn Run.undo_step(edit self, name: Str, now: NonNegative) -> Answer {
  if @end_step(name) is some(current) {
    // How far it got isn't known, so its time only shows the pace if it's more than a whole step
    // and its rollback should have taken at the pace so far.
    estimate = current.step.estimate + current.step.rollback
    took = now - current.started
    if @pace.correct(estimate) is some(expected) and took > expected {
      @pace.record(estimate, took)
    }
  } else if @completed.has(name) {
    _ = @completed.swap_remove(name)
    if edit @plan is some(plan) { plan.record_undone(name) }
  } else {
    return @reject(:not_running(name))
  }

  // Only an announcement shows where a step comes, since steps tend to be undone in reverse.
  if @steps.has(name) { @steps[name] = :undone }
  :ok
}

// Removes the step in progress, if it has this name.
fn Run.end_step(edit self, name: Str) -> Current? {
  if @current is some(current) and current.step.name == name { @current.take() } else { none }
}

fn Run.enter(edit self, name: Str, now: NonNegative) -> Answer {
  @check_deadline(now)

  // A command that's already in a section may need an inner one to get out again.
  if @is_signaled or (@is_halted() and not @is_protected()) { return :stop }
  @sections.push(name)
  :go
}

fn Run.enter_planned(edit self, name: Str, steps: [Step], now: NonNegative) -> Answer {
  // As for a step, recording these after a mistake could move the resume point too far.
  if @mistake is not none { return :stop }
  if @current is some(current) { return @reject(:plan_in_step(name, current.step.name)) }
  if @plan is some(outer) { return @reject(:plan_in_plan(name, outer.section)) }
  if steps.first_where(step => @steps.has(step.name) and @completed.has(step.name)) is some(step) {
    return @reject(:repeated_step(step.name))
  }

  plan = Plan.new(name, @sections.size, steps, @completed) catch twice {
    return @reject(:listed_twice(twice.name))
  }

  @announce(steps)
  if steps.all(step => @completed.has(step.name)) { return :skip }
  if @is_halted() { return :stop }
  @fit_section(plan, now) catch shortfall {
    @shortfall = shortfall
    return :stop
  }

  @sections.push(name)
  @plan = plan
  :go
}

fn Run.announce(edit self, steps: [Step]) {
  proved require @current is none and have_own_names(steps)
  claim identical(self, Run { ..old self, steps: @steps })
  claim @steps.keys() == (old @steps).keys() + new_names(old @steps, steps)
  claim every name, progress in old @steps {
    if progress is :undone { @steps.get(name) == :undone }
  }

  for at, step in steps {
    invariant identical(self, Run { ..old self, steps: @steps })
    invariant @steps.keys() == (old @steps).keys() + new_names(old @steps, steps[..at])
    invariant every later in steps[at..] { @steps.has(later.name) == (old @steps).has(later.name) }
    invariant every name, progress in old @steps {
      if progress is :undone { @steps.get(name) == :undone }
    }

    @steps[step.name] = if @completed.has(step.name) {
      :skipped
    } else {
      @unless_undone(step.name, :listed)
    }
  }
}

// A wrong name closes nothing, since the command may be deeper in than it thinks.
fn Run.leave(edit self, name: Str) -> Answer {
  if @sections.last() != name { return @reject(:not_innermost(name)) }
  if @plan is some(plan) and plan.depth == @sections.size - 1 {
    if @current is not none or not plan.is_all_or_none() { return @reject(:half_done(name)) }
    @plan = none
  }

  // A stop that `request_stop` had to leave waiting reaches its safe point here, so the command's
  // time goes by the step that's running now.
  if @sections.size == 1 and @stop_request is not none { @countdown.set_time(@reserve()) }
  _ = @sections.pop()
  :ok
}

// Returns the time to keep for undoing the step, or fails with a Shortfall.
fn Run.fit_step(self, step: Step, now: NonNegative) -> NonNegative {
  if @plan is some(plan) {
    proof totals_agree(plan, @completed)

    // Refusing now lets the command back out early, unless finishing would be quicker than that.
    if not plan.is_shorter_to_go_on() { @fit_section(plan, now) }
  }

  @fit(step.name, @pace.correct(step.estimate), @pace.correct(step.rollback), now)
}

// Fails with a Shortfall unless there's time to finish the section and then undo all of it.
fn Run.fit_section(self, plan: Plan, now: NonNegative) {
  proved require plan.agrees_with(@completed)
  claim succeeds == section_fits(self, plan.steps, now)

  proof totals_agree(plan, @completed)
  duration = @pace.correct_total(plan.to_finish)
  rollback = @pace.correct_total(plan.to_undo_all)
  _ = @fit(plan.section, duration, rollback, now, is_section: true)
}

// Returns the rollback time, if both of these corrected times fit what's left of the window.
fn Run.fit(
  self,
  name: Str,
  duration: NonNegative?,
  rollback: NonNegative?,
  now: NonNegative,
  is_section: Bool = false,
) -> NonNegative {
  left = @window - now
  if duration is some(doing) and rollback is some(undoing) and doing <= left - undoing {
    return undoing
  }

  fail Shortfall { name, is_section, duration, rollback, left }
}
