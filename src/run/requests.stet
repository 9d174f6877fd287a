// Answers the command's requests.
part of run

// A request that breaks the protocol.
pub type Mistake =
  | unreadable(Unreadable)
  | overlapping_step(name: Text, running: Text)
  | repeated_step(Text)
  | not_running(Text)
  | not_innermost(Text)
  | not_listening
  | listed_twice(Text)
  | plan_in_step(section: Text, running: Text)
  | plan_in_plan(section: Text, outer: Text)
  | off_plan(name: Text, section: Text, Departure)
  | half_done(Text)

pub fn Run.answer(edit self, request: Request, now: NonNegative) -> Answer {
  // A step is admitted only if its corrected times fit the rest of the window.
  claim if request is :step(step) and result is :go { fits(old self, step, now) }

  // So even by the command's own figures, it can be finished and undone in time.
  claim if request is :step(step) and result is :go {
    now.micros() + step.estimate.micros() + step.rollback.micros() <= @window.micros()
  }

  // A new step that fits is admitted, unless the run is stopping or is busy with another, or a
  // planned section's rules keep it out.
  claim if request is :step(step)
      and fits(old self, step, now)
      and is_ready_for(old self, step, now) {
    result is :go
  }

  // A planned section is entered only if there's time to finish all of it and then undo all of it.
  claim if request is :plan(_, steps) and result is :go {
    section_fits(old self, steps, now)
      and @plan is some(plan)
      and plan.steps == steps
      and plan.depth == old @sections.size
  }

  // So even by the command's own figures, backing out from its very end wouldn't overrun.
  claim if request is :plan(_, steps) and result is :go {
    now.micros() + time_to_finish(steps, @completed) + time_to_undo(steps) <= @window.micros()
  }

  // No other section is held to a list.
  claim if old @plan is none and @plan is not none { request is :plan(_, _) and result is :go }

  // A proper list is skipped just if it's all complete. Otherwise it's admitted if it fits.
  claim if request is :plan(_, steps) {
    (result is :skip) == (is_ready_for_list(old self, steps) and are_complete(self, steps))
  }

  claim if request is :plan(_, steps) {
    (result is :go)
      == (is_ready_for_list(old self, steps)
        and not are_complete(self, steps)
        and not (old self).is_halted()
        and section_fits(old self, steps, now))
  }

  // Inside, a step is admitted only as listed and in its turn, and only while the section fits or
  // going on is the shorter way out.
  claim if request is :step(step) and result is :go and old @plan is some(plan) {
    is_in_turn(old self, plan.steps, step) and may_go_on(old self, plan.steps, now)
  }

  // The section can be left just when it's not half done.
  claim if request is :leave(name)
      and old @plan is some(plan)
      and old @sections.size == plan.depth + 1 {
    (result is :ok) == ((old @sections).last() == name and is_all_or_nothing(old self, plan.steps))
  }

  // A step is skipped only if it's complete, and is never admitted again while it is.
  claim if request is :step(step) and result is :skip { (old @completed).has(step.name) }
  claim if request is :step(step) and result is :go { not (old @completed).has(step.name) }

  // A step is complete from its own accepted `done` until its `undone`, and no other is affected.
  claim every name: Text {
    @completed.has(name) == match request {
      :done(ended) if result is :ok and ended == name => true
      :undone(ended) if ended == name => false
      else => (old @completed).has(name)
    }
  }

  // A rollback stays on record until its step is admitted again.
  claim every name, progress in old @steps {
    if progress is :undone and not is_running(self, name) { @steps.get(name) == :undone }
  }

  // Only the step in progress can be done. That's the last one admitted, until it's ended.
  claim if request is :done(name) { (result is :ok) == is_running(old self, name) }
  claim if request is :undone(name) {
    (result is :ok) == (is_running(old self, name) or (old @completed).has(name))
  }

  claim match request {
    :step(step) if result is :go =>
      @current is some(current) and current.step == step and current.started == now
    :done(name) | :undone(name) if is_running(old self, name) => @current is none
    else => @current == old @current
  }

  // Each finished step adds its estimate and its real time to the pace. One that's undone counts
  // only if it outlasted its corrected estimate and rollback time together, and nothing else
  // counts.
  claim match (request, old @current) {
    (:done(name), some(current)) if name == current.step.name =>
      has_added(@pace, old @pace, current.step.estimate, now - current.started)
    (:undone(name), some(current)) if name == current.step.name => {
      allowed = current.step.estimate + current.step.rollback
      took = now - current.started
      if allows_for(old @pace, allowed, took.micros() - 1) {
        has_added(@pace, old @pace, allowed, took)
      } else {
        @pace == old @pace
      }
    }
    else => @pace == old @pace
  }

  // Only finished work can show that the command is quicker than it seemed. That leaves out a total
  // of 36,000 years, where a Duration stops growing.
  claim if request is not :done(_) and @pace.taken.micros() < (1 << 60) {
    is_no_quicker(@pace, old @pace)
  }

  // Each step goes on record in the order announced, until a mistake puts that order in doubt.
  claim if request is :step(step) and not (old @steps).has(step.name) and @mistake is none {
    @steps.keys() == (old @steps).keys() + [step.name]
  } else if request is :plan(_, steps) and @mistake is none {
    @steps.keys() == (old @steps).keys() + new_names(old @steps, steps)
  } else {
    @steps.keys() == (old @steps).keys()
  }

  // No step follows one that was refused.
  claim if request is :step(_) | :plan(_, _) and result is :stop { @is_halted() }
  claim if request is :step(_) | :plan(_, _) and (old self).is_halted() { result is not :go }

  // A section is open from the answer that lets the command in, until the command leaves it.
  claim match request {
    :enter(name) | :plan(name, _) if result is :go => @sections == old @sections + [name]
    :leave(name) if result is :ok => old @sections == @sections + [name]
    else => @sections == old @sections
  }

  // A signal that's on its way can't land inside a section.
  claim if request is :enter(_) and old @is_signaled { result is :stop }
  claim if request is :plan(_, _) and old @is_signaled { result is not :go }

  // No outermost section starts once the deadline has come.
  claim if request is :enter(_) and old @sections.size == 0 and now >= (old self).deadline() {
    result is :stop
  }

  // A refusal isn't a request to stop. Only the deadline, if it has come, can make one here.
  claim if now < (old self).deadline() { @stop_request == old @stop_request }

  // A stop that was deferred lets no new work start at a safe point.
  claim if old @stop_request is not none and old @sections.size == 0 { result is not :go }

  match request {
    :step(step) => @start_step(step, now)
    :done(name) => @finish_step(name, now)
    :undone(name) => @undo_step(name, now)
    :enter(name) => @enter(name, now)
    :plan(name, steps) => @enter_planned(name, steps, now)
    :leave(name) => @leave(name)
  }
}

// Notes a mistake, after which the command can't be trusted with new work.
pub fn Run.reject(edit self, take mistake: Mistake) -> Answer {
  if @mistake is none { @mistake = mistake }
  :stop
}

fn Run.start_step(edit self, step: Step, now: NonNegative) -> Answer {
  // A mistake may have lost a step, so recording a later one could move the resume point past it.
  if @mistake is not none { return :stop }
  if @mistake_in_starting(step) is some(mistake) { return @reject(mistake) }
  if @completed.has(step.name) { return @skip(step) }
  if @is_halted() { return @refuse(step) }

  reserve = @fit_step(step, now) catch shortfall {
    @shortfall = shortfall
    return @refuse(step)
  }

  @steps[step.name] = :running
  @current = Current { step, started: now, reserve }
  :go
}

fn Run.mistake_in_starting(self, step: Step) -> Mistake? {
  if @current is some(current) { return :overlapping_step(step.name, current.step.name) }
  plan = try @plan
  departure = try plan.departure(step)
  :off_plan(step.name, plan.section, departure)
}

// If this run has seen the name before, two steps share it, and skipping would lose one of them.
fn Run.skip(edit self, step: Step) -> Answer {
  proved require @completed.has(step.name)

  is_only_listed = if edit @plan is some(plan) { plan.take_skip(step.name) } else { false }
  if @steps.has(step.name) and not is_only_listed { return @reject(:repeated_step(step.name)) }

  @steps[step.name] = :skipped
  :skip
}

fn Run.refuse(edit self, step: Step) -> Answer {
  proved require @current is none and not @completed.has(step.name)

  @steps[step.name] = @unless_undone(step.name, :refused)
  :stop
}

// A step that this run has undone goes on showing that, whichever run had done it.
fn Run.unless_undone(self, name: Str, progress: Progress) -> Progress {
  if @steps.get(name) == :undone or @earlier.get(name) == :done { :undone } else { progress }
}

fn Run.finish_step(edit self, name: Str, now: NonNegative) -> Answer {
  current = @end_step(name) else return @reject(:not_running(name))
  took = now - current.started
  @pace.record(current.step.estimate, took)
  @steps[name] = :done(current.step.estimate, took)
  @completed.add(name)
  if edit @plan is some(plan) { plan.record_done(name) }
  :ok
}

// A completed step can be undone too, as when the command backs out of a transaction.
fn Run.undo_step(edit self, name: Str, now: NonNegative) -> Answer {
  if @end_step(name) is some(current) {
    // How far it got isn't known, so its time only shows the pace if it's more than a whole step
    // and its rollback should have taken at the pace so far.
    estimate = current.step.estimate + current.step.rollback
    took = now - current.started
    if @pace.correct(estimate) is some(expected) and took > expected {
      @pace.record(estimate, took)
    }
  } else if @completed.has(name) {
    _ = @completed.swap_remove(name)
    if edit @plan is some(plan) { plan.record_undone(name) }
  } else {
    return @reject(:not_running(name))
  }

  // Only an announcement shows where a step comes, since steps tend to be undone in reverse.
  if @steps.has(name) { @steps[name] = :undone }
  :ok
}

// Removes the step in progress, if it has this name.
fn Run.end_step(edit self, name: Str) -> Current? {
  if @current is some(current) and current.step.name == name { @current.take() } else { none }
}

fn Run.enter(edit self, name: Str, now: NonNegative) -> Answer {
  @check_deadline(now)

  // A command that's already in a section may need an inner one to get out again.
  if @is_signaled or (@is_halted() and not @is_protected()) { return :stop }
  @sections.push(name)
  :go
}

fn Run.enter_planned(edit self, name: Str, steps: [Step], now: NonNegative) -> Answer {
  // As for a step, recording these after a mistake could move the resume point too far.
  if @mistake is not none { return :stop }
  if @current is some(current) { return @reject(:plan_in_step(name, current.step.name)) }
  if @plan is some(outer) { return @reject(:plan_in_plan(name, outer.section)) }
  if steps.first_where(step => @steps.has(step.name) and @completed.has(step.name)) is some(step) {
    return @reject(:repeated_step(step.name))
  }

  plan = Plan.new(name, @sections.size, steps, @completed) catch twice {
    return @reject(:listed_twice(twice.name))
  }

  @announce(steps)
  if steps.all(step => @completed.has(step.name)) { return :skip }
  if @is_halted() { return :stop }
  @fit_section(plan, now) catch shortfall {
    @shortfall = shortfall
    return :stop
  }

  @sections.push(name)
  @plan = plan
  :go
}

fn Run.announce(edit self, steps: [Step]) {
  proved require @current is none and have_own_names(steps)
  claim identical(self, Run { ..old self, steps: @steps })
  claim @steps.keys() == (old @steps).keys() + new_names(old @steps, steps)
  claim every name, progress in old @steps {
    if progress is :undone { @steps.get(name) == :undone }
  }

  for at, step in steps {
    invariant identical(self, Run { ..old self, steps: @steps })
    invariant @steps.keys() == (old @steps).keys() + new_names(old @steps, steps[..at])
    invariant every later in steps[at..] { @steps.has(later.name) == (old @steps).has(later.name) }
    invariant every name, progress in old @steps {
      if progress is :undone { @steps.get(name) == :undone }
    }

    @steps[step.name] = if @completed.has(step.name) {
      :skipped
    } else {
      @unless_undone(step.name, :listed)
    }
  }
}

// A wrong name closes nothing, since the command may be deeper in than it thinks.
fn Run.leave(edit self, name: Str) -> Answer {
  if @sections.last() != name { return @reject(:not_innermost(name)) }
  if @plan is some(plan) and plan.depth == @sections.size - 1 {
    if @current is not none or not plan.is_all_or_none() { return @reject(:half_done(name)) }
    @plan = none
  }

  // A stop that `request_stop` had to leave waiting reaches its safe point here, so the command's
  // time goes by the step that's running now.
  if @sections.size == 1 and @stop_request is not none { @countdown.set_time(@reserve()) }
  _ = @sections.pop()
  :ok
}
