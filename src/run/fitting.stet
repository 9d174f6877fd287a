// Whether a step or a planned section fits what's left of the window.
part of run

// Why a step or a planned section didn't fit. The times are corrected ones, and none is longer than
// any window.
pub data Shortfall {
  name: Text,
  is_section: Bool = false,
  duration: Duration?,
  rollback: Duration?,
  left: Duration,
}

// Returns the time to keep for undoing the step, or fails with a Shortfall.
fn Run.fit_step(self, step: Step, now: NonNegative) -> NonNegative {
  if @plan is some(plan) {
    proof totals_agree(plan, @completed)

    // Refusing now lets the command back out early, unless finishing would be quicker than that.
    if not plan.is_shorter_to_go_on() { @fit_section(plan, now) }
  }

  @fit(step.name, @pace.correct(step.estimate), @pace.correct(step.rollback), now)
}

// Fails with a Shortfall unless there's time to finish the section and then undo all of it.
fn Run.fit_section(self, plan: Plan, now: NonNegative) {
  proved require plan.agrees_with(@completed)
  claim succeeds == section_fits(self, plan.steps, now)

  proof totals_agree(plan, @completed)
  duration = @pace.correct_total(plan.to_finish)
  rollback = @pace.correct_total(plan.to_undo_all)
  _ = @fit(plan.section, duration, rollback, now, is_section: true)
}

// Returns the rollback time, if both of these corrected times fit what's left of the window.
fn Run.fit(
  self,
  name: Str,
  duration: NonNegative?,
  rollback: NonNegative?,
  now: NonNegative,
  is_section: Bool = false,
) -> NonNegative {
  left = @window - now
  if duration is some(doing) and rollback is some(undoing) and doing <= left - undoing {
    return undoing
  }

  fail Shortfall { name, is_section, duration, rollback, left }
}
