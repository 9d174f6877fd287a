// Corrects the command's estimates by how long its steps have really taken.
import ./protocol { NonNegative }

// Totals over the steps so far. Using totals lets a long step count for more than a short one,
// whose time is mostly noise.
pub data Pace { estimated: NonNegative = 0s, taken: NonNegative = 0s }

pub fn Pace.record(edit self, estimate: NonNegative, took: NonNegative) {
  @estimated += estimate
  @taken += took
}

pub fn Pace.is_behind(self) -> Bool { @taken > @estimated > 0s }

// Stretches an estimate by taken / estimated, rounding up, and never shortens it. Returns none if
// that's longer than a Duration can be, and so longer than any window.
pub fn Pace.correct(self, estimate: NonNegative) -> NonNegative? {
  claim if result is some(corrected) { allows_for(self, estimate, corrected.micros()) }

  // It's no longer than it has to be.
  claim if result is some(corrected) { not allows_for(self, estimate, corrected.micros() - 1) }
  claim if result is none { not allows_for(self, estimate, 1 << 60) }

  if not @is_behind() { return estimate }
  micros = try estimate.micros().mul_div(@taken.micros(), @estimated.micros(), :ceiling)
  NonNegative.of(try Duration.checked_from_micros(micros))
}

// Corrects a total of many steps' times, which may be too long for a Duration to begin with.
pub fn Pace.correct_total(self, micros: i128) -> NonNegative? {
  require micros >= 0
  claim if result is some(corrected) {
    allows_for_total(self, micros, corrected.micros())
      and not allows_for_total(self, micros, corrected.micros() - 1)
  } else {
    not allows_for_total(self, micros, 1 << 60)
  }

  total = try Duration.checked_from_micros(try Int.of(micros))
  @correct(total)
}

// Whether this many microseconds are enough, both as estimated and at the pace so far.
pub spec fn allows_for(pace: Pace, estimate: Duration, micros: Int) -> Bool {
  micros >= estimate.micros()
    and (pace.estimated == 0s
      or micros * pace.estimated.micros() >= estimate.micros() * pace.taken.micros())
}

// The same, for a total in microseconds.
pub spec fn allows_for_total(pace: Pace, total: Int, micros: Int) -> Bool {
  micros >= total
    and (pace.estimated == 0s or micros * pace.estimated.micros() >= total * pace.taken.micros())
}

// Whether `pace` stretches estimates at least as far as `previous` did.
pub spec fn is_no_quicker(pace: Pace, previous: Pace) -> Bool {
  not previous.is_behind()
    or (pace.is_behind()
      and pace.taken.micros() * previous.estimated.micros()
        >= previous.taken.micros() * pace.estimated.micros())
}
