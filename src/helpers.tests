import ./protocol { Answer, NonNegative }
import ./run { Run }

// Answers a line that the command sends at this time.
pub fn say(edit run: Run, now: NonNegative, line: Str) -> Answer {
  run.answer(protocol.parse(line) catch e { panic("{e.explanation}") }, now)
}
