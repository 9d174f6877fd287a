import ./protocol { Answer, NonNegative }
import ./run { Run, Standing }

// Answers a line that the command sends at this time.
pub fn say(edit run: Run, now: NonNegative, line: Str) -> Answer {
  run.answer(protocol.parse(line) catch e { panic("{e.explanation}") }, now)
}

// Returns a run with a window of an hour, whose command has sent these lines at the start.
pub fn run_after(lines: [Str], earlier: [(Text, Standing)] = []) -> Run {
  var run = Run.new(1h, Map.of_pairs(earlier))
  for line in lines { expect say(edit run, 0s, line) != :stop }
  run
}
