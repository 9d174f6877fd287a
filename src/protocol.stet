// The lines that the command and the wrapper exchange. The command sends one request, and waits for
// its one answer.
import time

pub type Positive = Duration where it > 0s
pub type NonNegative = Duration where it >= 0s

// A step, with the command's own idea of how long it takes to do and to undo.
pub data Step { name: Text, estimate: Positive, rollback: NonNegative }

pub type Request =
  | step(Step)              // May I start this step?
  | done(Text)              // This step is complete.
  | undone(Text)            // This step has been rolled back.
  | enter(Text)             // May I enter this protected section?
  | plan(Text, List<Step>)  // The same, to do all of these steps or none.
  | leave(Text)             // This protected section is over.

pub type Answer = go | skip | stop | ok

pub table Unreadable | explanation: Str {
  not_text           | "it isn't printable UTF-8"
  unknown            | "expected step NAME ESTIMATE ROLLBACK, or done, undone, enter or leave and a NAME"
  bad_list           | "each step that a section lists needs a NAME, an ESTIMATE and a ROLLBACK"
  bad_estimate       | "the estimate has to be a time above zero, such as 90s or 1h30m"
  bad_rollback       | "the rollback time has to be a time, such as 0s or 5m"
}

pub fn parse(line: [u8]) -> Request {
  text = line.utf8() else fail Unreadable.not_text
  words = text.words().list()
  if not words.all(is_word) { fail Unreadable.not_text }

  match words {
    ["step", name, estimate, rollback] => :step(parse_step(name, estimate, rollback))
    ["done", name] => :done(name)
    ["undone", name] => :undone(name)
    ["enter", name] => :enter(name)
    ["enter", name, _, _, ..] => :plan(name, parse_list(words[2..]))
    ["leave", name] => :leave(name)
    else => fail Unreadable.unknown
  }
}

// Names go into the report, where they mustn't be able to control the terminal.
pub fn is_word(text: Str) -> Bool {
  not text.is_empty() and not text.char_list().any(char => char == ' ' or char.is_unsafe_to_print())
}

fn parse_list(words: [Str]) -> List<Step> {
  var steps = List<Step>()
  for chunk in words.chunks(3) {
    [name, estimate, rollback] = chunk else fail Unreadable.bad_list
    steps.push(parse_step(name, estimate, rollback))
  }

  steps
}

fn parse_step(name: Str, estimate_text: Str, rollback_text: Str) -> Step {
  estimate = time.parse_duration(estimate_text) else fail Unreadable.bad_estimate
  rollback = time.parse_duration(rollback_text) else fail Unreadable.bad_rollback
  Step {
    name,
    estimate: Positive.of(estimate) else fail Unreadable.bad_estimate,
    rollback: NonNegative.of(rollback) else fail Unreadable.bad_rollback,
  }
}
