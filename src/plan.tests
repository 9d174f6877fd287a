// Planned sections, as the command and the operator see them.
import ./helpers { run_after, say }
import ./outcome
import ./protocol { Answer }
import ./report
import ./run { Run, Shortfall, Standing }

const cutover = "enter cutover copy 30m 10m swap 15m 6m"
const small = "enter cutover copy 1m 1m swap 1m 1m"

// The answers to lines that are all sent at this time, as in "go ok".
fn answers(edit run: Run, now: Duration, lines: [Str]) -> Text {
  lines.map(line => say(edit run, now, line).name).join(" ")
}

// The exit code and the report, if the command now exits with 0.
fn ending(take run: Run) -> (u8, Text) {
  run.record_exit(:exited(0))
  (outcome.of(run).exit_code, report.text(run, 0s))
}

test "a section is entered if it fits exactly, with all its rollbacks" {
  var run = Run.new(62m)
  (now, answer) = each((1m, Answer.go), (1m + 1us, Answer.stop))
  expect say(edit run, now, cutover) == answer and run.is_protected() == (answer is :go)
}

test "not fitting is as final as a refused step" {
  var run = Run.new(1h)
  expect answers(edit run, 0s, [cutover, "step vacuum 1s 0s", "enter s a 1s 0s", "enter plain"])
    == "stop stop stop stop"
  expect ending(run)
    == (
      3,
      """
        safepoint: stopped at a safe point
          refused: section cutover needs 45m0s and 16m0s to roll back, with only 1h0m0s left
          command: exited with 0
          time: 0s of 1h0m0s
          resume: at step copy
        """,
    )
}

test "the totals are corrected, and not each step's times" {
  var run = run_after(["step a 3us 0s"])
  expect say(edit run, 4us, "done a") == :ok
  expect say(edit run, 1h - 7us, "enter s b 1us 1us c 1us 1us d 1us 1us") == :stop
  expect run.shortfall
    == Shortfall { name: "s", is_section: true, duration: 4us, rollback: 4us, left: 7us }
}

test "an earlier run's step needs no time to do, but time to undo" {
  var run = Run.new(150s, Map.of_pairs([("copy", :done)]))
  expect say(edit run, 0s, small) == :stop
  expect ending(run)
    == (
      3,
      """
        safepoint: stopped at a safe point
          refused: section cutover needs 1m0s and 2m0s to roll back, with only 2m30s left
          command: exited with 0
          time: 0s of 2m30s
          skipped: 1 step done earlier
          resume: at step swap
        """,
    )
}

test "the longest times don't add up to a section that fits" {
  longest = Duration.checked_from_micros(1 << 60) else panic("it's in range")
  steps =
    List.filled_by(each(2, 8, 16), i => Step { name: "s{i}", estimate: longest, rollback: 0s })
  var run = Run.new(longest)
  expect run.answer(:plan("all", steps), 0s) == :stop
  expect ending(run).1.contains("refused: section all needs more time than any window has")
}

test "a section that earlier runs did is skipped, and doesn't open" {
  var run = Run.new(1m, Map.of_pairs([("copy", :done), ("swap", :done)]))
  expect answers(edit run, 0s, [cutover, "step vacuum 1s 0s", "done vacuum"]) == "skip go ok"
  (code, text) = ending(run)
  expect code == 0 and text.contains("skipped: 2 steps done earlier")
}

test "a stop keeps a planned section out, unless it's waiting for a section around it" {
  is_inside = each(false, true)
  var run = run_after(if is_inside { ["enter outer"] } else { [] }, earlier: [("a", :done)])
  run.request_stop(:signal(:int))
  expect say(edit run, 0s, "enter earlier a 1m 1m") == :skip
  expect (say(edit run, 0s, small) == :go) == is_inside and run.shortfall is none
}

test "listing a step announces it" {
  run = run_after(["undone swap", small, "leave cutover"], earlier: [
    ("copy", :undone),
    ("swap", :done),
  ])
  expect run.passed_over().is_empty()
    and ending(run)
      == (
        1,
        """
          safepoint: failed
            command: exited with 0
            time: 0s of 1h0m0s
            undone: swap
            resume: at step copy
          """,
      )
}

// The report's protocol error, which has to be in the last of these lines. An earlier run did
// `old`.
fn error_in(lines: [Str]) -> Text {
  var run = run_after(lines[..lines.size - 1], earlier: [("old", :done)])
  before = copy run
  expect say(edit run, 0s, lines[lines.size - 1]) == :stop
  expect run.sections == before.sections and run.steps == before.steps
  expect say(edit run, 0s, "enter later z 1s 0s") == :stop and not run.steps.has("z")
  (_, some(rest)) = ending(run).1.cut_text("protocol error: ") else return "none"
  rest.cut('\n').0
}

test error_in {
  ["enter s a 1m 0s b 1m 0s a 1m 0s"]                   => "step a was listed twice"
  ["enter s old 1m 0s old 1m 0s"]                       => "step old was listed twice"
  ["step a 1m 0s", "done a", "enter s b 1m 0s a 1m 0s"] => "step a was announced again after it was complete"
  ["step old 1m 0s", "enter s old 1m 0s"]               => "step old was announced again after it was complete"
  ["enter s old 1m 0s", "step old 1m 0s"]               => "step old was announced again after it was complete"
  ["step a 1m 0s", "enter s b 1m 0s"]                   => "section s was planned while a was running"
  ["enter s a 1m 0s", "enter plain", "enter t b 1m 0s"] => "section t was planned inside planned section s"
}

test "a section can be planned once the last has been left, but not a plain one of its name" {
  var run = run_after(["enter s a 1m 0s", "enter s", "leave s"])
  if each(false, true) {
    expect answers(edit run, 0s, ["leave s", "enter s a 2m 0s"]) == "ok go"
  } else {
    expect say(edit run, 0s, "enter t b 1m 0s") == :stop
  }
}

test "listed steps run in order, and plain sections may lie inside and around" {
  var run = Run.new(32m, Map.of_pairs([("copy", :done)]))
  expect answers(edit run, 0s, ["enter outer", cutover]) == "go go"
  if each(false, true) { expect say(edit run, 0s, "step copy 30m 10m") == :skip }
  expect answers(edit run, 0s, [
    "step swap 900s 6m", "enter views", "leave views", "done swap", "leave cutover", "leave outer",
  ]) == "go go ok ok ok ok"
  (code, text) = ending(run)
  expect code == 0 and text.contains("skipped: 1 step done earlier\n  done: swap")
}

test "a listed step that was undone may be tried again" {
  var run = run_after([small], earlier: [("copy", :done)])
  expect answers(edit run, 0s, [
    "step swap 1m 1m", "undone swap", "undone copy",
    "step copy 1m 1m", "done copy", "step swap 1m 1m", "done swap", "leave cutover",
  ]) == "go ok ok go ok go ok ok"
  expect ending(run).0 == 0
}

test "a step inside has to be as listed" {
  expect error_in([small, "step {each("old", "new")} 1m 1m"])
    .ends_with("isn't listed in section cutover")
  expect error_in([small, "step copy {each("61s 1m", "1m 0s")}"])
    == "step copy has other times than section cutover lists"
  expect error_in(["enter s old 1m 0s a 1m 0s", "step old 2m 0s"])
    == "step old has other times than section s lists"
}

test "a step inside waits for all those before it" {
  lines: List<Str> = each(
    ["step b 1m 0s"],
    ["step old 1m 0s"],
    ["step a 1m 0s", "undone a", "step b 1m 0s"],
    ["step a 1m 0s", "done a", "step b 1m 0s", "undone a", "done b", "step c 1m 0s"],
  )

  expect error_in(["enter s a 1m 0s b 1m 0s old 1m 0s c 1m 0s"] + lines)
    .ends_with("is out of order in section s, since a isn't complete")
}

test "a listed step is skipped only once, and only as an earlier run's" {
  lines: List<Str> = each(
    ["step old 1m 0s"],
    ["undone old", "step old 1m 0s", "done old"],
    ["step a 1m 0s", "done a", "leave s"],
  )

  expect error_in(["enter s old 1m 0s a 1m 0s"] + lines + ["step old 1m 0s"])
    == "step old was announced again after it was complete"
}

test "a step that's out of order doesn't move the resume point" {
  var run = run_after([small])
  expect answers(edit run, 0s, ["step swap 1m 1m", "leave cutover"]) == "stop ok"
  (code, text) = ending(run)
  expect code == 1 and text.ends_with("resume: at step copy")
}

test "a step that would fit alone is refused once its section doesn't" {
  var run = run_after(["enter cutover lock 1m 1m copy 1m 0s index 10m 10m", "step lock 1m 1m"])
  expect answers(edit run, 3m, ["done lock", "step copy 1m 0s", "undone lock", "leave cutover"])
    == "ok stop ok ok"
  expect ending(run)
    == (
      3,
      """
        safepoint: stopped at a safe point
          refused: section cutover needs 33m0s and 33m0s to roll back, with only 57m0s left
          command: exited with 0
          time: 0s of 1h0m0s
          undone: lock
          resume: at step lock
        """,
    )
}

test "time that passes between steps counts against the section" {
  var run = run_after([small, "step copy 1m 1m", "done copy", "undone copy"])
  (now, answer) = each((56m, Answer.go), (56m + 1us, Answer.stop))
  expect say(edit run, now, "step copy 1m 1m") == answer
}

test "a section goes on while that's no longer than backing out" {
  (estimate, answer) = each(("10m", Answer.go), ("10m1us", :stop))
  earlier: List<(Text, Standing)> = each([], [("copy", :done)])
  var run = run_after(["enter cutover copy 1m 10m swap {estimate} 1m"], earlier)
  if earlier.is_empty() {
    expect answers(edit run, 0s, ["step copy 1m 10m", "done copy"]) == "go ok"
  }

  expect say(edit run, 45m, "step swap {estimate} 1m") == answer
}

test "on the shorter way out, a step still has to fit alone" {
  var run = run_after(["enter cutover copy 1m 30m swap 1m 1m", "step copy 1m 30m"])
  expect answers(edit run, 21m, ["done copy", "step swap 1m 1m"]) == "ok stop"
  expect ending(run).1.contains("refused: swap needs 21m0s and 21m0s to roll back, with only 39m0s")
}

test "the shorter way out doesn't let a section be entered" {
  var run = Run.new(30m, Map.of_pairs([("copy", :done)]))
  expect say(edit run, 0s, "enter cutover copy 1m 30m swap 1m 1m") == :stop
}

test "a section can't be left half done" {
  lines: List<Str> = each(
    [small, "step copy 1m 1m"],
    [small, "step copy 1m 1m", "done copy"],
    [small, "step copy 1m 1m", "done copy", "step swap 1m 1m", "done swap", "undone copy"],
    [small, "step copy 1m 1m", "done copy", "enter cutover", "leave cutover"],
    ["enter cutover old 1m 1m swap 1m 1m"],
  )

  expect error_in(lines + ["leave cutover"]) == "section cutover was left half done"
}

test "after that, the command may back out and leave, or else needs inspection" {
  var run = run_after([small, "step copy 1m 1m", "done copy"])
  expect answers(edit run, 0s, ["leave cutover", "step swap 1m 1m"]) == "stop stop"
  expect ending(run).0 == 4
  expect answers(edit run, 0s, ["undone copy", "leave cutover"]) == "ok ok" and ending(run).0 == 1
}

test "a long list doesn't slow the requests that follow it" {
  size = 100_000
  var run = run_after(["enter all {List.filled_by(size, i => "s{i} 1ms 1ms").join(" ")}"])
  for i in 0..size {
    expect answers(edit run, 0s, ["step s{i} 1ms 1ms", "done s{i}"]) == "go ok"
  }

  for _ in 0..size {
    expect answers(edit run, 0s, ["undone s0", "step s0 1ms 1ms", "done s0"]) == "ok go ok"
  }

  expect say(edit run, 0s, "leave all") == :ok
}

// A slow model of the rules for planned sections, which goes through the whole list each time.
type Name = a | b | c | d
type Seconds = Int where 0 <= it <= 12
data Item { name: Name, estimate: Seconds, rollback: Seconds } where estimate > 0
type Items = List<Item> where 1 <= it.size <= 4

type Model {
  window: Duration,
  complete: Set<Name>,
  now: Duration = 0s,
  estimated: Duration = 0s,
  taken: Duration = 0s,
  announced: Set<Name> = Set(),
  asked: Set<Name> = Set(),  // by a `step` line, since the list
  listed: List<Item> = [],
  sections: List<Bool> = [],  // whether each is planned
  running: (Item, Duration)? = none,
  refused: Text? = none,
  is_broken: Bool = false,
}

fn Model.corrected(self, seconds: Int) -> Duration {
  if @taken <= @estimated { return seconds * 1s }
  (seconds * 1_000_000 * @taken.micros()).ceil_div(@estimated.micros()) * 1us
}

fn Model.admits(edit self, what: Str, doing: Int, undoing: Int) -> Bool {
  if @refused is none and @now + @corrected(doing) + @corrected(undoing) > @window {
    @refused = what
  }

  @refused is none
}

fn Model.to_do(self, items: [Item]) -> Int {
  items.sum(item => if @complete.has(item.name) { 0 } else { item.estimate })
}

fn Model.admits_section(edit self, items: [Item]) -> Bool {
  @admits("section s", @to_do(items), items.sum(item => item.rollback))
}

fn Model.reject(edit self) -> Answer {
  @is_broken = true
  :stop
}

fn Model.plan(edit self, items: [Item]) -> Answer {
  names = items.map(item => item.name)
  if @is_broken or @running is not none or @sections.has(true) { return @reject() }
  if Set.of(names).size < names.size { return @reject() }
  if names.any(name => @announced.has(name) and @complete.has(name)) { return @reject() }
  @announced.extend(names)
  if names.all(name => @complete.has(name)) { return :skip }
  if not @admits_section(items) { return :stop }
  (@listed, @asked) = (items, Set())
  @sections.push(true)
  :go
}

fn Model.step(edit self, item: Item) -> Answer {
  if @is_broken or @running is not none { return @reject() }
  is_inside = @sections.has(true)
  if is_inside {
    at = @listed.find(item) else return @reject()
    if @to_do(@listed[..at]) > 0 { return @reject() }
  }

  is_first = if is_inside { @asked.add(item.name) } else { @announced.add(item.name) }
  if @complete.has(item.name) {
    return if is_first { :skip } else { @reject() }
  }

  to_back_out = @listed.sum(other => if @complete.has(other.name) { other.rollback } else { 0 })
  if is_inside and @to_do(@listed) > to_back_out and not @admits_section(@listed) { return :stop }
  if not @admits(item.name.name, item.estimate, item.rollback) { return :stop }
  @running = (item, @now)
  :go
}

fn Model.end(edit self, name: Name, is_done: Bool) -> Answer {
  if @running is some((item, started)) and item.name == name {
    allowed = item.estimate + if is_done { 0 } else { item.rollback }
    if is_done or @now - started > @corrected(allowed) {
      (@estimated, @taken) = (@estimated + allowed * 1s, @taken + (@now - started))
    }

    if is_done { @complete.add(name) }
    @running = none
    return :ok
  }

  if not is_done and @complete.swap_remove(name) { :ok } else { @reject() }
}

fn Model.enter(edit self) -> Answer {
  if @sections.is_empty() and (@is_broken or @refused is not none) { return :stop }
  @sections.push(false)
  :go
}

fn Model.leave(edit self) -> Answer {
  is_planned = @sections.last() else return @reject()
  done = @listed.count(item => @complete.has(item.name))
  if is_planned and (@running is not none or 0 < done < @listed.size) { return @reject() }
  _ = @sections.pop()
  :ok
}

// Most moves keep to the list, or few runs would get far.
type Move =
  | next(took: Seconds, is_done: Bool)
  | carry_on(took: Seconds)
  | as_listed(Name)
  | back_out(Name)
  | idle(Seconds)
  | plan(Items)
  | step(Item)
  | done(Name)
  | enter
  | leave

fn Item.words(self) -> Text { "{@name} {@estimate}s {@rollback}s" }

fn play(edit model: Model, edit run: Run, move: Move) {
  (line, answer): (Text, Answer) = match move {
    :next(took, is_done) => {
      item = model.listed.first_where(item => not model.complete.has(item.name)) else return
      play(edit model, edit run, :step(item))
      if model.running is none { return }
      model.now += took * 1s
      return play(
        edit model,
        edit run,
        if is_done { :done(item.name) } else { :back_out(item.name) },
      )
    }
    :carry_on(took) => return play(edit model, edit run, :next(took, true))
    :as_listed(name) => {
      item = model.listed.first_where(item => item.name == name) else return
      return play(edit model, edit run, :step(item))
    }
    :idle(seconds) => {
      model.now += seconds * 1s
      return
    }
    :back_out(name) => ("undone {name}", model.end(name, is_done: false))
    :plan(items) => ("enter s {items.map(item => item.words()).join(" ")}", model.plan(items))
    :step(item) => ("step {item.words()}", model.step(item))
    :done(name) => ("done {name}", model.end(name, is_done: true))
    :enter => {
      // The model has no deadline, which only a plain `enter` would notice.
      if model.now >= run.deadline() { return }
      ("enter s", model.enter())
    }
    :leave => ("leave s", model.leave())
  }

  expect say(edit run, model.now, line) == answer
  expect (run.mistake is not none) == model.is_broken and run.sections.size == model.sections.size
}

type Spare = Int where -2 <= it <= 30

test "any requests get the model's answers" (
  first: Items,
  earlier: List<Name>,
  spare: Spare,
  paces: List<Seconds>,
  moves: List<Move>,
) {
  items = Map.of(first, item => (item.name, item)).values()
  window = max(items.sum(item => item.estimate + item.rollback) + spare, 1) * 1s
  var model = Model { window, complete: Set.of(earlier.first_items(2)) }
  var run = Run.new(window, Map.of(model.complete.keys(), name => ("{name}", Standing.done)))
  for move in [Move.plan(items)] + paces.first_items(3).map(took => Move.carry_on(took)) + moves {
    play(edit model, edit run, move)
  }

  (code, text) = ending(run)
  expect (code == 4) == not model.sections.is_empty()
  if code == 0 { expect model.complete.has_all(model.announced) }
  expect text.contains("refused: ") == (model.refused is not none)
  if model.refused is some(what) { expect text.contains("refused: {what} needs") }
}
