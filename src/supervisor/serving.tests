// Generated migrations of the steps a, b and c, over several nights with one journal. What the
// operator is told is judged by what the command has really done.
import ../outcome

with supervisor

type Name = a | b | c

type Act =
  | whole_step
  | begin_step
  | finish_step
  | undo_step
  | garble_step
  | take_back(Name, Name)
  | enter
  | leave
  | interrupt
  | override

type Acts = List<Act> where it.size <= 8
type Count = Int where 0 <= it <= 12

// Each fault comes after that many changes to the disk, so it can fall inside a write.
type Fault = disk_error(Count) | power_cut(Count)
type Ending = command_exits | wrapper_killed | power_cut
type Head = Int where 0 <= it <= 3

data Night {
  whole_steps: Head,  // come before the acts, so that most nights have work to lose
  acts: Acts,
  fault: Fault? = none,
  ending: Ending = :command_exits,
  tear: Count = 0,  // chooses what a power cut loses
  // is rolled back in any section that's open when the wrapper has gone
  unheard_undo: Name? = none,
}

type Nights = List<Night> where it.size <= 4

// One night's wrapper, beside what's true of its command.
type Scene {
  run: Run,
  log: Journal?,
  fault: Fault?,
  done: Set<Name>,
  upcoming: List<Name> = Name.all,
  running: Name? = none,
  sections: List<Text> = [],
  overridden: List<Text> = [],
}

fn Scene.has_lost_power(self) -> Bool {
  @fault is some(:power_cut(_)) and @run.journal_error is not none
}

fn Scene.ask(edit self, line: Str) -> Answer? {
  if @has_lost_power() { return none }
  serve(edit @run, edit @log, line, Stopwatch.start())
  if @has_lost_power() { none } else { Job.reply.calls.last()?.args.answer }
}

fn Scene.act(edit self, act: Act) {
  if @has_lost_power() { return }
  match act {
    :whole_step => for part in [Act.begin_step, :finish_step] { @act(part) }
    :begin_step => if not @upcoming.is_empty() { @begin(@upcoming.remove(0)) }
    :finish_step => if @running.take() is some(name) {
      @done.add(name)
      _ = @ask("done {name}")
    }
    :undo_step => if @running.take() is some(name) { _ = @ask("undone {name}") }
    :garble_step => if not @upcoming.is_empty() { _ = @ask("step {@upcoming.remove(0)} soon 0s") }
    :take_back(first, second) => @take_back([first, second])
    :enter => _ = @enter()
    :leave => if @sections.pop() is some(name) { _ = @ask("leave {name}") }
    :interrupt => {
      obey(edit @run, :int)
      stop_and_count_if_safe(edit @run, Stopwatch.start())
    }
    :override => {
      obey(edit @run, :usr2)
      if @overridden.is_empty() { @overridden = @sections }
    }
  }
}

fn Scene.begin(edit self, name: Name) {
  answer = @ask("step {name} 1s 1s")
  if answer == :skip { expect @done.has(name) }
  if answer == :go {
    @running = name
    @done.retain(other => other != name)
  }
}

fn Scene.enter(edit self) -> Bool {
  name = "level-{@sections.size}"
  if @ask("enter {name}") != :go { return false }
  @sections.push(name)
  true
}

fn Scene.take_back(edit self, names: [Name]) {
  if not @enter() { return }
  for name in names {
    if @has_lost_power() or not @done.has(name) { continue }
    @done.retain(other => other != name)
    _ = @ask("undone {name}")
  }

  @act(:leave)
}

fn Scene.to_inspect(self) -> [Text] {
  if @overridden.is_empty() { @sections } else { @overridden }
}

fn position(name: Str) -> Int { Int(Name.from_name(name) else panic("it's a, b or c")) }

fn Scene.check_report(self) {
  verdict = outcome.of(@run)
  expect (verdict == :needs_inspection) == not @to_inspect().is_empty()
  if verdict == :finished {
    expect Name.all.all(name => @done.has(name) or @upcoming.has(name))
  }

  passed_over = match outcome.resume_point(@run) {
    :at(name) => position(name)
    :after(name) => position(name) + 1
    :beginning | :journal_end => 0
    :at_either(_, _) | :after_or_at(_, _) => panic("these steps always come in the same order")
  }

  expect Name.all[..passed_over].all(name => @done.has(name))
}

fn Scene.check_journal(self, history: journal.History) {
  if not @to_inspect().is_empty() { expect not history.sections.is_empty() }
  if @run.journal_error is none { expect history.sections == @to_inspect() }
  if @run.journal_error is none or history.sections.is_empty() {
    expect Name.all.all(name => history.steps.get(name.name) != :done or @done.has(name))
  }
}

// The operator inspects any unfinished section, and checks just the steps that the report names.
fn inspect(done: Set<Name>) {
  opened = journal.open("journal")
  var log = take opened.0
  if opened.1.sections.is_empty() { return }
  told = report.uninspected(opened.1)
  for name in Name.all {
    if told.contains("check: {name}, which the journal has as done") and not done.has(name) {
      log.add(Entry { undone: name.name })
    }
  }

  log.add(Entry {})
}

// Returns the steps that are really done afterward.
fn play_night(night: Night, done: Set<Name>) -> Set<Name> {
  inspect(done)
  (log, history) = journal.open("journal")
  var scene = Scene { run: Run.new(1m, history.steps), log, fault: night.fault, done }
  if night.fault is some(:disk_error(changes)) { Disk.failing_changes = [changes] }
  if night.fault is some(:power_cut(changes)) { Disk.power_loss_after = changes }

  for _ in 0..night.whole_steps { scene.act(:whole_step) }
  for act in night.acts { scene.act(act) }
  if night.ending is :command_exits and not scene.has_lost_power() {
    scene.run.record_exit(:exited(0))
    scene.check_report()
  }

  scene.log = none
  if night.ending is :power_cut or night.fault is some(:power_cut(_)) { Disk.restart(night.tear) }
  (Disk.failing_changes, Disk.power_loss_after) = ([], -1)
  scene.check_journal(journal.open("journal").1)
  if not scene.sections.is_empty() { scene.done.retain(name => night.unheard_undo != name) }
  scene.done
}

test "over several nights, no section is lost and no unfinished step is passed" (nights: Nights) {
  var done = Set<Name>()
  for night in nights { done = play_night(night, done) }
}

test "steps may be taken back in any order, over two nights" {
  var done = play_night(Night { whole_steps: 3, acts: [] }, Set())
  for _ in 0..2 {
    act = Act.take_back(each(Name.all), each(Name.all))
    done = play_night(Night { whole_steps: each(0, 3), acts: [act] }, done)
  }
}

test "a fault in any write loses no section" (ending: Ending) {
  done = play_night(Night { whole_steps: 2, acts: [] }, Set())
  changes = each(0..=12)
  fault = each(Fault.disk_error(changes), :power_cut(changes))
  _ = play_night(
    Night { whole_steps: 0, acts: [:enter, :take_back(:b, :a), :leave], fault, ending },
    done,
  )
}

test "a failed write can't come back after a power cut in a later run" {
  first = Night { whole_steps: 0, acts: [], fault: :power_cut(0), ending: :wrapper_killed }
  var done = Set<Name>()
  for night in [
    first,
    Night { ..first, acts: [:enter], fault: :disk_error(0) },
    Night { ..first, acts: [each(Act.whole_step, :take_back(:a, :a))], fault: :disk_error(0) },
    Night { ..first, acts: [:begin_step], tear: each(0..9) },
  ] {
    done = play_night(night, done)
  }
}
