// Runs drawn checklists through the real main, while services write and rotate their logs. The
// results, and the commands that start, have to be those that README.md promises.
import clock { FakeRandom }
import exec { FakeExec, FakeStreams, Script, Scripts }
import io
import sim
import sockets { FakeSignals }
import system { Disks, FakeDisk, FakeEnv, FakeLog, FakeStdout }
import tasks
import unix { FakeWatch }
import ./main as program
import ./service { Action, Pace, Service, append }

with Env = FakeEnv { vars: Map(), arguments: ["steps"] },
  Fs, Disk, Disks, FileInfo, FileControl = FakeDisk.new(),
  Watch = FakeWatch.new(),
  Exec, Scripts = FakeExec.new(),
  Net = FakeStreams.new(),
  Signals = FakeSignals.new(),
  Random = FakeRandom.new(),
  Console, Stdout = FakeStdout.new(),
  Log = FakeLog.new()

// A step's events are over before its command is, and that ends within a second of any match. So
// each event is plainly before or after the moment when a watch begins.
const reading_time = 45ms
const command_time = 950ms
type Events = List<Event> where it.size <= 5

type LogName = a | b
type Word = x | y | xy  // Two halves of a line may spell "xy" between them.

data Event { log: LogName, action: Action, word: Word, pace: Pace }

// A step, and what happens while its command runs. If that doesn't bring its line, the line is
// written after the command has ended.
data Plan { log: LogName, has_dot: Bool, expected: Word, is_fresh: Bool, events: Events }
type Plans = List<Plan> where it.size <= 6

// What happens to one step. After `silence`, no line is written just to end its wait.
type Trouble = silence | failure

fn Plan.path(self) -> Text {
  if @has_dot { "./{@log}" } else { "{@log}" }
}

data World { services: List<Service>, watched: List<LogName> = [] }

fn World.play(edit self, events: [Event]) {
  for event in events {
    edit writer = @services[Int(event.log)]
    (writer.word, writer.pace) = (event.word.name, event.pace)
    writer.act(event.action)
    writer.pace = :stalled
  }
}

// Call this before the step begins.
fn World.prepare(edit self, plan: Plan) {
  edit writer = @services[Int(plan.log)]
  if not @watched.has(plan.log) {
    @watched.push(plan.log)
    writer.prepare_for_watch()
  } else if plan.is_fresh {
    writer.forget_finished_lines()
  }
}

// Plays a step from the start of its command, and returns its result without the time that it took.
fn World.play_step(edit self, index: Size, plan: Plan, trouble: Trouble?) -> Text {
  while Exec.calls.size <= index {
    if tasks.sleep(10ms) is not :woke { return "the command never started" }
  }

  command_end = Clock.monotonic() + command_time
  is_leftover = @services[Int(plan.log)].has_line_with(plan.expected.name)
  @play(plan.events)
  if trouble is some(:failure) { return "failed: s{index}: the command exited with code 3" }

  edit writer = @services[Int(plan.log)]
  if writer.take_line_with(plan.expected.name) is some(line) {
    return passed(index, line, is_leftover)
  }

  if trouble is some(:silence) {
    return "timed out: s{index}: no \"{plan.expected}\" in {plan.path()} after 2s"
  }

  // Neither the command's end nor an unfinished line lets the next command start.
  writer.word = plan.expected.name
  writer.act(:write_half_line)
  _ = tasks.sleep(command_end + 100ms - Clock.monotonic())
  expect Exec.calls.size == index + 1
  writer.finish_line()
  passed(index, writer.take_line_with(plan.expected.name) else panic("it was just written"))
}

fn passed(index: Size, line: Str, is_leftover: Bool = false) -> Text {
  note = if is_leftover { " (before its command)" } else { "" }
  "ok: s{index}{note}: {line.first_bytes(200)}{if line.size > 200 { "..." } else { "" }}"
}

// Returns the results of the steps that have to run.
fn play_checklist(history: [Event], plans: [Plan], trouble: (Size, Trouble)?) -> List<Text> {
  var world = World { services: LogName.all.map(log => Service { log: log.name, reading_time }) }
  world.play(history)
  append("ready", "")

  var results = List<Text>()
  for index, plan in plans {
    world.prepare(plan)
    own_trouble: Trouble? = if trouble is some((at, kind)) and at == index { kind } else { none }
    results.push(world.play_step(index, plan, own_trouble))
    if not results[index].starts_with("ok") { break }
  }

  results
}

fn without_time(line: Str) -> Text {
  if line.contains(" (before its command): ") { return line }
  (start, some(rest)) = line.cut_text(" (") else return line
  "{start}{rest.cut(')').1 else ""}"
}

fn check(history: [Event], plans: [Plan], trouble: (Size, Trouble)?) {
  sim.set_max_delay(0ms)
  for index, plan in plans {
    append("steps", "step s{index}\nrun c{index}\nwatch {plan.path()}\nexpect {plan.expected}\n")
    append("steps", if plan.is_fresh { "timeout 2s\nfresh\n" } else { "timeout 2s\n" })
    code = if trouble == (index, :failure) { 3 } else { 0 }
    Exec.register("sh", Script { steps: [:sleep(command_time)], code }, ["exec >&2; c{index}"])
  }

  (exit_code, played) = tasks.all(
    () => {
      while not io.exists("ready") { _ = tasks.sleep(100ms) }
      exit_code = program.main()
      tasks.cancel_siblings()
      exit_code
    },
    () => play_checklist(history, plans, trouble),
  )

  expected = List.filled_by(plans.size, index => {
    "[{index + 1}/{plans.size}] {played.get(index) else "skipped: s{index}"}"
  })

  expect Stdout.out.utf8_lossy().lines().map(without_time) == expected
  expect Exec.calls.map(words => words[2])
    == List.filled_by(played.size, index => "exec >&2; c{index}")
  expect exit_code == if played.all(line => line.starts_with("ok")) { 0 } else { 1 }
  expect not Log.lines.any(line => line.contains("may have been missed"))
}

test "each step ends at its own line" (
  history: List<Event>,
  first: Plan,
  second: Plan,
  rest: Plans,
) {
  set_time_limit(120s)
  check(history, [first, second] + rest, none)
}

test "a timeout or a failure skips the rest" (
  earlier: Plans,
  troubled: Plan,
  trouble: Trouble,
  later: Plans,
) {
  set_time_limit(120s)
  check([], earlier + [troubled] + later, (earlier.size, trouble))
}

test "a fresh step sees just the new lines, after any two changes before it and one during it" {
  set_time_limit(120s)
  pace = each(Pace.stalled, :finished)
  history = [Event { log: :a, action: :reopen, word: :x, pace }]
  first: [Action] = [:write_line, :write_line, each(Action.all), :write_half_line, each(Action.all)]
  second: [Action] = [each(Action.move_back, :reopen, :copy_and_truncate), :write_line]
  plans = [first, second].map(actions => Plan {
    log: :a,
    has_dot: false,
    expected: :x,
    is_fresh: true,
    events: actions.map(action => Event { log: :a, action, word: :x, pace }),
  })

  check(history, plans, none)
}

test "a long line that began before the watch counts, and is cut in the result" {
  half_line = Event { log: :a, action: :write_half_line, word: :y, pace: :stalled }
  plan = Plan { log: :a, has_dot: false, expected: :x, is_fresh: false, events: [] }
  check(List.filled(50, half_line), [plan], none)
}
