// Runs the steps in order, until one doesn't pass.
import io
import logging
import tasks
import ./commands { CannotStart, Commands }
import ./logs { Logs }
import ./outcome { Outcome }
import ./runbook { Step }
import ./same_file { refuse_same_file }

// How long a command has to exit after its line has come, so that a failure just after still stops
// the checklist. One that takes longer may be the service itself, and is left running.
const exit_grace = 1s

// How long to go on reading a backlog once the time is up. Its lines may have been written in time.
const catch_up_grace = 1s

// The pause before each command. File times advance in ticks of up to 10 ms, and a log that's
// rewritten with the same bytes only shows it by a new time.
const file_clock_tick = 20ms

type Runner { logs: Logs, commands: Commands }

// Prints each step's result, and returns whether they all passed.
pub fn run(steps: [Step]) -> Bool {
  claim before Commands.start(_, index, _) {
    index == 0 or Runner.wait_for_line(index: index - 1) returned :matched(_, _)
  }

  claim before Commands.start(_, _, _) { Runner.wait_for_line never returned :timed_out }

  // No command starts unless the logs were found to be different files, and none if it's refused.
  claim before Commands.start(_, _, _) { refuse_same_file(steps: steps) returned _ }
  claim if fails { Commands.start never called }

  // No command starts after a failure or a signal, even one that came after the step's line.
  claim before Commands.start(_, _, _) { is_unhindered() }

  // A step only begins once the one before it has passed. It begins once, and as it was written.
  claim before Runner.run_step(_, index, step) {
    (index == 0 or has_passed(steps, index - 1))
      and Runner.run_step(index: index) never called
      and steps.get(index) == step
  }

  claim never uses Logs.begin_step except [Runner.run_step]

  // No command runs twice, or in place of another.
  claim before Commands.start(_, index, line) {
    Commands.start(index: index) never called
      and index < steps.size
      and line == steps[index].command
  }

  // A service that an earlier step started is never stopped.
  claim before Commands.stop(_, index) {
    Runner.run_step(index: index) never returned :matched(_, _)
  }

  // Success is never reported while a step is still owed its line.
  claim if succeeds and result {
    every index in 0..steps.size { Runner.wait_for_line(index: index) returned :matched(_, _) }
  }

  // Nor is it reported after a failure or a signal.
  claim if succeeds and result { is_unhindered() }

  // Failure is only reported if a step was tried, and didn't pass.
  claim if succeeds {
    result == every Runner.run_step(_, _, _) returned outcome { outcome is :matched(_, _) }
  }

  var runner = Runner { logs: Logs.new(steps), commands: Commands.new() }
  var is_passing = true
  for index, step in steps {
    // The logs are still those of these steps, and no later step's command has started.
    invariant runner.logs.groups.steps == steps
    invariant every later in index..steps.size { Commands.start(index: later) never called }
    invariant if is_passing { index == 0 or has_passed(steps, index - 1) }
    invariant if is_passing {
      is_unhindered() and Runner.wait_for_line never returned :timed_out
    }

    invariant if is_passing {
      every earlier in 0..index { Runner.wait_for_line(index: earlier) returned :matched(_, _) }
    }

    outcome: Outcome = if is_passing { runner.run_step(index, step) } else { :skipped }
    if outcome is not :matched(_, _) {
      is_passing = false
      runner.commands.stop(index)
    }

    Console.print("[{index + 1}/{steps.size}] {outcome.describe(step)}")
  }

  runner.commands.collect_exits()
  runner.commands.log_still_running()
  is_passing
}

spec fn is_unhindered() -> Bool {
  Runner.obstacle never returned some(_) and is_interrupted never returned true
}

// The step got its own line, and its command hadn't failed by the end of the step.
spec fn has_passed(steps: [Step], index: Int) -> Bool {
  any Runner.run_step(runner, at, _) returned :matched(line, _) {
    at == index and runner.logs.groups.steps == steps and runner.has_passed(at, line)
  }
}

spec fn Runner.has_passed(self, index: Size, line: [u8]) -> Bool {
  @logs.match_for(index) == line
    and index < @logs.groups.steps.size
    and line.contains(@logs.groups.steps[index].expected)
    and @commands.status(index) is some(:running | :exited(0))
}

spec fn went_smoothly(index: Size) -> Bool {
  is_unhindered()
    and Runner.wait_for_line(index: index) returned :matched(_, _)
    and Runner.wait_for_line never returned :timed_out
}

fn Runner.run_step(edit self, index: Size, step: Step) -> Outcome {
  claim @logs.groups.steps == old @logs.groups.steps
  claim if result is :matched(line, _) { @has_passed(index, line) and went_smoothly(index) }

  // Beginning another step's watch, or this one's again, would skip lines that are still needed.
  claim before Logs.begin_step(_, begun) { begun == index and Logs.begin_step never called }

  logging.log(:info, "step started", [("name", "{step.name}")], [("step", index + 1)])
  @attempt_step(index, step) catch e {
    if is_interrupted() { return :interrupted }
    match e {
      CannotStart(failure) => :cannot_start(failure.reason)
      io.Error(failure) => :unreadable_log(failure)
    }
  }
}

fn Runner.attempt_step(edit self, index: Size, step: Step) -> Outcome {
  claim @logs.groups.steps == old @logs.groups.steps
  claim if succeeds and result is :matched(line, _) { @has_passed(index, line) }
  claim if succeeds and result is :matched(_, _) { went_smoothly(index) }

  // The watch has to be in place before the command can write anything.
  claim before Commands.start(_, _, _) { Logs.begin_step(index: index) returned _ }
  claim before Runner.wait_for_line(_, _, timeout) {
    Commands.start returned _ and timeout == step.timeout
  }

  // Nothing is read between the start of the command and the start of its wait. So a line that the
  // wait begins with was written before the command, and the result is the one that the wait gave.
  claim before Runner.wait_for_line(_, _, _) {
    after Commands.start(_, _, _) returned _ { Logs.examine never called }
  }

  claim if succeeds and result is :matched(_, timing) {
    last Runner.wait_for_line returned :matched(_, waited) and waited == timing
  }

  // A signal is looked for after the pause, just before the command starts.
  claim before Commands.start(_, _, _) {
    after Runner.follow_until(_, _, _) returned _ { is_interrupted returned false }
  }

  // After the match, the command gets its time to fail. Then it, and a signal, are checked again.
  claim if succeeds and result is :matched(_, _) {
    (after Runner.wait_for_line(_, _, _) returned _ {
      Runner.follow_until(limit: exit_grace) returned _
    }) and after Runner.follow_until(_, _, _) returned _ { is_interrupted returned false }
  }

  @logs.begin_step(index)
  @follow_until(file_clock_tick, _ => false)
  if is_interrupted() { return :interrupted }

  @commands.start(index, step.command)
  outcome = @wait_for_line(index, step.timeout)
  if outcome is not :matched(_, _) { return outcome }

  @follow_until(exit_grace, runner => runner.commands.status(index) != :running)
  @obstacle(index) else outcome
}

fn Runner.wait_for_line(edit self, index: Size, timeout: Duration) -> Outcome {
  claim if succeeds and result is :matched(line, _) { @logs.match_for(index) == line }
  claim if succeeds and result is :timed_out { @logs.match_for(index) is none }
  claim if succeeds and result is :matched(_, _) { is_unhindered() }

  // A line is only said to have come before the command if it had been read by then, and always is.
  claim if succeeds and result is :matched(line, timing) {
    (timing is :before_command) == (old @logs.match_for(index) == line)
  }

  was_read = @logs.match_for(index) is not none
  start = Clock.monotonic()
  @follow_until(timeout, runner => {
    runner.logs.match_for(index) is not none or runner.obstacle(index) is not none
  })

  if @obstacle(index) is some(obstacle) { return obstacle }
  line = @logs.match_for(index) else {
    logging.log(:error, "wait timed out", numbers: [("step", index + 1)])
    return :timed_out
  }

  logging.log(:info, "wait matched", numbers: [("step", index + 1)])
  :matched(line, if was_read { :before_command } else { :after(Clock.monotonic() - start) })
}

// What stops a step, whether or not its line has come.
fn Runner.obstacle(self, index: Size) -> Outcome? {
  if is_interrupted() { return :interrupted }
  status = try @commands.status(index)
  if status.is_failure() { :command_failed(status) } else { none }
}

// A signal cancels the task. Claims can name this function, and can't name the one that it calls.
fn is_interrupted() -> Bool { tasks.is_canceled() }

// Follows the logs and the commands until `is_done`, the time limit or a cancel.
fn Runner.follow_until(edit self, limit: Duration, is_done: fn(Runner) -> Bool) {
  claim @logs.keeps_matches_of(old @logs)
  claim every index: Size {
    (@commands.status(index) is none) == (old @commands.status(index) is none)
  }

  deadline = Clock.monotonic() + limit
  var catch_up_deadline: MonotonicTime? = none
  while tasks.yield_now() {
    invariant @logs.keeps_matches_of(old @logs)

    // The time is read first, so that the last look at the logs begins after the deadline.
    now = Clock.monotonic()
    @commands.collect_exits()
    progress = @logs.examine()
    if is_done(self) { return }

    if now >= deadline {
      cutoff = catch_up_deadline else (now + catch_up_grace)
      if progress is not :behind or now >= cutoff { return }
      catch_up_deadline = cutoff
    } else if progress is :idle {
      @logs.wait_for_change(deadline - now)
    }
  }
}
