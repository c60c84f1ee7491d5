// The steps' commands. One may be the very service that the checklist restarts, so it has to be
// able to outlive this program. That rules out std/children, which kills what it holds when we
// exit.
import exec
import logging
import system
import tasks
import unix { ProcessControl }

// How long a command has to clean up, between SIGTERM and SIGKILL.
pub const stop_grace = 5s

const group_poll_interval = 20ms

pub type Commands { started: List<Started> = [] }

type Started { index: Size, child: exec.ChildId, status: Status = :running }

pub type Status = running | exited(Int) | killed(Int) | unknown

Status is Shown {
  fn text(self) -> LogLine {
    match self {
      :running => "is still running"
      :exited(code) => "exited with code {code}"
      :killed(signal) => "was killed by signal {signal}"
      :unknown => "was lost track of"
    }
  }
}

pub fn Status.is_failure(self) -> Bool { self is not (:running | :exited(0)) }

pub data CannotStart { reason: LogLine }

pub fn Commands.new() -> Commands { Commands {} }

// Starts the command of the step at `index`.
pub fn Commands.start(edit self, index: Size, line: Str) {
  // It starts one shell, for this line, and fails unless that did start.
  claim exec.start_detached.calls.size == 1
  claim before exec.start_detached(command, _) {
    command == exec.any_program("sh", ["-c", "exec >&2; {line}"])
  }

  claim succeeds == (exec.start_detached returned :started(_))
  claim every exec.start_detached(_, _) returned outcome {
    outcome is not :started(child) or @started == old @started + [Started { index, child }]
  }

  // Its output goes straight to our standard error, since standard output is kept for the results
  // and a pipe would break when we exit.
  command = exec.any_program("sh", ["-c", "exec >&2; {line}"])

  // Ctrl-C mustn't reach the services that earlier steps started.
  match exec.start_detached(command, exec.Start { error: :inherit, group: :new_session }) {
    :started(child) => @started.push(Started { index, child })
    :not_runnable => fail CannotStart { reason: "sh isn't a program" }
    :failed(cause) => fail CannotStart { reason: "{cause}" }
  }
}

// Returns none if the step's command hasn't been started.
pub fn Commands.status(self, index: Size) -> Status? {
  claim (result is none) == every command in @started { command.index != index }
  claim result is none
    or any command in @started { command.index == index and result == command.status }

  @started.first_where(command => command.index == index)?.status
}

// Notes and logs the exits since the last call, without waiting.
pub fn Commands.collect_exits(edit self) {
  for edit command in @started {
    if command.status is :running and Exec.has_ended(command.child) {
      command.note_end(tasks.uncanceled(stop_grace, () => exec.wait_for_end(command.child)))
    }
  }
}

// Ends the step's command and its process group, if it's still running. This works after Ctrl-C
// too.
pub fn Commands.stop(edit self, index: Size) {
  claim before Exec.signal(child, _, _) {
    any command in old @started { command.index == index and command.child == child }
  }

  claim before ProcessControl.signal_group(group, _) {
    last Exec.pid(child) returned pid
      and pid == group
      and any command in old @started { command.index == index and command.child == child }
  }

  // It doesn't return until the command's whole group has gone, or has been sent SIGKILL.
  claim every command in old @started {
    if command.index == index and command.status is :running { has_ended_group(command.child) }
  }

  for edit command in @started {
    if command.index != index or command.status is not :running { continue }

    group = Exec.pid(command.child)
    deadline = Clock.monotonic() + stop_grace

    // `exec.stop` would kill the rest of the group as soon as the shell exits, which it does at
    // once, and so cut short their cleanup.
    var end = signal_and_wait(command.child, :term)
    if end is :timed_out {
      end = signal_and_wait(command.child, :kill)
    } else {
      end_group(group, deadline)
    }

    command.note_end(end)
  }
}

spec fn has_ended_group(child: exec.ChildId) -> Bool {
  Exec.signal(child, :kill, true) called
    or any Exec.pid(leader) returned group {
      leader == child
        and (ProcessControl.signal_group(group, _) returned :failed(:missing)
          or ProcessControl.signal_group(group, :kill) called)
    }
}

fn signal_and_wait(child: exec.ChildId, signal: unix.SignalKind) -> exec.StopResult {
  // If the signal can't be sent, the wait times out and that's reported.
  _ = Exec.signal(child, signal, group: true)
  tasks.uncanceled(stop_grace, () => exec.wait_for_end(child))
}

// Waits for the processes that have outlived their shell, and kills those left at `deadline`.
fn end_group(group: Int, deadline: MonotonicTime) {
  tasks.uncanceled(deadline - Clock.monotonic(), () => {
    // SIGCONT shows whether there are any, and lets one that's paused act on its SIGTERM.
    while ProcessControl.signal_group(group, :cont) is not :failed(:missing) {
      if tasks.sleep(group_poll_interval) is :woke { continue }

      _ = ProcessControl.signal_group(group, :kill)
      logging.log(:warn, "command's processes outlasted SIGTERM", numbers: [("group", group)])
      return
    }
  })
}

pub fn Commands.log_still_running(self) {
  for command in @started {
    if command.status is not :running { continue }
    numbers: [(LogLine, Int)] = [("step", command.index + 1), ("pid", Exec.pid(command.child))]
    logging.log(:info, "command left running", numbers: numbers)
  }
}

fn Started.note_end(edit self, end: exec.StopResult) {
  // Any other end is a failure.
  claim (@status is :running | :exited(0)) == (end is :exited(0))
  claim @status is not :running

  @status = match end {
    :exited(code) => :exited(code)
    :killed(signal) => :killed(signal)
    :gone | :timed_out => :unknown
  }

  level: logging.Level = if @status.is_failure() { :warn } else { :info }
  logging.log(level, "command {@status}", numbers: [("step", @index + 1)])
}
