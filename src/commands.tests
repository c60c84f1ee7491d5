import exec { FakeChildren, FakeExec, FakeStreams, Script, Scripts }
import sim
import system { Disks, FakeDisk, FakeLog }
import unix { Children, FakeProcess, Process }

with Fs, Disk, Disks = FakeDisk.new(),
  Exec, Scripts = FakeExec.new(),
  Children = FakeChildren.new(),
  Process, ProcessControl = FakeProcess.new(),
  Net = FakeStreams.new(),
  Log = FakeLog.new()

test "a command's exit is noted and logged once" {
  Exec.register("sh", Script { steps: [:sleep(1s)], code: 3 })
  var commands = Commands.new()
  commands.start(0, "restart db")
  commands.collect_exits()
  expect Exec.calls == [["sh", "-c", "exec >&2; restart db"]]
  expect commands.status(0) == :running and commands.status(1) is none

  _ = tasks.sleep(2s)
  commands.collect_exits()
  commands.collect_exits()
  expect commands.status(0) == :exited(3)
  expect Log.lines == ["warn: command exited with code 3 step=1"]
}

test "stopping one command leaves the others running" {
  ignores_signals = each(false, true)
  Exec.register("sh", Script { steps: [:sleep(1h)], ignores_signals })
  var commands = Commands.new()
  commands.start(0, "serve")
  commands.start(1, "hang")
  commands.stop(1)
  commands.collect_exits()
  expect commands.status(0) == :running
  expect commands.status(1) == :killed(if ignores_signals { 9 } else { 15 })
}

test "what outlives the shell has until 5 s after SIGTERM, and is then killed" {
  sim.set_max_delay(0ms)
  Exec.register("sh", Script { steps: [:sleep(1h)] })
  var commands = Commands.new()
  commands.start(0, "hang; true")
  group = Exec.pid(commands.started[0].child)
  ProcessControl.live_pids.push(group)
  lifetime = each(1s, 4900ms, 1h)
  start = Clock.monotonic()
  tasks.cancel_when(
    () => { commands.stop(0) },
    () => {
      _ = tasks.sleep(lifetime - 1ms)
      ProcessControl.live_pids.clear()
      _ = tasks.sleep(forever)
    },
  )

  expect Clock.monotonic() - start == min(lifetime, 5s)
  expect (ProcessControl.signal_group(group, :kill) called) == (lifetime > 5s)
}

test "a missing shell is reported" {
  var commands = Commands.new()
  expect commands.start(0, "true") fails CannotStart { .. }
}

test "a command that's lost track of counts as failed" {
  Exec.register("sh", Script {})
  var commands = Commands.new()
  commands.start(0, "true")
  _ = tasks.sleep(1s)
  Exec.wait.answer_next(:closed)
  commands.collect_exits()
  expect commands.status(0) is some(status) and status == :unknown and status.is_failure()
}
