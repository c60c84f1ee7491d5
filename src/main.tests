// These tests run the real main with a fake disk, fake commands and simulated time.
import clock { FakeRandom }
import exec { FakeChildren, FakeExec, FakeStreams, Script, Scripts }
import sim
import sockets { FakeSignals }
import system { Disks, FakeDisk, FakeEnv, FakeLog, FakeStdout }
import tasks
import unix { Children, FakeProcess, FakeWatch, Process, SignalKind }
import ./service { append, rename }

with Env = FakeEnv { vars: Map(), arguments: ["steps"] },
  Fs, Disk, Disks, FileInfo, FileControl = FakeDisk.new(),
  Watch = FakeWatch.new(),
  Exec, Scripts = FakeExec.new(),
  Children = FakeChildren.new(),
  Process, ProcessControl = FakeProcess.new(),
  Net = FakeStreams.new(),
  Signals = FakeSignals.new(),
  Random = FakeRandom.new(),
  Console, Stdout = FakeStdout.new(),
  Log = FakeLog.new()

// Runs steps a, b and c, which each wait 10 s for "ready", while `service` writes the log.
fn run_beside(service: concurrent fn() fails io.Error) -> u8 {
  sim.set_max_delay(0ms)
  for name in ["a", "b", "c"] {
    append("steps", "step {name}\nrun {name}\nwatch log\nexpect ready\ntimeout 10s\n")
  }

  Exec.register("sh", Script {})
  tasks.all(main, service).0
}

fn give_script(command: Str, script: Script) {
  Exec.register("sh", script, ["exec >&2; {command}"])
}

fn results() -> List<Text> { Stdout.out.utf8_lossy().lines().map(line => "{line}") }

fn write_after(time: Duration, text: Str) {
  _ = tasks.sleep(time)
  append("log", text)
}

test "each command starts only after the previous wait has matched" {
  append("log", "ready before we began\n")
  exit_code = run_beside(() => {
    for number in 1..=3 {
      write_after(1s, "starting\nready")
      write_after(1s, " {number}")
      expect Exec.calls.size == number
      write_after(1s, "\n")
      rename("log", "./log.{number}")
    }
  })

  expect exit_code == 0
  expect results()
    == ["[1/3] ok: a (3.0s): ready 1", "[2/3] ok: b (3.0s): ready 2", "[3/3] ok: c (3.0s): ready 3"]
  expect before Exec.spawn(_, _) {
    Console.print.calls.count(call => call.args.t.contains("] ok: ")) == Exec.spawn.calls.size
  }
}

test "a timeout stops the checklist and its own command, and leaves an earlier one running" {
  give_script("a", Script { steps: [:sleep(1h)] })
  give_script("b", Script { steps: [:sleep(1h)] })
  exit_code = run_beside(() => {
    write_after(1s, "ready\nready")
    write_after(12s, " too late\nready\n")
  })

  expect exit_code == 1 and Exec.calls.size == 2 and Exec.signals == [:term]
  expect results()[1..] == [`[2/3] timed out: b: no "ready" in log after 10s`, "[3/3] skipped: c"]
  expect Log.lines[..5] == [
    `info: step started name="a" step=1`,
    "info: wait matched step=1",
    `info: step started name="b" step=2`,
    "error: wait timed out step=2",
    "warn: command was killed by signal 15 step=2",
  ]
  expect Log.lines[5].starts_with("info: command left running step=1")
}

test "a line that comes just before the deadline counts" {
  expect run_beside(() => write_after(9999ms, "ready\nready\nready\n")) == 0
}

test "a command that fails stops the checklist, even just after its line" {
  give_script("a", Script { steps: [:sleep(each(500ms, 1500ms))], code: 3 })
  expect run_beside(() => write_after(1s, "ready\nready\nready\n")) == 1
  expect results()[0] == "[1/3] failed: a: the command exited with code 3"
  expect Exec.calls.size == 1
}

test "an earlier step's command may fail later, as a service does when it's stopped" {
  give_script("a", Script { steps: [:sleep(5s)], code: 143 })
  exit_code = run_beside(() => {
    write_after(1s, "ready\n")
    write_after(6s, "ready\nready\n")
  })

  expect exit_code == 0 and Log.lines.has("warn: command exited with code 143 step=1")
}

test "a command isn't started if its log can't be read" {
  Fs.denied = ["log"]
  expect run_beside(() => {}) == 1 and Exec.calls.is_empty()
  expect results()[0] == "[1/3] failed: a: can't read ./log: access is denied"
}

test "a shell that can't be started fails the step" {
  give_script("a", Script { runnable: false })
  expect run_beside(() => {}) == 1
  expect results()[0] == "[1/3] failed: a: can't start the command: sh isn't a program"
}

test "a signal stops the command, and no other starts" {
  give_script("a", Script { steps: [:sleep(1h)] })
  Signals.after(each(500ms, 1500ms), :int)
  _ = run_beside(() => write_after(1s, "ready\nready\n"))
  expect results() == ["[1/3] interrupted: a", "[2/3] skipped: b", "[3/3] skipped: c"]
  expect Exec.calls.size == 1 and Exec.signals == [:term]
}

test "no command starts after a signal, whenever that comes" {
  // Each step pauses for 20 ms, and then takes 40 ms to see its command end.
  for name in ["a", "b", "c"] { give_script(name, Script { steps: [:sleep(30ms)] }) }
  time = 1ms + 10ms * each(0..18)
  signal = each(SignalKind.int, :term, :hup)
  Signals.after(time, signal)
  exit_code = run_beside(() => write_after(40ms, "ready\nready\nready\n"))

  finished = time.ms() / 60
  is_running = time.ms() % 60 > 20
  expect Exec.calls.size == finished + if is_running { 1 } else { 0 }
  expect results().count(line => line.contains("] ok: ")) == finished
  expect results()[finished].contains("] interrupted: ")
  expect exit_code == 1 and Signals.exit_with_signal(signal) called
}

test "a failure stops the checklist for one second after the line, and no longer" {
  is_in_time = each(true, false)
  give_script("a", Script { steps: [:sleep(if is_in_time { 1970ms } else { 1990ms })], code: 3 })
  exit_code = run_beside(() => write_after(1s, "ready\nready\nready\n"))
  expect (exit_code, Exec.calls.size) == if is_in_time { (1, 1) } else { (0, 3) }
}

test "a command that fails stops the checklist, even if its line came before it began" {
  give_script("a", Script { steps: [:sleep(100ms)] })
  give_script("b", Script { steps: [:sleep(500ms)], code: 3 })
  expect run_beside(() => write_after(50ms, "ready\nready\nready\n")) == 1
  expect results()[1..] == ["[2/3] failed: b: the command exited with code 3", "[3/3] skipped: c"]
}

test "a leftover line passes its step, whose command still runs, and the result shows it" {
  exit_code = run_beside(() => {
    write_after(1s, "plugin ready\nserver ready\nnow ready")
    write_after(1s, "\n")
  })

  expect exit_code == 0 and Exec.calls.size == 3
  expect results() == [
    "[1/3] ok: a (1.0s): plugin ready",
    "[2/3] ok: b (before its command): server ready",
    "[3/3] ok: c (1.0s): now ready",
  ]
}

test "a line is before its command just when it's written before that starts" {
  // The first command starts 20 ms after its log is first watched.
  time = each(1ms, 19ms, 21ms)
  expect run_beside(() => write_after(time, "ready\nready\nready\n")) == 0
  expect results()[0]
    == "[1/3] ok: a ({if time < 20ms { "before its command" } else { "0.0s" }}): ready"
}

test "a line that comes just after the deadline doesn't count" {
  expect run_beside(() => write_after(10021ms, "ready\nready\nready\n")) == 1
  expect Exec.calls.size == 1
}

test "nothing is run from a runbook that's missing or has a mistake" {
  expect main() == 2
  append("steps", "step a\nrun a\nwatch log\nexpect ready\ntimeout 1s\nstep b\n")
  expect main() == 2 and Exec.calls.is_empty()
  expect Log.lines.last() == "runbook: steps: line 6: this step has no `run`"
}
