import exec { FakeExec, FakeStreams, Scripts }
import sim
import system { Disks, FakeDisk, FakeLog }
import unix { FakeWatch }
import ./cursor { chunk_size }
import ./service { append }

with Fs, Disk, Disks, FileInfo, FileControl = FakeDisk.new(),
  Watch = FakeWatch.new(),
  Exec, Scripts = FakeExec.new(),
  Net = FakeStreams.new(),
  Log = FakeLog.new()

// Two steps have begun, which wait for "ready" in the logs a and b.
fn runner_with_two_logs() -> Runner {
  sim.set_max_delay(0ms)
  steps = ["a", "b"].map(log => Step { name: "", command: "", log, expected: "ready", timeout: 1s })
  var runner = Runner { logs: Logs.new(steps), commands: Commands.new() }
  for index in 0..2 { runner.logs.begin_step(index) }
  runner
}

fn filler(chunks: Size) -> Text { "{"x".repeat(chunks * chunk_size)}\n" }

test "a line at the end of a backlog counts, though the time is up before it's read" {
  var runner = runner_with_two_logs()
  index = each(0, 1)
  (log, other) = if index == 0 { ("a", "b") } else { ("b", "a") }
  append("./{log}", "{filler(3)}ready\n")
  append("./{other}", "active\n")
  expect runner.wait_for_line(index, 0s) is :matched(_, _)
}

test "a log that grows faster than it's read only delays a timeout by a second" {
  var runner = runner_with_two_logs()
  append("a", filler(8))
  start = Clock.monotonic()
  runner.follow_until(500ms, _ => {
    _ = tasks.sleep(250ms)
    false
  })

  // The last look began at the cutoff.
  expect Clock.monotonic() - start == 500ms + 1s + 250ms
}
