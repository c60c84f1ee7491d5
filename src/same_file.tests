// Runs the real main on steps that may reach one file by several paths. The test finds out whether
// they do by writing through each path, and not by looking at links.
import clock { FakeRandom }
import exec { FakeExec, FakeStreams, Script, Scripts }
import file_details
import io
import sim
import sockets { FakeSignals }
import system { Disks, FakeDisk, FakeEnv, FakeLog, FakeStdout }
import unix { FakeWatch }
import ./main as program
import ./service { append }

with Env = FakeEnv { vars: Map(), arguments: ["steps"] },
  Fs, Disk, Disks, FileInfo, FileControl = FakeDisk.new(),
  Watch = FakeWatch.new(),
  Exec, Scripts = FakeExec.new(),
  Net = FakeStreams.new(),
  Signals = FakeSignals.new(),
  Random = FakeRandom.new(),
  Console, Stdout = FakeStdout.new(),
  Log = FakeLog.new()

// Routes with the same `position` count as one log.
table Route         | path: Str       | position: Int {
  plain             | "a/log"         | 0
  dotted            | "./a//log"      | 0
  absolute          | "/here/a/log"   | 0
  down_and_up       | "a/sub/../log"  | 1
  up_from_link      | "to-sub/../log" | 2
  linked_folder     | "to-a/log"      | 3
  link              | "b/to-log"      | 4
  link_to_link      | "to-link"       | 5
  hard_link         | "b/hard"        | 6
  same_name         | "log"           | 7
  same_folder       | "a/other"       | 8
  in_other_folder   | "b/log"         | 9
  in_missing_folder | "missing/log"   | 10
  in_missing_too    | "absent/log"    | 11
  link_loop         | "loop"          | 12
}

type Routes = List<Route> where 1 <= it.size <= 5

fn make_folders_and_links(has_log: Bool) {
  for folder in ["a/sub", "b"] { io.make_folders(system.any_path(folder)) }
  file_details.make_symlink("a", "to-a")
  file_details.make_symlink("a/sub", "to-sub")
  file_details.make_symlink("../a/log", "b/to-log")
  file_details.make_symlink("/here/b/to-log", "to-link")
  file_details.make_symlink("loop", "loop")
  if has_log {
    for log in ["a/log", "a/other"] { append(system.any_path(log), "") }
    file_details.make_hard_link("a/log", "b/hard")
  }
}

// Whether a line that's written through one route is seen through the other.
fn leads_to_one_file(first: Route, second: Route) -> Bool {
  line = "from {first} to {second}\n"
  append(system.any_path(first.path), line) catch _ { return false }
  seen = io.read_text(system.any_path(second.path)) catch _ { return false }
  seen.contains(line)
}

fn check(routes: [Route], has_log: Bool) {
  sim.set_max_delay(0ms)
  make_folders_and_links(has_log)
  for route in routes {
    append("steps", "step s\nrun true\nwatch {route.path}\nexpect ready\ntimeout 1ms\n")
  }

  Exec.register("sh", Script {})
  exit_code = program.main()

  // The routes may lead to a log that doesn't exist yet, so it's only created now.
  append("a/log", "")
  var messages = List<Text>()
  for first in routes {
    for second in routes {
      if first.position != second.position and leads_to_one_file(first, second) {
        messages.push(" {first.path} and {second.path} ")
      }
    }
  }

  if messages.is_empty() {
    expect exit_code == 1 and Stdout.out.utf8_lossy().lines().size == routes.size
  } else {
    expect exit_code == 2 and Exec.calls.is_empty() and Stdout.out.is_empty()
    expect Log.lines.size == 1 and messages.any(paths => Log.lines[0].contains(paths))
  }
}

test "two steps are refused just when they'd read one file from two positions" {
  check([each(Route.all), each(Route.all)], has_log: each(false, true))
}

test "so are any number of steps" (routes: Routes, has_log: Bool) { check(routes, has_log) }
