// Refuses a runbook in which two logs are one file. Each would be read from its own position, so
// one line could end two waits.
import io
import system
import ./folder_watch { locate }
import ./runbook { Step }

// The two paths, as the runbook has them.
pub data SameFile { first: Text, second: Text }

SameFile is Shown {
  fn text(self) -> LogLine {
    paths = system.unquoted_line("{@first} and {@second}")
    "{paths} lead to the same file, so use one path for both"
  }
}

// A file, or else the folder in which it would be created and its name there.
data Destination { device: Int, inode: Int, missing_name: Text? = none }

// `logs` has the name of each step's log. Steps that share a name share a position.
pub fn refuse_same_file(steps: [Step], logs: [Text]) {
  require logs.size == steps.size
  claim succeeds == (find_clash(logs: logs) returned none)

  // A path that can't be looked up fails its own step, if that's still so by then.
  destinations = steps.map(step => destination_of(step.log_path()) catch _ { none })
  if find_clash(logs, destinations) is some((first, second)) {
    fail SameFile { first: steps[first].log, second: steps[second].log }
  }
}

// Returns none if the log's folder is missing too.
fn destination_of(log: Path) -> Destination? {
  if io.stat(log) is some(file) {
    return Destination { device: file.device, inode: file.inode }
  }

  location = locate(log)
  folder = try io.stat(system.any_path(location.folder))
  Destination { device: folder.device, inode: folder.inode, missing_name: location.name }
}

// Returns two steps that have different logs with the same destination, if there are any.
fn find_clash(logs: [Text], destinations: [Destination?]) -> (Size, Size)? {
  require logs.size == destinations.size
  claim if result is some((first, second)) {
    first < second < logs.size and are_clashing(logs, destinations, first, second)
  }

  claim if result is none {
    every first in 0..logs.size {
      every second in 0..logs.size { not are_clashing(logs, destinations, first, second) }
    }
  }

  for second, destination in destinations {
    if destination is none { continue }
    first = destinations.find(destination) else panic("it's in the list")
    if logs[first] != logs[second] { return (first, second) }
  }

  none
}

spec fn are_clashing(logs: [Text], destinations: [Destination?], first: Int, second: Int) -> Bool {
  logs[first] != logs[second]
    and destinations[first] is not none
    and destinations[first] == destinations[second]
}
