// The logs that a runbook watches. A log is followed from the first step that names it until the
// last of its waits has matched, so no line falls between two steps.
import io
import system
import tasks
import ./follower { Follower, Progress }
import ./runbook { Step }
import ./waits { Waits }

// Some changes aren't reported, such as a new folder or another machine's write to a shared disk.
const poll_interval = 20ms

pub type Logs { watches: List<LogWatch> }

// The steps that take turns on one log. A `fresh` step begins another such run, which takes over
// this one's follower.
type LogWatch {
  name: Text,
  path: Path,
  steps: List<Size>,
  waits: Waits,
  is_last_on_log: Bool,
  follower: Follower? = none,
}

type Group { name: Text, steps: List<Size> }

pub fn Logs.new(steps: [Step]) -> Logs {
  working_folder = io.real_path(".")
  var groups = List<Group>()
  for index, step in steps {
    name = full_name(step.log, working_folder)
    if not step.is_fresh and groups.find_last_where(group => group.name == name) is some(at) {
      groups[at].steps.push(index)
    } else {
      groups.push(Group { name, steps: [index] })
    }
  }

  watches = groups.map(group => LogWatch {
    name: group.name,
    // The runbook is the operator's own, and may run any command anyway.
    path: system.any_path(steps[group.steps[0]].log),
    steps: group.steps,
    waits: Waits.new(group.steps.map(index => steps[index].expected)),
    is_last_on_log: not groups.any(
      other => other.name == group.name and other.steps[0] > group.steps[0]
    ),
  })

  Logs { watches }
}

// Gives a.log, ./a.log and /here/a.log one name. Links aren't resolved, since they may be
// repointed.
fn full_name(log: Str, working_folder: Str) -> Text {
  absolute = if log.starts_with("/") { "{log}" } else { "{working_folder}/{log}" }
  absolute.split('/').filter(part => part != "" and part != ".").join("/")
}

// Starts following the step's log, unless it carries on from an earlier step.
pub fn Logs.begin_step(edit self, index: Size) {
  at = @watches.find_where(watch => watch.steps[0] == index) else return
  earlier = @watches[..at].find_last_where(watch => watch.name == @watches[at].name)
  if earlier is some(from) { @watches[at].follower = @watches[from].follower.take() }

  edit watch = @watches[at]
  if edit watch.follower is some(follower) {
    follower.skip_to_end()
  } else {
    watch.follower = Follower.start(watch.path)
  }
}

// Returns the line that ends the step's wait, once there is one.
pub fn Logs.match_for(self, index: Size) -> [u8]? {
  watch = try @watches.first_where(each => each.steps.has(index))
  try watch.waits.matches.get(try watch.steps.find(index))
}

// Examines the new lines of every log, and returns the progress of the one that's furthest behind.
pub fn Logs.examine(edit self) -> Progress {
  var progress = Progress.idle
  for edit watch in @watches {
    edit follower = watch.follower else continue
    look = follower.look()
    watch.waits.examine_all(look.lines)
    if watch.waits.is_done() and watch.is_last_on_log {
      watch.follower = none
    } else if progress is :idle or look.progress is :behind {
      progress = look.progress
    }
  }

  progress
}

// Waits until it's worth calling `examine` again, or for `longest`.
pub fn Logs.wait_for_change(edit self, longest: Duration) {
  tasks.limit_waits(min(longest, poll_interval), () => {
    tasks.each(edit @watches, (_, edit watch) => {
      if edit watch.follower is some(follower) { follower.wait() } else { _ = tasks.sleep(forever) }
      tasks.cancel_siblings()
    })
  })
}
