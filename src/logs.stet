// The logs that a runbook watches. A log is followed from the first step that names it until the
// last of its waits has matched, so no line falls between two steps.
import io
import tasks
import ./follower { Follower, Progress }
import ./groups { Group, Groups }
import ./lines { lines_in }
import ./runbook { Step }
import ./same_file { refuse_same_file }
import ./waits { Waits, ending_lines }

// Some changes aren't reported, such as a new folder or another machine's write to a shared disk.
const poll_interval = 20ms

// There's a watch for each group of steps.
pub type Logs { pub readonly groups: Groups, watches: List<LogWatch> }
  claim @watches.size == @groups.all.size
  claim every at, watch in @watches { watch.serves(@groups.all[at], @groups.steps) }
  claim every method { @keeps_matches_of(old self) }

// A step's line never changes once it has come.
pub spec fn Logs.keeps_matches_of(self, was: Logs) -> Bool {
  identical(@groups, was.groups)
    and @watches.size == was.watches.size
    and every at, watch in was.watches {
      watch.waits.matches.is_prefix_of(@watches[at].waits.matches)
    }
}

// The next group on the same log takes over the follower.
type LogWatch { path: Path, waits: Waits, follower: Follower? = none }

// The watch waits for the texts of the group's steps, in the log that they name.
spec fn LogWatch.serves(self, group: Group, steps: [Step]) -> Bool {
  @waits.expected.size == group.steps.size
    and (every turn, index in group.steps { steps.get(index)?.expected == @waits.expected[turn] })
    and group.steps.first() is some(first)
    and first < steps.size
    and @path == steps[first].log_path()
    and (@follower is not some(follower) or follower.path == @path)
}

pub fn Logs.new(steps: [Step]) -> Logs {
  claim if succeeds { result.groups.steps == steps }
  claim if succeeds {
    any io.real_path(_) returned folder {
      every index, step in steps { result.groups.logs[index] == full_name(step.log, folder) }
    }
  }

  working_folder = io.real_path(".")
  names = steps.map(step => full_name(step.log, working_folder))
  refuse_same_file(steps, names)
  groups = Groups.new(steps, names)
  watches = groups.all.map(group => LogWatch {
    path: steps[group.steps[0]].log_path(),
    waits: Waits.new(group.steps.map(index => steps[index].expected)),
  })

  Logs { groups, watches }
}

// Gives a.log, ./a.log and /here/a.log one name. Links aren't resolved, since they may be
// repointed.
fn full_name(log: Str, working_folder: Str) -> Text {
  absolute = if log.starts_with("/") { "{log}" } else { "{working_folder}/{log}" }
  absolute.split('/').filter(part => part != "" and part != ".").join("/")
}

// Starts following the step's log, unless it carries on from an earlier step.
pub fn Logs.begin_step(edit self, index: Size) {
  spec place = old @groups.place_of(index)
  claim if succeeds and place is some((at, 0)) {
    @watches[at].follower is not none and Follower.skip_to_end returned _
  }

  // A step that carries on skips no lines, and no step disturbs another log.
  claim if place is not some((_, 0)) { Follower.skip_to_end never called }
  claim every at, watch in old @watches {
    identical(@watches[at], watch)
      or place is some((own, 0)) and at <= own and @groups.all[at].log == @groups.all[own].log
  }

  some((at, 0)) = @groups.place_of(index) else return
  path = @watches[at].path
  earlier = @groups.all[..at].find_last_where(group => group.log == @groups.all[at].log)
  if earlier is some(from) and @watches[from].follower.take() is some(taken) {
    var follower = taken
    follower.skip_to_end(path)
    @watches[at].follower = follower
  } else {
    @watches[at].follower = Follower.start(path)
  }
}

// Returns the line that ends the step's wait, once there is one.
pub fn Logs.match_for(self, index: Size) -> [u8]? {
  claim if result is some(line) {
    index < @groups.steps.size and line.contains(@groups.steps[index].expected)
  }

  // It's the line for the step's own turn, out of those that its group's watch has examined.
  claim every at, group in @groups.all {
    spec waits = @watches[at].waits
    every turn, step in group.steps {
      if step == index {
        result == ending_lines(waits.expected, waits.examined).get(turn)
      }
    }
  }

  (at, turn) = try @groups.place_of(index)
  try @watches[at].waits.matches.get(turn)
}

// Examines the new lines of every log, and returns the progress of the one that's furthest behind.
pub fn Logs.examine(edit self) -> Progress {
  // Each log that's being followed is read once, and its waits get all those lines and no others.
  claim if succeeds {
    Follower.look.calls.size == (old @watches).count(watch => watch.follower is not none)
      and every at, watch in old @watches { is_examined(watch, @watches[at]) }
  }

  // A log is only closed once no step needs it.
  claim every at, watch in old @watches { is_kept(watch, @watches[at], @groups.is_last_on_log(at)) }

  var progress = Progress.idle
  for at, edit watch in @watches {
    invariant Follower.look.calls.size
      == (old @watches)[..at].count(each => each.follower is not none)

    edit follower = watch.follower else continue
    look = follower.look()
    watch.waits.examine_all(look.lines)
    if watch.waits.is_done() and @groups.is_last_on_log(at) {
      watch.follower = none
    } else if progress is :idle or look.progress is :behind {
      progress = look.progress
    }
  }

  progress
}

spec fn is_examined(was: LogWatch, now: LogWatch) -> Bool {
  if was.follower is none {
    now.waits.examined == was.waits.examined
  } else {
    any Follower.look(follower) returned look {
      follower.path == was.path and now.waits.examined == was.waits.examined + lines_in(look.lines)
    }
  }
}

spec fn is_kept(was: LogWatch, now: LogWatch, is_last_on_log: Bool) -> Bool {
  is_needed = not is_last_on_log or now.waits.matches.size < now.waits.expected.size
  was.follower is none or now.follower is not none or not is_needed
}

// Waits until it's worth calling `examine` again, or for `longest`.
pub fn Logs.wait_for_change(edit self, longest: Duration) {
  claim every at, watch in old @watches { is_kept(watch, @watches[at], is_last_on_log: false) }

  tasks.limit_waits(min(longest, poll_interval), () => {
    tasks.each(edit @watches, (_, edit watch) => {
      if edit watch.follower is some(follower) { follower.wait() } else { _ = tasks.sleep(forever) }
      tasks.cancel_siblings()
    })
  })
}
