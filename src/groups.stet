// Sorts a runbook's steps into the groups that take turns on one log.
import ./runbook { Step }

// A `fresh` step begins another group on its log.
pub data Group { log: Text, steps: List<Size> }

pub type Groups {
  pub readonly all: List<Group>,
  pub readonly steps: ProofOnly<List<Step>>,
  pub readonly logs: ProofOnly<List<Text>>,  // The name of each step's log.
}
  claim @logs.size == @steps.size
  claim are_all_placed(@all, @steps.size)
  claim every group in @all { is_on_one_log(group, @logs) }
  claim are_in_order(@all)
  claim every group in @all { begins_where_due(group, @steps, @logs) }

spec fn are_all_placed(groups: [Group], step_count: Int) -> Bool {
  every index in 0..step_count {
    any group in groups {
      any step in group.steps { step == index }
    }
  }
}

spec fn is_on_one_log(group: Group, logs: [Text]) -> Bool {
  group.steps.size > 0 and every index in group.steps { logs.get(index) == group.log }
}

// A log's steps come in the runbook's order, and none of them twice.
spec fn are_in_order(groups: [Group]) -> Bool {
  every at, group in groups {
    every turn, index in group.steps {
      (every earlier in 0..turn { group.steps[earlier] < index }) and every earlier in 0..at {
        groups[earlier].log != group.log or every other in groups[earlier].steps { other < index }
      }
    }
  }
}

// A step begins a group just when it's fresh, or the first on its log.
spec fn begins_where_due(group: Group, steps: [Step], logs: [Text]) -> Bool {
  every turn, index in group.steps {
    index < steps.size
      and index < logs.size
      and (turn == 0) == (steps[index].is_fresh or not logs[..index].has(group.log))
  }
}

pub fn Groups.new(steps: [Step], logs: [Text]) -> Groups {
  require logs.size == steps.size
  claim result.steps == steps and result.logs == logs

  var groups = List<Group>()
  for index, log in logs {
    invariant every group in groups {
      every each in group.steps { each < index }
    }

    // The claims of Groups hold of the steps so far.
    invariant are_all_placed(groups, index)
    invariant every group in groups { is_on_one_log(group, logs) }
    invariant are_in_order(groups)
    invariant every group in groups { begins_where_due(group, steps, logs) }

    if not steps[index].is_fresh and groups.find_last_where(group => group.log == log) is some(at) {
      groups[at].steps.push(index)
    } else {
      groups.push(Group { log, steps: [index] })
    }
  }

  Groups { all: groups, steps: proof_only(steps), logs: proof_only(logs) }
}

// Returns the position of the step's group, and the step's turn in it.
pub fn Groups.place_of(self, index: Size) -> (Size, Size)? {
  claim (result is none) == (index >= @steps.size)
  claim if result is some((at, turn)) { at < @all.size and @all[at].steps.get(turn) == index }
  claim every at, group in @all {
    every turn, step in group.steps {
      if step == index { result == (at, turn) }
    }
  }

  at = try @all.find_where(group => group.steps.has(index))
  (at, try @all[at].steps.find(index))
}

pub fn Groups.is_last_on_log(self, at: Size) -> Bool {
  require at < @all.size
  claim never panics
  claim result == every other, group in @all { other <= at or group.log != @all[at].log }

  not @all[at + 1..].any(later => later.log == @all[at].log)
}
