const one_step = "step a\nrun b\nwatch c\nexpect d\ntimeout 1s\n"

fn complaint(text: Str) -> Text {
  _ = parse(text) catch e { return "{e}" }
  "none"
}

test "reads each step, whatever the order and layout of its lines" {
  text = """
    # A comment.
    step Restart node 1
      run  systemctl restart db # for the shell
      watch /var/log/my db.log
      expect [ready] .* "now"
      timeout 1m30s

    step Catch up
    fresh
    timeout 500ms
    expect\tcaught up\r
    watch db.log
    run true
    """
  expect parse(text) == [
    Step {
      name: "Restart node 1",
      command: "systemctl restart db # for the shell",
      log: "/var/log/my db.log",
      expected: `[ready] .* "now"`,
      timeout: 90s,
    },
    Step {
      name: "Catch up",
      command: "true",
      log: "db.log",
      expected: "caught up",
      timeout: 500ms,
      is_fresh: true,
    },
  ]
}

expect parse("\u{feff}{one_step}") == parse(one_step)

test "says where and what each mistake is" {
  expect complaint("# nothing\n") == "line 1: the runbook has no steps"
  expect complaint("\nrun b") == "line 2: `run` comes before the first `step`"
  expect complaint("{one_step}wait 5") == "line 6: unknown keyword wait"
  expect complaint("{one_step}run c") == "line 6: this step already has `run`"
  expect complaint("{one_step}fresh no") == "line 6: `fresh` takes no value"
  expect complaint("{one_step}step b\nexpect  ") == "line 7: `expect` needs a value"
  expect complaint("{one_step}step b\0") == "line 6: the line has a NUL character"
}

test "every step needs all four parts" {
  word = each("run", "watch", "expect", "timeout")
  rest = one_step.lines().filter(line => not line.starts_with(word)).join("\n")
  expect complaint("{one_step}{rest}") == "line 6: this step has no `{word}`"
}

test "a timeout has a unit, and is above zero" {
  text = one_step.replace("1s", each("5", "0s", "-1s", "soon", "99999999999999999999h"))
  expect parse(text) fails Invalid { line_number: 5, problem: :bad_timeout }
}

test "damage never causes a panic" (position: u8, junk: Text) {
  at = Int(position) % one_step.size
  _ = complaint("{one_step[..at]}{junk}{one_step[at..]}")
}
