fn describe_match(line: Str) -> Text {
  step = Step { name: "Start", command: "start", log: "log", expected: "up", timeout: 5s }
  Outcome.matched(line.bytes, :after(1500ms)).describe(step)
}

test "a matched line is made safe to show, and a long one is cut" {
  expect describe_match("is\tup\u{1b}[2J\r") == "ok: Start (1.5s): is up\u{fffd}[2J"
  expect describe_match("x{"é".repeat(200)}") == "ok: Start (1.5s): x{"é".repeat(99)}..."
}
