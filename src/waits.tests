fn matches(expected: List<Text>, lines: Str) -> List<Text> {
  var waits = Waits.new(expected)
  waits.examine_all(lines)
  waits.matches.map(line => line.utf8_lossy())
}

test "the text may be anywhere in a line, and isn't a pattern" {
  expect matches(["r.*y"], "ready\nR.*Y\nis r.*y now\n") == ["is r.*y now"]
  expect matches(["a b"], "a\n b\n").is_empty()
}

test "a line ends at most one wait" {
  expect matches(["up", "up"], "up up\n") == ["up up"]
  expect matches(["up", "up"], "up 1\nup 2\nup 3\n") == ["up 1", "up 2"]
}

test "the waits take turns" {
  expect matches(["a", "b"], "b 1\na 2\n\nb 3\n") == ["a 2", "b 3"]
}

test "a line needn't be UTF-8" {
  var waits = Waits.new(["ready"])
  waits.examine_all(concat([[0xff, 0], "ready\r\n"]))
  expect waits.is_done()
}
