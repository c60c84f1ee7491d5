test "a line is held back until its newline comes" {
  var buffer = LineBuffer.new()
  expect buffer.add("rea") == ""
  expect buffer.add("dy") == ""
  expect buffer.add("\n\nup\ndo") == "ready\n\nup\n"
  expect buffer.unfinished == "do"
}
