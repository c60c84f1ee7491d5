import system { FakeDisk }

with Fs, Disk, FileInfo, FileControl = FakeDisk.new()

fn overwrite(contents: [u8]) {
  file = io.open_to_write("log")
  file.resize(0)
  file.add(contents)
}

fn cursor_after(contents: [u8]) -> Cursor {
  overwrite(contents)
  Cursor.after_last_line(io.open("log"))
}

// Returns the lines that the next chunk finishes, or none if the log was truncated.
fn Cursor.next(edit self) -> Text? {
  file = io.open("log")
  bytes = try @peek(file, file.size())
  @advance(bytes).utf8_lossy()
}

test "old lines are skipped, and a half-written one is seen whole" {
  var cursor = cursor_after("old\nrea")
  expect cursor.next() == ""
  io.open_to_write("log").add("dy\n")
  expect cursor.next() == "ready\n"
  expect cursor.next() == ""
}

test "the half-written line may be longer than a chunk" {
  line = "x".repeat(chunk_size + each(-1, 0, 1))
  var cursor = cursor_after("old\n{line}")
  io.open_to_write("log").add("\n")
  first = cursor.next() else "truncated"
  second = cursor.next() else "truncated"
  expect first + second == "{line}\n"
}

test "a truncation is noticed, whatever size the file has grown back to" {
  var cursor = cursor_after("old\n")
  contents = each("", "n\n", "new\n", "much newer\n")
  overwrite(contents)
  expect cursor.next() is none
  cursor.restart(false)
  expect cursor.next() == contents
}

test "a restart keeps or drops the unfinished line, and skips a hole" {
  keeps = each(true, false)
  var cursor = cursor_after("rea")
  expect cursor.next() == ""
  overwrite("\0\0\0dy\n")
  cursor.restart(keeps)
  expect cursor.next() == if keeps { "ready\n" } else { "dy\n" }
}
