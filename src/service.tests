// What a service and its log rotation do to files, for the tests.
import file_details
import io
import system

pub fn append(path: Path, text: Str) { io.open_to_write(path, durable: false).add(text) }

pub fn truncate(path: Path) { io.open_to_write(path, durable: false).resize(0) }

pub fn rename(from: Path, to: Path) { io.rename(from, to, durable: false) }

pub fn copy_and_truncate(log: Path, to: Path) {
  contents = io.read(log)
  file = io.open_to_write(to, durable: false)
  file.resize(0)
  file.add(contents)
  file.close()
  truncate(log)
}

pub fn touch(path: Path) {
  now = system.FileTime.of(Clock.now())
  file_details.set_times(path, now, now)
}
