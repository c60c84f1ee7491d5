// What a service and its log rotation do to files, for the tests.
import io

pub fn append(path: Path, text: Str) { io.open_to_write(path, durable: false).add(text) }

pub fn truncate(path: Path) { io.open_to_write(path, durable: false).resize(0) }

pub fn rename(from: Path, to: Path) { io.rename(from, to, durable: false) }
