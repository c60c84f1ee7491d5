// Reports the changes in the folder that holds a log. If the log is a symbolic link, that's the
// folder of the file that it leads to, where the writes and rotations happen.
import file_details
import file_watch { TreeWatch }
import io
import logging
import system
import tasks
import unix { Change }

// This many reads are enough to empty the kernel's queue, and a flood can't hold us up for longer.
const max_reads = 100

const max_links = 40  // As in Linux.

pub type FolderWatch {
  log: Path,
  pub readonly log_name: Text,
  folder: Path,
  active: Active? = none,  // There's none while the folder is missing or can't be watched.
  has_warned: Bool = false,
}

type Active { tree: TreeWatch, folder: io.Stat }

// Nothing is reported until the first `refresh`.
pub fn FolderWatch.new(log: Path) -> FolderWatch {
  (folder, log_name) = split(log.display())
  FolderWatch { log, log_name, folder: system.any_path(folder) }
}

fn split(path: Str) -> (Text, Text) {
  slash = path.find_last('/') else return ("./", path)
  (path[..slash + 1], path[slash + 1..])
}

// Returns the folder and name that `log` leads to, which needn't exist.
pub fn locate(log: Path) -> (Text, Text) {
  var path = log.display()
  for _ in 0..max_links {
    (folder, name) = split(path)
    if io.stat_no_follow(system.any_path(path))?.kind is not some(:link) { return (folder, name) }
    target = system.decode_file_name(file_details.link_target(system.any_path(path)))
    path = if target.starts_with("/") { target } else { folder + target }
  }

  fail io.error(log, :invalid)
}

pub fn FolderWatch.path_of(self, name: Str) -> Path { "{@folder}/{name}" }

// Watches whichever folder has the log now. It may have been created or replaced, or a link
// changed.
pub fn FolderWatch.refresh(edit self) {
  @watch_folder() catch e {
    @active = none
    if @has_warned or e.reason is :missing { return }
    @has_warned = true
    logging.warn("can't watch the folder, so quick rotations may be missed", [
      ("log", "{@log}"),
      ("reason", "{e.reason}"),
    ])
  }
}

fn FolderWatch.watch_folder(edit self) {
  (folder_name, log_name) = locate(@log)
  @folder = system.any_path(folder_name)
  @log_name = log_name

  folder = io.stat(@folder) else fail io.error(@folder, :missing)
  if @active is some(active) and active.folder.is_same_file(folder) { return }
  @active = Active { tree: file_watch.watch_tree_filtered(@folder, [], is_subfolder), folder }
}

fn is_subfolder(_path: [u8], is_folder: Bool) -> Bool { is_folder }

// Returns every change that was made before this call, without waiting.
pub fn FolderWatch.drain(edit self) -> List<Change> {
  var changes = List<Change>()
  for _ in 0..max_reads {
    // A tiny time limit wouldn't do, since it could run out before the read was tried.
    batch = tasks.cancel_when(() => @next(), () => { _ = tasks.sleep(0s) }) else break
    changes.append(batch)
  }

  changes
}

// Waits for changes. Returns none if the task is canceled or runs out of time.
pub fn FolderWatch.next(edit self) -> List<Change>? {
  edit active = @active else {
    _ = tasks.sleep(forever)
    return none
  }

  active.tree.next_skipping(is_subfolder) catch _ {
    // The folder may have been removed. `refresh` tries again, and reports any other cause.
    @active = none
    []
  }
}
