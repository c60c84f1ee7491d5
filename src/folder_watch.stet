// Reports the changes in the folder that holds a log. If the log is a symbolic link, that's the
// folder of the file that it leads to, where the writes and rotations happen.
import file_details
import file_watch { TreeWatch }
import io
import logging
import system
import tasks
import unix { Change }

// This many reads are enough to empty the kernel's queue, and a flood can't hold us up for longer.
const max_reads = 100

const max_links = 40  // As in Linux.

pub type FolderWatch {
  log: Path,
  pub readonly log_name: Text,
  folder: Path,
  links: List<Link> = [],     // The links that led to `log_name` at the last `refresh`.
  is_relinked: Bool = false,  // One of them has changed since, so the log may be another file.
  identity: io.Stat? = none,  // Of the folder that the reports came from.
  tree: TreeWatch? = none,    // There's none while the folder is missing or can't be watched.
  has_warned: Bool = false,
}

// Nothing is reported until the first `refresh`.
pub fn FolderWatch.new(log: Path) -> FolderWatch {
  (folder, log_name) = split(log.display())
  FolderWatch { log, log_name, folder: system.any_path(folder) }
}

fn split(path: Str) -> (Text, Text) {
  slash = path.find_last('/') else return ("./", path)
  (path[..slash + 1], path[slash + 1..])
}

pub data Location { folder: Text, name: Text, links: List<Link> }
pub data Link { folder: Text, name: Text, target: Text, stat: io.Stat }

// Returns the folder and name that `log` leads to, which needn't exist, and the links on the way.
pub fn locate(log: Path) -> Location {
  var path = log.display(), links = List<Link>()
  for _ in 0..max_links {
    (folder, name) = split(path)
    link = read_link(folder, name) else return Location { folder, name, links }
    path = if link.target.starts_with("/") { link.target } else { folder + link.target }
    links.push(link)
  }

  fail io.error(log, :invalid)
}

// Returns none if there's no link by that name.
fn read_link(folder: Str, name: Str) -> Link? {
  path = system.any_path(folder + name)
  stat = try io.stat_no_follow(path)
  if stat.kind is not :link { return none }
  Link { folder, name, target: system.decode_file_name(file_details.link_target(path)), stat }
}

// Call this, in order, with each name that's reported to have been created, moved or removed.
pub fn FolderWatch.note_name(edit self, name: Str) {
  if @links.any(link => @has_changed(link, name) catch _ { true }) { @is_relinked = true }
}

// Whether the link may have changed by the time that `name` was reported. One in another folder
// has no reports of its own, so there's no telling which came first.
fn FolderWatch.has_changed(self, link: Link, name: Str) -> Bool {
  if name != link.name and name != @log_name { return false }
  if @is_watching(io.stat(system.any_path(link.folder))) { return name == link.name }
  read_link(link.folder, link.name) != link
}

// Whether a file with this name is the log, as of the last name that was noted.
pub fn FolderWatch.is_log(self, name: Str) -> Bool { name == @log_name and not @is_relinked }

// Opens a file by the name in its report. Returns none if that gives some other file, because the
// folder has been replaced, or because the name is a link that doesn't lead to the log.
pub fn FolderWatch.open(self, name: Str) -> io.File? {
  path: Path = "{@folder}/{name}"
  file = file_details.open_regular_file(path.any_links())
  is_link = io.stat_no_follow(path)?.kind is some(:link)
  if is_link and not (io.stat(@log) is some(log) and log.is_same_file(file.stat())) { return none }
  if @identity is not none and not @is_watching(io.stat(@folder)) { return none }
  file
}

// A watch ends when its folder is moved or removed.
fn FolderWatch.is_watching(self, folder: io.Stat?) -> Bool {
  @tree is not none
    and (@identity, folder) is (some(watched), some(now))
    and watched.is_same_file(now)
}

// Watches whichever folder has the log now. It may have been created or replaced, or a link
// changed.
pub fn FolderWatch.refresh(edit self) {
  @watch_folder() catch e {
    // With no reports, the log is opened by its own path, wherever that used to lead.
    self = FolderWatch { ..FolderWatch.new(@log), has_warned: @has_warned }
    if @has_warned or e.reason is :missing { return }
    @has_warned = true
    logging.warn("can't watch the folder, so quick rotations may be missed", [
      ("log", "{@log}"),
      ("reason", "{e.reason}"),
    ])
  }
}

fn FolderWatch.watch_folder(edit self) {
  location = locate(@log)
  @folder = system.any_path(location.folder)
  @log_name = location.name
  @links = location.links
  @is_relinked = false

  folder = io.stat(@folder) else fail io.error(@folder, :missing)
  if @is_watching(folder) { return }
  @tree = file_watch.watch_tree_filtered(@folder, [], is_subfolder)
  @identity = folder
}

fn is_subfolder(_path: [u8], is_folder: Bool) -> Bool { is_folder }

// Returns every change that was made before this call, without waiting.
pub fn FolderWatch.drain(edit self) -> List<Change> {
  var changes = List<Change>()
  for _ in 0..max_reads {
    // A tiny time limit wouldn't do, since it could run out before the read was tried.
    batch = tasks.cancel_when(() => @next(), () => { _ = tasks.sleep(0s) }) else break
    changes.append(batch)
  }

  changes
}

// Waits for changes. Returns none if the task is canceled or runs out of time.
pub fn FolderWatch.next(edit self) -> List<Change>? {
  edit tree = @tree else {
    _ = tasks.sleep(forever)
    return none
  }

  tree.next_skipping(is_subfolder) catch _ {
    // The folder may have been removed. `refresh` tries again, and reports any other cause.
    @tree = none
    []
  }
}
