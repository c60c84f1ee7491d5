// Opens each file that takes a log's name, in order. One may be rotated away before it can be
// opened, even several times, so it's traced through the folder's renames. The same goes for the
// copy that some rotations make before they truncate the log.
import io
import logging
import system
import unix { Change }
import ./folder_watch { FolderWatch }

// A backlog is opened in batches, so that it doesn't use up the descriptors.
const batch_size = 32

// How long to keep trying a file. Its mode may not have been set yet, or only half of its rename
// may have been reported.
const patience = 200ms

pub type Arrivals {
  log: Path,
  folder: FolderWatch,
  leads: List<Lead> = [],
  // Goes up whenever a write to the log, or a truncation, is reported.
  pub readonly write_count: Size = 0,
  open_copies: Set<Text> = Set(),  // The copies that have been created, and not closed yet.
  last_warning: Text = "",
}

pub data Arrival { file: io.File, role: Role }

pub type Role =
  | log
  | new_copy(write_count: Size)  // The count when it was created.
  | changed_copy                 // An existing file, which may have been overwritten with a copy.

// A file that has arrived, and hasn't been handed over yet.
type Lead {
  role: Role,
  place: Place,
  attempt: Attempt = :due,
  first_failure: MonotonicTime? = none,
  // A file that was opened under the log's name just as the lead moved. It may be a later log than
  // the lead, but it's the best that there is if the lead is then removed.
  fallback: io.File? = none,
}

type Place = named(Text) | moving(Int) | gone

type Attempt =
  | due
  | opened(io.File)
  | failed(system.FsError)
  | misled  // The name leads to some other file, so it's no use trying again.

pub fn Arrivals.new(log: Path) -> Arrivals { Arrivals { log, folder: FolderWatch.new(log) } }

// Whether to call `open` again without waiting.
pub fn Arrivals.is_behind(self) -> Bool {
  @leads.first()?.attempt is some(:due | :opened(_) | :misled)
}

// Whether a copy has been made that `open` hasn't returned yet.
pub fn Arrivals.is_copy_pending(edit self) -> Bool {
  @catch_up()
  @leads.any(lead => lead.role is not :log)
}

// Returns the next files. `newest` is the last one that the caller has. A file may come twice.
pub fn Arrivals.open(edit self, newest: io.Stat?) -> List<Arrival> {
  // The reports come first, since they may be from before a link or the folder was changed.
  @catch_up()
  if @leads.is_empty() {
    @folder.refresh()

    // Not every arrival is reported, as when the folder itself is new.
    if is_other_file(@log, newest) {
      @leads.push(Lead { role: :log, place: :named(@folder.log_name) })
    }
  }

  if @leads.is_empty() { return [] }
  for at in 0..min(@leads.size, batch_size) { @leads[at].try_to_open(@folder) }

  // A name may have meant another file by the time it was opened. Its lead then becomes due again.
  @catch_up()

  var arrivals = List<Arrival>()
  while @leads.first() is some(lead) and lead.is_settled() {
    Lead { role, attempt, fallback, .. } = take @leads.remove(0)
    match (take attempt, take fallback) {
      (:opened(file), _) | (_, some(file)) => arrivals.push(Arrival { file, role })
      (:failed(reason), none) => if role is :log {
        @warn("couldn't open a file that had the log's name: {reason}")
      } else if reason is not :missing {
        // A missing copy isn't news, since many are compressed at once and few are needed.
        @warn("couldn't open a copy of the log: {reason}")
      }
      (:misled, none) => if role is :log { @warn("couldn't find a file that had the log's name") }
      (:due, none) => panic("a settled lead has been tried")
    }
  }

  if not arrivals.is_empty() { @last_warning = "" }
  arrivals
}

fn is_other_file(log: Path, newest: io.Stat?) -> Bool {
  // If the log can't be looked up, trying to open it will report why.
  current = io.stat(log) catch _ { return true }
  current is some(file) and not (newest is some(known) and known.is_same_file(file))
}

// Waits until the log may have changed, or the task is canceled or runs out of time.
pub fn Arrivals.wait(edit self) {
  while @folder.next() is some(changes) {
    for change in changes { @note(change) }
    if changes.any(change => change.name == @folder.log_name or change.kind is not :written) {
      return
    }
  }
}

fn Arrivals.catch_up(edit self) {
  for change in @folder.drain() { @note(change) }
}

fn Arrivals.note(edit self, change: Change) {
  name = system.decode_file_name(change.name)
  if change.kind is :created | :removed | :moved_here | :moved_away { @folder.note_name(name) }
  is_copy = is_rotated_name(name, @folder.log_name)
  match change.kind {
    :moved_away => @move_leads(:named(name), :moving(change.move_id))
    :removed => @move_leads(:named(name), :gone)
    :created | :moved_here => {
      @move_leads(:named(name), :gone)
      if change.kind is :moved_here { @move_leads(:moving(change.move_id), :named(name)) }
      if @folder.is_log(name) {
        @leads.push(Lead { role: :log, place: :named(name) })
        @write_count += 1  // It may have been written under another name.
      }

      if is_copy and change.kind is :created {
        @open_copies.add(name)
        @leads.push(Lead { role: :new_copy(@write_count), place: :named(name) })
      }
    }
    :written => if name == @folder.log_name { @write_count += 1 }
    :closed_after_write => if is_copy and not @open_copies.swap_remove(name) {
      @leads.push(Lead { role: :changed_copy, place: :named(name) })
    }
    :events_lost => {
      // Their names may mean other files by now.
      for edit lead in @leads { lead.move_to(:gone, @folder) }
      @warn("the folder changed too fast to follow")
    }
    :metadata_changed | :watch_ended | :unreadable => {}
  }
}

const digits = ascii_set("0123456789")
const marks = ascii_set(".-_")
const stamp_characters = ascii_set("0123456789.-_:TZ")

// Accepts a.log.1, a.log-20270107 and a.log.old. Another service's log, such as node-2 beside node,
// or a compressed file mustn't pass for a copy, since its lines could end a wait.
fn is_rotated_name(name: Str, log_name: Str) -> Bool {
  suffix = name.strip_prefix(log_name) else return false
  if suffix == ".old" or suffix == ".bak" { return true }
  if suffix.size < 2 or not marks.has(suffix[0]) { return false }

  stamp = suffix.bytes[1..]
  is_numbered = suffix[0] == '.' and stamp.all(byte => digits.has(byte))
  is_numbered or is_date(stamp)
}

// A date begins with a year and a month, as in 202701 or 2027-01.
fn is_date(stamp: [u8]) -> Bool {
  month_start = if stamp.size > 4 and marks.has(stamp[4]) { 5 } else { 4 }
  stamp.skip(0, digits) >= 4
    and stamp.skip(month_start, digits) >= month_start + 2
    and stamp.all(byte => stamp_characters.has(byte))
}

fn Arrivals.move_leads(edit self, from: Place, to: Place) {
  for edit lead in @leads {
    if lead.place == from { lead.move_to(to, @folder) }
  }
}

// A lasting problem is only logged once.
fn Arrivals.warn(edit self, reason: LogLine) {
  if @last_warning == "{reason}" { return }
  @last_warning = "{reason}"
  logging.warn("lines may have been missed", [("log", "{@log}"), ("reason", reason)])
}

fn Lead.move_to(edit self, take place: Place, folder: FolderWatch) {
  had_log_name = @place is :named(name) and folder.is_log(name)
  if take replace(edit @attempt, :due) is :opened(file) and had_log_name and @fallback is none {
    @fallback = file
  }

  @place = place
  @first_failure = none
}

fn Lead.try_to_open(edit self, folder: FolderWatch) {
  @attempt = match @place {
    :named(name) => attempt_to_open(folder, name)
    :moving(_) | :gone => :failed(:missing)
  }

  if @attempt is :failed(_) and @first_failure is none { @first_failure = Clock.monotonic() }
}

fn attempt_to_open(folder: FolderWatch, name: Str) -> Attempt {
  file = folder.open(name) catch e { return :failed(e.reason) }
  :opened(take file else return :misled)
}

// Whether the lead has been opened, or is to be given up on.
fn Lead.is_settled(self) -> Bool {
  match @attempt {
    :due => false
    :opened(_) | :misled => true
    :failed(_) =>
      @place is :gone or @first_failure is some(time) and Clock.monotonic() - time >= patience
  }
}
