// Tells which files in the drop folder have finished arriving.
//
// The system's events can't: on a network share there may be none, and none says what was going on
// before the program started. But no part of a JSON object is valid JSON, so the contents can.
import io
import json
import system
import ./sites { max_forecast_bytes, shows_bad_file }

// A file that isn't whole is given up on once it has been left alone for this long.
const patience = 5m

pub type Inbox { folder: Path, unfinished: Map<Text, Sighting> = Map() }

// A file has looked like this since then.
data Sighting { stat: io.Stat, since: MonotonicTime }

pub fn Inbox.new(folder: Path) -> Inbox { Inbox { folder } }

// Lists the regular files, oldest first. Senders often give a file a name that begins with a dot or
// ends in ~ until it's complete, so those are left out.
pub fn Inbox.list(edit self) -> List<io.Entry> {
  files = io.Folder.open_to_read(@folder)
    .list()
    .filter(
      entry => entry.stat.kind is :file
        and not entry.name.starts_with(".")
        and not entry.name.ends_with("~")
    )
  names = Set.of(files.map(file => file.name))
  @unfinished.retain((name, _) => names.has(name))
  files.sorted_by(file => file.stat.modified)
}

// True if the file is whole, or seems unlikely ever to be. Fails if the disk still can't read it.
pub fn Inbox.has_landed(edit self, file: io.Entry) -> Bool {
  // A file that isn't whole is only given up on if it's not known to be open for writing.
  claim if succeeds and result {
    is_whole(name: file.name) returned true
      or last io.Folder.is_open_for_writing(_, name) returned is_open
        and name == file.name
        and is_open != true
  }

  // A file only lands if it can be used or rejected, since any other would keep its turn forever.
  claim if succeeds and result {
    io.Folder.read(_, file.name) returned _ or any io.Folder.read(_, name, _) failed failure {
      name == file.name and shows_bad_file(failure)
    }
  }

  folder = io.Folder.open_to_read(@folder)
  if is_whole(folder, file.name) { return true }

  now = Clock.monotonic()
  if @unfinished.get(file.name) is some(seen) and seen.stat == file.stat {
    if now - seen.since < patience or folder.is_open_for_writing(file.name) == true { return false }
    _ = folder.read(file.name, max_forecast_bytes) catch e {
      if not shows_bad_file(e) { fail e }
    }

    return true
  }

  @unfinished[file.name] = Sighting { stat: file.stat, since: now }
  false
}

// A sender that reuses a name may begin to overwrite a file just after it was seen to have landed.
// True if the file, which has since been moved to `moved_to`, isn't whole and wasn't given up on.
pub fn Inbox.was_taken_early(self, moved_to: Path, name: Str) -> Bool {
  folder = io.Folder.open_to_read(moved_to)

  // Whoever uses the file finds out why it can't be read.
  contents = folder.read(name, max_forecast_bytes) catch _ { return false }
  if is_json(contents) { return false }

  seen = @unfinished.get(name) else return true
  folder.stat(name) is some(stat)
    and (stat.size, stat.modified) != (seen.stat.size, seen.stat.modified)
}

// A file that can't be read yet may be once its sender has set its permissions. If it never is, the
// reason is logged when it's rejected.
fn is_whole(folder: io.Folder, name: Str) -> Bool {
  is_json(folder.read(name, max_forecast_bytes)) catch _ { false }
}

fn is_json(contents: [u8]) -> Bool {
  _ = json.decode<json.RawJson>(contents) catch _ { return false }
  true
}
