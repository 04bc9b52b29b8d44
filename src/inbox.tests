import file_details
import system { Disks, FakeDisk }
import tasks

with Fs, Disk, Disks, FileInfo, FileControl = FakeDisk.new()

const half = `{"level_m": 1`
const rest = "01}"

fn inbox_with(name: Str, contents: Str) -> Inbox {
  io.make_folders("drop")
  io.save("drop/{name}", contents)
  Inbox.new("drop")
}

// Returns the names that a sweep would take after this pause.
fn Inbox.landed_after(edit self, pause: Duration) -> List<Text> {
  _ = tasks.sleep(pause)
  var names = List<Text>()
  for file in @list() {
    if @has_landed(file) { names.push(file.name) }
  }

  names
}

test "a half-written file is waited for as long as it's open for writing" {
  var inbox = inbox_with("a", half)
  sender = io.open_to_write("drop/a")
  for pause in [0s, 5m, 5m, 24h] { expect inbox.landed_after(pause).is_empty() }
  sender.add(rest)
  expect inbox.landed_after(0s) == ["a"]
}

test "a half-written file is given up on once its sender has closed it" {
  var inbox = inbox_with("a", half)
  {
    _sender = io.open_to_write("drop/a")
    for pause in [0s, 1h] { expect inbox.landed_after(pause).is_empty() }
  }

  expect inbox.landed_after(0s) == ["a"]
}

test "a file that isn't whole, or can't be read, is given up on after five minutes" {
  var inbox = inbox_with("a", each("", half, half + rest))
  if io.read_text("drop/a").ends_with(rest) { file_details.chmod("drop/a", 0) }
  expect inbox.landed_after(0s).is_empty()
  expect inbox.landed_after(5m - 1s).is_empty()
  expect inbox.landed_after(1s) == ["a"]
}

test "the five minutes start again when a file changes, even to one of the same size" {
  var inbox = inbox_with("a", half)
  expect inbox.landed_after(0s).is_empty() and inbox.landed_after(4m).is_empty()
  io.save("drop/a", each(half + "0", half.replace("1", "2")))
  expect inbox.landed_after(0s).is_empty() and inbox.landed_after(5m - 1s).is_empty()
  expect inbox.landed_after(1s) == ["a"]
}

test "a file that changes just as it's given up on was taken early, unless it's now whole" {
  var inbox = inbox_with("a", half)
  expect inbox.landed_after(0s).is_empty() and inbox.landed_after(5m) == ["a"]
  (added, is_early) = each(("", false), ("0", true), (rest, false))
  if not added.is_empty() { io.open_to_write("drop/a").add(added) }
  io.make_folders("taken")
  io.rename("drop/a", "taken/a")
  expect inbox.was_taken_early("taken", "a") == is_early
}

test "files land oldest first, whatever their names" {
  var inbox = Inbox.new("drop")
  for name in ["b", "c", "a"] {
    Fs.time += 1_000_000_000
    _ = inbox_with(name, half + rest)
  }

  expect inbox.landed_after(0s) == ["b", "c", "a"]
}
