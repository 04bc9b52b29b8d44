// The folder that holds one reservoir's files.
import bytes
import error
import io
import json
import logging
import time
import ./forecasts { max_clock_skew }
import ./order_file
import ./reservoirs { Reservoir }
import ./schedules { Schedule }
import ./timekeeping { Timekeeper }
import ./timelines { Timeline }

// A forecast of a whole year is some 100 KB, so a file that's larger than this is something else.
pub const max_forecast_bytes = 1 << 20

// Only one process has a Site at a time. The system frees the lock however that process ends.
pub type Site { top: Path, pub readonly reservoir: Reservoir, lock: io.Lock }

pub fn Site.open(top: Path) -> Site {
  claim never uses files except [files.read, io.make_folders, io.lock]

  description = io.read("{top}/reservoir.json")
  reservoir = json.decode_strict<Reservoir>(description) catch e {
    if gate_with_lock_at(e.path, description) is some(name) {
      fail error.other("reservoir.json: gate {name}: {e}")
    }

    fail error.other("reservoir.json: {e}")
  }

  if reservoir.stuck_gate() is some(gate) {
    (from, to, flow) = (gate.last_notch_but_one(), gate.travel_mm, gate.last_step_m3s())
    fail error.other(
      "reservoir.json: rise_m3s is too small for gate {gate.name}: {from} to {to} mm passes {flow}"
    )
  }

  io.make_folders("{top}/work/taken")
  lock = io.lock("{top}/work/lock", 0s) catch io.Error { reason: :busy, .. } {
    fail error.other("another spill-orders is using {top.display()}")
  }

  io.make_folders("{top}/desk")
  Site { top, reservoir, lock }
}

// Returns the name of the gate, if this is the path of a gate's `locked_until`.
fn gate_with_lock_at(path: Str, description: [u8]) -> Text? {
  index = try (try (try path.strip_prefix("gates[")).strip_suffix("].locked_until")).to_int()
  doc = json.parse(description) catch _ { return none }
  try doc.at("gates").item(index).at("name").as_text()
}

// ## Orders

fn Site.orders_path(self) -> Path { "{@top}/desk/orders.json" }
fn Site.draft_path(self) -> Path { "{@top}/work/orders.draft" }

pub fn Site.create_orders(self, standing: [Schedule], now: Moment) {
  claim never uses files except [io.save_new]

  io.save_new(
    @orders_path(),
    order_file.encode(standing, now),
  ) catch io.Error { reason: :exists, .. } {
    fail error.other("desk/orders.json already exists. Remove it to start afresh")
  }
}

pub fn Site.load_orders(self) -> List<Schedule> {
  claim if succeeds {
    last io.read(path, _) returned text
      and path == @orders_path()
      and last order_file.decode(decoded, gates) returned loaded
      and decoded == text
      and identical(gates, @reservoir.gates)
      and identical(loaded, result)
  }

  contents = io.read(@orders_path()) catch io.Error { reason: :missing, .. } {
    fail error.other("desk/orders.json is missing. Run init to say where the gates stand")
  }

  order_file.decode(contents, @reservoir.gates) catch e {
    fail error.other("desk/orders.json: {e}")
  }
}

// Replaces the order file in one step. If the disk is so slow that the deadline passes first, the
// desk may have begun an order that these would withdraw, so the old file stays. It also stays if
// the clock has been set back meanwhile. The caller logs the change, and then calls `sync_orders`.
pub fn Site.save_orders(
  self,
  revised: [Schedule],
  now: Moment,
  deadline: Moment,
  edit clock: Timekeeper,
) {
  claim never uses files except [files.read, io.remove, io.stage, io.rename]
  claim before io.remove(path, _) { path == @draft_path() }

  // What replaces the order file is a draft of these orders, and nothing else.
  claim before io.stage(_, contents, at, is_durable) {
    contents == order_file.encode(revised, now).bytes and at == @draft_path() and is_durable
  }

  claim before io.rename(from, to, _) { from == @draft_path() and to == @orders_path() }

  // It succeeds if the file has been replaced, and only then, so a caller knows what to log.
  claim if succeeds {
    io.rename returned _
      or last io.read(path, _) returned contents
        and path == @orders_path()
        and contents == order_file.encode(revised, now).bytes
  }

  claim if fails { io.rename never returned _ }

  // The clock is read once the draft is written, and the rename then waits for no sync.
  claim before io.rename(_, _, waits_for_sync) {
    not waits_for_sync and io.stage returned _ and after io.stage returned _ {
      last Clock.now returned time_now and (old clock).latest - 1m <= time_now <= deadline
    }
  }

  // If the rename itself outlasts the deadline, that's reported.
  claim after io.rename returned _ {
    last Clock.now returned time_now and (time_now <= deadline or logging.error called)
  }

  draft = @draft_path()
  io.remove(draft)
  text = order_file.encode(revised, now)
  io.stage(@orders_path(), text, at: draft)
  if clock.now() > deadline { fail error.other("the orders took too long to write") }

  // A durable rename would first sync the draft again, and that could outlast the deadline.
  io.rename(draft, @orders_path(), durable: false) catch e {
    // A network share may report a failure after it has made the move.
    at_the_desk = io.read(@orders_path()) catch _ { fail e }
    if at_the_desk != text.bytes { fail e }
    logging.error("the order file was replaced, despite a failure", [("reason", "{e}")])
  }

  if clock.glance() > deadline {
    logging.error("the desk may have got the new orders late", [
      ("deadline", "{time.Timestamp.of(deadline)}"),
    ])
  }
}

// Makes the latest replacement of the order file durable. That's also needed when the orders stand,
// since an earlier try may have failed at this, or been killed just before it.
pub fn Site.sync_orders(self) {
  claim never uses files except [io.sync_parent]
  claim if succeeds { io.sync_parent(@orders_path()) returned _ }

  io.sync_parent(@orders_path())
}

pub spec fn are_orders_synced() -> Bool {
  Site.sync_orders returned _ and after Site.save_orders returned _ { Site.sync_orders returned _ }
}

// ## Forecasts
// A forecast is renamed from drop/ to work/taken/, and from there to archive/, or by way of
// work/set-aside/ to rejected/. So it's always in one of them, and a newer file of the same name is
// never archived in its place.

pub fn Site.drop_folder(self) -> Path { "{@top}/drop" }
pub fn Site.taken_folder(self) -> Path { "{@top}/work/taken" }

pub fn Site.take_forecast(self, name: Str) {
  claim never uses files except [io.rename_new]

  io.rename_new("{@drop_folder()}/{name}", "{@taken_folder()}/{name}")
}

// Returns false, and leaves the file where it is, if a newer one has its name in drop/.
pub fn Site.put_back(self, name: Str) -> Bool {
  claim never uses files except [io.rename_new]

  io.rename_new(
    "{@taken_folder()}/{name}",
    "{@drop_folder()}/{name}",
  ) catch io.Error { reason: :exists, .. } {
    return false
  }

  true
}

pub fn Site.taken_names(self) -> List<Text> { io.list_names(@taken_folder()) }

pub fn Site.read_taken(self, name: Str) -> List<u8> {
  io.Folder.open_to_read(@taken_folder()).read(name, max_forecast_bytes)
}

// True if this failure to read a file is grounds to reject it. Any other may be the disk's fault.
pub fn shows_bad_file(failure: io.Error) -> Bool {
  failure.reason is :denied | :too_large | :link | :is_folder | :not_file
}

pub fn Site.archive(self, name: Str) {
  _ = file_away("{@taken_folder()}/{name}", name, "{@top}/archive")
}

fn Site.set_aside_folder(self) -> Path { "{@top}/work/set-aside" }

// Moves a bad file to where it's never read again, and frees its name. Returns its name there.
pub fn Site.set_aside(self, name: Str) -> Text {
  file_away("{@taken_folder()}/{name}", name, @set_aside_folder())
}

pub fn Site.set_aside_names(self) -> List<Text> {
  io.list_names(@set_aside_folder()) catch io.Error { reason: :missing, .. } { [] }
}

// Moves a file that was set aside on to rejected/.
pub fn Site.reject(self, kept_as: Str) {
  name = own_name(kept_as) else kept_as
  _ = file_away("{@set_aside_folder()}/{kept_as}", name, "{@top}/rejected")
}

// Returns the new name. That begins with the time and a number, since senders often reuse one name.
fn file_away(file: Path, name: Str, folder: Path) -> Text {
  claim never uses files except [io.make_folders, io.rename_new]

  io.make_folders(folder)
  stamp = time.Timestamp.of(Clock.now()).format_fixed(0).replace(":", "")
  var number = 1
  loop {
    kept_as = "{stamp}-{number}-{name.last_bytes(200)}"  // A name may have 255 bytes.
    io.rename_new(file, "{folder}/{kept_as}") catch io.Error { reason: :exists, .. } {
      number += 1
      continue
    }

    return kept_as
  }
}

// Takes off the time and the number that `file_away` added.
fn own_name(kept_as: Str) -> Str? { (try kept_as.cut_text("Z-").1).cut('-').1 }

// ## Records

fn Site.latest_issue_path(self) -> Path { "{@top}/work/latest-issue" }

// Returns the issue time of the last forecast that was used. The order file can't record it, since
// most forecasts leave that alone.
pub fn Site.latest_issue(self) -> Moment? {
  saved = io.read(@latest_issue_path()) catch io.Error { reason: :missing, .. } { return none }

  time.parse(saved.trim()) else fail error.other("work/latest-issue doesn't hold a time")
}

pub fn Site.save_latest_issue(self, issued_at: Moment) {
  claim never uses files except [io.save]
  claim before io.save(path, _, _) { path == @latest_issue_path() }

  io.save(@latest_issue_path(), "{issued_at}\n")
}

fn Site.latest_time_path(self) -> Path { "{@top}/work/latest-time" }
pub fn Site.load_timekeeper(self) -> Timekeeper { Timekeeper.load(@latest_time_path()) }

// Forgets the latest time that was seen. If the clock had run ahead, the last forecast may be from
// the future too, and would supersede every fresh one.
pub fn Site.restart_time(self, now: Moment) {
  claim never uses files except [files.read, io.remove]
  claim before io.remove(path, _) { path == @latest_time_path() or path == @latest_issue_path() }

  io.remove(@latest_time_path())

  // A damaged record is for the watcher to report.
  latest = @latest_issue() catch error.Error(_) { return }
  if latest is some(issued_at) and issued_at > now + max_clock_skew {
    io.remove(@latest_issue_path())
  }
}

fn Site.timeline_path(self) -> Path { "{@top}/work/timeline" }

pub fn Site.load_timeline(self) -> Timeline {
  claim if succeeds {
    io.read(@timeline_path()) failed io.Error { reason: :missing, .. }
      or last io.read(path, _) returned contents
        and path == @timeline_path()
        and identical(bytes.try_decode<Timeline>(contents), result)
  }

  saved = io.read(@timeline_path()) catch io.Error { reason: :missing, .. } {
    return Timeline.empty()
  }

  bytes.try_decode<Timeline>(saved) else fail error.other("work/timeline is damaged")
}

pub fn Site.save_timeline(self, timeline: Timeline) {
  claim never uses files except [io.save]
  claim before io.save(path, contents, is_durable) {
    path == @timeline_path() and contents == bytes.encode(timeline) and is_durable
  }

  io.save(@timeline_path(), bytes.encode(timeline))
}
