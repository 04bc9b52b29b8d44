// Remembers the latest time that the watcher has seen. If the clock is set back past an order that
// the desk has carried out, that order would otherwise count as pending again.
import error
import io
import time

// The clock may be corrected by this much, which is well within the notice that an order gets.
const tolerance = 1m

// `saved` is what the file holds. It's behind `latest` while the disk is failing.
pub type Timekeeper { path: Path, pub readonly latest: Moment, pub readonly saved: Moment }

pub data ClockBehind { now: Moment, latest: Moment }

pub ClockBehind is Shown {
  fn text(self) -> LogLine {
    (now, latest) = (time.Timestamp.of(@now), time.Timestamp.of(@latest))
    "the clock is behind: it shows {now}, and has already shown {latest}"
  }
}

pub fn Timekeeper.load(path: Path) -> Timekeeper {
  contents = io.read(path) catch io.Error { reason: :missing, .. } {
    return Timekeeper { path, latest: Moment.epoch(), saved: Moment.epoch() }
  }

  saved = time.parse(contents.trim()) else fail error.other("{path.display()} doesn't hold a time")
  Timekeeper { path, latest: saved, saved }
}

// Reads the clock, whether or not it's behind.
pub fn Timekeeper.glance(edit self) -> Moment {
  claim last Clock.now returned shown and result == shown
  claim @latest == max(old @latest, result)

  now = Clock.now()
  @latest = max(@latest, now)
  now
}

// Reads the clock, and fails if it's behind. This never waits for the disk.
pub fn Timekeeper.now(edit self) -> Moment {
  claim last Clock.now returned shown
    and @latest == max(old @latest, shown)
    and fails == (@latest - shown > 1m)
    and if succeeds { result == shown }

  now = @glance()
  if @latest - now > tolerance { fail ClockBehind { now, latest: @latest } }
  now
}

// Makes the latest time outlast a restart.
pub fn Timekeeper.save(edit self) {
  claim never uses files except [io.save]
  claim before io.save(path, contents, is_durable) {
    path == old @path and contents == "{time.Timestamp.of(old @latest)}\n".bytes and is_durable
  }

  claim @latest == old @latest
  claim if succeeds { @saved == @latest }
  claim @saved == old @saved or io.save returned _

  if @saved == @latest { return }
  io.save(@path, "{time.Timestamp.of(@latest)}\n")
  @saved = @latest
}
