import system { Disks, FakeDisk }
import ./samples { minute }

with Fs, Disk, Disks, FileInfo, FileControl = FakeDisk.new()

fn Timekeeper.now_at(edit self, shown: Moment) -> Moment {
  Clock.now.answer_next(shown)
  @now()
}

test "the clock may be a minute behind the latest time seen, but not a minute each time" {
  latest = minute(20) + 7us
  var clock = Timekeeper.load("latest-time")
  _ = clock.now_at(latest)
  if each(false, true) {
    clock.save()
    clock = Timekeeper.load("latest-time")
  }

  expect clock.now_at(latest - 1m) == latest - 1m
  expect clock.now_at(latest - 1m - 1us) fails ClockBehind { .. }
}

test "a damaged record isn't taken for none" {
  io.save("latest-time", "damaged")
  expect Timekeeper.load("latest-time") fails error.Error { .. }
}
