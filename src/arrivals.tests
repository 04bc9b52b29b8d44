// Forecasts are noticed and taken whole, however they land in drop/.
import io
import server/scenarios {
  becomes_true, checkpoint, consistently, main_host, read_file, set_disk_fault, start, wait,
  write_file,
}
import ./scenes { drought, flood, names_in, openings_at, with_idle_site, with_watcher }

test "a forecast that lands is used at once" with scenarios {
  with_watcher(() => {
    contents = each("", "\u{feff}") + flood()  // Some Windows programs add a byte-order mark.
    write_file("dam/drop/flood.json", contents)
    expect becomes_true(2s, () => names_in("archive").size == 1)
    expect openings_at(15) == [1000, 1500] and names_in("drop").is_empty()
    expect read_file("dam/archive/{names_in("archive")[0]}") == contents
  })
}

test "waiting forecasts are used at the start, and the latest issue wins" with scenarios {
  with_idle_site(() => {
    (first, second) = each(("a", "b"), ("b", "a"))
    write_file("dam/drop/{first}", flood(issued: -10))
    write_file("dam/drop/{second}", drought())
    start(["watch", "dam"])
    wait(5s)
    expect openings_at(15) == [0, 0]
    expect names_in("archive").size + names_in("rejected").size == 2
  })
}

test "a forecast that's half written is left until it's whole" with scenarios {
  with_watcher(() => {
    write_file("dam/drop/slow", flood()[..60])
    wait(4m)
    write_file("dam/drop/slow", flood()[..70])
    wait(4m)
    expect names_in("drop") == ["slow"]
    write_file("dam/drop/slow", flood())
    expect becomes_true(2s, () => names_in("archive").size == 1)
  })
}

// The slow disk widens the gap between the watcher's look at a file and its move.
test "a forecast that begins to overwrite a whole one as that's taken is waited for"
    with scenarios {
  with_watcher(() => {
    write_file("dam/drop/latest", drought(issued: -1))
    set_disk_fault(:slow(1s))
    wait(500ms)
    main_host().run_function(() => {
      sender = io.open_to_write("dam/drop/latest")
      sender.resize(0)
      sender.add(flood()[..60])
      wait(10m)
      sender.add(flood()[60..])
    })

    expect becomes_true(1m, () => names_in("archive").size == 1)
    expect openings_at(30) == [1000, 1500] and names_in("rejected").is_empty()
  })
}

test "a half-written file that a crash left taken is waited for, unless it's been replaced"
    with scenarios {
  with_idle_site(() => {
    is_replaced = each(false, true)
    write_file("dam/work/taken/latest", drought()[..60])
    if is_replaced { write_file("dam/drop/latest", flood()) }
    start(["watch", "dam"])
    wait(4m)
    expect ["drop", "archive", "rejected"].map(folder => names_in(folder).size)
      == if is_replaced { [0, 1, 1] } else { [1, 0, 0] }
    wait(2m)
    expect names_in("rejected").size == 1
  })
}

test "a forecast that replaces another of its name at any moment is used too" with scenarios {
  with_watcher(() => {
    write_file("dam/drop/latest", drought(issued: -1))
    wait(1ms * each(0..40) * 8)
    write_file("dam/drop/latest", flood())
    wait(2s)
    expect openings_at(15) == [1000, 1500] and names_in("drop").is_empty()
    expect names_in("archive").any(name => read_file("dam/archive/{name}") == flood())
  })
}

test "a forecast that the system doesn't report is found within half a minute" with scenarios {
  with_watcher(() => {
    main_host().edit_disk(disk => disk.files["dam/drop/remote"] = copy flood().bytes)
    expect consistently(10s, () => names_in("archive").is_empty())
    expect becomes_true(22s, () => names_in("archive").size == 1)
  })
}

test "forecasts are still used when the system has no watches left" with scenarios {
  with_idle_site(() => {
    since = checkpoint()
    main_host().edit_disk(disk => disk.max_watches = 0)
    start(["watch", "dam"])
    wait(1s)
    write_file("dam/drop/flood", flood())
    expect becomes_true(32s, () => names_in("archive").size == 1)
    expect since.was_logged("can't watch the drop folder")
  })
}
